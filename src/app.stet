// A game in progress, and what the player can do to it. This module knows nothing about keys or
// the screen.
import ./computer { choose_gate, temper_of }
import ./field { Farmer, Harvests }
import ./game { Game, Move }
import ./generator { generate }

// A release is shown in this many steps before it soaks in.
pub const release_steps = 16

pub type Direction = left | right | up | down

// A move that has been made, with the outlook on either side of it.
pub data Report { gate: Size, opened: Bool, before: Harvests, after: Harvests }

spec fn Report.describes(self, gate: Size, before: Game, after: Game) -> Bool {
  @gate == gate and after.canal.gates.get(gate)?.is_open == @opened and every farmer: Farmer {
    @before.of(farmer) == before.final_sacks(before.canal, farmer)
      and @after.of(farmer) == after.final_sacks(after.canal, farmer)
  }
}

// `selected` is the gate that the farmer whose turn it is has a hand on. A computer farmer selects
// one as its turn begins, so that the player can see it weighed before it moves.
pub type App {
  pub readonly valley_number: u64,
  pub readonly game: Game,
  pub readonly selected: Size? = none,
  pub readonly release_step: Size = 0,
  pub readonly last_moves: Map<Farmer, Report> = Map(),
}
  // On its turn, a computer farmer's hand is on the gate that its own temper chose, whatever the
  // player does.
  claim if @game.stage() is :turn(farmer) and temper_of(farmer) is some(temper) {
    @selected is some(gate)
      and if choose_gate(@game, farmer, temper) returns chosen { gate == chosen }
  }

  // Trying a gate or letting go of it changes nothing in the game.
  claim every method except [proceed, advance_water] { identical(@game, old @game) }

// Any number makes a valley, but these are short enough to remember.
pub fn random_valley() -> u64 { u64(1 + Random.below(99_999)) }

pub fn App.new(valley_number: u64) -> App {
  game = Game.new(generate(valley_number))
  App { valley_number, selected: computers_choice(game), game }
}

pub fn App.is_your_turn(self) -> Bool { @game.stage() == :turn(:you) }

// Returns the selected gate, if it's allowed to move.
pub fn App.pending_move(self) -> Size? {
  gate = try @selected
  if @game.refusal(gate) is none { gate } else { none }
}

// The player can't choose for a computer farmer.
pub fn App.select(edit self, gate: Size) {
  require gate < @game.canal.gates.size

  if @is_your_turn() { @selected = gate }
}

// Left and right go through the gates in the order of their letters. Up and down follow the water.
// With nothing selected, any direction starts at the first gate.
pub fn App.step_selection(edit self, direction: Direction) {
  gate = @selected else return @select(0)
  gates = @game.canal.gates
  next: Size? = match direction {
    :left => Size((gate - 1).floor_mod(gates.size))
    :right => Size((gate + 1) % gates.size)
    :up => gates.find_where(above => above.to == :junction(gates[gate].from))
    :down => gates.find_where(below => gates[gate].to == :junction(below.from))
  }

  if next is some(found) { @select(found) }
}

pub fn App.let_go(edit self) {
  if @is_your_turn() { @selected = none }
}

// Makes the pending move, or lets the water run if the round is complete.
pub fn App.proceed(edit self) {
  spec before = old self

  // The gate that moves is the one that was selected, and its report is true.
  claim if before.game.stage() is :turn(farmer)
      and before.selected is some(gate)
      and before.game.refusal(gate) is none {
    @game.moves == before.game.moves + [Move { farmer, gate }]
      and @last_moves.get(farmer) is some(report)
      and report.describes(gate, before.game, @game)
      and @game.canal.differs_by(before.game.canal, gate)
      and @game.round == before.game.round
  }

  // A round that's complete gets its one release, and no gate moves.
  claim if before.game.stage() is :release {
    @game.round == before.game.round + 1
      and @game.moves == before.game.moves
      and @game.canal == before.game.canal
  }

  // With no release due and no allowed gate selected, nothing happens.
  claim if before.game.stage() is not :release
      and not (before.selected is some(gate) and before.game.refusal(gate) is none) {
    identical(self, before)
  }

  match @game.stage() {
    :turn(farmer) => {
      gate = @pending_move() else return
      outlook = @game.outlook()
      @game.move_gate(gate) catch _ { panic("a pending move is never refused") }
      opened = @game.canal.gates[gate].is_open
      @last_moves[farmer] = Report { gate, opened, before: outlook, after: @game.outlook() }
    }
    :release => @game.release()
    :harvest => return
  }

  @release_step = 0
  @selected = computers_choice(@game)
}

pub fn App.advance_water(edit self) {
  require @game.stage() is :release
  claim @game.moves == old @game.moves and @game.canal == old @game.canal

  @release_step += 1
  if @release_step == release_steps { @proceed() }
}

// Returns none unless it's a computer farmer's turn.
fn computers_choice(game: Game) -> Size? {
  :turn(farmer) = game.stage() else return none
  choose_gate(game, farmer, try temper_of(farmer))
}
