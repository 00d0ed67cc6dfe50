// A season or a match in progress, and what the player can do to it. This module knows nothing
// about keys or the screen.
import ./computer { Rivals, choose_gate, temper_of }
import ./field { Farmer, Harvests, no_sacks }
import ./game { Game, Move, turn_order }
import ./generator { generate }
import ./valley { Valley }

pub const seasons_per_match = 3

// A release is shown in this many steps before it soaks in.
pub const release_steps = 16

pub type Direction = left | right | up | down

// A move that has been made, with the outlook on either side of it.
pub data Report { gate: Size, opened: Bool, before: Harvests, after: Harvests }

spec fn Report.describes(self, gate: Size, before: Game, after: Game) -> Bool {
  @gate == gate and after.canal.gates.get(gate)?.is_open == @opened and every farmer: Farmer {
    @before.of(farmer) == before.final_sacks(before.canal, farmer)
      and @after.of(farmer) == after.final_sacks(after.canal, farmer)
  }
}

// `selected` is the gate that the farmer whose turn it is has a hand on. A computer farmer selects
// one as its turn begins, so that the player can see it weighed before it moves.
//
// `game` is the season that's being played, and it stays there through its harvest. It joins
// `earlier_seasons` only when the next one starts.
pub type App {
  pub readonly valley_number: u64,
  pub readonly valley: Valley,
  pub readonly is_match: Bool,
  pub readonly rivals: Rivals,
  pub readonly earlier_seasons: List<Game> = [],
  pub readonly game: Game,
  pub readonly selected: Size? = none,
  pub readonly release_step: Size = 0,
  pub readonly last_moves: Map<Farmer, Report> = Map(),
}
  // On its turn, a computer farmer's hand is on the gate that its own temper chose, whatever the
  // player does.
  claim if @game.stage() is :turn(farmer) and temper_of(farmer, @rivals) is some(temper) {
    @selected is some(gate)
      and if choose_gate(@game, farmer, temper, total_sacks(@earlier_seasons)) returns chosen {
        gate == chosen
      }
  }

  // A match has three seasons, and each is played to its harvest before the next.
  claim @earlier_seasons.size < if @is_match { 3 } else { 1 }
  claim every season in @earlier_seasons { season.round == 12 }

  // The first season's opening order says who opens each one.
  claim every number, season in @earlier_seasons {
    season.first_mover == turn_order(@valley.first_mover, 0)[number]
  }

  claim @game.first_mover == turn_order(@valley.first_mover, 0)[@earlier_seasons.size]

  // The valley and the rivals never change, and only the start of a season banks anything.
  claim every method { @rivals == old @rivals }
  claim every method {
    @valley_number == old @valley_number and @valley == old @valley and @is_match == old @is_match
  }

  claim every method except [start_next_season] {
    identical(@earlier_seasons, old @earlier_seasons)
  }

  // Trying a gate or letting go of it changes nothing in the game.
  claim every method except [proceed, advance_water, start_next_season] {
    identical(@game, old @game)
  }

// Any number makes a valley, but these are short enough to remember.
pub fn random_valley() -> u64 { u64(1 + Random.below(99_999)) }

pub fn App.new(valley_number: u64, is_match: Bool, rivals: Rivals) -> App {
  claim result.valley_number == valley_number and result.valley == generate(valley_number)
  claim result.is_match == is_match
    and result.rivals == rivals
    and result.earlier_seasons.is_empty()
  claim is_fresh(result.game, result.valley)

  valley = generate(valley_number)
  game = Game.new(valley)
  selected = computers_choice(game, rivals, no_sacks)
  App { valley_number, valley, is_match, rivals, game, selected }
}

// Whether a season is at its start: the valley's own gates and releases, no moves, and no water.
spec fn is_fresh(game: Game, valley: Valley) -> Bool {
  game.canal == valley.canal
    and game.fields == valley.fields
    and game.releases == valley.releases
    and game.moves.is_empty()
    and game.round == 0
    and every water in game.soaked { water == 0 }
}

// Returns the seasons so far, ending with the one that's being played.
pub fn App.seasons(self) -> List<Game> { @earlier_seasons + [@game] }

// Once the third season has begun, nobody has opened twice, and nobody has been left out.
pub proof fn each_farmer_opens_one_season(app: App) {
  require app.earlier_seasons.size == 2
  claim every farmer: Farmer {
    app.seasons().count(season => season.first_mover == farmer) == 1
  }
}

pub fn App.season_number(self) -> Int { @earlier_seasons.size + 1 }

pub fn App.is_between_seasons(self) -> Bool {
  claim result == (@is_match and @game.round == 12 and @earlier_seasons.size < 2)

  @is_match and @game.stage() is :harvest and @season_number() < seasons_per_match
}

pub fn App.start_next_season(edit self) {
  require @is_between_seasons()
  claim @earlier_seasons == old @earlier_seasons + [old @game]
  claim is_fresh(@game, @valley) and @last_moves.is_empty()

  first_mover = turn_order(@valley.first_mover, 0)[@earlier_seasons.size + 1]
  @earlier_seasons.push(replace(edit @game, Game.new(Valley { ..@valley, first_mover })))
  @last_moves.clear()
  @selected = computers_choice(@game, @rivals, total_sacks(@earlier_seasons))
}

// Adds the banked sacks to an outlook or a harvest of this season.
pub fn App.with_banked(self, this_season: Harvests) -> Harvests {
  claim every farmer: Farmer {
    result.of(farmer)
      == @earlier_seasons.sum(season => season.final_sacks(season.canal, farmer))
        + this_season.of(farmer)
  }

  total_sacks(@earlier_seasons).plus(this_season)
}

fn total_sacks(seasons: [Game]) -> Harvests {
  var total = no_sacks
  for season in seasons { total = total.plus(season.harvests()) }
  total
}

pub fn App.is_your_turn(self) -> Bool { @game.stage() == :turn(:you) }

// Returns the selected gate, if it's allowed to move.
pub fn App.pending_move(self) -> Size? {
  gate = try @selected
  if @game.refusal(gate) is none { gate } else { none }
}

// The player can't choose for a computer farmer.
pub fn App.select(edit self, gate: Size) {
  require gate < @game.canal.gates.size

  if @is_your_turn() { @selected = gate }
}

// Left and right go through the gates in the order of their letters. Up and down follow the water.
// With nothing selected, any direction starts at the first gate.
pub fn App.step_selection(edit self, direction: Direction) {
  gate = @selected else return @select(0)
  gates = @game.canal.gates
  next: Size? = match direction {
    :left => Size((gate - 1).floor_mod(gates.size))
    :right => Size((gate + 1) % gates.size)
    :up => gates.find_where(above => above.to == :junction(gates[gate].from))
    :down => gates.find_where(below => gates[gate].to == :junction(below.from))
  }

  if next is some(found) { @select(found) }
}

pub fn App.let_go(edit self) {
  if @is_your_turn() { @selected = none }
}

// Makes the pending move, or lets the water run if the round is complete.
pub fn App.proceed(edit self) {
  spec before = old self

  // The gate that moves is the one that was selected, and its report is true.
  claim if before.game.stage() is :turn(farmer)
      and before.selected is some(gate)
      and before.game.refusal(gate) is none {
    @game.moves == before.game.moves + [Move { farmer, gate }]
      and @last_moves.get(farmer) is some(report)
      and report.describes(gate, before.game, @game)
      and @game.canal.differs_by(before.game.canal, gate)
      and @game.round == before.game.round
  }

  // A round that's complete gets its one release, and no gate moves.
  claim if before.game.stage() is :release {
    @game.round == before.game.round + 1
      and @game.moves == before.game.moves
      and @game.canal == before.game.canal
  }

  // With no release due and no allowed gate selected, nothing happens.
  claim if before.game.stage() is not :release
      and not (before.selected is some(gate) and before.game.refusal(gate) is none) {
    identical(self, before)
  }

  match @game.stage() {
    :turn(farmer) => {
      gate = @pending_move() else return
      outlook = @game.outlook()
      @game.move_gate(gate) catch _ { panic("a pending move is never refused") }
      opened = @game.canal.gates[gate].is_open
      @last_moves[farmer] = Report { gate, opened, before: outlook, after: @game.outlook() }
    }
    :release => @game.release()
    :harvest => return
  }

  @release_step = 0
  @selected = computers_choice(@game, @rivals, total_sacks(@earlier_seasons))
}

pub fn App.advance_water(edit self) {
  require @game.stage() is :release
  claim @game.moves == old @game.moves and @game.canal == old @game.canal

  @release_step += 1
  if @release_step == release_steps { @proceed() }
}

// Returns none unless it's a computer farmer's turn.
fn computers_choice(game: Game, rivals: Rivals, banked: Harvests) -> Size? {
  :turn(farmer) = game.stage() else return none
  choose_gate(game, farmer, try temper_of(farmer, rivals), banked)
}
