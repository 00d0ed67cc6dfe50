// A season in a valley: whose turn it is, which moves are allowed, and the releases.
import ./canal { Canal }
import ./field { Farmer, Field, Harvests, harvest }
import ./valley { Valley, release_count }

pub const moves_per_round = 3

pub data Move { farmer: Farmer, gate: Size }
pub type Stage = turn(Farmer) | release | harvest
pub type Refusal = nobodys_turn | no_such_gate | reverses_last_move

// `round` counts the releases so far, and `soaked` is the water that each field has had from them.
pub type Game {
  pub readonly canal: Canal,
  pub readonly fields: List<Field>,
  pub readonly releases: [Size; release_count],
  pub readonly first_mover: Farmer,
  pub readonly moves: List<Move> = [],
  pub readonly round: Size = 0,
  pub readonly soaked: List<Size>,
  pub readonly drained: Size = 0,
}
  claim @fields.size == @canal.field_count and @soaked.size == @fields.size
  claim @canal.gates.size >= 2

  // The fields, the releases and the first mover are fixed for the season.
  claim every method {
    @fields == old @fields and @releases == old @releases and @first_mover == old @first_mover
  }

  // Three moves come before each release, and nothing comes after the twelfth.
  claim @round <= 12 and 3 * @round <= @moves.size <= min(3 * @round + 3, 36)

  // Every unit that has been released is in a field or the drain.
  claim @soaked.sum() + @drained == @releases[..@round].sum()

  // No move reverses the one before it, even across a release.
  claim every turn in 1..@moves.size { @moves[turn].gate != @moves[turn - 1].gate }

  // Nobody has moved out of turn.
  claim every turn, move in @moves { move.farmer == turn_order(@first_mover, turn / 3)[turn % 3] }

// Returns the farmers in the order that they move in this round.
pub fn turn_order(first_mover: Farmer, round: Size) -> [Farmer; 3] {
  claim every farmer: Farmer { result.has(farmer) }
  claim if round == 0 { result[0] == first_mover }

  opener = Int(first_mover) + round
  [Farmer.all[opener % 3], Farmer.all[(opener + 1) % 3], Farmer.all[(opener + 2) % 3]]
}

// Whoever opens one round closes the next, and the other two move up.
pub proof fn order_rotates(first_mover: Farmer, round: Size) {
  require round < release_count

  spec now = turn_order(first_mover, round)
  claim turn_order(first_mover, round + 1) == [now[1], now[2], now[0]]
}

pub fn Game.new(take valley: Valley) -> Game {
  // The season starts in that valley, with nothing moved and every field dry.
  claim result.canal == (old valley).canal and result.fields == (old valley).fields
  claim result.releases == (old valley).releases and result.first_mover == (old valley).first_mover
  claim result.moves.is_empty() and result.round == 0
  claim every water in result.soaked { water == 0 }

  Valley { canal, fields, releases, first_mover } = take valley
  Game { soaked: List.filled(fields.size, 0), canal, fields, releases, first_mover }
}

pub fn Game.stage(self) -> Stage {
  claim (result is :harvest) == (@round == 12)
  claim (result is :release) == (@moves.size == 3 * @round + 3)
  claim if result is :turn(farmer) { farmer == turn_order(@first_mover, @round)[@moves.size % 3] }

  if @round == release_count { return :harvest }
  place = @moves.size - @round * moves_per_round
  if place == moves_per_round { :release } else { :turn(turn_order(@first_mover, @round)[place]) }
}

// Returns the gate that was just moved, which the next farmer has to leave alone.
pub fn Game.held_gate(self) -> Size? { @moves.last()?.gate }

pub fn Game.refusal(self, gate: Size) -> Refusal? {
  // On a turn, every gate is allowed but the one that was just moved.
  claim (result is none)
    == (@stage() is :turn(_)
      and gate < @canal.gates.size
      and (@moves.is_empty() or @moves[@moves.size - 1].gate != gate))

  if @stage() is not :turn(_) { return :nobodys_turn }
  if gate >= @canal.gates.size { return :no_such_gate }
  if @held_gate() == gate { :reverses_last_move } else { none }
}

pub proof fn there_is_always_a_move(game: Game) {
  claim if game.stage() is :turn(_) { game.refusal(0) is none or game.refusal(1) is none }
}

// Opens or closes a gate for the farmer whose turn it is.
pub fn Game.move_gate(edit self, gate: Size) {
  spec before = old self
  claim succeeds
    == (before.stage() is :turn(_)
      and gate < before.canal.gates.size
      and (before.moves.is_empty() or before.moves[before.moves.size - 1].gate != gate))
  claim if fails { identical(self, before) }

  // The move is recorded, and only that gate changes.
  claim if succeeds and before.stage() is :turn(farmer) {
    @moves == before.moves + [Move { farmer, gate }] and @canal.differs_by(before.canal, gate)
  }

  claim @soaked == before.soaked and @drained == before.drained and @round == before.round

  // The move does to the outlook just what its preview said.
  claim if succeeds {
    every farmer: Farmer {
      @final_sacks(@canal, farmer) == before.final_sacks(before.canal.toggled(gate), farmer)
    }
  }

  if @refusal(gate) is some(reason) { fail reason }
  :turn(farmer) = @stage() else panic("a move is refused outside a turn")
  @canal.toggle(gate)
  @moves.push(Move { farmer, gate })
}

// Lets this round's water run, which ends the round.
pub fn Game.release(edit self) {
  require @stage() is :release
  claim @round == old @round + 1 and @moves == old @moves and @canal == old @canal

  // Each field gets just the water that the gates lead to it.
  claim every number, water in @canal.flow(@releases[old @round]).soaking {
    @soaked[number] == (old @soaked)[number] + water
  }

  // The water runs as the outlook expected, so only a move can change that.
  claim every field in 0..@fields.size {
    @final_water(@canal, field) == (old self).final_water(@canal, field)
  }

  claim every farmer: Farmer {
    @final_sacks(@canal, farmer) == (old self).final_sacks(@canal, farmer)
  }

  flow = @canal.flow(@releases[@round])
  soak(edit @soaked, flow.soaking)
  @drained += flow.drained
  @round += 1
}

fn soak(edit soaked: List<Size>, water: [Size]) {
  require water.size == soaked.size
  claim soaked.size == (old soaked).size and soaked.sum() == (old soaked).sum() + water.sum()
  claim every number, units in water { soaked[number] == (old soaked)[number] + units }

  for number, units in water { soaked[number] += units }
}

// The water that a field has had, and what `canal` would bring it from the remaining releases.
pub spec fn Game.final_water(self, canal: Canal, field: Int) -> Int {
  (@soaked.get(field) else 0) + @releases[@round..].sum(release => canal.brings(field, release))
}

// The sacks that a farmer would end with, if the remaining releases ran through `canal`.
pub spec fn Game.final_sacks(self, canal: Canal, farmer: Farmer) -> Int {
  range_list(0, @fields.size).sum(number => {
    field = @fields[number]
    if field.owner == farmer { field.yield_from(@final_water(canal, number)) } else { 0 }
  })
}

// Returns what the fields would yield if they were harvested now.
pub fn Game.harvests(self) -> Harvests {
  // In any round, a farmer's sacks come from the water that their own fields have had so far.
  claim every farmer: Farmer {
    result.of(farmer) == range_list(0, @fields.size).sum(number => {
      field = @fields[number]
      if field.owner == farmer { field.yield_from(@soaked[number]) } else { 0 }
    })
  }

  // Once the last release has run, that's what the outlook was.
  claim if @stage() is :harvest {
    every farmer: Farmer { result.of(farmer) == @final_sacks(@canal, farmer) }
  }

  harvest(@fields, @soaked)
}

// Returns the harvest that the season would end in if no gate moved again.
pub fn Game.outlook(self) -> Harvests {
  claim every farmer: Farmer { result.of(farmer) == @final_sacks(@canal, farmer) }

  harvest(@fields, @season_totals(@canal))
}

// Returns what the outlook would be once this gate had moved.
pub fn Game.outlook_after(self, gate: Size) -> Harvests {
  require gate < @canal.gates.size
  claim every farmer: Farmer {
    result.of(farmer) == @final_sacks(@canal.toggled(gate), farmer)
  }

  harvest(@fields, @season_totals(@canal.toggled(gate)))
}

// Returns the water that each field would end with, if the remaining releases ran through `canal`.
pub fn Game.season_totals(self, canal: Canal) -> List<Size> {
  claim result.size == @fields.size
  claim every field, water in result { water == @final_water(canal, field) }

  var water = canal.soaking_from(@releases[@round..])
  soak(edit water, @soaked)
  water
}
