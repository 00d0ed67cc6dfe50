import ./generator { generate }
import ./samples { one_junction }

fn after_moves(gates: [Size]) -> Game {
  var game = Game.new(one_junction([30, 30, 30]))
  for gate in gates {
    if game.stage() is :release { game.release() }
    game.move_gate(gate)
  }

  game
}

test "the water runs after three moves, through the gates as they then stand" {
  var game = after_moves([0, 3, 0])
  expect game.stage() == :release and game.soaked == [0, 0, 0]
  expect game.move_gate(1) fails :nobodys_turn
  game.release()
  expect game.soaked == [4, 4, 4] and game.drained == 0
}

test "the order rotates" {
  movers = after_moves([0, 1, 2, 0, 1, 2, 0, 1, 2, 0]).moves.map(move => move.farmer.name)
  expect movers.join(" ") == "you mara osk mara osk you osk you mara you"
  expect Game.new(one_junction([30, 30, 30], :osk)).stage() == :turn(:osk)
}

test "the move just made can't be reversed, even after a release" {
  expect after_moves([2, 2]) fails :reverses_last_move
  expect after_moves([0, 1, 2, 2]) fails :reverses_last_move
  expect after_moves([2, 1, 2]).canal.gates[2].is_open
}

test "a gate that isn't there is refused" { expect after_moves([4]) fails :no_such_gate }

test "the harvest comes after the twelfth release" {
  var game = after_moves(List.filled_by(36, turn => turn % 2))
  expect game.stage() == :release
  game.release()
  expect game.stage() == :harvest
  expect game.move_gate(2) fails :nobodys_turn

  // The rounds end with gate 1 closed, then gate 0 and gate 1, then gate 0, and then neither.
  expect game.soaked == [21, 21, 51] and game.drained == 51
  expect game.harvests().sacks == [21, 21, 9]
}

test "the outlook counts the water so far and the releases to come" {
  var game = after_moves([0, 3, 0])
  game.release()
  expect game.outlook().sacks == [12, 12, 12]         // Each field ends with 48 units.
  expect game.outlook_after(3).sacks == [23, 23, 23]  // Each ends with 4 + 11 * 3.
  expect game.outlook_after(0).sacks == [4, 0, 0]
}

test "only a move changes the outlook, as was foretold, and it ends as the harvest" (
  number: u64,
  choices: [u8; 36],
) {
  var game = Game.new(generate(number))
  for choice in choices {
    gate_count = game.canal.gates.size
    wanted = Int(choice) % gate_count
    gate = if game.held_gate() == wanted { (wanted + 1) % gate_count } else { wanted }
    foretold = game.outlook_after(gate)
    game.move_gate(gate)
    expect game.outlook() == foretold
    if game.stage() is :release { game.release() }
    expect game.outlook() == foretold
  }

  expect game.stage() == :harvest and game.harvests() == game.outlook()
}
