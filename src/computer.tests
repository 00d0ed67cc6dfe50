import random
import ./field { no_sacks }
import ./generator { generate }
import ./samples { one_junction }

// With all four gates open each field ends with 36 units. Closing one gate gives the others 48.
fn opening_move(wants: [Size; 3], farmer: Farmer) -> Size {
  temper = temper_of(farmer, :usual) else panic("that isn't a computer farmer")
  choose_gate(Game.new(one_junction(wants, farmer)), farmer, temper, no_sacks)
}

test "a farmer who needs more water takes it from the rival who'd lose most" {
  expect opening_move([36, 48, 60], :mara) == 2
  expect opening_move([60, 48, 36], :mara) == 0
}

test "of two equal gates, the first is chosen" { expect opening_move([48, 48, 48], :mara) == 0 }

test "Osk gives up sacks to hurt the leader, where Mara wouldn't" {
  richer = Harvests { sacks: [60, 50, 50] }
  spiteful = Harvests { sacks: [51, 47, 47] }
  expect Temper.steady.appeal(:mara, richer) > Temper.steady.appeal(:mara, spiteful)
  expect Temper.jealous.appeal(:osk, richer) < Temper.jealous.appeal(:osk, spiteful)
}

test "Osk is jealous of whoever leads the match" {
  game = Game.new(one_junction([48, 48, 60], :osk))
  expect choose_gate(game, :osk, :jealous, banked: Harvests { sacks: [70, 0, 0] }) == 0
  expect choose_gate(game, :osk, :jealous, banked: Harvests { sacks: [0, 70, 0] }) == 1
}

test "a computer farmer can't reverse the move just made, however much it hurt" {
  var game = Game.new(one_junction([36, 48, 36]))
  game.move_gate(1)
  expect choose_gate(game, :mara, :steady, no_sacks) != 1
  game.move_gate(0)
  game.move_gate(3)
  game.release()
  expect choose_gate(game, :mara, :steady, no_sacks) == 1
}

test "gentle Mara takes the earlier of two equal gates, and gentle Osk can't reverse her" {
  var game = Game.new(generate(14))
  expect [3, 4].map(gate => Temper.gentle.appeal(:mara, game.outlook_after(gate))) == [259, 259]
  expect choose_gate(game, :mara, :gentle, no_sacks) == 3

  game.move_gate(3)
  scores = List.filled_by(game.canal.gates.size, gate => {
    Temper.gentle.appeal(:osk, game.outlook_after(gate))
  })

  expect scores[3] == 263 and scores.max() == 263
  expect choose_gate(game, :osk, :gentle, no_sacks) == 4
}

// Plays a season in which your gates are chosen with this temper, or else at random.
fn season(number: u64, your_temper: Temper?) -> Game {
  var game = Game.new(generate(number)), rng = random.new(number)
  loop {
    match game.stage() {
      :turn(farmer) => if (temper_of(farmer, :usual) else your_temper) is some(temper) {
        game.move_gate(choose_gate(game, farmer, temper, no_sacks))
      } else {
        game.move_gate(rng.below(game.canal.gates.size)) catch :reverses_last_move {}
      }
      :release => game.release()
      :harvest => return game
    }
  }
}

test "careless play loses, and careful play wins a fair share" {
  set_time_limit(120s)
  careless = List.filled_by(30, number => season(u64(number), none))
  expect careless.count(game => game.harvests().leaders().has(:you)) <= 1

  careful = List.filled_by(30, number => season(u64(number), :steady))
  for farmer in Farmer.all {
    expect careful.count(game => game.harvests().leaders().has(farmer)) >= 5
  }
}
