test "a number always gives the same valley, and others give other ones" {
  expect generate(7) == generate(7)
  canals = List.filled_by(20, number => generate(u64(number)).canal)
  expect canals.all(canal => canals.count(other => other == canal) == 1)
}

test "one gate leads to each field, to each lower junction and to the drain" (number: u64) {
  canal = generate(number).canal
  expect canal.field_count == 9 and canal.gates.size <= 16
  for field in 0..9 {
    expect canal.gates.count(gate => gate.to == :field(field)) == 1
  }

  for junction in 0..canal.junctions.size {
    expect canal.gates.count(gate => gate.to == :junction(junction)) == min(junction, 1)
    expect 2 <= canal.gates.count(gate => gate.from == junction) <= 3
  }

  expect canal.gates.count(gate => gate.to is :drain) == 1
  expect canal.gates.all(gate => gate.is_open != (gate.to is :drain))
}

test "the farmers start level, with more water coming than they want" (number: u64) {
  valley = generate(number)
  wants = Farmer.all.map(farmer => {
    valley.fields.filter(field => field.owner == farmer).map(field => field.want).sorted()
  })

  expect wants[0].size == 3 and wants[0] == wants[1] and wants[1] == wants[2]

  sacks = harvest(valley.fields, valley.canal.soaking_from(valley.releases)).sacks.sorted()
  expect sacks[2] - sacks[0] <= 4
  expect valley.releases.sum() > 3 * wants[0].sum()
}
