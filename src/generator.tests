test "a number always gives the same valley, and others give other ones" {
  expect generate(7) == generate(7)
  canals = List.filled_by(20, number => generate(u64(number)).canal)
  expect canals.all(canal => canals.count(other => other == canal) == 1)
}

test "one gate leads to each field, to each lower junction and to the drain" (number: u64) {
  canal = generate(number).canal
  expect canal.field_count == 9 and canal.gates.size <= 16
  for field in 0..9 {
    expect canal.gates.count(gate => gate.to == :field(field)) == 1
  }

  for junction in 0..canal.junctions.size {
    expect canal.gates.count(gate => gate.to == :junction(junction)) == min(junction, 1)
    expect 2 <= canal.gates.count(gate => gate.from == junction) <= 3
  }

  expect canal.gates.count(gate => gate.to is :drain) == 1
  expect canal.gates.all(gate => gate.is_open != (gate.to is :drain))
}

test "the farmers start level, with more water coming than they want" (number: u64) {
  valley = generate(number)
  wants = Farmer.all.map(farmer => {
    valley.fields.filter(field => field.owner == farmer).map(field => field.want).sorted()
  })

  expect wants[0].size == 3 and wants[0] == wants[1] and wants[1] == wants[2]

  sacks = harvest(valley.fields, valley.canal.soaking_from(valley.releases)).sacks.sorted()
  expect sacks[2] - sacks[0] <= 4
  expect valley.releases.sum() > 3 * wants[0].sum()
}

test "a run of low releases doesn't leave a valley with no water to spare" {
  valley = generate(each(4_910_241, 6_377_288))
  expect valley.releases.sum() > valley.fields.sum(field => field.want)
}

// Returns the owners of the fields that a junction can water, by following its channels down.
fn served_by(valley: Valley, junction: Size) -> List<Farmer> {
  var farmers = List<Farmer>()
  for gate in valley.canal.gates {
    if gate.from != junction { continue }
    match gate.to {
      :junction(next) => farmers += served_by(valley, next)
      :field(field) => farmers.push(valley.fields[field].owner)
      :drain => {}
    }
  }

  farmers
}

fn shares_every_junction(valley: Valley) -> Bool {
  every junction in 0..valley.canal.junctions.size { Set.of(served_by(valley, junction)).size >= 2 }
}

test "every junction serves at least two farmers" (number: u64) {
  expect shares_every_junction(generate(number))
}

test "the drain doesn't count as a second farmer" {
  fields = [Field { owner: :you, crop: :rice, want: 30 }]
  expect owners([Outlet.drain, :field(0)], fields).size == 1
}

test "each farmer has one field of each crop, and a crop's fields want the same" (number: u64) {
  fields = generate(number).fields
  for crop in Crop.all {
    planted = fields.filter(field => field.crop == crop)
    expect Farmer.all.all(farmer => planted.count(field => field.owner == farmer) == 1)
    expect planted.all(field => field.want == planted[0].want)
  }
}

test "releases vary and average about a quarter more than is wanted, and anyone may move first" {
  valleys = List.filled_by(60, number => generate(u64(number)))
  expect valleys.all(valley => valley.releases.min() != valley.releases.max())

  // Each valley's mean release is rounded down, which costs about three in a hundred.
  released = valleys.sum(valley => valley.releases.sum())
  wanted = valleys.sum(valley => valley.fields.sum(field => field.want))
  expect 120 <= 100 * released / wanted <= 125

  for farmer in Farmer.all {
    expect valleys.count(valley => valley.first_mover == farmer) >= 10
  }
}
