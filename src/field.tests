const wheat = Field { owner: :you, crop: :wheat, want: 20 }

fn outcome(water: Size) -> (Size, Condition) { (wheat.sacks(water), wheat.condition(water)) }

test outcome {
  0   => (0, :parched)
  9   => (9, :parched)
  10  => (10, :thirsty)
  14  => (14, :thirsty)
  15  => (15, :thrived)
  20  => (20, :thrived)
  25  => (15, :thrived)
  26  => (14, :soggy)
  30  => (10, :soggy)
  31  => (9, :flooded)
  40  => (0, :flooded)
  300 => (0, :flooded)
}

test "a drowned field takes nothing from its owner's other fields" {
  fields = [wheat, Field { ..wheat, owner: :osk }, wheat]
  expect harvest(fields, [18, 23, 300]).sacks == [18, 0, 17]
}

test "farmers who tie share the lead" {
  expect Harvests { sacks: [4, 9, 5] }.leaders() == [:mara]
  expect Harvests { sacks: [9, 2, 9] }.leaders() == [:you, :osk]
  expect Harvests { sacks: [0, 0, 0] }.leaders().size == 3
}
