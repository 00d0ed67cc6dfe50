// The farmers, their fields, and what a season's water makes of a crop.

pub table Farmer | title: Str {
  you            | "You"
  mara           | "Mara"
  osk            | "Osk"
}

// Each valley chooses what a crop wants over the season from within this range.
pub table Crop | least_want: Size | most_want: Size {
  beans        | 12               | 16
  wheat        | 20               | 26
  rice         | 30               | 36
}

pub data Field { owner: Farmer, crop: Crop, want: Size }

pub type Condition = parched | thirsty | thrived | soggy | flooded

// The sacks that each farmer has, by the position of the Farmer.
pub data Harvests { sacks: [Size; 3] }

pub fn Harvests.of(self, farmer: Farmer) -> Size { @sacks[Int(farmer)] }

pub const no_sacks = Harvests { sacks: [0; 3] }

pub fn Harvests.plus(self, more: Harvests) -> Harvests {
  claim every farmer: Farmer { result.of(farmer) == @of(farmer) + more.of(farmer) }

  Harvests {
    sacks: [@sacks[0] + more.sacks[0], @sacks[1] + more.sacks[1], @sacks[2] + more.sacks[2]],
  }
}

// A field loses a sack for each unit that it's short of its want or over it, down to nothing.
pub spec fn Field.yield_from(self, water: Int) -> Int { max(@want - (water - @want).abs(), 0) }

// Each unit of water grows a sack until the field has what it wants, and each one after that rots
// a sack.
pub fn Field.sacks(self, water: Size) -> Size {
  claim result == @yield_from(water)

  // Only the exact amount gives a full crop, and twice that is as bad as none.
  claim result <= @want
  claim if @want > 0 { (result == @want) == (water == @want) }
  claim (result == 0) == (water == 0 or water >= 2 * @want)

  if water <= @want { water } else { max(@want - (water - @want), 0) }
}

pub proof fn too_much_is_as_bad_as_too_little(field: Field, under: Size, over: Size) {
  require field.want - under == over - field.want
  claim field.sacks(under) == field.sacks(over)
}

// A field thrives if it yields three quarters of a full crop, and is ruined below half.
pub fn Field.condition(self, water: Size) -> Condition {
  spec crop = @sacks(water)
  claim (result is :thrived) == (4 * crop >= 3 * @want)
  claim (result is :parched | :flooded) == (2 * crop < @want)

  // A field is never called dry when it has had too much, or wet when it has had too little.
  claim if result is :parched | :thirsty { water < @want }
  claim if result is :soggy | :flooded { water > @want }

  sacks = @sacks(water)
  is_ruined = 2 * sacks < @want
  if 4 * sacks >= 3 * @want { return :thrived }
  if water < @want {
    return if is_ruined { :parched } else { :thirsty }
  }

  if is_ruined { :flooded } else { :soggy }
}

// Adds up each farmer's crops, given the water that each field has had.
pub fn harvest(fields: [Field], water: [Size]) -> Harvests {
  require water.size == fields.size
  claim every farmer: Farmer {
    result.of(farmer) == range_list(0, fields.size).sum(number => {
      if fields[number].owner == farmer { fields[number].sacks(water[number]) } else { 0 }
    })
  }

  var sacks: [Size; 3] = [0; 3]
  for number, field in fields { sacks[Int(field.owner)] += field.sacks(water[number]) }
  Harvests { sacks }
}

// Returns the farmers who have the most sacks. There's more than one in a tie.
pub fn Harvests.leaders(self) -> List<Farmer> {
  // A farmer wins just when nobody has more sacks, and is named once.
  claim every farmer: Farmer {
    result.has(farmer) == every rival: Farmer { @of(rival) <= @of(farmer) }
  }

  claim every farmer in result { result.count_of(farmer) == 1 }

  // Somebody always wins.
  claim not result.is_empty()

  Farmer.all.filter(farmer => @sacks.all(sacks => sacks <= @of(farmer)))
}
