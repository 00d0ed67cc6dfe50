// Makes a valley from its number. The canal is a tree that ends in a row of plots: three fields
// for each farmer, and one outlet to the drain.
import random { Rng }
import ./canal { Canal, Gate, Outlet }
import ./field { Crop, Farmer, Field, harvest }
import ./junction { Side }
import ./valley { Valley, release_count }

// The most plots that one gate may feed, on each level of junctions. Three levels fit the screen.
const most_plots_by_level = [5, 3, 1]

// Gates have the keys a to p, since q quits.
const max_gates = 16

// The season brings more water than the fields want, so someone has to drain it or drown.
const supply_percent = 125
const release_spread = 4

// If nobody moved a gate, the harvests would be within this many sacks of each other.
const max_head_start = 4

// The plots from `first` up to `end` lie below one junction.
data Span { first: Size, end: Size, level: Size }

// The same number always gives the same valley.
pub fn generate(number: u64) -> Valley {
  // However the releases fall, there's water to spare, and they aren't all alike.
  claim result.releases.sum() > result.fields.sum(field => field.want)
  claim result.releases.any(release => release != result.releases[0])

  var rng = random.new(number)
  loop {
    valley = draw_valley(edit rng) else continue
    if has_water_to_spare(valley) and releases_vary(valley) and has_even_start(valley) {
      return valley
    }
  }
}

fn draw_valley(edit rng: Rng) -> Valley? {
  fields = draw_fields(edit rng)
  canal = try draw_canal(edit rng, fields)
  mean = fields.sum(field => field.want) * supply_percent / (100 * release_count)
  var releases: [Size; release_count] = [0; release_count]
  for edit release in releases {
    release = mean + rng.between(-release_spread, release_spread)
  }

  Valley { canal, fields, releases, first_mover: Farmer.all[rng.below(Farmer.all.size)] }
}

// Every farmer has the same crops with the same wants, so the best harvest is the same for all.
fn draw_fields(edit rng: Rng) -> List<Field> {
  var fields = List<Field>()
  for crop in Crop.all {
    want = rng.between(crop.least_want, crop.most_want)
    for owner in Farmer.all { fields.push(Field { owner, crop, want }) }
  }

  rng.shuffle(edit fields)
  fields
}

// Numbers the junctions and gates level by level, from left to right. Returns none if there are too
// many gates, or if some junction serves only one farmer, who would have no neighbor there.
fn draw_canal(edit rng: Rng, fields: [Field]) -> Canal? {
  var plots = List.filled_by(fields.size, number => Outlet.field(number))
  plots.insert(rng.below(plots.size + 1), :drain)

  var spans: List<Span> = [Span { first: 0, end: plots.size, level: 0 }]
  var junctions = List<Side>(), gates = List<Gate>()
  while spans.get(junctions.size) is some(span) {
    if owners(plots[span.first..span.end], fields).size < 2 { return none }
    for branch in draw_branches(edit rng, span) {
      is_plot = branch.end - branch.first == 1
      to: Outlet = if is_plot { plots[branch.first] } else { :junction(spans.size) }
      if not is_plot { spans.push(branch) }
      gates.push(Gate { from: junctions.size, to, is_open: to is not :drain })
    }

    junctions.push(if rng.chance(0.5) { :left } else { :right })
  }

  if gates.size > max_gates { none } else { Canal.new(junctions, gates, fields.size) }
}

fn owners(plots: [Outlet], fields: [Field]) -> Set<Farmer> {
  Set.of(plots.filter_map(plot => if plot is :field(number) { fields[number].owner } else { none }))
}

// Cuts a span into two or three. The top junction always has three branches, each with at least two
// plots, so that no field gets a third of the water to itself.
fn draw_branches(edit rng: Rng, span: Span) -> List<Span> {
  is_top = span.level == 0
  loop {
    var branches = List<Span>(), first = span.first
    for _ in 0..if is_top { 3 } else { rng.between(2, 3) } {
      end = first + rng.between(if is_top { 2 } else { 1 }, most_plots_by_level[span.level])
      branches.push(Span { first, end, level: span.level + 1 })
      first = end
    }

    if first == span.end { return branches }
  }
}

fn has_water_to_spare(valley: Valley) -> Bool {
  valley.releases.sum() > valley.fields.sum(field => field.want)
}

fn releases_vary(valley: Valley) -> Bool {
  valley.releases.any(release => release != valley.releases[0])
}

fn has_even_start(valley: Valley) -> Bool {
  sacks = harvest(valley.fields, valley.canal.soaking_from(valley.releases)).sacks
  sacks.all(one => sacks.all(other => one - other <= max_head_start))
}
