// Plays whole seasons and matches, and checks that all on the screen is what then happens.
import system { FakeDisk }
import ./canal_map { letter }
import ./field { Farmer, Harvests, no_sacks }
import ./game { Game, turn_order }
import ./player { Sitting, right, sit_down }
import ./screens { GateShown, Screen, units_shown, water_shown, words_by_line }

with Fs, Disk, FileInfo, FileControl = FakeDisk.new()

// Checks that the map shows the canal of `next`, and marks how its water differs from `now`.
fn check_map(screen: Screen, now: Game, next: Game) {
  canal = next.canal
  flow = canal.flow(now.releases[now.round])
  flow_before = now.canal.flow(now.releases[now.round])
  for number, gate in canal.gates {
    water = flow.reaching[gate.from]
    spills = water > 0 and not canal.gates.any(other => other.from == gate.from and other.is_open)
    arrow: Char = if canal.junctions[gate.from] is :left { '◄' } else { '►' }
    expect screen.junction_above(number) == (arrow, if spills { "spill {water}" } else { "" })

    units = flow.through[number]
    label = match (units - flow_before.through[number]).sign() {
      _ if spills => ""
      1 => "{units}↑"
      -1 => "{units}↓"
      else => if units > 0 { "{units}" } else { "" }
    }

    is_held = now.held_gate() == number
    expect screen.gate(number)
      == GateShown { is_open: gate.is_open, is_held, is_wet: units > 0, label }
  }
}

// Returns the water that each field would end with, by running the remaining releases one by one.
fn water_at_harvest(game: Game) -> List<Size> {
  var water = game.soaked
  for release in game.releases[game.round..] {
    for field, units in game.canal.flow(release).soaking { water[field] += units }
  }

  water
}

// Checks that each gate has the right plot below it, heading where it does in `next`.
fn check_plots(screen: Screen, now: Game, next: Game) {
  heading = water_at_harvest(next)
  for number, gate in now.canal.gates {
    match gate.to {
      :junction(_) => {}
      :drain => expect screen.plot_below(number) == "drain {now.drained}"
      :field(index) => {
        field = now.fields[index]
        so_far = "{field.owner.title} {field.crop.name} {now.soaked[index]}/{field.want}"
        expect screen.plot_below(number) == "{so_far} → {heading[index]}"
      }
    }
  }
}

fn effect(now: Game, next: Game, farmer: Farmer) -> Text {
  change = next.outlook().of(farmer) - now.outlook().of(farmer)
  if change > 0 { "+{change}" } else { "{change}" }
}

// Checks each farmer's sacks, their outlook before and after any move, and their own last move.
// In a match it checks their match outlook too.
fn check_table(
  screen: Screen,
  now: Game,
  next: Game,
  last_moves: Map<Farmer, Text>,
  banked: Harvests?,
) {
  for place, farmer in turn_order(now.first_mover, now.round) {
    var standing = "{farmer.title} {now.harvests().of(farmer)} {now.outlook().of(farmer)}"
    if now.stage() is :turn(mover) {
      standing += " → {next.outlook().of(farmer)} {effect(now, next, farmer)}"
      if mover == farmer { standing = "» {standing}" }
    }

    if banked?.of(farmer) is some(sacks) {
      standing += " {sacks + now.outlook().of(farmer)}"
      if now.stage() is :turn(_) { standing += " → {sacks + next.outlook().of(farmer)}" }
    }

    expect screen.standing(place) == standing
    expect screen.last_move(place) == (last_moves.get(farmer) else "")
  }
}

// Checks that the message names the move that's then made, and the shares that it then gives.
fn check_message(screen: Screen, now: Game, next: Game) {
  flow = next.canal.flow(now.releases[now.round])
  :turn(farmer) = now.stage() else {
    drained = next.drained - now.drained
    soaked = next.soaked.sum() - now.soaked.sum()
    expect screen.message()
      == "{soaked + drained} units run down: {soaked} to the fields and {drained} to the drain."
    return
  }

  moved = next.moves[now.moves.size].gate
  gates = next.canal.gates
  from = gates[moved].from
  open = List
    .filled_by(gates.size, gate => gate)
    .filter(gate => gates[gate].from == from and gates[gate].is_open)
  shares = open.map(gate => flow.through[gate])
  water = flow.reaching[from]
  split = "splits {water} as {shares.map(share => "{share}").join(" + ")}"
  division = match shares {
    _ if water == 0 => "is dry for now"
    [] => "spills {water} to the drain"
    [share] => "sends all {share} through {letter(open[0])}"
    [first, .., last] if first > last => "{split}, odd units to the left"
    [first, .., last] if first < last => "{split}, odd units to the right"
    else => split
  }

  subject = if farmer is :you { "Enter" } else { farmer.title }
  verb = if gates[moved].is_open { "opens" } else { "closes" }
  expect screen.message() == "{subject} {verb} {letter(moved)}. Its junction {division}."
}

// What the table should say of the move that led from `now` to `next`.
fn move_report(now: Game, next: Game) -> Text {
  gate = next.moves[now.moves.size].gate
  verb = if next.canal.gates[gate].is_open { "opened" } else { "closed" }
  effects = Farmer.all.map(farmer => "{farmer.title} {effect(now, next, farmer)}")
  "{verb} {letter(gate)} {effects.join(" ")}"
}

// Checks that the harvest page names just the winners, and gives each farmer their own crops.
fn check_results(page: Str, game: Game) {
  lines = words_by_line(page)
  harvests = game.harvests()
  most = harvests.sacks.max() else 0
  expect lines[0].contains("with {most} sack")
  for farmer in Farmer.all {
    is_named = lines[0].contains(farmer.title) or lines[0].contains("All three")
    expect is_named == (harvests.of(farmer) == most)

    var crops = List<Text>()
    for number, field in game.fields {
      if field.owner != farmer { continue }
      water = game.soaked[number]
      crops.push("{field.crop.name} {field.condition(water).name} ({field.sacks(water)})")
    }

    row = lines.find_where(line => line.starts_with("{farmer.title} ") and line.ends_with(" sacks"))
      else panic("no row")
    expect lines[row + 1] == crops.join(" ")
  }
}

// Plays a season to its harvest page, and checks the screen at every step.
fn check_season(edit sitting: Sitting, choices: [u8; 12], banked: Harvests? = none) {
  var last_outlook = sitting.state.app.game.outlook()
  var last_moves = Map<Farmer, Text>()
  while sitting.state.app.game.stage() is not :harvest {
    now = copy sitting.state.app.game
    if sitting.state.app.is_your_turn() {
      gate = Int(choices[now.round]) % now.canal.gates.size
      if sitting.press("{letter(gate)}").contains("was just moved") { _ = sitting.press(right) }
    }

    before = sitting.screen()
    after = sitting.press("\r")
    next = sitting.state.app.game
    screen = Screen(before)
    check_map(screen, now, next)
    check_plots(screen, now, next)
    check_table(screen, now, next, last_moves, banked)
    check_message(screen, now, next)
    if now.stage() is :turn(farmer) { last_moves[farmer] = move_report(now, next) }

    if now.stage() is :release {
      expect water_shown(after).sum() == now.releases[..now.round + 1].sum()
      for plot, water in water_shown(after) {
        expect water == water_shown(before)[plot] + units_shown(before, plot)
      }
    } else {
      last_outlook = sitting.state.app.game.outlook()
    }
  }

  check_results(sitting.screen(), sitting.state.app.game)
  for farmer in Farmer.all {
    expect sitting.screen().lines().any(line => {
      line.starts_with("   {farmer.title} ") and line.contains(" {last_outlook.of(farmer)} of ")
    })
  }
}

test "in any season, the water and the harvest turn out as the screen said" (
  valley_number: u64,
  choices: [u8; 12],
) {
  var sitting = sit_down(valley_number)
  check_season(edit sitting, choices)
}

test "a gentle season turns out as the screen said too" (valley_number: u64, choices: [u8; 12]) {
  var sitting = sit_down(valley_number, :gentle)
  check_season(edit sitting, choices)
}

test "in any match, each farmer opens one season, and each season's sacks count once" (
  valley_number: u64,
  choices: [[u8; 12]; 3],
) {
  set_time_limit(120s)
  var sitting = sit_down(valley_number, file: "match")
  start = copy sitting.state.app.game
  var banked = no_sacks, rows = Farmer.all.map(farmer => "{farmer.title}")
  for place, opener in turn_order(start.first_mover, 0) {
    if place > 0 { _ = sitting.press("n") }
    game = copy sitting.state.app.game
    expect sitting.screen().lines()[1].starts_with(" Season {place + 1}/3 ")
    expect game.stage() == :turn(opener) and game.held_gate() is none and game.soaked.sum() == 0
    expect game.canal == start.canal and game.releases == start.releases

    check_season(edit sitting, choices[place], banked)
    lines = words_by_line(sitting.screen())
    for row, sacks in sitting.state.app.game.harvests().sacks {
      banked.sacks[row] += sacks
      rows[row] += " {sacks}"
      expect lines[20 + row] == "{rows[row]} {banked.sacks[row]}"
    }

    expect lines[1].contains("the match") == (place == 2)
  }

  verdict = sitting.screen().lines()[1]
  for farmer in Farmer.all {
    is_named = verdict.contains(farmer.title) or verdict.contains("All three")
    expect is_named == (banked.of(farmer) == banked.sacks.max())
  }
}
