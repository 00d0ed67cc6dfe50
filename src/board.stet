// Draws the whole board while the season lasts.
import extra/tui { Frame, Run, Style }
import ./app { App, Report, seasons_per_match }
import ./canal { Canal }
import ./canal_map { Scene, letter }
import ./field { Farmer }
import ./game { Game, turn_order }
import ./paint
import ./plots

const table_row = 18

// Where each column of the farmers' table starts. They close up to make room for the match outlook.
data Columns { sacks: Int, outlook: Int, last_move: Int, effect: Int }

const season_columns = Columns { sacks: 11, outlook: 19, last_move: 34, effect: 46 }
const match_columns = Columns { sacks: 9, outlook: 15, last_move: 42, effect: 53 }
const match_outlook_column = 27

pub fn draw(edit frame: Frame, app: App) {
  game = app.game

  // The map, the plots and the message all show this one canal, so they can't disagree.
  preview = if app.pending_move() is some(gate) { game.canal.toggled(gate) } else { game.canal }
  scene = Scene {
    canal: game.canal,
    preview,
    release: game.releases[game.round],
    held: game.held_gate(),
    selected: app.selected,
    front: if game.stage() is :release { app.release_step } else { none },
  }

  draw_heading(edit frame, app)
  canal_map.draw(edit frame, scene)
  plots.draw(edit frame, game, preview)
  draw_farmers(edit frame, app)
  frame.put_row(1, paint.message_row, message(app, preview))
}

fn draw_heading(edit frame: Frame, app: App) {
  frame.put(1, 0, "Valley {app.valley_number}", paint.faint)
  frame.put(29, 0, "Release {app.game.round + 1}/12".pad_start(13), paint.strong)
  for round, units in app.game.releases {
    is_next = round == app.game.round
    text = if round < app.game.round { " ·" } else { "{units}" }
    frame.put(44 + 3 * round, 0, text, Style { ..paint.water, reverse: is_next })
  }

  if app.is_match {
    frame.put(1, 1, "Season {app.season_number()}/{seasons_per_match}", paint.strong)
  }
}

// Lists the farmers in this round's order.
fn draw_farmers(edit frame: Frame, app: App) {
  game = app.game
  columns = if app.is_match { match_columns } else { season_columns }
  frame.put(3, table_row, "Order", paint.faint)
  frame.put(columns.sacks, table_row, "Sacks", paint.faint)
  frame.put(columns.outlook, table_row, "Outlook", paint.faint)
  if app.is_match {
    frame.put(match_outlook_column, table_row, "Match outlook", paint.faint)
  }

  frame.put(columns.last_move, table_row, "Last move", paint.faint)
  frame.put(columns.effect, table_row, "Its effect on the outlook", paint.faint)

  for place, farmer in turn_order(game.first_mover, game.round) {
    row = table_row + 1 + place
    if game.stage() == :turn(farmer) { frame.put(1, row, "»", paint.changed) }
    frame.put(3, row, farmer.title, paint.farmer(farmer))
    frame.put(columns.sacks, row, "{game.harvests().of(farmer)}".pad_start(5), paint.plain)

    outlook = game.outlook().of(farmer)
    frame.put(columns.outlook, row, "{outlook}".pad_start(2), paint.strong)
    if app.pending_move() is some(gate) {
      after = game.outlook_after(gate).of(farmer)
      frame.put(columns.outlook + 3, row, "→ {"{after}".pad_start(2)}", paint.changed)
      frame.put_row(columns.outlook + 8, row, [difference(after - outlook)])
    }

    if app.is_match { draw_match_outlook(edit frame, row, app, farmer) }
    if app.last_moves.get(farmer) is some(report) { draw_report(edit frame, row, columns, report) }
  }
}

fn draw_match_outlook(edit frame: Frame, row: Int, app: App, farmer: Farmer) {
  outlook = app.with_banked(app.game.outlook()).of(farmer)
  frame.put(match_outlook_column, row, "{outlook}".pad_start(3), paint.strong)
  if app.pending_move() is some(gate) {
    after = app.with_banked(app.game.outlook_after(gate)).of(farmer)
    frame.put(match_outlook_column + 4, row, "→ {"{after}".pad_start(3)}", paint.changed)
  }
}

fn draw_report(edit frame: Frame, row: Int, columns: Columns, report: Report) {
  verb = if report.opened { "opened" } else { "closed" }
  frame.put(columns.last_move, row, "{verb} {letter(report.gate)}", paint.plain)
  for place, farmer in Farmer.all {
    name = Run { text: "{farmer.title} ", style: paint.faint }
    change = report.after.of(farmer) - report.before.of(farmer)
    frame.put_row(columns.effect + 10 * place, row, [name, difference(change)])
  }
}

fn difference(sacks: Int) -> Run {
  if sacks > 0 { return Run { text: "+{sacks}", style: paint.good } }
  Run { text: "{sacks}", style: if sacks < 0 { paint.bad } else { paint.faint } }
}

// `canal` is the canal as the pending move would leave it.
fn message(app: App, canal: Canal) -> List<Run> {
  game = app.game
  release = game.releases[game.round]
  :turn(farmer) = game.stage() else {
    flow = canal.flow(release)
    text = "{release} units run down: {flow.soaking.sum()} to the fields and {flow.drained} to the drain."
    return [Run { text, style: paint.water }]
  }

  gate = app.selected else return [
    Run { text: "Your turn. Press a gate's letter to see what it would do.", style: paint.strong },
  ]

  if game.held_gate() == gate {
    text = "Gate {letter(gate)} was just moved, and nobody may reverse that. Choose another."
    return [Run { text, style: paint.bad }]
  }

  subject = if farmer is :you { "Enter" } else { farmer.title }
  verb = if canal.gates[gate].is_open { "opens" } else { "closes" }
  [
    Run { text: "{subject} {verb} {letter(gate)}. ", style: paint.farmer(farmer) },
    Run {
      text: "Its junction {division(canal, canal.gates[gate].from, release)}.",
      style: paint.plain,
    },
  ]
}

// Says in words how a junction divides its water.
fn division(canal: Canal, junction: Size, release: Size) -> Text {
  flow = canal.flow(release)
  units = flow.reaching[junction]
  if units == 0 { return "is dry for now" }
  match canal.open_gates(junction) {
    [] => "spills {units} to the drain"
    [only] => "sends all {units} through {letter(only)}"
    open => {
      sum = open.map(gate => "{flow.through[gate]}").join(" + ")
      odd = if units % open.size == 0 {
        ""
      } else {
        ", odd units to the {canal.junctions[junction].name}"
      }

      "splits {units} as {sum}{odd}"
    }
  }
}
