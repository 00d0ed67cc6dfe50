// Which screen is shown, what each key does, and how long the computer's steps take.
import extra/term_ui as ui
import extra/tui { Frame }
import ./app { App, random_valley }
import ./board
import ./canal_map { letter }
import ./paint
import ./results

// A computer farmer's move is shown for this long before it's made.
const thinking_time = 1800ms
const release_step_time = 100ms

// This runs again after every key or timer, so the state only changes inside a handler.
pub fn show(edit app: App) {
  if app.game.stage() is :harvest { offer_another(edit app) } else { play(edit app) }
  if ui.is_pressed(:char('q')) { ui.quit() }
  ui.canvas((edit frame) => draw_centered(edit frame, app))
}

fn play(edit app: App) {
  for gate in 0..app.game.canal.gates.size {
    if ui.is_pressed(:char(letter(gate))) { app.select(gate) }
  }

  if ui.is_pressed(:escape) { app.let_go() }
  if ui.is_pressed(:enter) or ui.is_pressed(:char(' ')) { app.proceed() }

  match app.game.stage() {
    :turn(:you) | :harvest => {}
    :turn(_) => if ui.after("move {app.game.moves.size}", thinking_time) { app.proceed() }
    :release => if ui.every("water", release_step_time) { app.advance_water() }
  }
}

fn offer_another(edit app: App) {
  if ui.is_pressed(:char('n')) { app = App.new(random_valley()) }
  if ui.is_pressed(:char('r')) { app = App.new(app.valley_number) }
}

fn draw_centered(edit frame: Frame, app: App) {
  var page = paint.blank((paint.columns, paint.rows))
  if app.game.stage() is :harvest {
    results.draw(edit page, app)
  } else {
    board.draw(edit page, app)
  }

  paint.key_line(edit page, keys(app))

  frame = paint.blank((frame.columns, frame.rows))
  frame.put_frame(
    max(frame.columns - paint.columns, 0) / 2,
    max(frame.rows - paint.rows, 0) / 2,
    page,
  )
}

fn keys(app: App) -> List<(Text, Text)> {
  last_letter = letter(app.game.canal.gates.size - 1)
  match app.game.stage() {
    :turn(:you) => [
      ("a-{last_letter}", "try a gate"),
      ("Enter", "move it"),
      ("Esc", "let go"),
      ("q", "quit"),
    ]
    :turn(_) | :release => [("Space", "hurry"), ("q", "quit")]
    :harvest => [("n", "new valley"), ("r", "replay this one"), ("q", "quit")]
  }
}
