// Which page is shown, what each key does, and how long the computer's steps take.
import extra/term_ui as ui
import extra/tui { Frame }
import ./app { App, random_valley }
import ./board
import ./canal_map { letter }
import ./computer { Rivals }
import ./help
import ./match_file { MatchFile }
import ./paint
import ./results

// A computer farmer's move is shown for this long before it's made.
pub const thinking_time = 1800ms
const release_step_time = 100ms

// Where to play after the last harvest.
type Another = new_valley | same_valley

// The game only goes on while the page is `game`.
type Page = help | game | confirm_quit | confirm_replace(Another)

// `app.is_match` says whether this is a match, and `file` is only asked about its saves.
pub type State { pub readonly app: App, file: MatchFile?, page: Page = :help }
  // Every match has a file, and a single season never does.
  claim @app.is_match == (@file is not none)

pub fn State.start_season(valley_number: u64?, rivals: Rivals) -> State {
  app = App.new(valley_number else random_valley(), is_match: false, rivals: rivals)
  State { app, file: none }
}

pub fn State.open_match(path: Path, valley_number: u64?, rivals: Rivals) -> State {
  (app, file) = match_file.open(path, valley_number, rivals)
  State { app, file }
}

fn State.is_unsaved_match(self) -> Bool { @file is some(file) and file.status is not :saved }

// This runs again after every key or timer, so the state only changes inside a handler.
pub fn show(edit state: State) {
  ui.with_size((columns, rows) => {
    if columns < paint.columns or rows < paint.rows {
      show_paused(edit state)
    } else {
      handle_events(edit state)
      ui.canvas((edit frame) => draw_centered(edit frame, state))
    }
  })
}

// The warning comes first, since the window may have no room for the rest.
fn show_paused(edit state: State) {
  if state.is_unsaved_match() and state.page is :confirm_quit {
    ui.text("{warning(state)} y quits, n doesn't.")
    return take_answer(edit state)
  }

  needs = "Paused. The valley needs a window of {paint.columns} by {paint.rows}, or q quits."
  ui.text(if state.is_unsaved_match() { "{warning(state)} {needs}" } else { needs })
  if ui.is_pressed(:char('q')) {
    if state.app.is_match { ask_to_quit(edit state) } else { ui.quit() }
  }
}

fn handle_events(edit state: State) {
  match state.page {
    :help => {
      if is_go_pressed() or ui.is_pressed(:escape) or ui.is_pressed(:char('?')) {
        state.page = :game
      }

      if ui.is_pressed(:char('q')) { ask_to_quit(edit state) }
    }
    :game => {
      if state.app.game.stage() is :harvest {
        offer_another(edit state)
      } else {
        play(edit state.app)
      }

      // This comes before the page is drawn, so a step is never shown before its save is tried.
      if edit state.file is some(file) { file.keep_up(state.app) }

      if ui.is_pressed(:char('?')) { state.page = :help }
      if ui.is_pressed(:char('q')) { ask_to_quit(edit state) }
    }
    :confirm_quit => take_answer(edit state)
    :confirm_replace(another) => {
      if ui.is_pressed(:char('y')) {
        start_another(edit state.app, another)
        if edit state.file is some(file) { file.keep_up(state.app) }
        state.page = :game
      }

      if is_back_pressed() { state.page = :game }
    }
  }
}

fn is_go_pressed() -> Bool { ui.is_pressed(:enter) or ui.is_pressed(:char(' ')) }
fn is_back_pressed() -> Bool { ui.is_pressed(:char('n')) or ui.is_pressed(:escape) }

// The q key is next to gate a's, so play that isn't saved isn't lost to one slip.
fn ask_to_quit(edit state: State) {
  if edit state.file is some(file) { file.make_sure(state.app) }

  game = state.app.game
  would_lose_play = if state.app.is_match {
    state.is_unsaved_match()
  } else {
    not game.moves.is_empty() and game.stage() is not :harvest
  }

  if would_lose_play { state.page = :confirm_quit } else { ui.quit() }
}

fn take_answer(edit state: State) {
  if ui.is_pressed(:char('y')) { ui.quit() }
  if is_back_pressed() { state.page = :game }
}

fn play(edit app: App) {
  for gate in 0..app.game.canal.gates.size {
    if ui.is_pressed(:char(letter(gate))) { app.select(gate) }
  }

  if ui.is_pressed(:left) { app.step_selection(:left) }
  if ui.is_pressed(:right) { app.step_selection(:right) }
  if ui.is_pressed(:up) { app.step_selection(:up) }
  if ui.is_pressed(:down) { app.step_selection(:down) }
  if ui.is_pressed(:escape) { app.let_go() }
  if is_go_pressed() { app.proceed() }

  match app.game.stage() {
    :turn(:you) | :harvest => {}
    :turn(_) => if ui.after("move {app.game.moves.size}", thinking_time) { app.proceed() }
    :release => if ui.every("water", release_step_time) { app.advance_water() }
  }
}

fn offer_another(edit state: State) {
  if state.app.is_between_seasons() {
    if ui.is_pressed(:char('n')) { state.app.start_next_season() }
  } else {
    if ui.is_pressed(:char('n')) { ask_for_another(edit state, :new_valley) }
    if ui.is_pressed(:char('r')) { ask_for_another(edit state, :same_valley) }
  }
}

// Another match would replace this one's result in the file.
fn ask_for_another(edit state: State, another: Another) {
  if state.app.is_match {
    state.page = :confirm_replace(another)
  } else {
    start_another(edit state.app, another)
  }
}

fn start_another(edit app: App, another: Another) {
  valley_number = if another is :new_valley { random_valley() } else { app.valley_number }
  app = App.new(valley_number, app.is_match, app.rivals)
}

fn draw_centered(edit frame: Frame, state: State) {
  var page = paint.blank((paint.columns, paint.rows))
  if state.page is :help {
    help.draw(edit page, state.app.rivals)
  } else if state.app.game.stage() is :harvest {
    results.draw(edit page, state.app)
  } else {
    board.draw(edit page, state.app)
  }

  if state.page is not :help and state.app.rivals is :gentle {
    label = "Gentle rivals"
    page.put(paint.columns - 1 - label.size, paint.spare_row, label, paint.good)
  }

  if state.is_unsaved_match() {
    row = if state.page is :help { help.spare_row } else { paint.spare_row }
    page.put(0, row, " {warning(state)} ", paint.alarm)
  } else if state.page is :confirm_quit {
    page.put(1, paint.message_row, "Give up this season?".pad_end(paint.columns), paint.changed)
  }

  // The totals and a warning take up the rows above, so this question goes before its keys.
  question: Text? = if state.page is :confirm_replace(_) { "Replace this match?" } else { none }
  paint.key_line(edit page, question, keys(state))

  // While the window is being resized, the frame can be smaller than the page for a pass.
  left = max(frame.columns - paint.columns, 0) / 2
  top = max(frame.rows - paint.rows, 0) / 2
  frame = paint.blank((frame.columns, frame.rows))
  frame.put_frame(left, top, page)
}

fn warning(state: State) -> Text {
  cause = if state.file?.status == :changed_elsewhere { " FILE was changed elsewhere." } else { "" }
  question = if state.page is :confirm_quit { " Quit anyway?" } else { "" }
  "The match isn't saved.{cause}{question}"
}

fn keys(state: State) -> List<(Text, Text)> {
  match state.page {
    :help => [("Enter", "play"), ("q", "quit")]
    :game => game_keys(state.app) + [("?", "rules"), ("q", "quit")]
    :confirm_quit => [("y", "quit"), ("n", "play on")]
    :confirm_replace(_) => [("y", "replace it"), ("n", "keep it")]
  }
}

fn game_keys(app: App) -> List<(Text, Text)> {
  gates = "a-{letter(app.game.canal.gates.size - 1)} or arrows"
  match app.game.stage() {
    :turn(:you) => [(gates, "try a gate"), ("Enter", "move it"), ("Esc", "let go")]
    :turn(_) | :release => [("Space", "hurry")]
    :harvest if app.is_between_seasons() => [("n", "next season")]
    :harvest if app.is_match => [("n", "match on a new valley"), ("r", "match on this one")]
    :harvest => [("n", "new valley"), ("r", "replay this one")]
  }
}
