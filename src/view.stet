// Which page is shown, what each key does, and how long the computer's steps take.
import extra/term_ui as ui
import extra/tui { Frame }
import ./app { App, random_valley }
import ./board
import ./canal_map { letter }
import ./computer { Rivals }
import ./help
import ./match_file { MatchFile }
import ./paint
import ./question { Another, Question }
import ./results

// A computer farmer's move is shown for this long before it's made.
pub const thinking_time = 1800ms
const release_step_time = 100ms

// The game only goes on while the mode is `playing`.
type Mode = reading_rules | playing | asking(Question)

// `app.is_match` says whether this is a match, and `file` is only asked about its saves.
pub type State { pub readonly app: App, file: MatchFile?, mode: Mode = :reading_rules }
  // Every match has a file, and a single season never does.
  claim @app.is_match == (@file is not none)

pub fn State.start_season(valley_number: u64?, rivals: Rivals) -> State {
  app = App.new(valley_number else random_valley(), is_match: false, rivals: rivals)
  State { app, file: none }
}

pub fn State.open_match(path: Path, valley_number: u64?, rivals: Rivals) -> State {
  (app, file) = match_file.open(path, valley_number, rivals)
  State { app, file }
}

// Returns none unless this is a match that isn't saved.
fn State.warning(self) -> Text? {
  match try @file?.status {
    :saved => none
    :failed => "The match isn't saved."
    :changed_elsewhere => "The match isn't saved. FILE was changed elsewhere."
  }
}

// This runs again after every key or timer, so the state only changes inside a handler.
pub fn show(edit state: State) {
  ui.with_size((columns, rows) => {
    if columns < paint.columns or rows < paint.rows {
      show_paused(edit state)
    } else {
      handle_events(edit state)
      ui.canvas((edit frame) => draw_centered(edit frame, page_for(state)))
    }
  })
}

fn show_paused(edit state: State) {
  if state.mode is :asking(question) and question is :quit_unsaved(_) {
    ui.text("{question.text()} y quits, n doesn't.")
    return take_answer(edit state, question)
  }

  // The warning comes first, since the window may have no room for the rest.
  needs = "Paused. The valley needs a window of {paint.columns} by {paint.rows}, or q quits."
  ui.text(if state.warning() is some(warning) { "{warning} {needs}" } else { needs })
  if ui.is_pressed(:char('q')) { quit_or_ask(edit state, is_window_small: true) }
}

fn handle_events(edit state: State) {
  match state.mode {
    :reading_rules => if is_go_pressed() or ui.is_pressed(:escape) or ui.is_pressed(:char('?')) {
      state.mode = :playing
    }
    :playing => {
      if state.app.game.stage() is :harvest {
        offer_another(edit state)
      } else {
        play(edit state.app)
      }

      if ui.is_pressed(:char('?')) { state.mode = :reading_rules }
    }
    :asking(question) => take_answer(edit state, question)
  }

  // This comes before the page is drawn, so a step is never shown before its save is tried.
  if edit state.file is some(file) { file.keep_up(state.app) }

  if state.mode is not :asking(_) and ui.is_pressed(:char('q')) {
    quit_or_ask(edit state, is_window_small: false)
  }
}

fn is_go_pressed() -> Bool { ui.is_pressed(:enter) or ui.is_pressed(:char(' ')) }

// The q key is next to gate a's, so play that isn't saved isn't lost to one slip.
fn quit_or_ask(edit state: State, is_window_small: Bool) {
  if edit state.file is some(file) { file.make_sure(state.app) }
  question = state.question_before_quitting(is_window_small) else return ui.quit()
  state.mode = :asking(question)
}

fn State.question_before_quitting(self, is_window_small: Bool) -> Question? {
  if @app.is_match { return :quit_unsaved(try @warning()) }
  is_under_way = not @app.game.moves.is_empty() and @app.game.stage() is not :harvest
  if is_under_way and not is_window_small { :give_up_season } else { none }
}

fn take_answer(edit state: State, question: Question) {
  if ui.is_pressed(:char('y')) {
    match question {
      :give_up_season | :quit_unsaved(_) => ui.quit()
      :replace_match(another) => {
        start_another(edit state.app, another)
        state.mode = :playing
      }
    }
  }

  if ui.is_pressed(:char('n')) or ui.is_pressed(:escape) { state.mode = :playing }
}

fn play(edit app: App) {
  for gate in 0..app.game.canal.gates.size {
    if ui.is_pressed(:char(letter(gate))) { app.select(gate) }
  }

  if ui.is_pressed(:left) { app.step_selection(:left) }
  if ui.is_pressed(:right) { app.step_selection(:right) }
  if ui.is_pressed(:up) { app.step_selection(:up) }
  if ui.is_pressed(:down) { app.step_selection(:down) }
  if ui.is_pressed(:escape) { app.let_go() }
  if is_go_pressed() { app.proceed() }

  match app.game.stage() {
    :turn(:you) | :harvest => {}
    :turn(_) => if ui.after("move {app.game.moves.size}", thinking_time) { app.proceed() }
    :release => if ui.every("water", release_step_time) { app.advance_water() }
  }
}

fn offer_another(edit state: State) {
  if state.app.is_between_seasons() {
    if ui.is_pressed(:char('n')) { state.app.start_next_season() }
  } else {
    if ui.is_pressed(:char('n')) { ask_for_another(edit state, :new_valley) }
    if ui.is_pressed(:char('r')) { ask_for_another(edit state, :same_valley) }
  }
}

// Another match would replace this one's result in the file.
fn ask_for_another(edit state: State, another: Another) {
  if state.app.is_match {
    state.mode = :asking(:replace_match(another))
  } else {
    start_another(edit state.app, another)
  }
}

fn start_another(edit app: App, another: Another) {
  valley_number = if another is :new_valley { random_valley() } else { app.valley_number }
  app = App.new(valley_number, app.is_match, app.rivals)
}

fn draw_centered(edit frame: Frame, page: Frame) {
  // While the window is being resized, the frame can be smaller than the page for a pass.
  left = max(frame.columns - page.columns, 0) / 2
  top = max(frame.rows - page.rows, 0) / 2
  frame = paint.blank((frame.columns, frame.rows))
  frame.put_frame(left, top, page)
}

fn page_for(state: State) -> Frame {
  var page = paint.blank((paint.columns, paint.rows))
  match state.mode {
    :reading_rules => {
      help.draw(edit page, state.app.rivals)
      draw_warning(edit page, help.spare_row, state)
      paint.key_line(edit page, [("Enter", "play"), ("q", "quit")])
    }
    :playing => {
      draw_game(edit page, state)
      paint.key_line(edit page, game_keys(state.app) + [("?", "rules"), ("q", "quit")])
    }
    :asking(question) => {
      draw_game(edit page, state)
      question.draw(edit page)
    }
  }

  page
}

// Draws the board or the harvest, and fills in the row that they leave spare.
fn draw_game(edit page: Frame, state: State) {
  app = state.app
  if app.game.stage() is :harvest {
    results.draw(edit page, app)
  } else {
    board.draw(edit page, app)
  }

  if app.rivals is :gentle { draw_gentle_label(edit page) }
  draw_warning(edit page, paint.spare_row, state)
}

fn draw_gentle_label(edit page: Frame) {
  label = "Gentle rivals"
  page.put(paint.columns - 1 - label.size, paint.spare_row, label, paint.good)
}

fn draw_warning(edit page: Frame, row: Int, state: State) {
  if state.warning() is some(warning) { page.put(0, row, " {warning} ", paint.alarm) }
}

fn game_keys(app: App) -> List<(Text, Text)> {
  gates = "a-{letter(app.game.canal.gates.size - 1)} or arrows"
  match app.game.stage() {
    :turn(:you) => [(gates, "try a gate"), ("Enter", "move it"), ("Esc", "let go")]
    :turn(_) | :release => [("Space", "hurry")]
    :harvest if app.is_between_seasons() => [("n", "next season")]
    :harvest if app.is_match => [("n", "match on a new valley"), ("r", "match on this one")]
    :harvest => [("n", "new valley"), ("r", "replay this one")]
  }
}
