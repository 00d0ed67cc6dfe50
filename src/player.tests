// Plays the view as a player would, in a Session, which needs no terminal. You move first in
// valley 2, and Osk does in valley 3.
import io
import extra/term_ui as ui
import ./app { App }
import ./computer { Rivals }
import ./samples { steps_per_match, steps_per_season, take_step }
import ./saved_match { SavedMatch }
import ./view { State, show }

pub const escape = "\x1b"
pub const up = "\x1b[A"
pub const down = "\x1b[B"
pub const right = "\x1b[C"
pub const left = "\x1b[D"

pub const too_small = "Paused. The valley needs a window of 80 by 24, or q quits."
pub const changed_elsewhere = "The match isn't saved. FILE was changed elsewhere."

pub data Sitting { state: State, session: ui.Session }

// Starts a game as the command line does, so it's a match just if there's a file. Then it presses
// `keys` on the page of rules.
pub fn sit_down(
  valley_number: u64? = none,
  rivals: Rivals = :usual,
  file: Path? = none,
  keys: Str = "\r",
) -> Sitting {
  state = if file is some(path) {
    State.open_match(path, valley_number, rivals)
  } else {
    State.start_season(valley_number, rivals)
  }

  var sitting = Sitting { state, session: ui.Session.new((80, 24)) }
  expect sitting.screen().contains("Turns at the Sluice")
  _ = sitting.press(keys)
  sitting
}

// Saves a match in the file "match", to be resumed from there.
pub fn file_with(app: App) -> Path {
  io.save("match", SavedMatch.of(app).encode())
  "match"
}

pub table Point  | steps: Size {
  start          | 0
  second_harvest | 2 * steps_per_season + 1
  last_release   | steps_per_match - 1
  last_page      | steps_per_match
}

// Returns a match on valley 2 that was played plainly up to this point.
pub fn match_at(point: Point) -> App {
  var app = App.new(2, is_match: true, rivals: :usual)
  for _ in 0..point.steps { take_step(edit app) }
  app
}

pub fn Sitting.screen(edit self) -> Text {
  frame = @session.render((edit provider) => with ui.View = edit provider { show(edit @state) })
  frame.text()
}

pub fn Sitting.press(edit self, keys: Str) -> Text {
  @session.send_keys(keys, uses_alt: false)
  @screen()
}

pub fn Sitting.wait(edit self, time: Duration) -> Text {
  for _ in 0..time.ms() / 10 {
    @session.advance(10ms)
    _ = @screen()
  }

  @screen()
}

pub fn Sitting.resize(edit self, columns: Int, rows: Int) -> Text {
  @session.resize((columns, rows))
  @screen()
}

// Makes the next move, runs the release or starts the next season. On your turn it moves the first
// of these gates that's allowed. By default that's playing plainly.
pub fn Sitting.step(edit self, gate: Char = 'a', other: Char = 'b') -> Text {
  if @state.app.is_between_seasons() { return @press("n") }
  if @state.app.is_your_turn() and @press("{gate}").contains("was just moved") {
    _ = @press("{other}")
  }

  @press("\r")
}

// Plays on to the harvest.
pub fn Sitting.finish(edit self, gate: Char = 'a', other: Char = 'b') -> Text {
  while @state.app.game.stage() is not :harvest { _ = @step(gate, other) }
  @screen()
}

// Plays a match plainly, to its last page.
pub fn Sitting.finish_match(edit self) -> Text {
  for _ in 0..2 {
    _ = @finish()
    expect @press("n").contains("Release 1/12")
  }

  @finish()
}

pub fn Sitting.harvest(self) -> [Size; 3] { @state.app.game.harvests().sacks }
