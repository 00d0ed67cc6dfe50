// A match's pages, and going on from each of its harvests.
import system { FakeDisk }
import ./app { App }
import ./player {
  Point, Sitting, changed_elsewhere, escape, file_with, match_at, sit_down, too_small, up,
}
import ./samples { match_after, totals }
import ./saved_match { SavedMatch }
import ./screens { water_shown }
import ./view { thinking_time }

with Fs, Disk, FileInfo, FileControl = FakeDisk.new()

// From season to season

test "after a match's first two harvests, only n goes on" {
  var sitting = sit_down(file: file_with(match_after(2, seasons: each(1, 2))))
  page = sitting.screen()
  expect page.lines()[23] == " n next season   ? rules   q quit"
  for key in ["\r", " ", "r"] { expect sitting.press(key) == page }
  expect sitting.wait(3s) == page and sitting.press("n").contains("Release 1/12")
}

test "the next season starts afresh, and the board adds the match outlooks" {
  var sitting = sit_down(file: file_with(match_after(2, seasons: 1)))
  board = sitting.press("n")
  expect board.contains("Season 2/3") and board.contains("Release 1/12")
  expect water_shown(board).sum() == 0 and not board.contains("×")
  expect sitting.state.app.game.canal.gates.count(gate => not gate.is_open) == 1
  expect board.contains("█d█")
  expect board.lines()[18..23] == [
    "   Order Sacks Outlook     Match outlook  Last move  Its effect on the outlook",
    " » Mara      0 42 → 42 0    59 →  59",
    "   Osk       0 42 →  7 -35  71 →  36",
    "   You       0 41 → 23 -18  54 →  36",
    " Mara closes e. Its junction spills 7 to the drain.",
  ]
}

test "the third harvest names the match's winners, and then r and n start another match" {
  finished = match_after(35, seasons: 3)
  var sitting = sit_down(file: file_with(finished))
  lines = sitting.screen().lines().map(line => "{line}")
  expect lines[..2] == [
    " The harvest is in. Mara wins season 3, with 57 sacks.",
    " Mara and Osk share the match, with 156 sacks each.",
  ]
  expect lines[18..23] == [
    " Of 241 units released, 202 soaked into the fields and 39 ran to the drain.",
    "      Season 1  Season 2  Season 3  Total  This was valley 35.",
    " You         8         2         9     19",
    " Mara       48        51        57    156",
    " Osk        46        56        54    156",
  ]
  expect sitting.press("ry") == sit_down(35, file: "replayed").screen()

  var again = sit_down(file: file_with(finished))
  Random.below.answer_next(40)
  expect again.press("ny") == sit_down(41, file: "new").screen()
}

// Replacing a finished match

test "n and r ask before they replace a finished match" {
  var sitting = sit_down(2, file: "match")
  last_page = sitting.finish_match()
  expect last_page.contains("Mara wins the match")
    and totals(sitting.state.app).sacks == [42, 101, 76]
  before = copy Fs.files

  for (key, answer) in [("n", "n"), ("r", escape)] {
    question = sitting.press(key)
    expect Fs.files == before
    expect question.lines()[..23] == last_page.lines()[..23]
    expect question.lines()[23] == " Replace this match?   y replace it   n keep it"
    expect sitting.press("\r") == question
    expect sitting.press(answer) == last_page and Fs.files == before
  }

  expect sitting.press("ry") == sit_down(2, file: "fresh").screen()
  expect sit_down(file: "match").state.app == App.new(2, is_match: true, rivals: :usual)
}

test "while it asks whether to replace a match, other keys do nothing" {
  var sitting = sit_down(file: file_with(match_at(:last_page)))
  question = sitting.press(each("n", "r"))
  for key in ["\r", " ", "q", "?", "r", "a", "Y", up] { expect sitting.press(key) == question }
  expect sitting.wait(3s) == question and not sitting.session.has_quit()
}

test "in a window that's too small, the question waits unanswered" {
  var sitting = sit_down(file: file_with(match_at(:last_page)))
  question = sitting.press("n")
  _ = sitting.resize(79, 24)
  expect sitting.press(each("y", "n")).contains("Paused.")
  expect sitting.resize(80, 24) == question
}

test "q quits in a window that's too small, even while the question waits" {
  var sitting = sit_down(2, file: "match")
  _ = sitting.finish_match()
  before = copy Fs.files
  expect sitting.press("n").contains("Replace this match?")
  expect sitting.resize(79, 24).trim() == too_small
  _ = sitting.press("q")
  expect sitting.session.has_quit() and Fs.files == before
}

test "y doesn't replace what was changed elsewhere, and the warning stays in view as it asks" {
  var sitting = sit_down(file: file_with(match_at(:last_release)))
  Fs.files["match"] = copy "hello".bytes
  question = sitting.press(" r")
  expect question.contains(changed_elsewhere) and question.contains("Replace this match?")
  board = sitting.press("y")
  expect board.contains("Season 1/3") and board.contains(changed_elsewhere)
  expect Fs.files["match"] == "hello".bytes
}

test "after a gentle match, r and n start gentle matches, which are saved as gentle" {
  var sitting = sit_down(2, :gentle, file: "match")
  expect sitting.finish_match().contains("Mara wins the match, with 182 sacks.")

  (key, valley_number) = each(("r", u64(2)), ("n", u64(41)))
  if key == "n" { Random.below.answer_next(40) }
  _ = sitting.press("{key}y")
  var resumed = sit_down(file: "match")
  expect resumed.state.app == App.new(valley_number, is_match: true, rivals: :gentle)
  expect resumed.state.app == sitting.state.app
  if key == "r" {
    _ = sitting.finish()
    expect sitting.harvest() == [51, 64, 54]
  }
}

table Key | typed: Str {
  n       | "n"
  r       | "r"
  y       | "y"
  q       | "q"
  a       | "a"
  rules   | "?"
  enter   | "\r"
  escape  | "\x1b"
}

type Input = press(Key) | wait | resize(is_small: Bool)

fn Sitting.give(edit self, input: Input) {
  match input {
    :press(key) => _ = @press(key.typed)
    :wait => @session.advance(thinking_time)
    :resize(is_small) => @session.resize(if is_small { (79, 24) } else { (80, 24) })
  }

  _ = @screen()
}

fn has_all_play_of(later: SavedMatch, earlier: SavedMatch) -> Bool {
  if later.valley != earlier.valley or later.seasons.size < earlier.seasons.size { return false }
  for number, season in earlier.seasons {
    now = later.seasons[number]
    if now.gates.first_items(season.gates.size) != season.gates { return false }
    if now.releases < season.releases { return false }
  }

  true
}

test "whatever is pressed, saved play only goes when y answers the question" (
  point: Point,
  inputs: List<Input>,
) {
  set_time_limit(120s)
  var sitting = sit_down(file: file_with(match_at(point)))
  for input in inputs {
    if sitting.session.has_quit() { break }
    before = SavedMatch.decode(Fs.files["match"])
    agrees = input == :press(:y) and sitting.screen().contains("Replace this match?")
    sitting.give(input)
    expect has_all_play_of(SavedMatch.decode(Fs.files["match"]), before) == not agrees
  }
}
