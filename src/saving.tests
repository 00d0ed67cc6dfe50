// What the player sees of a match's file: resuming, the warnings, and quitting.
import io
import system { FakeDisk }
import ./app { App }
import ./canal_map { letter }
import ./player {
  Point, Sitting, changed_elsewhere, escape, file_with, match_at, sit_down, too_small,
}
import ./samples { totals, unsealed_match }
import ./saved_match { Flaw, SavedMatch }
import ./screens { single_spaced, words_by_line }
import ./view { thinking_time }

with Fs, Disk, FileInfo, FileControl = FakeDisk.new()

// Goes to the board, the rules, a harvest page or a window that's too small, with some play made.
fn Sitting.go_to(edit self, place: Str) {
  _ = @press("a\r")
  match place {
    "rules" => _ = @press("?")
    "harvest" => _ = @finish()
    "small" => _ = @resize(40, 10)
    else => {}
  }
}

const places: List<Text> = ["board", "rules", "harvest", "small"]

// Saving and resuming

test "the steps that come by the clock are saved too" {
  var sitting = sit_down(2, file: "match")
  _ = sitting.press("a\r")
  for time in [thinking_time, thinking_time, 1600ms] {
    before = sitting.screen()
    expect sitting.wait(time) != before and sit_down(file: "match").screen() == sitting.screen()
  }

  expect sitting.screen().contains("Release 2/12")
}

test "the largest valley's number fits on the board, and its match resumes before anyone moves" {
  var sitting = sit_down(18_446_744_073_709_551_615, file: "match")
  board = sitting.screen()
  expect board.lines()[0]
    == " Valley 18446744073709551615  Release 1/12  18 23 18 22 22 19 23 19 22 20 26 18"
  _ = sitting.press("q")
  expect sitting.session.has_quit() and sit_down(file: "match").screen() == board
}

test "a harvest page comes back as it was, and a new season or match is saved" {
  var sitting = sit_down(35, file: "match")
  for key in ["n", "n", each("ny", "ry")] {
    page = sitting.finish()
    expect sit_down(file: "match").screen() == page
    expect sitting.press(key).contains("Release 1/12")
    expect sit_down(file: "match").screen() == sitting.screen()
  }

  expect sitting.screen().contains("Season 1/3")
}

test "a save with no seal may end in a newline" {
  Fs.files["match"] = copy "{unsealed_match}\n".bytes
  expect sit_down(file: "match").screen().contains("Mara opens d.")
}

test "a save with no seal opens, and is protected from its next save on" {
  Fs.files["match"] = copy unsealed_match.bytes
  var sitting = sit_down(file: "match")
  expect sitting.state.app.game.outlook().sacks == [31, 36, 0]
  expect sitting.screen().contains("Mara opens d.") and Fs.files["match"] == unsealed_match.bytes

  _ = sitting.press(" ")
  expect sit_down(file: "match").screen().contains("Osk opens a.")

  // Without the seal, this would be the same match a move earlier.
  Fs.files["match"] = Fs.files["match"].replace("[0,3]", "[0]")
  expect sit_down(file: "match") fails Flaw.damaged
}

// When a save fails

test "the warning hides nothing on any page" {
  place = each("board", "rules", "harvest")
  var saved = sit_down(2, file: "saved"), unsaved = sit_down(2, file: "unsaved")
  saved.go_to(place)
  Fs.free_bytes = 0
  unsaved.go_to(place)
  expect unsaved.screen().replace(" The match isn't saved.", "") == saved.screen()
}

test "a gentle game's label shares a row with either warning" {
  var sitting = sit_down(2, :gentle, file: "match")
  warning = if each(false, true) {
    Fs.files["match"] = copy "hello".bytes
    changed_elsewhere
  } else {
    Fs.free_bytes = 0
    "The match isn't saved."
  }

  sitting.go_to(each("board", "harvest"))
  expect words_by_line(sitting.press("q"))[17] == "{warning} Quit anyway? Gentle rivals"
}

test "the label, the warning and each question have their places, on every page" {
  var sitting = sit_down(2, :gentle, file: "match")
  _ = sitting.finish_match()
  Fs.files["match"] = copy "hello".bytes

  replacing = sitting.press("qnr")
  expect replacing.lines()[1] == " Mara wins the match, with 182 sacks."
  expect replacing.lines()[17] == " {changed_elsewhere}".pad_end(66) + "Gentle rivals"
  expect replacing.lines()[20..23].map(line => line.words().last()?.to_int()) == [145, 182, 148]
  expect replacing.lines()[23] == " Replace this match?   y replace it   n keep it"

  rules = sitting.press("n?")
  expect rules.contains("Turns at the Sluice") and not rules.contains("Gentle rivals")
  expect rules.lines()[1] == " {changed_elsewhere}"

  quitting = sitting.press("q")
  expect quitting.lines()[..17] == replacing.lines()[..17]
  expect quitting.lines()[17] == " {changed_elsewhere} Quit anyway?  Gentle rivals"
  expect quitting.lines()[23] == " y quit   n play on"
  expect sitting.press("n").lines()[..23] == replacing.lines()[..23]

  expect single_spaced(sitting.resize(79, 24)) == "{changed_elsewhere} {too_small}"
  expect single_spaced(sitting.press("q")) == "{changed_elsewhere} Quit anyway? y quits, n doesn't."
  expect not sitting.session.has_quit()
  _ = sitting.press("y")
  expect sitting.session.has_quit() and Fs.files["match"] == "hello".bytes
}

test "the warning goes when a save succeeds" {
  var sitting = sit_down(2, file: "match")
  Fs.free_bytes = 0
  expect sitting.press("a\r").contains("isn't saved")
  Fs.free_bytes = 1_000_000
  expect not sitting.press(" ").contains("isn't saved")
  _ = sitting.press("q")
  expect sitting.session.has_quit() and sit_down(file: "match").state.app.game.moves.size == 2
}

test "a forgotten game leaves newer play alone, and says so" {
  var forgotten = sit_down(3, file: "match", keys: ""), newer = sit_down(file: "match")
  _ = newer.finish()
  _ = newer.press("n")
  expect not newer.finish().contains("isn't saved")
    and totals(newer.state.app).sacks == [35, 92, 107]
  before = copy Fs.files

  _ = forgotten.press("\r")
  board = forgotten.wait(thinking_time)
  expect Fs.files == before
  expect board.contains("closed a") and board.contains(changed_elsewhere)
  expect forgotten.press("q").contains("{changed_elsewhere} Quit anyway?")
  _ = forgotten.press("y")
  expect forgotten.session.has_quit() and Fs.files == before

  season_3 = newer.press("n")
  expect season_3.contains("Season 3/3") and not season_3.contains("isn't saved")
  expect sit_down(file: "match").screen() == season_3
}

test "a file that's moved onto the match's is left alone, and saving goes on once it's gone" {
  var sitting = sit_down(2, file: "match")
  Fs.files["match"] = copy "hello".bytes
  board = sitting.press("a\r")
  expect Fs.files["match"] == "hello".bytes and board.contains(changed_elsewhere)

  _ = Fs.files.swap_remove("match")
  expect not sitting.press(" ").contains("isn't saved")
  expect sit_down(file: "match").state.app.game.moves.map(move => letter(move.gate)) == ['a', 'd']
}

// Quitting a match

test "q quits a saved match without asking" {
  var sitting = sit_down(2, file: "match")
  sitting.go_to(each(places))
  expect not sitting.screen().contains("isn't saved")
  _ = sitting.press("q")
  expect sitting.session.has_quit()
}

test "a match that isn't saved says so, and q asks first, wherever it's pressed" {
  var sitting = sit_down(2, file: "match")
  Fs.free_bytes = 0
  sitting.go_to(each(places))
  expect sitting.screen().contains("The match isn't saved.")
  expect sitting.press("yq").contains("The match isn't saved. Quit anyway?")
  expect sitting.press("q").contains("Quit anyway?")

  after = sitting.press(each("n", escape))
  expect after.contains("The match isn't saved.") and not after.contains("Quit anyway?")
  expect not sitting.session.has_quit()
  _ = sitting.press("qy")
  expect sitting.session.has_quit()
}

test "q saves a match that ended while its folder was away" {
  io.make_folders("saves")
  var sitting = sit_down(2, file: "saves/match", keys: "")
  io.rename("saves", "away")
  _ = sitting.press("\r")
  _ = sitting.finish_match()
  expect sitting.press("q").contains("The match isn't saved. Quit anyway?")
  _ = sitting.press("n")

  io.rename("away", "saves")
  _ = sitting.press("q")
  expect sitting.session.has_quit()
  var resumed = sit_down(file: "saves/match", keys: "")
  expect resumed.press("\r").contains("Mara wins the match")
    and totals(resumed.state.app).sacks == [42, 101, 76]
}

test "q saves a match whose file was removed, and asks if its folder was" {
  Fs.files["saves/match"] = copy unsealed_match.bytes
  var sitting = sit_down(file: "saves/match", keys: "")
  io.remove("saves/match")
  _ = sitting.press("q")
  expect sitting.session.has_quit() and Fs.files.has("saves/match")

  var resumed = sit_down(file: "saves/match", keys: "")
  expect resumed.state.app == sitting.state.app and resumed.press("\r").contains("Mara opens d.")
  io.remove_tree("saves")
  expect resumed.press("?q").contains("The match isn't saved. Quit anyway?")
  expect not resumed.session.has_quit()
}

type Mishap = step | remove | put_hello | fill_disk(Bool)

fn file_holds(app: App) -> Bool {
  saved = SavedMatch.decode(Fs.files.get("match") else return false) catch _ { return false }
  saved == SavedMatch.of(app)
}

test "whatever has happened, q quits just if the file holds the match, or can be made to" (
  point: Point,
  mishaps: List<Mishap>,
  is_on_rules: Bool,
  is_small: Bool,
) {
  set_time_limit(120s)
  var sitting = sit_down(file: file_with(match_at(point)))
  for mishap in mishaps {
    match mishap {
      :step => _ = sitting.step()
      :remove => _ = Fs.files.swap_remove("match")
      :put_hello => Fs.files["match"] = copy "hello".bytes
      :fill_disk(is_full) => Fs.free_bytes = if is_full { 0 } else { 1_000_000 }
    }

    _ = sitting.screen()
  }

  if is_on_rules { _ = sitting.press("?") }
  if is_small { _ = sitting.resize(79, 24) }
  shown = copy sitting.state.app
  before = copy Fs.files
  is_taken = before.get("match") == "hello".bytes
  needs_no_save = file_holds(shown)
  can_save = Fs.free_bytes > 0 and not is_taken

  page = sitting.press("q")
  expect sitting.session.has_quit() == (needs_no_save or can_save)
  expect sitting.session.has_quit() == file_holds(shown)
  if needs_no_save or not can_save { expect Fs.files == before }
  if not sitting.session.has_quit() {
    warning = if is_taken { changed_elsewhere } else { "The match isn't saved." }
    expect page.contains("{warning} Quit anyway?")
  }
}
