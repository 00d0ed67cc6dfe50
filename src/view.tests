import io
import system { FakeDisk }
import ./player {
  Point, Sitting, changed_elsewhere, down, escape, file_with, left, match_at, right, sit_down, up,
}
import ./samples { totals, unsealed_match }
import ./saved_match { Flaw, SavedMatch }
import ./screens { words_by_line }

with Fs, Disk, FileInfo, FileControl = FakeDisk.new()

test "a letter only tries a gate, and shows its effect on all three harvests" {
  var sitting = sit_down(2)
  expect sitting.press("b").lines()[18..23] == [
    "   Order   Sacks   Outlook        Last move   Its effect on the outlook",
    " » You         0   41 → 32 -9",
    "   Mara        0   42 → 30 -12",
    "   Osk         0   42 → 30 -12",
    " Enter closes b. Its junction splits 23 as 11 + 12, odd units to the right.",
  ]
  expect sitting.press(escape).contains("Your turn")
  expect sitting.state.app.game.moves.is_empty()
}

test "Enter moves the gate, with the effect that was shown" {
  var sitting = sit_down(2)
  expect sitting.press("b\r").contains("You         0   32 → ")
  expect sitting.screen().contains("closed b    You -9    Mara -12  Osk -12")
  expect sitting.screen().contains("█b█×")
}

test "the message says how the gate's junction would divide its water" {
  var sitting = sit_down(2)
  expect sitting.press("d")
    .contains("Enter opens d. Its junction splits 7 as 3 + 4, odd units to the right.")
  expect sitting.press("e").contains("Enter closes e. Its junction spills 7 to the drain.")
  expect sitting.press("f").contains("Enter closes f. Its junction sends all 8 through g.")
}

fn selected_after(keys: Str) -> Char? {
  var sitting = sit_down(2)
  _ = sitting.press(keys)
  sitting.state.app.selected.map(gate => letter(gate))
}

// In valley 2, gate a feeds d and e, and e feeds j, k and l.
test selected_after {
  down            => 'a'
  "a{right}"      => 'b'
  "a{left}"       => 'p'
  "p{right}"      => 'a'
  "e{down}"       => 'j'
  "j{down}"       => 'j'
  "l{up}"         => 'e'
  "l{up}{up}{up}" => 'a'
}

test "your turn waits for you, and Enter does nothing until you pick a gate" {
  var sitting = sit_down(2)
  _ = sitting.press("\r z")
  expect sitting.wait(5s).contains("Your turn") and sitting.state.app.game.moves.is_empty()
}

test "the computer shows its move, and makes it by itself or when hurried" {
  var sitting = sit_down(3)
  chosen = sitting.state.app.selected
  _ = sitting.wait(thinking_time - 100ms)
  expect sitting.state.app.game.moves.is_empty()
  expect sitting.wait(100ms).contains("Your turn") and sitting.state.app.game.held_gate() == chosen
  expect sit_down(3).press(" ") == sitting.screen()
}

test "you can't pick a computer farmer's gate for it" {
  untouched = sit_down(3).screen()
  for key in ["a", "b", escape, left, right, up, down] {
    expect sit_down(3).press(key) == untouched
  }
}

test "the gate just moved is refused, with the reason" {
  var sitting = sit_down(3)
  _ = sitting.press(" ")
  held = letter(sitting.state.app.game.moves[0].gate)
  expect sitting.press("{held}\r").contains("Gate {held} was just moved")
  expect sitting.state.app.game.moves.size == 1
}

test "the water runs downhill once all three have moved, and then soaks in" {
  var sitting = sit_down(2)
  start = sitting.press("h\r  ")
  expect start.contains("23 units run down") and not start.contains("║")
  halfway = sitting.wait(500ms).lines().map(line => line.contains("║"))
  expect halfway[4] and not halfway[10]
  expect sitting.wait(500ms).lines()[10].contains("║") and sitting.state.app.game.round == 0
  expect sitting.wait(1s).contains("Release 2/12")
}

test "the harvest shows who thrived, who was flooded and where the water went" {
  lines = words_by_line(sit_down(2).finish('a', 'd'))
  expect lines[0] == "The harvest is in. Mara wins, with 35 sacks."
  expect lines[2].starts_with("Mara") and lines[2].ends_with("35 of 67 sacks")
  expect lines[3] == "beans thrived (12) wheat flooded (8) rice parched (15)"
  expect lines[8].starts_with("You") and lines[8].ends_with("16 of 67 sacks")
  expect lines[15] == "92 10/21 1/21 9/33 12/13 5/13 34/21 57/13 15/33 15/33"
  expect lines[16] == "parched parched parched thrived parched flooded flooded parched parched"
  expect lines[19] == "Of 250 units released, 158 soaked into the fields and 92 ran to the drain."
}

test "after the harvest, r replays the valley and n starts another" {
  var sitting = sit_down(2)
  _ = sitting.finish('a', 'd')
  expect sitting.press("r") == sit_down(2).screen()
  _ = sitting.finish('a', 'd')
  Random.below.answer_next(40)
  expect sitting.press("n") == sit_down(41).screen()
}

test "a game with the usual rivals doesn't say that they're gentle" {
  var sitting = sit_down(2)
  expect not sitting.screen().contains("Gentle rivals")
  expect not sitting.finish().contains("Gentle rivals")
  expect sitting.harvest() == [13, 17, 29]
}

// Draws the board or the harvest page alone, with no label, warning or keys.
fn bare_page(app: App) -> List<Text> {
  var page = paint.blank((80, 24))
  if app.game.stage() is :harvest {
    results.draw(edit page, app)
  } else {
    board.draw(edit page, app)
  }

  page.text().lines().map(line => "{line}")
}

test "every board and harvest page of a gentle game says so, and that hides nothing" (
  valley_number: u64,
  is_match: Bool,
) {
  set_time_limit(120s)
  var sitting = sit_down(valley_number, :gentle, file: if is_match { "match" } else { none })
  loop {
    var expected = bare_page(sitting.state.app)
    expect expected[17].is_empty()
    expected[17] = "Gentle rivals".pad_start(79)
    expect sitting.screen().lines()[..23].map(line => "{line}") == expected.first_items(23)
    if sitting.state.app.game.stage() is :harvest { break }
    _ = sitting.step()
  }
}

test "after a gentle harvest, r and n start gentle seasons" {
  var sitting = sit_down(2, :gentle)
  page = sitting.finish()
  expect sitting.harvest() == [51, 64, 54] and page.contains("Gentle rivals")
  _ = sitting.press("r")
  expect sitting.finish() == page
  Random.below.answer_next(40)
  expect sitting.press("n").contains("Gentle rivals")
  expect sitting.state.app == App.new(41, rivals: :gentle)
}

test "the rules fit on their page, and the game waits while they're shown" {
  var sitting = sit_down(3)
  rules = sitting.press("?")
  expect rules.contains("it all drains.") and rules.contains("whoever is ahead.")
  expect rules.contains("--match FILE") and rules.contains("so you can stop any time.")
  expect sitting.wait(3s) == rules and sitting.state.app.game.moves.is_empty()
  expect sitting.press(escape) == sit_down(3).screen()
}

test "the rules describe the rivals that are being played, and the usual page mentions --gentle" {
  usual = sit_down(2).press("?").lines().map(line => "{line}")
  gentle = sit_down(2, :gentle).press("?").lines().map(line => "{line}")
  expect usual[19..21] == [
    " Rivals   Mara mostly minds her own crops. Osk is jealous of whoever is ahead.",
    "          If you're learning, start with --gentle for kinder ones.",
  ]
  expect gentle[19..21]
    == [" Rivals   Mara and Osk are gentle. They're glad when a neighbor does well.", ""]
  expect gentle[..19] == usual[..19] and gentle[21..] == usual[21..]
}

test "q asks first only while a season is under way" {
  var fresh = sit_down(2)
  _ = fresh.press("q")
  expect fresh.session.has_quit()

  var sitting = sit_down(2)
  expect sitting.press("b\rq").contains("Give up this season?")
  expect sitting.wait(3s).contains("Give up") and sitting.state.app.game.moves.size == 1
  expect not sitting.press("n").contains("Give up") and not sitting.session.has_quit()
  _ = sitting.press("qy")
  expect sitting.session.has_quit()

  var finished = sit_down(2)
  _ = finished.finish('a', 'd')
  _ = finished.press("q")
  expect finished.session.has_quit()
}

test "q on the page of rules asks too, if a season is under way" {
  var fresh = sit_down(2)
  _ = fresh.press("?q")
  expect fresh.session.has_quit()

  var sitting = sit_down(2)
  expect sitting.press("b\r?q").contains("Give up this season?") and not sitting.session.has_quit()
}

test "q quits at once in a window that's too small, and no other key does anything" {
  var sitting = sit_down(2)
  _ = sitting.press("b\r")
  _ = sitting.resize(79, 24)
  _ = sitting.press("\r ")
  expect sitting.state.app.game.moves.size == 1 and not sitting.session.has_quit()
  _ = sitting.press("q")
  expect sitting.session.has_quit()
}

test "a release that's paused or hurried still runs just once" {
  var hurried = sit_down(2), paused = sit_down(2)
  _ = hurried.press("h\r  ")
  _ = hurried.wait(500ms)
  _ = hurried.press(" ")
  expect hurried.state.app.game.round == 1

  _ = paused.press("h\r  ")
  _ = paused.wait(500ms)
  _ = paused.press(each("?", "q"))
  _ = paused.wait(3s)
  expect paused.state.app.game.round == 0
  _ = paused.press(escape)
  expect paused.wait(1500ms) == hurried.screen()
}

test "each letter selects its own gate" {
  for key in "abcdefghijklmnop".chars { expect selected_after("{key}") == key }
}

test "the game pauses in a window that's too small, and is centered in a large one" {
  var sitting = sit_down(3)
  (columns, rows) = each((79, 24), (80, 23))
  _ = sitting.resize(columns, rows)
  expect sitting.wait(3s).contains("needs a window of 80 by 24")
  expect sitting.state.app.game.moves.is_empty()
  expect sitting.resize(100, 30).lines()[3].starts_with("{" ".repeat(11)}Valley 3")
}

test "a screen of any size can be drawn" (columns: u8, rows: u8) {
  expect sit_down(2).resize(columns, rows).contains("Outlook") == (columns >= 80 and rows >= 24)
}

test "the steps that come by the clock are saved too" {
  var sitting = sit_down(2, file: "match")
  _ = sitting.press("a\r")
  for time in [thinking_time, thinking_time, 1600ms] {
    before = sitting.screen()
    expect sitting.wait(time) != before and sit_down(file: "match").screen() == sitting.screen()
  }

  expect sitting.screen().contains("Release 2/12")
}

test "a harvest page comes back as it was, and a new season or match is saved" {
  var sitting = sit_down(35, file: "match")
  for key in ["n", "n", each("ny", "ry")] {
    page = sitting.finish()
    expect sit_down(file: "match").screen() == page
    expect sitting.press(key).contains("Release 1/12")
    expect sit_down(file: "match").screen() == sitting.screen()
  }

  expect sitting.screen().contains("Season 1/3")
}

// Goes to the board, the rules, a harvest page or a window that's too small, with some play made.
fn Sitting.go_to(edit self, place: Str) {
  _ = @press("a\r")
  match place {
    "rules" => _ = @press("?")
    "harvest" => _ = @finish()
    "small" => _ = @resize(40, 10)
    else => {}
  }
}

const places: List<Text> = ["board", "rules", "harvest", "small"]

test "q quits a saved match without asking" {
  var sitting = sit_down(2, file: "match")
  sitting.go_to(each(places))
  expect not sitting.screen().contains("isn't saved")
  _ = sitting.press("q")
  expect sitting.session.has_quit()
}

test "a match that isn't saved says so, and q asks first, wherever it's pressed" {
  var sitting = sit_down(2, file: "match")
  Fs.free_bytes = 0
  sitting.go_to(each(places))
  expect sitting.screen().contains("The match isn't saved.")
  expect sitting.press("yq").contains("The match isn't saved. Quit anyway?")
  expect sitting.press("q").contains("Quit anyway?")

  after = sitting.press(each("n", escape))
  expect after.contains("The match isn't saved.") and not after.contains("Quit anyway?")
  expect not sitting.session.has_quit()
  _ = sitting.press("qy")
  expect sitting.session.has_quit()
}

test "the warning hides nothing on any page" {
  place = each("board", "rules", "harvest")
  var saved = sit_down(2, file: "saved"), unsaved = sit_down(2, file: "unsaved")
  saved.go_to(place)
  Fs.free_bytes = 0
  unsaved.go_to(place)
  expect unsaved.screen().replace(" The match isn't saved.", "") == saved.screen()
}

test "a gentle game's label and the longest warning share a row" {
  var sitting = sit_down(2, :gentle, file: "match")
  Fs.files["match"] = copy "hello".bytes
  sitting.go_to(each("board", "harvest"))
  expect words_by_line(sitting.press("q"))[17] == "{changed_elsewhere} Quit anyway? Gentle rivals"
}

test "a gentle game's label and the warning share a row" {
  var sitting = sit_down(2, :gentle, file: "match")
  Fs.free_bytes = 0
  sitting.go_to(each("board", "harvest"))
  expect words_by_line(sitting.press("q"))[17]
    == "The match isn't saved. Quit anyway? Gentle rivals"
}

test "the warning goes when a save succeeds" {
  var sitting = sit_down(2, file: "match")
  Fs.free_bytes = 0
  expect sitting.press("a\r").contains("isn't saved")
  Fs.free_bytes = 1_000_000
  expect not sitting.press(" ").contains("isn't saved")
  _ = sitting.press("q")
  expect sitting.session.has_quit() and sit_down(file: "match").state.app.game.moves.size == 2
}

test "a forgotten game leaves newer play alone, and says so" {
  var forgotten = sit_down(3, file: "match", keys: ""), newer = sit_down(file: "match")
  _ = newer.finish()
  _ = newer.press("n")
  expect not newer.finish().contains("isn't saved")
    and totals(newer.state.app).sacks == [35, 92, 107]
  before = copy Fs.files

  _ = forgotten.press("\r")
  board = forgotten.wait(thinking_time)
  expect Fs.files == before
  expect board.contains("closed a") and board.contains(changed_elsewhere)
  expect forgotten.press("q").contains("{changed_elsewhere} Quit anyway?")
  _ = forgotten.press("y")
  expect forgotten.session.has_quit() and Fs.files == before

  season_3 = newer.press("n")
  expect season_3.contains("Season 3/3") and not season_3.contains("isn't saved")
  expect sit_down(file: "match").screen() == season_3
}

test "a file that's moved onto the match's is left alone, and saving goes on once it's gone" {
  var sitting = sit_down(2, file: "match")
  Fs.files["match"] = copy "hello".bytes
  board = sitting.press("a\r")
  expect Fs.files["match"] == "hello".bytes and board.contains(changed_elsewhere)

  _ = Fs.files.swap_remove("match")
  expect not sitting.press(" ").contains("isn't saved")
  expect sit_down(file: "match").state.app.game.moves.map(move => letter(move.gate)) == ['a', 'd']
}

test "a save with no seal opens, and is protected from its next save on" {
  Fs.files["match"] = copy unsealed_match.bytes
  var sitting = sit_down(file: "match")
  expect sitting.state.app.game.outlook().sacks == [31, 36, 0]
  expect sitting.screen().contains("Mara opens d.") and Fs.files["match"] == unsealed_match.bytes

  _ = sitting.press(" ")
  expect sit_down(file: "match").screen().contains("Osk opens a.")

  // Without the seal, this would be the same match a move earlier.
  Fs.files["match"] = Fs.files["match"].replace("[0,3]", "[0]")
  expect sit_down(file: "match") fails Flaw.damaged
}

test "q saves a match that ended while its folder was away" {
  io.make_folders("saves")
  var sitting = sit_down(2, file: "saves/match", keys: "")
  io.rename("saves", "away")
  _ = sitting.press("\r")
  _ = sitting.finish_match()
  expect sitting.press("q").contains("The match isn't saved. Quit anyway?")
  _ = sitting.press("n")

  io.rename("away", "saves")
  _ = sitting.press("q")
  expect sitting.session.has_quit()
  var resumed = sit_down(file: "saves/match", keys: "")
  expect resumed.press("\r").contains("Mara wins the match")
    and totals(resumed.state.app).sacks == [42, 101, 76]
}

test "q saves a match whose file was removed, and asks if its folder was" {
  Fs.files["saves/match"] = copy unsealed_match.bytes
  var sitting = sit_down(file: "saves/match", keys: "")
  io.remove("saves/match")
  _ = sitting.press("q")
  expect sitting.session.has_quit() and Fs.files.has("saves/match")

  var resumed = sit_down(file: "saves/match", keys: "")
  expect resumed.state.app == sitting.state.app and resumed.press("\r").contains("Mara opens d.")
  io.remove_tree("saves")
  expect resumed.press("?q").contains("The match isn't saved. Quit anyway?")
  expect not resumed.session.has_quit()
}

type Mishap = step | remove | put_hello | fill_disk(Bool)

fn file_holds(app: App) -> Bool {
  saved = SavedMatch.decode(Fs.files.get("match") else return false) catch _ { return false }
  saved == SavedMatch.of(app)
}

test "whatever has happened, q quits just if the file holds the match, or can be made to" (
  point: Point,
  mishaps: List<Mishap>,
  is_on_rules: Bool,
  is_small: Bool,
) {
  set_time_limit(120s)
  var sitting = sit_down(file: file_with(match_at(point)))
  for mishap in mishaps {
    match mishap {
      :step => _ = sitting.step()
      :remove => _ = Fs.files.swap_remove("match")
      :put_hello => Fs.files["match"] = copy "hello".bytes
      :fill_disk(is_full) => Fs.free_bytes = if is_full { 0 } else { 1_000_000 }
    }

    _ = sitting.screen()
  }

  if is_on_rules { _ = sitting.press("?") }
  if is_small { _ = sitting.resize(79, 24) }
  shown = copy sitting.state.app
  before = copy Fs.files
  is_taken = before.get("match") == "hello".bytes
  needs_no_save = file_holds(shown)
  can_save = Fs.free_bytes > 0 and not is_taken

  page = sitting.press("q")
  expect sitting.session.has_quit() == (needs_no_save or can_save)
  expect sitting.session.has_quit() == file_holds(shown)
  if needs_no_save or not can_save { expect Fs.files == before }
  if not sitting.session.has_quit() {
    warning = if is_taken { changed_elsewhere } else { "The match isn't saved." }
    expect page.contains("{warning} Quit anyway?")
  }
}
