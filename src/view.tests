// A single season's keys, timers and pages. matches.tests and saving.tests have a match's.
import system { FakeDisk }
import ./player { down, escape, left, right, sit_down, too_small, up }
import ./screens { words_by_line }

with Fs, Disk, FileInfo, FileControl = FakeDisk.new()

const readme: [u8] = embed "../README.md"

test "README.md's keys lead to its picture" {
  var sitting = sit_down(2)
  for keys in ["h\r", "k\r"] {
    _ = sitting.press(keys)
    while not sitting.wait(100ms).contains("Your turn") {}
  }

  expect readme.contains("```text\n{sitting.press("d").trim_end()}\n```")
}

// Your turn

test "a letter only tries a gate, and shows its effect on all three harvests" {
  var sitting = sit_down(2)
  expect sitting.press("b").lines()[18..23] == [
    "   Order   Sacks   Outlook        Last move   Its effect on the outlook",
    " » You         0   41 → 32 -9",
    "   Mara        0   42 → 30 -12",
    "   Osk         0   42 → 30 -12",
    " Enter closes b. Its junction splits 23 as 11 + 12, odd units to the right.",
  ]
  expect sitting.press(escape).contains("Your turn")
  expect sitting.state.app.game.moves.is_empty()
}

test "Enter moves the gate, with the effect that was shown" {
  var sitting = sit_down(2)
  expect sitting.press("b\r").contains("You         0   32 → ")
  expect sitting.screen().contains("closed b    You -9    Mara -12  Osk -12")
  expect sitting.screen().contains("█b█×")
}

test "the message says how the gate's junction would divide its water" {
  var sitting = sit_down(2)
  expect sitting.press("d")
    .contains("Enter opens d. Its junction splits 7 as 3 + 4, odd units to the right.")
  expect sitting.press("e").contains("Enter closes e. Its junction spills 7 to the drain.")
  expect sitting.press("f").contains("Enter closes f. Its junction sends all 8 through g.")
}

test "your turn waits for you, and Enter does nothing until you pick a gate" {
  var sitting = sit_down(2)
  _ = sitting.press("\r z")
  expect sitting.wait(5s).contains("Your turn") and sitting.state.app.game.moves.is_empty()
}

test "the gate just moved is refused, with the reason" {
  var sitting = sit_down(3)
  _ = sitting.press(" ")
  held = letter(sitting.state.app.game.moves[0].gate)
  expect sitting.press("{held}\r").contains("Gate {held} was just moved")
  expect sitting.state.app.game.moves.size == 1
}

test "the gate just moved isn't previewed on the map or the plots" {
  var sitting = sit_down(3)
  before = sitting.press(" ")
  tried = sitting.press("a")
  expect tried.contains("»█a█×") and not tried.contains("↑") and not tried.contains("↓")
  expect tried.replace("»█a█", " █a█").lines()[..22] == before.lines()[..22]
}

fn selected_after(keys: Str) -> Char? {
  var sitting = sit_down(2)
  _ = sitting.press(keys)
  sitting.state.app.selected.map(gate => letter(gate))
}

// In valley 2, gate a feeds d and e, and e feeds j, k and l.
test selected_after {
  down            => 'a'
  "a{right}"      => 'b'
  "a{left}"       => 'p'
  "p{right}"      => 'a'
  "e{down}"       => 'j'
  "j{down}"       => 'j'
  "l{up}"         => 'e'
  "l{up}{up}{up}" => 'a'
}

test "each letter selects its own gate" {
  for key in "abcdefghijklmnop".chars { expect selected_after("{key}") == key }
}

// The rivals' turns and the release

test "the computer shows its move, and makes it by itself or when hurried" {
  var sitting = sit_down(3)
  chosen = sitting.state.app.selected
  _ = sitting.wait(thinking_time - 100ms)
  expect sitting.state.app.game.moves.is_empty()
  expect sitting.wait(100ms).contains("Your turn") and sitting.state.app.game.held_gate() == chosen
  expect sit_down(3).press(" ") == sitting.screen()
}

test "you can't pick a computer farmer's gate for it" {
  untouched = sit_down(3).screen()
  for key in ["a", "b", escape, left, right, up, down] {
    expect sit_down(3).press(key) == untouched
  }
}

test "the water runs downhill once all three have moved, and then soaks in" {
  var sitting = sit_down(2)
  start = sitting.press("h\r  ")
  expect start.contains("23 units run down") and not start.contains("║")
  halfway = sitting.wait(500ms).lines().map(line => line.contains("║"))
  expect halfway[4] and not halfway[10]
  expect sitting.wait(500ms).lines()[10].contains("║") and sitting.state.app.game.round == 0
  expect sitting.wait(1s).contains("Release 2/12")
}

test "a release that's paused or hurried still runs just once" {
  var hurried = sit_down(2), paused = sit_down(2)
  _ = hurried.press("h\r  ")
  _ = hurried.wait(500ms)
  _ = hurried.press(" ")
  expect hurried.state.app.game.round == 1

  _ = paused.press("h\r  ")
  _ = paused.wait(500ms)
  _ = paused.press(each("?", "q"))
  _ = paused.wait(3s)
  expect paused.state.app.game.round == 0
  _ = paused.press(escape)
  expect paused.wait(1500ms) == hurried.screen()
}

// The harvest

test "the harvest shows who thrived, who was flooded and where the water went" {
  lines = words_by_line(sit_down(2).finish('a', 'd'))
  expect lines[0] == "The harvest is in. Mara wins, with 35 sacks."
  expect lines[2].starts_with("Mara") and lines[2].ends_with("35 of 67 sacks")
  expect lines[3] == "beans thrived (12) wheat flooded (8) rice parched (15)"
  expect lines[8].starts_with("You") and lines[8].ends_with("16 of 67 sacks")
  expect lines[15] == "92 10/21 1/21 9/33 12/13 5/13 34/21 57/13 15/33 15/33"
  expect lines[16] == "parched parched parched thrived parched flooded flooded parched parched"
  expect lines[19] == "Of 250 units released, 158 soaked into the fields and 92 ran to the drain."
}

test "a single season's harvest page has none of a match's lines" {
  page = sit_down(2, keys: "?").finish()
  lines = page.lines()
  expect lines[0] == " The harvest is in. Osk wins, with 29 sacks." and lines[1].is_empty()
  expect lines[17..] == [
    "",
    "",
    " Of 250 units released, 212 soaked into the fields and 38 ran to the drain.",
    " This was valley 2.",
    "",
    "",
    " n new valley   r replay this one   ? rules   q quit",
  ]
}

test "after the harvest, r replays the valley and n starts another" {
  var sitting = sit_down(2)
  _ = sitting.finish('a', 'd')
  expect sitting.press("r") == sit_down(2).screen()
  _ = sitting.finish('a', 'd')
  Random.below.answer_next(40)
  expect sitting.press("n") == sit_down(41).screen()
}

// Gentle rivals

test "a game with the usual rivals doesn't say that they're gentle" {
  var sitting = sit_down(2)
  expect not sitting.screen().contains("Gentle rivals")
  expect not sitting.finish().contains("Gentle rivals")
  expect sitting.harvest() == [13, 17, 29]
}

// Draws the board or the harvest page alone, with no label, warning or keys.
fn bare_page(app: App) -> List<Text> {
  var page = paint.blank((80, 24))
  if app.game.stage() is :harvest {
    results.draw(edit page, app)
  } else {
    board.draw(edit page, app)
  }

  page.text().lines().map(line => "{line}")
}

test "every board and harvest page of a gentle game says so, and that hides nothing" (
  valley_number: u64,
  is_match: Bool,
) {
  set_time_limit(120s)
  var sitting = sit_down(valley_number, :gentle, file: if is_match { "match" } else { none })
  loop {
    var expected = bare_page(sitting.state.app)
    expect expected[17].is_empty()
    expected[17] = "Gentle rivals".pad_start(79)
    expect sitting.screen().lines()[..23].map(line => "{line}") == expected.first_items(23)
    if sitting.state.app.game.stage() is :harvest { break }
    _ = sitting.step()
  }
}

test "after a gentle harvest, r and n start gentle seasons" {
  var sitting = sit_down(2, :gentle)
  page = sitting.finish()
  expect sitting.harvest() == [51, 64, 54] and page.contains("Gentle rivals")
  _ = sitting.press("r")
  expect sitting.finish() == page
  Random.below.answer_next(40)
  expect sitting.press("n").contains("Gentle rivals")
  expect sitting.state.app == App.new(41, is_match: false, rivals: :gentle)
}

// The page of rules

test "the rules fit on their page, and the game waits while they're shown" {
  var sitting = sit_down(3)
  rules = sitting.press("?")
  expect rules.contains("it all drains.") and rules.contains("whoever is ahead.")
  expect rules.contains("--match FILE") and rules.contains("so you can stop any time.")
  expect sitting.wait(3s) == rules and sitting.state.app.game.moves.is_empty()
  expect sitting.press(escape) == sit_down(3).screen()
}

test "the rules describe the rivals that are being played, and the usual page mentions --gentle" {
  usual = sit_down(2).press("?").lines().map(line => "{line}")
  gentle = sit_down(2, :gentle).press("?").lines().map(line => "{line}")
  expect usual[19..21] == [
    " Rivals   Mara mostly minds her own crops. Osk is jealous of whoever is ahead.",
    "          If you're learning, start with --gentle for kinder ones.",
  ]
  expect gentle[19..21]
    == [" Rivals   Mara and Osk are gentle. They're glad when a neighbor does well.", ""]
  expect gentle[..19] == usual[..19] and gentle[21..] == usual[21..]
}

// Quitting a season

test "q asks first only while a season is under way" {
  var fresh = sit_down(2)
  _ = fresh.press("q")
  expect fresh.session.has_quit()

  var sitting = sit_down(2)
  expect sitting.press("b\rq").contains("Give up this season?")
  expect sitting.wait(3s).contains("Give up") and sitting.state.app.game.moves.size == 1
  expect not sitting.press("n").contains("Give up") and not sitting.session.has_quit()
  _ = sitting.press("qy")
  expect sitting.session.has_quit()

  var finished = sit_down(2)
  _ = finished.finish('a', 'd')
  _ = finished.press("q")
  expect finished.session.has_quit()
}

test "q on the page of rules asks too, if a season is under way" {
  var fresh = sit_down(2)
  _ = fresh.press("?q")
  expect fresh.session.has_quit()

  var sitting = sit_down(2)
  expect sitting.press("b\r?q").contains("Give up this season?") and not sitting.session.has_quit()
}

test "the question is asked on the board, in place of its message, even from the rules" {
  var sitting = sit_down(2, :gentle, keys: " ")
  question = sitting.press("a\r?q")
  expect question.contains("Release 1/12") and question.lines()[17].trim() == "Gentle rivals"
  expect question.lines()[22] == " Give up this season?"

  board = sitting.press("n")
  expect board.lines()[..22] == question.lines()[..22]
  expect board.lines()[22] == " Mara opens d. Its junction is dry for now."
}

test "q quits at once in a window that's too small, and no other key does anything" {
  var sitting = sit_down(2)
  _ = sitting.press("b\r")
  _ = sitting.resize(79, 24)
  _ = sitting.press("\r ")
  expect sitting.state.app.game.moves.size == 1 and not sitting.session.has_quit()
  _ = sitting.press("q")
  expect sitting.session.has_quit()
}

test "a window that's too small hides the question, which waits, and q quits there" {
  var sitting = sit_down(2)
  question = sitting.press("b\rq")
  expect sitting.resize(79, 24).trim() == too_small and sitting.press("yn").trim() == too_small
  expect sitting.resize(80, 24) == question and not sitting.session.has_quit()

  _ = sitting.resize(79, 24)
  _ = sitting.press("q")
  expect sitting.session.has_quit()
}

// The window

test "the game pauses in a window that's too small, and is centered in a large one" {
  var sitting = sit_down(3)
  (columns, rows) = each((79, 24), (80, 23))
  _ = sitting.resize(columns, rows)
  expect sitting.wait(3s).contains("needs a window of 80 by 24")
  expect sitting.state.app.game.moves.is_empty()
  expect sitting.resize(100, 30).lines()[3].starts_with("{" ".repeat(11)}Valley 3")
}

test "a screen of any size can be drawn" (columns: u8, rows: u8) {
  expect sit_down(2).resize(columns, rows).contains("Outlook") == (columns >= 80 and rows >= 24)
}
