// These tests run the real main on a simulated machine, where it can be stopped and started again.
import sim
import extra/tui
import server/scenarios {
  HostProcess, power_loss, read_file, run_command, start_command, wait, write_file,
}
import ./main
import ./samples { match_after }
import ./saved_match { SavedMatch }
import ./screens { words_by_line }

fn on_a_machine(story: fn()) { scenarios.run(main.main, autostart: false, story) }

fn screen(game: HostProcess) -> Text {
  var pane = tui.Pane.new(80, 24, 0)
  _ = pane.push(game.terminal_output().bytes)
  pane.frame(0).text()
}

// Types each key and waits for the screen to answer, which it doesn't until any save is over.
fn press(game: HostProcess, keys: Str) -> Text {
  for key in keys.chars {
    drawn = game.terminal_output().size
    game.type_text("{key}")
    for _ in 0..100 {
      if game.terminal_output().size == drawn { wait(10ms) }
    }
  }

  screen(game)
}

// Starts the program, and leaves the page of rules.
fn sit_down(arguments: Str) -> HostProcess {
  game = start_command(arguments, has_terminal: true)
  wait(1s)
  _ = press(game, "\r")
  game
}

// Returns the first screen after the rules, and quits.
fn resumed_screen(arguments: Str) -> Text {
  game = sit_down(arguments)
  page = screen(game)
  game.type_text("q")
  expect game.wait_for_exit(1s) == 0
  page
}

test "the usage mentions --match" with scenarios {
  on_a_machine(() => { expect run_command("--help").stdout.contains("--match FILE") })
}

test "the usage mentions --gentle" with scenarios {
  on_a_machine(() => { expect run_command("--help").stdout.contains("--gentle") })
}

test "--gentle goes with a valley and a match, in any order" with scenarios {
  arguments = each(
    "--gentle 1",
    "1 --gentle",
    "--gentle --match saved 1",
    "--match saved --gentle 1",
    "1 --match saved --gentle",
  )

  on_a_machine(() => {
    board = screen(sit_down(arguments))
    expect board.contains("Gentle rivals") and board.contains("Osk closes g.")
  })
}

test "--gentle needs no valley" with scenarios {
  arguments = each("--gentle", "--gentle --match saved")
  on_a_machine(() => { expect screen(sit_down(arguments)).contains("Gentle rivals") })
}

test "the largest valley's match starts and resumes" with scenarios {
  on_a_machine(() => {
    board = resumed_screen("--match saved 18446744073709551615")
    expect board.starts_with(" Valley 18446744073709551615  Release 1/12 ")
    expect resumed_screen("--match saved") == board
  })
}

test "a match outlasts q in a small window, or Ctrl-C, as it's about to be replaced"
    with scenarios {
  on_a_machine(() => {
    finished = SavedMatch.of(match_after(2, seasons: 3)).encode()
    write_file("saved", finished)
    game = sit_down("--match saved")
    expect press(game, "n").contains("Replace this match?")
    game.resize(79, 24)
    wait(1s)
    expect screen(game).contains("Paused.")
    game.type_text("q")
    expect game.wait_for_exit(1s) == 0 and read_file("saved") == finished

    again = sit_down("--match saved")
    expect press(again, "r").contains("Replace this match?")
    again.type_text("\x03")
    expect again.wait_for_exit(1s) == 130 and read_file("saved") == finished
  })
}

test "quitting anyway in a small window is a success, and leaves the file alone" with scenarios {
  on_a_machine(() => {
    write_file("saved", SavedMatch.of(match_after(2, seasons: 3, rivals: :gentle)).encode())
    game = sit_down("--match saved")
    write_file("saved", "hello")
    game.resize(79, 24)
    wait(1s)
    expect press(game, "q").contains("Quit anyway?")
    game.type_text("y")
    expect game.wait_for_exit(1s) == 0 and read_file("saved") == "hello"
  })
}

test "a gentle match that's killed resumes as it was, with or without --gentle" with scenarios {
  on_a_machine(() => {
    game = sit_down("--gentle --match saved 14")
    page = press(game, " ")
    game.signal(:kill)
    expect page.contains("Osk closes e.")
    expect resumed_screen(each("--match saved", "--match saved --gentle")) == page
  })
}

test "a release that's killed runs again from its start, and counts once" with scenarios {
  on_a_machine(() => {
    game = sit_down("--match saved 2")
    start = press(game, "a\r  ")
    wait(700ms)
    expect screen(game).contains("23 units run down") and screen(game).contains("║")
    game.signal(each(:kill, :term, :hup))
    expect game.wait_for_exit(6s) is not none

    again = sit_down("--match saved")
    expect screen(again) == start
    wait(2s)
    lines = words_by_line(screen(again))
    expect lines[0].contains("Release 2/12") and lines[3].starts_with("(a)×")
    expect lines[15].starts_with("3 ")
    expect lines[19].starts_with("» Mara 8 ") and lines[21].starts_with("You 7 ")
    expect lines[20].starts_with("Osk 5 ")
      and lines[20].ends_with("opened a You +4 Mara +6 Osk +38")
    expect lines[22].starts_with("Mara closes e.")
  })
}

// In valley 3, Osk's move, yours, Mara's and the release. The game then waits for you.
const first_round: List<Text> = [" ", "c\r", " ", " "]

test "whatever fails, a match resumes with all that was shown as saved" with scenarios {
  set_time_limit(120s)
  on_a_machine(() => {
    calm = sit_down("--match calm 3")
    pages = [screen(calm)] + first_round.map(keys => press(calm, keys))
    calm.signal(:kill)
    expect Set.of(pages).size == 5 and pages[4].contains("Release 2/12")

    shown_as_saved = simulate(() => {
      game = sit_down("--match saved 3")
      var latest = pages.find(screen(game))
      for keys in first_round { latest = pages.find(press(game, keys)) else latest }
      game.signal(:kill)
      latest
    })

    power_loss()
    expect shown_as_saved is none or read_file("saved") is not none
    again = sit_down("--match saved 3")
    step = pages.find(screen(again)) else panic("it resumed as {screen(again)}")
    expect step >= (shown_as_saved else 0)

    // The same moves give the same result.
    for keys in first_round[step..] { _ = press(again, keys) }
    expect screen(again) == pages[first_round.size]
  })
}

test "with two games on one file, the first to save keeps it" with scenarios {
  on_a_machine(() => {
    one = sit_down("--match saved 2")
    other = sit_down("--match saved")
    first = press(one, "a\r")
    expect press(other, "b\r").contains("FILE was changed elsewhere.")

    _ = press(other, "qy")
    _ = press(one, "q")
    expect resumed_screen("--match saved") == first
  })
}

// A game that's held up for five seconds in a save costs the other its turn. match_file tests that.
const longest_pause = 200ms

test "of two games that save at once, one is saved whole and the other warns" with scenarios {
  set_time_limit(120s)
  on_a_machine(() => {
    games = [sit_down("--match saved 2"), sit_down("--match saved")]
    simulate(only: [], () => {
      sim.set_max_delay(longest_pause)

      // Each then pauses on the rules, so that there's time for the slower one's save to end.
      games[0].type_text("a\r?")
      games[1].type_text("b\r?")
      wait(10s)
    })

    pages = games.map(game => press(game, "\r"))
    for game in games { game.signal(:kill) }
    expect pages.count(page => page.contains("FILE was changed elsewhere.")) == 1
    saved = pages.filter(page => not page.contains("isn't saved"))
    expect saved == [resumed_screen("--match saved")]
  })
}

test "two games that start at once on a missing file play one match" with scenarios {
  set_time_limit(120s)
  on_a_machine(() => {
    games = simulate(only: [], () => {
      sim.set_max_delay(longest_pause)
      started = List.filled_by(2, _ => start_command("--match saved", has_terminal: true))
      wait(10s)
      started
    })

    pages = games.map(game => press(game, "\r"))
    for game in games { game.signal(:kill) }
    expect pages[0] == pages[1] and resumed_screen("--match saved") == pages[0]
  })
}
