// These tests run the real main on a fake terminal. Time is simulated, so waiting takes no time.
import sockets { FakeSignals }
import system { FakeDisk, FakeEnv, FakeLog, FakeStdin, FakeStdout }
import unix { FakeTerminal }
import ./samples { match_after }
import ./saved_match { SavedMatch }
import ./seal { seal }

with Env = FakeEnv.new(),
  Fs, Disk, FileInfo, FileControl = FakeDisk.new(),
  Log = FakeLog.new(),
  Signals = FakeSignals.new(),
  Stdin = FakeStdin { input: [], stays_open: true },
  Stdout, Console = FakeStdout.new(),
  Terminal = FakeTerminal.new()

test "q quits, and the terminal is put back" {
  // If the q were lost, the program would rightly keep running.
  run_as_written()
  Stdin.after(1s, "\r")
  Stdin.after(1500ms, "q")
  expect main() == 0 and Terminal.mode is :normal
  expect Stdout.out.contains("Outlook")
}

test "Ctrl-C isn't a success" {
  run_as_written()
  Stdin.after(1s, "\x03")
  expect main() == 130
}

test "the terminal is put back after SIGTERM" {
  run_as_written()  // If the signal were lost, the program would rightly keep running.
  Signals.after(1s, :term)
  _ = main()
  expect Terminal.mode is :normal and Signals.exit_signal == :term
}

test "it says so if there's no terminal" {
  Terminal.attached = false
  expect main() == 1 and Log.lines.any(line => line.contains("can't use the terminal"))
}

test "the valley that's asked for is the one that's played" {
  run_as_written()
  Env.arguments = ["41"]
  Stdin.after(1s, "\r")
  Stdin.after(1500ms, "\x03")
  _ = main()
  expect Stdout.out.contains("Valley 41\x1b")  // The cursor skips the blanks that follow.
}

test "a valley that isn't a number is refused" {
  Env.arguments = [each("north", "-1")]
  expect main() == 2 and not Stdout.out.contains("Sluice")
}

test "without --match, nothing is saved" {
  run_as_written()
  Env.arguments = ["2"]
  Stdin.after(1s, "\ra\rqy")
  expect main() == 0 and Fs.changes_tried == 0
}

// In valley 2, you have closed a, Mara has opened d and Osk has opened a.
const first_round = `{"valley":2,"seasons":[{"gates":[0,3,0],"releases":0}]}`

test "a file that can't be resumed is refused in one line, and stays as it was" {
  (contents, reason) = each(
    (first_round, "its match is on valley 2, not 3"),
    (first_round[..first_round.size / 2], "it isn't a saved match, or it's cut short"),
    ("", "it's empty"),
    (seal(first_round).replace("3,0]", "3,1]"), "it's damaged, or it's cut short"),
    ("hello", "it isn't a saved match, or it's cut short"),
    (
      `{"valley":3,"seasons":[{"gates":[0,0],"releases":0}]}`,
      "it holds play that the rules don't allow",
    ),
  )

  Fs.files["my.match"] = copy contents.bytes
  Env.arguments = ["--match", "my.match", "3"]
  expect main() == 1 and Log.lines == ["sluice: my.match: {reason}"]
  expect Stdout.out.is_empty() and Fs.files["my.match"] == contents.bytes and Fs.changes_tried == 0
}

test "--gentle can't change the rivals of a saved match, which stays as it was" {
  Fs.files["my.match"] = copy first_round.bytes
  Env.arguments = ["--gentle", "--match", "my.match"]
  expect main() == 1
  expect Log.lines == ["sluice: my.match: its match has the usual rivals, not gentle ones"]
  expect Stdout.out.is_empty() and Fs.files["my.match"] == first_round.bytes
  expect Fs.changes_tried == 0
}

test "a file with two reasons to be refused gets one line, and a newline after a save is damage" {
  finished = SavedMatch.of(match_after(2, seasons: 3)).encode()
  (contents, reason) = if each(true, false) {
    Env.arguments = ["--gentle", "--match", "my.match", "3"]
    (finished, "its match is on valley 2, not 3")
  } else {
    Env.arguments = ["--match", "my.match"]
    ("{finished}\n", "it's damaged, or it's cut short")
  }

  Fs.files["my.match"] = copy contents.bytes
  expect main() == 1 and Log.lines == ["sluice: my.match: {reason}"]
  expect Fs.files["my.match"] == contents.bytes and Fs.changes_tried == 0
}

test "--gentle takes no value" {
  Env.arguments = [each("--gentle=1", "--gentle=yes", "--gentle=false")]
  expect main() == 2 and not Stdout.out.contains("Sluice")
}

test "a file in a folder that doesn't exist is refused" {
  Env.arguments = ["--match", "gone/my.match"]
  expect main() == 1 and Log.lines == [`sluice: "gone/my.match": no such file or folder`]
  expect Stdout.out.is_empty() and Fs.files.is_empty()
}
