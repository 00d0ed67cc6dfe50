import file_details
import system { FakeDisk }
import ./samples { take_step, unsealed_match }

with Fs, Disk, FileInfo, FileControl = FakeDisk.new()

test "a new match is saved at once, on the given valley or a random one" {
  expect open("given", 2, :usual).0 == App.new(2, is_match: true, rivals: :usual)
  expect open("given", each(2, none), :usual).0 == App.new(2, is_match: true, rivals: :usual)

  Random.below.answer_next(40)
  _ = open("random", none, :usual)
  expect open("random", none, :usual).0 == App.new(41, is_match: true, rivals: :usual)
}

test "each step is saved, and trying a gate writes nothing" {
  var (app, file) = open("match", 2, :usual)
  changes = Fs.changes_tried
  app.select(5)
  file.keep_up(app)
  expect Fs.changes_tried == changes

  for _ in 0..4 {
    take_step(edit app)
    file.keep_up(app)
    expect file.status is :saved and open("match", none, :usual).0 == app
  }
}

test "a failed save leaves the last good one, and the next has all that was missed" {
  var (app, file) = open("match", 2, :usual)
  Fs.free_bytes = 0
  take_step(edit app)
  file.keep_up(app)
  expect file.status is :failed
    and open("match", none, :usual).0 == App.new(2, is_match: true, rivals: :usual)

  Fs.free_bytes = 1_000_000
  take_step(edit app)
  file.keep_up(app)
  expect file.status is :saved and open("match", none, :usual).0 == app
}

test "wherever a save fails, the next one doesn't take it for a change from elsewhere" {
  var (app, file) = open("match", 2, :usual)
  failing = each(0..8)
  Fs.failing_changes = [failing]
  take_step(edit app)
  file.keep_up(app)
  expect file.status is not :changed_elsewhere
  if failing == 7 { expect file.status is :saved }  // So no part of a save was left out.

  Fs.failing_changes = []
  take_step(edit app)
  file.keep_up(app)
  expect file.status is :saved and open("match", none, :usual).0 == app
}

test "wherever a save fails, making sure puts the match safely on the disk" {
  var (app, file) = open("match", 2, :usual)
  Fs.failing_changes = [each(0..8)]
  take_step(edit app)
  file.keep_up(app)

  Fs.failing_changes = []
  file.make_sure(app)
  Disk.restart(each(0..10))
  expect file.status is :saved and open("match", none, :usual).0 == app
}

test "making sure saves again if the file can't be read" {
  var (app, file) = open("match", 2, :usual)
  changes = Fs.changes_tried
  Fs.read.answer_next(:failed(:denied))
  file.make_sure(app)
  expect file.status is :saved and Fs.changes_tried > changes
}

test "a failed save is taken to have reached a file that can't be read" {
  _ = open("match", 2, :usual)
  expect not failed_save_may_remain("match", "another save")
  Fs.read.answer_next(:failed(:denied))
  expect failed_save_may_remain("match", "another save")
}

test "the same move in another game is a change from elsewhere, but the file does hold the match" {
  var (app, one) = open("match", 2, :usual)
  var other = open("match", 2, :usual).1
  take_step(edit app)
  one.keep_up(app)
  other.keep_up(app)
  expect one.status is :saved and other.status is :changed_elsewhere

  changes = Fs.changes_tried
  other.make_sure(app)
  expect other.status is :saved and Fs.changes_tried == changes
}

test "making sure of a match with no seal writes nothing" {
  Fs.files["match"] = copy unsealed_match.bytes
  var (app, file) = open("match", none, :usual)
  file.make_sure(app)
  expect file.status is :saved and Fs.changes_tried == 0
}

type Suspended {}

// Runs `meanwhile` in the middle of another game's save, which never ends.
fn during_another_save(path: Path, meanwhile: fn()) {
  io.save_with(path, _ => {
    meanwhile()
    fail Suspended {}
  }) catch Suspended(_) {}
}

test "a game that's stuck in a save holds another up for five seconds, and costs it no play" {
  var (app, file) = open("match", 2, :usual)
  take_step(edit app)
  start = Clock.monotonic()
  during_another_save("match", () => file.keep_up(app))
  expect file.status is :failed and 5s <= Clock.monotonic() - start < 6s

  file.make_sure(app)
  expect file.status is :saved and open("match", none, :usual).0 == app

  during_another_save("new", () => {
    expect open("new", 2, :usual) fails io.Error { reason: :busy, .. }
  })

  expect not Fs.files.has("new")
}

test "a folder, a pipe, a device or a huge file in the match's place is a change from elsewhere" {
  var (app, file) = open("match", 2, :usual)
  io.remove("match")
  match each(0..4) {
    0 => io.make_folders("match")
    1 => file_details.make_pipe("match", 0o600)
    2 => file_details.make_symlink("/dev/null", "match")
    else => io.save("match", List.filled(max_bytes + 1, u8(0)))
  }

  before = io.stat("match")
  take_step(edit app)
  file.keep_up(app)
  expect file.status is :changed_elsewhere and io.stat("match") == before
}

test "a file that can't be read isn't taken for a missing one" {
  _ = open("match", 2, :usual)
  before = copy Fs.files
  Fs.read.answer_next(:failed(:denied))
  expect open("match", 3, :usual) fails io.Error { reason: :denied, .. }
  expect Fs.files == before
}

test "another valley's match is refused, and so are a huge file and a folder" {
  _ = open("match", 2, :usual)
  expect open("match", 3, :usual) fails OtherValley { saved: 2, given: 3 }

  Fs.files["film"] = List.filled(max_bytes + 1, u8(0))
  expect open("film", none, :usual) fails Flaw.not_a_match
  expect open("/tmp", none, :usual) fails Flaw.not_a_file
}

test "a match keeps its rivals, and one with the usual rivals is refused if gentle ones are given" {
  gentle = App.new(2, is_match: true, rivals: :gentle)
  expect open("gentle", 2, :gentle).0 == gentle
  expect open("gentle", none, each(Rivals.all)).0 == gentle

  _ = open("usual", 2, :usual)
  expect open("usual", 2, :gentle) fails NotGentle {}
}

type Seat = Int where 0 <= it < 2

// What can happen to a file that two games, and their player, all use.
type Event = step(Seat, gate: u8) | restart(Seat) | put(List<u8>) | remove | fill_disk(Bool)

// `known` is what the test saw in the file when this game last opened or saved it.
type Player { app: App, file: MatchFile, known: List<u8> }

fn join() -> Player {
  (app, file) = open("match", 2, :usual)
  Player { app, file, known: Fs.files["match"] }
}

test "a step is saved just if the file is missing, or as that game left it" (events: List<Event>) {
  var players = [join(), join()]
  for event in events {
    before = copy Fs.files.get("match")
    match event {
      :step(seat, gate) => {
        edit player = players[seat]
        if player.app.game.stage() is :harvest and not player.app.is_between_seasons() { continue }
        take_step(edit player.app, Int(gate))
        player.file.keep_up(player.app)
        may_save = Fs.free_bytes > 0 and (before is none or before == player.known)
        expect (player.file.status is :saved) == may_save
        if may_save {
          expect open("match", none, :usual).0 == player.app
          player.known = Fs.files["match"]
        } else {
          expect Fs.files.get("match") == before
        }
      }
      :restart(seat) => {
        players[seat] = join() catch _ { continue }
        expect before is none or Fs.files.get("match") == before
      }
      :put(contents) => Fs.files["match"] = contents
      :remove => _ = Fs.files.swap_remove("match")
      :fill_disk(is_full) => Fs.free_bytes = if is_full { 0 } else { 1_000_000 }
    }
  }
}

test "a link to a missing file starts a match there, which resumes and saves through it" {
  io.make_folders("saves")
  file_details.make_symlink("saves/match", "link")
  expect open("link", 2, :usual).0 == App.new(2, is_match: true, rivals: :usual)

  var (app, file) = open("link", none, :usual)
  take_step(edit app)
  file.keep_up(app)
  expect file.status is :saved and open("saves/match", none, :usual).0 == app
  expect file_details.link_target("link") == "saves/match".bytes
}
