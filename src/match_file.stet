// The file that a match is kept in.
import file_details
import io
import ./app { App, random_valley }
import ./computer { Rivals }
import ./saved_match { Flaw, SavedMatch }

// A whole match takes about 500 bytes. This keeps some other file, which may be huge, from being
// read into memory just to be refused.
const max_bytes = 1_000_000

// Saves of one file take turns. A game that was suspended during its own mustn't hang this one.
const time_for_turn = 5s

pub type Status = saved | failed | changed_elsewhere

// What a game has put in its file, or found there when it opened it. `last_good` is what it last
// read or saved. `unsynced` is what its failed saves may have left since, which can be read, but
// might not outlast a power cut.
data Own { last_good: List<u8>, unsynced: List<List<u8>> }

spec fn Own.all(self) -> [List<u8>] { [@last_good] + @unsynced }

// What a save may replace. It can always go ahead if the file is missing.
type Replacing = nothing | own(read Own)

fn Replacing.allows(self, found: [u8]) -> Bool {
  :own(own) = self else return false
  found == own.last_good or own.unsynced.has(found)
}

// `latest` is the match as it was when it was opened or a save was last tried.
pub type MatchFile {
  path: Path,
  latest: SavedMatch,
  own: Own,
  pub readonly status: Status = :saved,
}
  // Nothing but a save that this game has tried becomes its own.
  claim every method {
    every bytes in @own.all() {
      (old @own).all().has(bytes) or bytes == @latest.encode().bytes
    }
  }

pub data OtherValley { saved: u64, given: u64 }
pub data NotGentle {}

// Resumes the match in a file. If there's no such file, it starts one and saves it there. A
// resumed match keeps its own rivals, so a gentle one opens whichever are given.
pub fn open(path: Path, valley_number: u64?, rivals: Rivals) -> (App, MatchFile) {
  // Only a file that's missing is written, so one that's refused stays as it was.
  claim before save_over(_, replacing, _) { replacing is :nothing }
  claim if succeeds {
    last read_if_there returned some(contents) and result.1.own.all() == [contents]
  }

  claim if succeeds {
    result.0.is_match and result.1.latest == SavedMatch.of(result.0)
  }

  // Whoever asks for gentle rivals never gets the usual ones.
  claim if succeeds and rivals is :gentle { result.0.rivals is :gentle }

  if io.stat(path) is none {
    fresh = App.new(valley_number else random_valley(), is_match: true, rivals: rivals)
    first_save = SavedMatch.of(fresh).encode()

    // If another game has just started one there, that's the match to resume.
    save_over(path, :nothing, first_save) catch io.Error { reason: :changed, .. } {}
  }

  contents = read_if_there(path) else fail io.error(path, :missing)
  latest = SavedMatch.decode(contents)
  app = latest.resume()
  if valley_number is some(given) and given != latest.valley {
    fail OtherValley { saved: latest.valley, given }
  }

  if rivals is :gentle and latest.rivals is not :gentle { fail NotGentle {} }

  (app, MatchFile { path, latest, own: Own { last_good: contents, unsynced: [] } })
}

// Returns the reason, if this can't be a saved match whatever it holds.
fn flaw_of(stat: io.Stat) -> Flaw? {
  if stat.kind is not :file { return :not_a_file }
  if stat.size > max_bytes { :not_a_match } else { none }
}

// It looks first, since reading a named pipe could wait forever.
fn read_if_there(path: Path) -> List<u8>? {
  stat = try io.stat(path)
  if flaw_of(stat) is some(flaw) { fail flaw }
  io.read(path)
}

// Replaces the whole file or none of it. Fails with `changed` if it holds something that
// `replacing` doesn't allow.
fn save_over(path: Path, replacing: Replacing, contents: [u8]) {
  claim if succeeds { io.update returned _ }
  claim before io.update(updated, _, _, _) { identical(updated, path) }

  match io.stat(path) {
    some(stat) => if flaw_of(stat) is not none { fail io.error(path, :changed) }
    none => refuse_link_into_missing_folder(path)
  }

  io.update(path, max_bytes, time_for_turn, found => {
    // Nothing is overwritten that isn't this game's own.
    claim if succeeds {
      result == contents
        and if found is some(bytes) { replacing is :own(own) and own.all().has(bytes) }
    }

    if found is some(bytes) and not replacing.allows(bytes) { fail io.error(path, :changed) }
    copy contents
  })
}

// The runtime denies such a link, and in a save it also prints a message of its own, so this fails
// with `missing` first. The path that the link leads to is never used.
fn refuse_link_into_missing_folder(path: Path) {
  _ = file_details.resolve_link(path) catch io.Error { reason: :denied, .. } {
    fail io.error(path, :missing)
  }
}

// Saves the match if there has been a move, a release or a new season since the last try.
pub fn MatchFile.keep_up(edit self, app: App) {
  claim @latest == SavedMatch.of(app)

  // New play only counts as saved once it has been written, and a warning stays until then.
  claim if @status is :saved and (SavedMatch.of(app) != old @latest or old @status is not :saved) {
    save_over returned _
  }

  claim before MatchFile.save(_, saved) { saved == SavedMatch.of(app) }

  now = SavedMatch.of(app)
  if now != @latest { @save(now) }
}

// Looks at the file, whatever the last save did, and saves the match unless it's there.
pub fn MatchFile.make_sure(edit self, app: App) {
  // The match only counts as saved if it has just been read from the file, or written to it.
  claim if @status is :saved {
    save_over returned _ or last SavedMatch.decode returned found and found == SavedMatch.of(app)
  }

  claim before SavedMatch.decode(contents) {
    last read_if_there returned found and found == contents
  }

  claim before MatchFile.save(_, saved) { saved == SavedMatch.of(app) }

  now = SavedMatch.of(app)
  if @is_surely_on_disk(now) { @status = :saved } else { @save(now) }
}

// If the file can't be read, this says no. That only costs a save, where a wrong yes would let the
// player quit and lose the match.
fn MatchFile.is_surely_on_disk(self, saved: SavedMatch) -> Bool {
  (read_if_there(@path) is some(contents)
      and not @own.unsynced.has(contents)
      and SavedMatch.decode(contents) == saved) catch _ {
    false
  }
}

fn MatchFile.save(edit self, saved: SavedMatch) {
  claim @latest == saved and (@status is :saved) == (save_over returned _)
  claim before save_over(path, replacing, contents) {
    identical(path, old @path) and replacing == :own(old @own) and contents == saved.encode().bytes
  }

  @latest = saved
  contents = saved.encode().into_bytes()
  save_over(@path, :own(@own), contents) catch e {
    is_changed = e.reason is :changed
    @status = if is_changed { :changed_elsewhere } else { :failed }
    if not is_changed and failed_save_may_remain(@path, contents) { @own.unsynced.push(contents) }
    return
  }

  @own = Own { last_good: contents, unsynced: [] }
  @status = :saved
}

// A save that fails as it's synced has already replaced the file. If the file can't be read, this
// says yes, since a wrong no would have later saves take this game's own bytes for someone else's.
fn failed_save_may_remain(path: Path, contents: [u8]) -> Bool {
  found = read_if_there(path) catch _ { return true }
  found == contents
}
