// The file that a match is kept in.
import io
import ./app { App, random_valley }
import ./computer { Rivals }
import ./saved_match { Flaw, SavedMatch }

// A whole match takes under 500 bytes. This keeps some other file, which may be huge, from being
// read into memory just to be refused.
const max_bytes = 1_000_000

// `latest` is the match as it was when it was opened or a save was last tried.
pub type MatchFile { path: Path, latest: SavedMatch, pub readonly is_saved: Bool = true }

pub data OtherValley { saved: u64, given: u64 }
pub data NotGentle {}

// Resumes the match in a file. If there's no such file, it starts one and saves it there. A
// resumed match keeps its own rivals, so a gentle one opens whichever are given.
pub fn open(path: Path, valley_number: u64?, rivals: Rivals = :usual) -> (App, MatchFile) {
  // Only a file that's missing is written, so one that's refused stays as it was.
  claim before io.save(_, _, _) { io.stat returned none }
  claim if succeeds { result.1.latest == SavedMatch.of(result.0) }

  // Whoever asks for gentle rivals never gets the usual ones.
  claim if succeeds and rivals is :gentle { result.0.rivals is :gentle }

  contents = read_if_there(path) else {
    app = App.new(valley_number else random_valley(), is_match: true, rivals: rivals)
    latest = SavedMatch.of(app)
    io.save(path, latest.encode())
    return (app, MatchFile { path, latest })
  }

  latest = SavedMatch.decode(contents)
  app = latest.resume()
  if valley_number is some(given) and given != latest.valley {
    fail OtherValley { saved: latest.valley, given }
  }

  if rivals is :gentle and latest.rivals is not :gentle { fail NotGentle {} }

  (app, MatchFile { path, latest })
}

// It looks first, since reading a named pipe could wait forever.
fn read_if_there(path: Path) -> List<u8>? {
  stat = try io.stat(path)
  if stat.kind is not :file { fail Flaw.not_a_file }
  if stat.size > max_bytes { fail Flaw.not_a_match }
  io.read(path)
}

// Saves the match if there has been a move, a release or a new season since the last try. A save
// replaces the whole file or none of it.
pub fn MatchFile.keep_up(edit self, app: App) {
  claim @latest == SavedMatch.of(app)

  // New play only counts as saved once it has been written, and a warning stays until then.
  claim if @is_saved and (SavedMatch.of(app) != old @latest or not old @is_saved) {
    io.save returned _
  }

  claim before io.save(path, contents, is_durable) {
    identical(path, old @path) and contents == SavedMatch.of(app).encode().bytes and is_durable
  }

  now = SavedMatch.of(app)
  if now == @latest { return }
  @latest = now
  @is_saved = true
  io.save(@path, now.encode()) catch _ { @is_saved = false }
}
