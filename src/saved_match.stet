// What's saved of a match. It's just the play so far, and resuming plays that again by the rules,
// so no file can give gates, water or sacks that play couldn't have reached.
import json { Json }
import ./app { App }
import ./computer { Rivals }
import ./game { Game }
import ./seal { damage_shows, has_seal, is_damaged_at, seal, unseal }

// The gates that were moved, in order, and the number of releases that have soaked in.
pub data SavedSeason { gates: List<Size>, releases: Size }
pub data SavedMatch { valley: u64, rivals: Rivals = :usual, seasons: List<SavedSeason> }

// The usual rivals are the default and aren't named, as they weren't before there were others.
pub SavedMatch is Json {
  is_saved = true
  omits_defaults = true
}

pub table Flaw | reason: LogLine {
  not_a_file   | "it isn't a plain file"
  empty        | "it's empty"
  not_a_match  | "it isn't a saved match, or it's cut short"
  damaged      | "it's damaged, or it's cut short"
  illegal_play | "it holds play that the rules don't allow"
}

spec fn SavedSeason.records(self, game: Game) -> Bool {
  @releases == game.round
    and @gates.size == game.moves.size
    and every turn, move in game.moves { @gates[turn] == move.gate }
}

fn SavedSeason.of(game: Game) -> SavedSeason {
  claim result.records(game)

  SavedSeason { gates: game.moves.map(move => move.gate), releases: game.round }
}

pub fn SavedMatch.of(app: App) -> SavedMatch {
  claim result.valley == app.valley_number and result.seasons.size == app.earlier_seasons.size + 1
  claim result.rivals == app.rivals
  claim every number, game in app.earlier_seasons { result.seasons[number].records(game) }
  claim result.seasons[app.earlier_seasons.size].records(app.game)

  seasons = app.seasons().map(game => SavedSeason.of(game))
  SavedMatch { valley: app.valley_number, rivals: app.rivals, seasons }
}

pub fn SavedMatch.encode(self) -> Text { seal(json.encode(self)) }

// Earlier versions saved the same JSON with no seal.
pub fn SavedMatch.decode(contents: [u8]) -> SavedMatch {
  if contents.is_empty() { fail Flaw.empty }
  body = if has_seal(contents) { unseal(contents) else fail Flaw.damaged } else { contents }
  json.decode_saved<SavedMatch>(body) catch _ { fail Flaw.not_a_match }
}

pub proof fn a_save_reads_back(saved: SavedMatch) {
  claim SavedMatch.decode(saved.encode().bytes) returns read_back and read_back == saved
}

pub proof fn a_damaged_byte_never_gives_another_match(saved: SavedMatch, damaged: [u8], at: Int) {
  require is_damaged_at(saved.encode().bytes, damaged, at)
  claim if SavedMatch.decode(damaged) returns read_back { read_back == saved }

  damage_shows(json.encode(saved), damaged, at)
}

pub fn SavedMatch.resume(self) -> App {
  // Nothing that was saved is dropped, and nothing is played that wasn't saved.
  claim if succeeds { result.is_match and SavedMatch.of(result) == self }

  var app = App.new(@valley, is_match: true, rivals: @rivals)
  for number, season in @seasons {
    if number > 0 and app.is_between_seasons() { app.start_next_season() }
    replay(edit app, season)
  }

  if SavedMatch.of(app) != self { fail Flaw.illegal_play }
  app
}

// Plays a season as the saved one went, if it can. The computer farmers choose for themselves, and
// a gate that isn't allowed doesn't move, so only legal play comes out as it was saved.
fn replay(edit app: App, season: SavedSeason) {
  for gate in season.gates {
    if app.game.stage() is :release { app.proceed() }
    if gate >= app.game.canal.gates.size { fail Flaw.illegal_play }
    app.select(gate)
    app.proceed()
  }

  if app.game.stage() is :release and app.game.round < season.releases { app.proceed() }
}
