import ./canal_map { letter }
import ./samples { match_after, take_step, totals }

test "a match is three seasons, each opened by another farmer, and the most sacks in all wins" {
  app = match_after(2, seasons: 3)
  expect app.seasons().map(season => season.moves[0].farmer.name) == ["you", "mara", "osk"]
  expect app.seasons().map(season => season.harvests().sacks)
    == [[13, 17, 29], [14, 38, 27], [15, 46, 20]]
  expect totals(app).sacks == [42, 101, 76] and totals(app).leaders() == [:mara]
  expect not app.is_between_seasons()
}

test "a match's first season is the valley's single season, which has no second" {
  valley_number: u64 = each(2, 3, 14)
  var single = App.new(valley_number, is_match: false, rivals: :usual)
  while single.game.stage() is not :harvest { take_step(edit single) }
  expect single.game == match_after(valley_number, seasons: 1).game
  expect not single.is_between_seasons()
}

test "Osk goes by the match outlook" {
  var app = match_after(14, seasons: 1)
  expect app.game.harvests().sacks == [17, 56, 55]
  app.start_next_season()

  // By this season alone, he'd close a.
  expect choose_gate(app.game, :osk, :jealous, no_sacks) == 0

  app.proceed()
  expect app.game.moves == [Move { farmer: :osk, gate: 13 }]
    and not app.game.canal.gates[13].is_open
  expect app.game.outlook().sacks == [35, 15, 37]
  expect app.with_banked(app.game.outlook()).sacks == [52, 71, 92]
}

test "the ban on reversing a move ends with the season" {
  var app = match_after(5, seasons: 1)
  expect app.game.held_gate() == 1 and app.game.harvests().sacks == [0, 54, 51]
  app.start_next_season()
  take_step(edit app, wanted: 1)
  expect app.game.moves == [Move { farmer: :you, gate: 1 }]
}

test "equal totals share the match" {
  app = match_after(35, seasons: 3)
  expect app.game.harvests().sacks == [9, 57, 54]
  expect totals(app).sacks == [19, 156, 156] and totals(app).leaders() == [:mara, :osk]
}

test "in valley 1, gentle Osk closes g where the usual one closes a" {
  (rivals, gate, outlook) = each((Rivals.gentle, 6, [25, 51, 40]), (Rivals.usual, 0, [0, 22, 39]))
  var app = App.new(1, is_match: false, rivals: rivals)
  expect app.game.outlook().sacks == [29, 33, 30]
  app.proceed()
  expect app.game.moves == [Move { farmer: :osk, gate }] and not app.game.canal.gates[gate].is_open
  expect app.game.outlook().sacks == outlook
}

test "in valley 14, gentle Mara closes d and gentle Osk closes e" {
  var app = App.new(14, is_match: false, rivals: :gentle)
  for move in [Move { farmer: :mara, gate: 3 }, Move { farmer: :osk, gate: 4 }] {
    app.proceed()
    expect app.game.moves.last() == move and not app.game.canal.gates[move.gate].is_open
    expect app.game.outlook().sacks == [31, 38, 38]
  }
}

test "gentle rivals stay gentle through a match" {
  app = match_after(2, seasons: 3, rivals: :gentle)
  expect app.seasons().map(season => season.harvests().sacks)
    == [[51, 64, 54], [47, 58, 51], [47, 60, 43]]
  expect totals(app).sacks == [145, 182, 148] and totals(app).leaders() == [:mara]

  for (number, farmer, opened, gate) in [(1, Farmer.mara, true, 3), (2, Farmer.osk, false, 7)] {
    var season = match_after(2, seasons: number, rivals: :gentle)
    season.start_next_season()
    season.proceed()
    expect season.game.moves == [Move { farmer, gate }]
    expect season.game.canal.gates[gate].is_open == opened
  }
}

// The gates that are moved in each season of a match that's played plainly.
fn gates_moved(valley_number: u64) -> List<Text> {
  seasons = match_after(valley_number, seasons: 3).seasons()
  seasons.map(season => season.moves.map(move => "{letter(move.gate)}").join(""))
}

// These were recorded before there were gentle rivals. Saved matches depend on them.
test "the usual rivals play move for move as they always have" {
  expect gates_moved(1) == [
    "ababgeijaiaeaigmcaeacacmenacakaniaja",
    "amdacamafacncabfabankacajacaenoeabae",
    "geagagaijaiagacacncabcajaebkeamaeanc",
  ]
  expect gates_moved(3) == [
    "ababganmadamaeboaboaoadonbamabambada",
    "akdnmaiamaejgfaiaiaimbabeabaehadadad",
    "gbabadanmnabnabamjagamajamdajakajagh",
  ]
  expect gates_moved(14) == [
    "ihalabaidedadadababdahahabfbhaoaoahj",
    "nanabdfdababababdaoaoanjabajabanbgab",
    "adeglananabdfdaoaoabfmabhadahbgdajaf",
  ]
}
