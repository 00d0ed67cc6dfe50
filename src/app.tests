import ./canal_map { letter }
import ./samples { match_after, take_step }

fn totals(app: App) -> Harvests { app.with_banked(app.game.harvests()) }

test "a match is three seasons, each opened by another farmer, and the most sacks in all wins" {
  app = match_after(2, seasons: 3)
  expect app.seasons().map(season => season.moves[0].farmer.name) == ["you", "mara", "osk"]
  expect app.seasons().map(season => season.harvests().sacks)
    == [[13, 17, 29], [14, 38, 27], [15, 46, 20]]
  expect totals(app).sacks == [42, 101, 76] and totals(app).leaders() == [:mara]
  expect not app.is_between_seasons()
}

test "a match's first season is the valley's single season, which has no second" {
  valley_number: u64 = each(2, 3, 14)
  var single = App.new(valley_number)
  while single.game.stage() is not :harvest { take_step(edit single) }
  expect single.game == match_after(valley_number, seasons: 1).game
  expect not single.is_between_seasons()
}

test "Osk goes by the match outlook" {
  var app = match_after(14, seasons: 1)
  expect app.game.harvests().sacks == [17, 56, 55]
  app.start_next_season()
  expect choose_gate(app.game, :osk, :jealous) == 0  // By this season alone, he'd close a.

  app.proceed()
  expect app.game.moves == [Move { farmer: :osk, gate: 13 }]
    and not app.game.canal.gates[13].is_open
  expect app.game.outlook().sacks == [35, 15, 37]
  expect app.with_banked(app.game.outlook()).sacks == [52, 71, 92]
}

test "the ban on reversing a move ends with the season" {
  var app = match_after(5, seasons: 1)
  expect app.game.held_gate() == 1 and app.game.harvests().sacks == [0, 54, 51]
  app.start_next_season()
  take_step(edit app, wanted: 1)
  expect app.game.moves == [Move { farmer: :you, gate: 1 }]
}

test "equal totals share the match" {
  app = match_after(35, seasons: 3)
  expect app.game.harvests().sacks == [9, 57, 54]
  expect totals(app).sacks == [19, 156, 156] and totals(app).leaders() == [:mara, :osk]
}

// The gates that are moved in each season of a match that's played plainly.
fn gates_moved(valley_number: u64) -> List<Text> {
  seasons = match_after(valley_number, seasons: 3).seasons()
  seasons.map(season => season.moves.map(move => "{letter(move.gate)}").join(""))
}

// These were recorded before there were gentle rivals. Saved matches depend on them.
test "the usual rivals play move for move as they always have" {
  expect gates_moved(1) == [
    "ababgeijaiaeaigmcaeacacmenacakaniaja",
    "amdacamafacncabfabankacajacaenoeabae",
    "geagagaijaiagacacncabcajaebkeamaeanc",
  ]
  expect gates_moved(3) == [
    "ababganmadamaeboaboaoadonbamabambada",
    "akdnmaiamaejgfaiaiaimbabeabaehadadad",
    "gbabadanmnabnabamjagamajamdajakajagh",
  ]
  expect gates_moved(14) == [
    "ihalabaidedadadababdahahabfbhaoaoahj",
    "nanabdfdababababdaoaoanjabajabanbgab",
    "adeglananabdfdaoaoabfmabhadahbgdajaf",
  ]
}
