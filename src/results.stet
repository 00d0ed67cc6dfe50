// Draws the harvest: who won, and how each field did.
import extra/tui { Frame, Run, Style }
import ./app { App, seasons_per_match }
import ./field { Farmer, Harvests }
import ./game { Game }
import ./paint
import ./plots

const bar_column = 9
const bar_width = 54

// A single season's page ends with these two lines.
const season_water_row = 19
const season_valley_row = season_water_row + 1

// A match's ends with a table, which has a column for each season and one for the total.
const match_water_row = paint.spare_row + 1
const totals_row = match_water_row + 1
const first_season_column = 6
const season_width = 10
const after_totals_column = first_season_column + season_width * seasons_per_match + "Total  ".size

// What a headline's winners have won.
type Prize = single_season | match_season(Int) | whole_match

pub fn draw(edit frame: Frame, app: App) {
  game = app.game
  harvests = game.harvests()
  for rank, farmer in Farmer.all.sorted_by(farmer => -harvests.of(farmer)) {
    draw_farmer(edit frame, 2 + 3 * rank, game, farmer)
  }

  plots.draw(edit frame, game, game.canal)
  if app.is_match { draw_match(edit frame, app) } else { draw_single_season(edit frame, app) }
}

fn draw_single_season(edit frame: Frame, app: App) {
  draw_heading(edit frame, app.game, :single_season)
  draw_water_account(edit frame, season_water_row, app.game)
  draw_valley_number(edit frame, 1, season_valley_row, app)
}

// The table takes up most of the lower rows, so the water goes above it and the valley beside it.
fn draw_match(edit frame: Frame, app: App) {
  totals = app.with_banked(app.game.harvests())
  draw_heading(edit frame, app.game, :match_season(app.season_number()))
  if not app.is_between_seasons() {
    frame.put(1, 1, headline(totals, :whole_match), paint.changed)
  }

  draw_water_account(edit frame, match_water_row, app.game)
  draw_table(edit frame, app, totals)
  draw_valley_number(edit frame, after_totals_column, totals_row, app)
}

fn draw_heading(edit frame: Frame, game: Game, prize: Prize) {
  frame.put(1, 0, "The harvest is in. {headline(game.harvests(), prize)}", paint.strong)
}

fn draw_water_account(edit frame: Frame, row: Int, game: Game) {
  account = "Of {game.releases.sum()} units released, {game.soaked.sum()} soaked into the fields"
  frame.put(1, row, "{account} and {game.drained} ran to the drain.", paint.water)
}

fn draw_valley_number(edit frame: Frame, column: Int, row: Int, app: App) {
  frame.put(column, row, "This was valley {app.valley_number}.", paint.faint)
}

// Lists everyone's sacks by season.
fn draw_table(edit frame: Frame, app: App, totals: Harvests) {
  for place, farmer in Farmer.all {
    frame.put(1, totals_row + 1 + place, farmer.title, paint.farmer(farmer))
  }

  for place, season in app.seasons() {
    draw_sacks(edit frame, place, "Season {place + 1}", season.harvests(), paint.plain)
  }

  draw_sacks(edit frame, seasons_per_match, "Total", totals, paint.strong)
}

// Draws one column of the match's table.
fn draw_sacks(edit frame: Frame, place: Size, title: Str, sacks: Harvests, style: Style) {
  column = first_season_column + season_width * place
  frame.put(column, totals_row, title, paint.faint)
  for row, count in sacks.sacks {
    frame.put(column, totals_row + 1 + row, "{count}".pad_start(title.size), style)
  }
}

fn headline(harvests: Harvests, prize: Prize) -> Text {
  (won, tie) = match prize {
    :single_season => ("", "tie")
    :match_season(number) => (" season {number}", "share season {number}")
    :whole_match => (" the match", "share the match")
  }

  winners = harvests.leaders()
  sacks = harvests.of(winners[0]).with_noun("sack", "sacks")
  match winners {
    [:you] => "You win{won}, with {sacks}!"
    [winner] => "{winner.title} wins{won}, with {sacks}."
    [one, other] => "{one.title} and {other.title} {tie}, with {sacks} each."
    else => "All three {tie}, with {sacks} each."
  }
}

// Draws a bar of the farmer's sacks against a perfect harvest, with the crops listed below it.
fn draw_farmer(edit frame: Frame, row: Int, game: Game, farmer: Farmer) {
  var crops = List<Run>(), perfect = 0
  for number, field in game.fields {
    if field.owner != farmer { continue }
    water = game.soaked[number]
    condition = field.condition(water)
    text = "{field.crop.name} {condition.name} ({field.sacks(water)})"
    crops.push(Run { text: text.pad_end(20), style: paint.condition(condition) })
    perfect += field.want
  }

  sacks = game.harvests().of(farmer)
  frame.put(3, row, farmer.title, paint.farmer(farmer))
  frame.put(bar_column, row, "·".repeat(bar_width), paint.faint)
  frame.put(bar_column, row, "▆".repeat(sacks * bar_width / perfect), paint.farmer(farmer))
  frame.put(bar_column + bar_width + 1, row, "{sacks} of {perfect} sacks", paint.plain)
  frame.put_row(bar_column, row + 1, crops)
}
