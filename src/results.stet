// Draws the harvest: who won, and how each field did.
import extra/tui { Frame, Run, Style }
import ./app { App, seasons_per_match }
import ./field { Farmer, Harvests }
import ./game { Game }
import ./paint
import ./plots

const bar_column = 9
const bar_width = 54
const totals_row = 19
const season_width = 10

pub fn draw(edit frame: Frame, app: App) {
  game = app.game
  harvests = game.harvests()
  prize: Text? = if app.is_match { "season {app.season_number()}" } else { none }
  frame.put(1, 0, "The harvest is in. {headline(harvests, prize)}", paint.strong)
  for rank, farmer in Farmer.all.sorted_by(farmer => -harvests.of(farmer)) {
    draw_farmer(edit frame, 2 + 3 * rank, game, farmer)
  }

  plots.draw(edit frame, game, game.canal)
  account = "Of {game.releases.sum()} units released, {game.soaked.sum()} soaked into the fields"

  // In a match, these two lines make way for the totals.
  (account_row, valley_column) = if app.is_match { (totals_row - 1, 43) } else { (19, 1) }
  frame.put(1, account_row, "{account} and {game.drained} ran to the drain.", paint.water)
  frame.put(valley_column, account_row + 1, "This was valley {app.valley_number}.", paint.faint)
  if app.is_match { draw_match(edit frame, app) }
}

// Lists everyone's sacks by season, and after the last one, names the match's winners.
fn draw_match(edit frame: Frame, app: App) {
  totals = app.with_banked(app.game.harvests())
  if not app.is_between_seasons() {
    frame.put(1, 1, headline(totals, "the match"), paint.changed)
  }

  for place, farmer in Farmer.all {
    frame.put(1, totals_row + 1 + place, farmer.title, paint.farmer(farmer))
  }

  for place, season in app.seasons() {
    draw_sacks(edit frame, place, "Season {place + 1}", season.harvests(), paint.plain)
  }

  draw_sacks(edit frame, seasons_per_match, "Total", totals, paint.strong)
}

// Draws one column of the match's table.
fn draw_sacks(edit frame: Frame, place: Size, title: Str, sacks: Harvests, style: Style) {
  column = 6 + season_width * place
  frame.put(column, totals_row, title, paint.faint)
  for row, count in sacks.sacks {
    frame.put(column, totals_row + 1 + row, "{count}".pad_start(title.size), style)
  }
}

// In a match, `prize` says whether it's a season or the match that was won.
fn headline(harvests: Harvests, prize: Str? = none) -> Text {
  (won, tie) = if prize is some(name) { (" {name}", "share {name}") } else { ("", "tie") }
  winners = harvests.leaders()
  sacks = harvests.of(winners[0]).with_noun("sack", "sacks")
  match winners {
    [:you] => "You win{won}, with {sacks}!"
    [winner] => "{winner.title} wins{won}, with {sacks}."
    [one, other] => "{one.title} and {other.title} {tie}, with {sacks} each."
    else => "All three {tie}, with {sacks} each."
  }
}

// Draws a bar of the farmer's sacks against a perfect harvest, with the crops listed below it.
fn draw_farmer(edit frame: Frame, row: Int, game: Game, farmer: Farmer) {
  var crops = List<Run>(), perfect = 0
  for number, field in game.fields {
    if field.owner != farmer { continue }
    water = game.soaked[number]
    condition = field.condition(water)
    text = "{field.crop.name} {condition.name} ({field.sacks(water)})"
    crops.push(Run { text: text.pad_end(20), style: paint.condition(condition) })
    perfect += field.want
  }

  sacks = game.harvests().of(farmer)
  frame.put(3, row, farmer.title, paint.farmer(farmer))
  frame.put(bar_column, row, "·".repeat(bar_width), paint.faint)
  frame.put(bar_column, row, "▆".repeat(sacks * bar_width / perfect), paint.farmer(farmer))
  frame.put(bar_column + bar_width + 1, row, "{sacks} of {perfect} sacks", paint.plain)
  frame.put_row(bar_column, row + 1, crops)
}
