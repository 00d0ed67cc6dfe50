// Draws the harvest: who won, and how each field did.
import extra/tui { Frame, Run, Style }
import ./app { App }
import ./field { Farmer, Harvests }
import ./game { Game }
import ./paint
import ./plots

const bar_column = 9
const bar_width = 54

pub fn draw(edit frame: Frame, app: App) {
  game = app.game
  harvests = game.harvests()
  frame.put(1, 0, "The harvest is in. {headline(harvests)}", paint.strong)
  for rank, farmer in Farmer.all.sorted_by(farmer => -harvests.of(farmer)) {
    draw_farmer(edit frame, 2 + 3 * rank, game, farmer)
  }

  plots.draw(edit frame, game, game.canal)
  account = "Of {game.releases.sum()} units released, {game.soaked.sum()} soaked into the fields"
  frame.put(1, 19, "{account} and {game.drained} ran to the drain.", paint.water)
  frame.put(1, 20, "This was valley {app.valley_number}.", paint.faint)
}

fn headline(harvests: Harvests) -> Text {
  winners = harvests.leaders()
  sacks = harvests.of(winners[0]).with_noun("sack", "sacks")
  match winners {
    [:you] => "You win, with {sacks}!"
    [winner] => "{winner.title} wins, with {sacks}."
    [one, other] => "{one.title} and {other.title} tie, with {sacks} each."
    else => "All three tie, with {sacks} each."
  }
}

// Draws a bar of the farmer's sacks against a perfect harvest, with the crops listed below it.
fn draw_farmer(edit frame: Frame, row: Int, game: Game, farmer: Farmer) {
  var crops = List<Run>(), perfect = 0
  for number, field in game.fields {
    if field.owner != farmer { continue }
    water = game.soaked[number]
    condition = field.condition(water)
    text = "{field.crop.name} {condition.name} ({field.sacks(water)})"
    crops.push(Run { text: text.pad_end(20), style: paint.condition(condition) })
    perfect += field.want
  }

  sacks = game.harvests().of(farmer)
  frame.put(3, row, farmer.title, paint.farmer(farmer))
  frame.put(bar_column, row, "·".repeat(bar_width), paint.faint)
  frame.put(bar_column, row, "▆".repeat(sacks * bar_width / perfect), paint.farmer(farmer))
  frame.put(bar_column + bar_width + 1, row, "{sacks} of {perfect} sacks", paint.plain)
  frame.put_row(bar_column, row + 1, crops)
}
