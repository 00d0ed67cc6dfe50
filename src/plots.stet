// Draws the row of fields at the foot of the canal, and the drain among them.
import extra/tui { Frame, Style }
import ./canal { Canal }
import ./field { Crop, Field }
import ./game { Game }
import ./layout { Layout, plot_width, plots_row }
import ./paint

// A field is two rows of cells. They sprout in this order, and drown in it too.
const cell_order = [10, 8, 12, 3, 9, 1, 11, 5, 7, 13, 2, 4, 0, 6]

const soil = Style { color: :numbered(137), background: :numbered(58) }
const floodwater = Style { color: :numbered(117), background: :numbered(25) }

table plant(crop: Crop) -> (Str, Style) {
  :beans => ("♣", Style { ..soil, color: :numbered(83) })
  :wheat => ("¥", Style { ..soil, color: :numbered(228) })
  :rice  => ("Ψ", Style { ..soil, color: :numbered(157) })
}

// The last line under each field says where it's heading with the gates of `canal`, which may be a
// preview. At the harvest it says how the field did.
pub fn draw(edit frame: Frame, game: Game, canal: Canal) {
  layout = Layout.new(canal)
  totals = game.season_totals(canal)
  totals_before = game.season_totals(game.canal)
  for number, gate in canal.gates {
    middle = layout.gates[number].column
    match gate.to {
      :junction(_) => {}
      :drain => draw_drain(edit frame, middle, game.drained)
      :field(index) => {
        field = game.fields[index]
        draw_field(edit frame, middle, field, game.soaked[index])
        condition = field.condition(totals[index])
        text = if game.stage() is :harvest { "{condition.name}" } else { "→ {totals[index]}" }
        style = Style {
          ..paint.condition(condition),
          reverse: totals[index] != totals_before[index],
        }

        paint.centered(edit frame, middle, plots_row + 5, text, style)
      }
    }
  }
}

fn draw_field(edit frame: Frame, middle: Int, field: Field, water: Size) {
  draw_sign(edit frame, middle, field.owner.title, paint.farmer(field.owner))

  // Rounding down means that only a perfect crop fills the field.
  plants = field.sacks(water) * cell_order.size / field.want
  for rank, cell in cell_order {
    (glyph, style) = if water > field.want {
      if rank < cell_order.size - plants { ("≈", floodwater) } else { plant(field.crop) }
    } else {
      if rank < plants { plant(field.crop) } else { (".", soil) }
    }

    frame.put(
      middle - plot_width / 2 + cell % plot_width,
      plots_row + 1 + cell / plot_width,
      glyph,
      style,
    )
  }

  paint.centered(edit frame, middle, plots_row + 3, field.crop.name, paint.faint)
  paint.centered(edit frame, middle, plots_row + 4, "{water}/{field.want}", paint.plain)
}

fn draw_drain(edit frame: Frame, middle: Int, drained: Size) {
  draw_sign(edit frame, middle, "drain", paint.faint)
  paint.centered(edit frame, middle, plots_row + 1, "╥╥╥╥╥", paint.faint)
  paint.centered(edit frame, middle, plots_row + 2, "▼ ▼", paint.faint)
  paint.centered(edit frame, middle, plots_row + 4, "{drained}", paint.plain)
}

fn draw_sign(edit frame: Frame, middle: Int, title: Str, style: Style) {
  sign = Style { ..style, reverse: true }
  paint.centered(edit frame, middle, plots_row, " ".repeat(plot_width), sign)
  paint.centered(edit frame, middle, plots_row, title, sign)
}
