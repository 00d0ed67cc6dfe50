// Draws the canal: its junctions, its gates, and the units that the next release sends down each
// channel.
import extra/tui { Frame, Style }
import ./canal { Canal, Flow }
import ./layout { Layout, plots_row }
import ./paint

const dry = paint.ink(240)
const closed_gate = paint.ink(173, bold: true)

// If `selected` is a gate that may move, the map shows the canal as it would be after that.
pub data Scene { canal: Canal, release: Size, held: Size? = none, selected: Size? = none }

// A gate's letter is also the key that selects it.
pub fn letter(gate: Size) -> Char { Char(u8('a' + gate)) }

pub fn draw(edit frame: Frame, scene: Scene) {
  canal = if scene.selected is some(gate) and scene.held != gate {
    scene.canal.toggled(gate)
  } else {
    scene.canal
  }

  picture = Picture {
    layout: Layout.new(canal),
    flow: canal.flow(scene.release),
    flow_before: scene.canal.flow(scene.release),
    canal,
  }

  top = picture.layout.junctions[0]
  paint.centered(
    edit frame,
    top.column,
    top.row - 1,
    "≈≈≈≈≈≈≈ {scene.release} ≈≈≈≈≈≈≈",
    paint.water,
  )
  for gate in 0..picture.canal.gates.size {
    picture.draw_channel(edit frame, gate)
    picture.draw_gate(
      edit frame,
      gate,
      is_held: scene.held == gate,
      is_selected: scene.selected == gate,
    )
  }

  for junction in 0..picture.canal.junctions.size { picture.draw_junction(edit frame, junction) }
}

data Picture { canal: Canal, layout: Layout, flow: Flow, flow_before: Flow }

fn Picture.draw_junction(self, edit frame: Frame, junction: Size) {
  arrow = @layout.junctions[junction]
  units = @flow.reaching[junction]
  style = if units > 0 { paint.water } else { dry }
  gates = @canal.gates_of(junction)
  left = @layout.gates[gates[0]].column
  between = @layout.gates[gates[gates.size - 1]].column - left - 1
  bar = if units > 0 { "┏{"━".repeat(between)}┓" } else { "┌{"─".repeat(between)}┐" }
  frame.put(left, arrow.row, bar, style)

  // With three gates, the arrow stands in for the middle one's branch.
  glyph = if @canal.junctions[junction] is :left { "◄" } else { "►" }
  frame.put(arrow.column, arrow.row, glyph, if units > 0 { paint.strong } else { dry })

  if units > 0 and @canal.open_gates(junction).is_empty() {
    paint.centered(edit frame, arrow.column, arrow.row + 2, "spill {units}", paint.bad)
  }
}

fn Picture.draw_gate(self, edit frame: Frame, gate: Size, is_held: Bool, is_selected: Bool) {
  at = @layout.gates[gate]
  is_open = @canal.gates[gate].is_open
  text = if is_open { "({letter(gate)})" } else { "█{letter(gate)}█" }
  style = if is_selected { paint.changed } else if is_open { paint.strong } else { closed_gate }
  frame.put(at.column - 1, at.row, text, style)
  if not is_open {
    frame.put(at.column, at.row, "{letter(gate)}", Style { ..style, reverse: true })
  }

  if is_selected { frame.put(at.column - 2, at.row, "»", paint.changed) }
  if is_held { frame.put(at.column + 2, at.row, "×", paint.bad) }
}

// Draws the channel below a gate, with its units at the lower end.
fn Picture.draw_channel(self, edit frame: Frame, gate: Size) {
  at = @layout.gates[gate]
  end = if @canal.gates[gate].to is :junction(next) {
    @layout.junctions[next].row
  } else {
    plots_row
  }

  units = @flow.through[gate]
  for row in at.row + 1..end {
    if units > 0 {
      frame.put(at.column, row, "┃", paint.water)
    } else {
      frame.put(at.column, row, "┊", dry)
    }
  }

  before = @flow_before.through[gate]
  if units != before {
    frame.put(
      at.column + 1,
      end - 1,
      "{units}{if units > before { "↑" } else { "↓" }}",
      paint.changed,
    )
  } else if units > 0 {
    frame.put(at.column + 1, end - 1, "{units}", paint.water)
  }
}
