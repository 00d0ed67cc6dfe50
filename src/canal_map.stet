// Draws the canal: its junctions, its gates, and the units that the next release sends down each
// channel.
import extra/tui { Frame, Style }
import ./canal { Canal, Flow }
import ./layout { Layout, plots_row }
import ./paint

const closed_gate = paint.ink(173, bold: true)

// How a stretch of the canal looks. It's `ready` if water will run there, and `rushing` while it
// does.
table Stretch | left: Str | bar: Str | right: Str | channel: Str | style: Style {
  dry         | "┌"       | "─"      | "┐"        | "┊"          | paint.ink(240)
  ready       | "┏"       | "━"      | "┓"        | "┃"          | paint.water
  rushing     | "╔"       | "═"      | "╗"        | "║"          | paint.ink(159, bold: true)
}

// The map shows `preview`, and marks where its water differs from that of `canal`, which is how the
// gates stand. During a release, `front` is the row that the water has reached.
pub data Scene {
  canal: Canal,
  preview: Canal,
  release: Size,
  held: Size? = none,
  selected: Size? = none,
  front: Size? = none,
}

// A gate's letter is also the key that selects it.
pub fn letter(gate: Size) -> Char { Char(u8('a' + gate)) }

pub fn draw(edit frame: Frame, scene: Scene) {
  canal = scene.preview
  picture = Picture {
    layout: Layout.new(canal),
    flow: canal.flow(scene.release),
    flow_before: scene.canal.flow(scene.release),
    scene,
  }

  top = picture.layout.junctions[0]
  reservoir = "≈≈≈≈≈≈≈ {scene.release} ≈≈≈≈≈≈≈"
  paint.centered(edit frame, top.column, top.row - 1, reservoir, paint.water)
  for gate in 0..canal.gates.size {
    picture.draw_channel(edit frame, gate)
    picture.draw_gate(edit frame, gate)
  }

  for junction in 0..canal.junctions.size { picture.draw_junction(edit frame, junction) }
}

// `flow` is through the scene's preview, and `flow_before` is through its canal.
data Picture { scene: Scene, layout: Layout, flow: Flow, flow_before: Flow }

fn Picture.stretch(self, units: Size, row: Int) -> Stretch {
  if units == 0 { return :dry }
  if @scene.front is some(front) and row <= front { :rushing } else { :ready }
}

fn Picture.draw_junction(self, edit frame: Frame, junction: Size) {
  arrow = @layout.junctions[junction]
  units = @flow.reaching[junction]
  stretch = @stretch(units, arrow.row)
  gates = @scene.preview.gates_of(junction)
  left = @layout.gates[gates[0]].column
  between = @layout.gates[gates[gates.size - 1]].column - left - 1
  bar = "{stretch.left}{stretch.bar.repeat(between)}{stretch.right}"
  frame.put(left, arrow.row, bar, stretch.style)

  // With three gates, the arrow stands in for the middle one's branch.
  glyph = if @scene.preview.junctions[junction] is :left { "◄" } else { "►" }
  frame.put(arrow.column, arrow.row, glyph, if units > 0 { paint.strong } else { stretch.style })

  // This ends just short of the nearest channel that there can be on the right.
  if @spills(junction) {
    label = "spill {units}"
    frame.put(arrow.column + 4 - label.size, arrow.row + 2, label, paint.bad)
  }
}

fn Picture.spills(self, junction: Size) -> Bool {
  @flow.reaching[junction] > 0 and @scene.preview.open_gates(junction).is_empty()
}

fn Picture.draw_gate(self, edit frame: Frame, gate: Size) {
  is_selected = @scene.selected == gate
  at = @layout.gates[gate]
  is_open = @scene.preview.gates[gate].is_open
  text = if is_open { "({letter(gate)})" } else { "█{letter(gate)}█" }
  style = if is_selected { paint.changed } else if is_open { paint.strong } else { closed_gate }
  frame.put(at.column - 1, at.row, text, style)
  if not is_open {
    frame.put(at.column, at.row, "{letter(gate)}", Style { ..style, reverse: true })
  }

  if is_selected { frame.put(at.column - 2, at.row, "»", paint.changed) }
  if @scene.held == gate { frame.put(at.column + 2, at.row, "×", paint.bad) }
}

// Draws the channel below a gate, with its units at the lower end.
fn Picture.draw_channel(self, edit frame: Frame, gate: Size) {
  at = @layout.gates[gate]
  end = if @scene.preview.gates[gate].to is :junction(next) {
    @layout.junctions[next].row
  } else {
    plots_row
  }

  units = @flow.through[gate]
  for row in at.row + 1..end {
    stretch = @stretch(units, row)
    frame.put(at.column, row, stretch.channel, stretch.style)
  }

  // The spill's label needs the room.
  if @spills(@scene.preview.gates[gate].from) { return }

  before = @flow_before.through[gate]
  if units != before {
    trend = if units > before { "↑" } else { "↓" }
    frame.put(at.column + 1, end - 1, "{units}{trend}", paint.changed)
  } else if units > 0 {
    frame.put(at.column + 1, end - 1, "{units}", paint.water)
  }
}
