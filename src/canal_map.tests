import ./generator { generate }

fn drawn(scene: Scene) -> Text {
  var frame = paint.blank((paint.columns, plots_row))
  draw(edit frame, scene)
  frame.text()
}

// Shows a canal as it stands, with no gate selected.
fn still(canal: Canal, release: Size) -> Scene { Scene { canal, preview: canal, release } }

// Shows a canal as it would be once this gate had moved.
fn trying(gate: Size, canal: Canal, release: Size) -> Scene {
  Scene { canal, preview: canal.toggled(gate), release, selected: gate }
}

test "the map shows each gate, each arrow and the units in each channel" {
  expect drawn(still(generate(3).canal, release: 26)).lines()[1..] == [
    "                           ≈≈≈≈≈≈≈ 26 ≈≈≈≈≈≈≈",
    "       ┏━━━━━━━━━━━━━━━━━━━━━━━━━━━◄━━━━━━━━━━━━━━━━━━━━━━━━━━━━━━━┓",
    "      (a)                         (b)                             (c)",
    "       ┃9                          ┃9                              ┃8",
    "   ┏━━━◄━━━┓               ┏━━━━━━━►━━━━━━━┓               ┏━━━━━━━◄━━━━━━━┓",
    "  (d)     (e)             (f)             (g)             (h)             (i)",
    "   ┃       ┃               ┃4              ┃               ┃4              ┃",
    "   ┃       ┃       ┏━━━━━━━◄━━━━━━━┓       ┃       ┏━━━━━━━►━━━━━━━┓       ┃",
    "   ┃       ┃      (j)     (k)     (l)      ┃      (m)     █n█     (o)      ┃",
    "   ┃5      ┃4      ┃2      ┃1      ┃1      ┃5      ┃2      ┊       ┃2      ┃4",
  ]
}

test "a selected gate is drawn as moved, and the channels that it changes are marked" {
  text = drawn(trying(1, generate(3).canal, release: 26))
  expect text.contains("»█b█")
  expect text.contains("┃7↑     ┃6↑     ┊0↓     ┊0↓     ┊0↓     ┊0↓     ┃3↑     ┊       ┃4↑")
}

test "a held gate is marked, and with no preview, selecting it changes nothing" {
  text = drawn(Scene { ..still(generate(3).canal, release: 26), held: 1, selected: 1 })
  expect text.contains("»(b)×") and not text.contains("↑") and not text.contains("↓")
}

test "a junction with no open gate shows what it spills" {
  expect drawn(trying(4, generate(3).canal.toggled(3), release: 26)).contains("┊spill 9┊")
}

test "every valley's gates and arrows are all in sight" (number: u64) {
  canal = generate(number).canal
  text = drawn(still(canal, release: 30))
  for gate in 0..canal.gates.size { expect text.count("{letter(gate)}") == 1 }
  expect text.count("◄") == canal.junctions.count(side => side is :left)
  expect text.count("►") == canal.junctions.count(side => side is :right)
}

test "a spill of two digits doesn't run into a channel's number" {
  text = drawn(trying(4, generate(3).canal.toggled(3), release: 36))
  expect text.lines()[7].starts_with("   spill 12┊ ")
  narrow = drawn(trying(15, generate(2).canal.toggled(14), release: 72))
  expect narrow.lines()[10].ends_with(" spill 12┊")
}
