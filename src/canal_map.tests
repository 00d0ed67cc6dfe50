import ./generator { generate }

fn drawn(scene: Scene) -> Text {
  var frame = paint.blank((paint.columns, plots_row))
  draw(edit frame, scene)
  frame.text()
}

test "the map shows each gate, each arrow and the units in each channel" {
  expect drawn(Scene { canal: generate(3).canal, release: 26 }).lines()[1..] == [
    "                           ≈≈≈≈≈≈≈ 26 ≈≈≈≈≈≈≈",
    "       ┏━━━━━━━━━━━━━━━━━━━━━━━━━━━◄━━━━━━━━━━━━━━━━━━━━━━━━━━━━━━━┓",
    "      (a)                         (b)                             (c)",
    "       ┃9                          ┃9                              ┃8",
    "   ┏━━━◄━━━┓               ┏━━━━━━━►━━━━━━━┓               ┏━━━━━━━◄━━━━━━━┓",
    "  (d)     (e)             (f)             (g)             (h)             (i)",
    "   ┃       ┃               ┃4              ┃               ┃4              ┃",
    "   ┃       ┃       ┏━━━━━━━◄━━━━━━━┓       ┃       ┏━━━━━━━►━━━━━━━┓       ┃",
    "   ┃       ┃      (j)     (k)     (l)      ┃      (m)     █n█     (o)      ┃",
    "   ┃5      ┃4      ┃2      ┃1      ┃1      ┃5      ┃2      ┊       ┃2      ┃4",
  ]
}

test "a selected gate is drawn as moved, and the channels that it changes are marked" {
  text = drawn(Scene { canal: generate(3).canal, release: 26, selected: 1 })
  expect text.contains("»█b█")
  expect text.contains("┃7↑     ┃6↑     ┊0↓     ┊0↓     ┊0↓     ┊0↓     ┃3↑     ┊       ┃4↑")
}

test "a held gate is marked, and selecting it changes nothing" {
  text = drawn(Scene { canal: generate(3).canal, release: 26, held: 1, selected: 1 })
  expect text.contains("»(b)×") and not text.contains("↑") and not text.contains("↓")
}

test "a junction with no open gate shows what it spills" {
  expect drawn(Scene { canal: generate(3).canal.toggled(3), release: 26, selected: 4 })
    .contains("┊spill 9┊")
}

test "every valley's gates and arrows are all in sight" (number: u64) {
  canal = generate(number).canal
  text = drawn(Scene { canal, release: 30 })
  for gate in 0..canal.gates.size { expect text.count("{letter(gate)}") == 1 }
  expect text.count("◄") == canal.junctions.count(side => side is :left)
  expect text.count("►") == canal.junctions.count(side => side is :right)
}

test "a spill of two digits doesn't run into a channel's number" {
  text = drawn(Scene { canal: generate(3).canal.toggled(3), release: 36, selected: 4 })
  expect text.lines()[7].starts_with("   spill 12┊ ")
  narrow = drawn(Scene { canal: generate(2).canal.toggled(14), release: 72, selected: 15 })
  expect narrow.lines()[10].ends_with(" spill 12┊")
}
