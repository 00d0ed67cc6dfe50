import ./generator { generate }
import ./screens { single_spaced }

fn drawn(game: Game, canal: Canal) -> List<Text> {
  var frame = paint.blank((paint.columns, paint.rows))
  draw(edit frame, game, canal)
  text = frame.text()
  text.lines()[plots_row..plots_row + 6].map(line => Text(line))
}

// Returns the two rows of a field that wants 28 units.
fn picture(water: Size) -> Text {
  var frame = paint.blank((plot_width, plots_row + 3))
  draw_field(edit frame, 3, Field { owner: :you, crop: :wheat, want: 28 }, water)
  text = frame.text()
  text.lines()[plots_row + 1..].join("|")
}

test picture {
  0  => ".......|......."
  8  => "...¥...|.¥.¥.¥."
  27 => "¥¥¥¥¥¥.|¥¥¥¥¥¥¥"
  28 => "¥¥¥¥¥¥¥|¥¥¥¥¥¥¥"
  29 => "¥¥¥¥¥¥¥|¥¥¥≈¥¥¥"
  56 => "≈≈≈≈≈≈≈|≈≈≈≈≈≈≈"
}

test "each plot shows its owner, its crop, its water and its want" {
  var game = Game.new(generate(3))
  for gate in [0, 1, 0] { game.move_gate(gate) }
  game.release()

  // Gate b is closed, so the 26 units ran 7, 6, 0, 0, 0, 0, 3, 0, 4 and 6.
  lines = drawn(game, game.canal)
  expect single_spaced(lines[0]) == "Osk Mara Mara You Osk You Mara drain Osk You"
  expect single_spaced(lines[3]) == "beans beans rice wheat wheat beans wheat rice rice"
  expect single_spaced(lines[4]) == "7/12 6/12 0/36 0/26 0/26 0/12 3/26 0 4/36 6/36"
}

test "a preview shows where each field would be heading" {
  game = Game.new(generate(3))
  shut = game.canal.toggled(1).toggled(2).toggled(3)
  expect single_spaced(drawn(game, shut)[5].replace("→", ""))
    == "0 {game.releases.sum()} 0 0 0 0 0 0 0"
}
