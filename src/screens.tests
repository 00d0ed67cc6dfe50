// Reads the board's text as a player would, by finding a gate's letter and looking down from it.
// It shares nothing with the code that lays the board out.

// Returns a page's lines, with single spaces between their words.
pub fn words_by_line(page: Str) -> List<Text> { page.lines().map(line => single_spaced(line)) }

pub fn single_spaced(text: Str) -> Text { text.words().list().join(" ") }

pub type Screen { rows: List<List<Char>> }

pub fn Screen.new(text: Str) -> Screen {
  Screen { rows: text.lines().map(line => line.char_list()) }
}

// A cell that's past the end of its line is blank.
fn Screen.cell(self, column: Int, row: Int) -> Char { @rows[row].get(column) else ' ' }

fn Screen.cells(self, column: Int, row: Int, width: Size) -> Text {
  List.filled_by(width, offset => "{@cell(column + offset, row)}").join("")
}

// Returns the column and the row of a gate's letter.
fn Screen.find_gate(self, gate: Size) -> (Int, Int) {
  letter = "abcdefghijklmnop"[gate..gate + 1]
  for row in [3, 6, 9] {
    for column in 1..80 {
      sign = @cells(column - 1, row, 3)
      if sign == "({letter})" or sign == "█{letter}█" { return (column, row) }
    }
  }

  panic("gate {letter} isn't on the map")
}

// What the map says of a gate. `label` is the number at the foot of its channel, with any trend.
pub data GateShown { is_open: Bool, is_held: Bool, is_wet: Bool, label: Text }

pub fn Screen.gate(self, gate: Size) -> GateShown {
  (column, row) = @find_gate(gate)
  var foot = row, label = ""
  while @cell(column, foot + 1) is '┃' | '║' | '┊' { foot += 1 }
  for next in column + 1..80 {
    mark = @cell(next, foot)
    if mark is not '0'..='9' | '↑' | '↓' { break }
    label.push_char(mark)
  }

  GateShown {
    is_open: @cell(column - 1, row) == '(',
    is_held: @cell(column + 2, row) == '×',
    is_wet: @cell(column, foot) is '┃' | '║',
    label,
  }
}

// Returns the arrow on the junction above a gate, and any label two rows below that arrow.
pub fn Screen.junction_above(self, gate: Size) -> (Char, Text) {
  (column, row) = @find_gate(gate)
  var arrow = column
  while @cell(arrow, row - 1) is not '┏' | '╔' | '┌' { arrow -= 1 }
  while @cell(arrow, row - 1) is not '◄' | '►' { arrow += 1 }
  below = @cells(arrow - 4, row + 1, 8)
  spill = if below.cut_text("spill").1 is some(units) { "spill{units}" } else { "" }
  (@cell(arrow, row - 1), spill)
}

// Returns the text of some cells, with single spaces between its words.
fn Screen.words(self, column: Int, row: Int, width: Size) -> Text {
  single_spaced(@cells(column, row, width))
}

// Returns what's written on the plot below a gate, such as "Osk wheat 6/21 → 26".
pub fn Screen.plot_below(self, gate: Size) -> Text {
  (column, _) = @find_gate(gate)
  lines = [11, 14, 15, 16].map(row => @words(column - 3, row, 7))
  lines.filter(line => not line.is_empty()).join(" ")
}

fn Screen.last_move_column(self) -> Size { @cells(0, 18, 80).cut_text("Last move").0.size }

// Returns a farmer's row of the table, up to the last move, such as "» You 15 28 → 31 +3".
pub fn Screen.standing(self, place: Size) -> Text { @words(0, 19 + place, @last_move_column()) }

// Returns the rest of that row, such as "closed k You -5 Mara 0 Osk -20".
pub fn Screen.last_move(self, place: Size) -> Text { @words(@last_move_column(), 19 + place, 46) }

pub fn Screen.message(self) -> Text { @words(0, 22, 80) }

// Returns the water that each plot is shown to have had, including the drain.
pub fn water_shown(screen: Str) -> List<Int> {
  screen.lines()[15].words().filter_map(word => word.cut('/').0.to_int())
}

const digit = ascii_set("0123456789")

// Returns the number at the start of this text, or 0 if there's none, as beside a dry channel.
fn leading_number(text: Str) -> Int { text[..text.skip(0, digit)].to_int() else 0 }

// Returns the units that the map shows running into a plot. The drain also gets every spill.
pub fn units_shown(screen: Str, plot: Size) -> Int {
  beside_channel = screen.lines()[10].char_list()[8 * plot + 3..].map(char => "{char}")
  units = if beside_channel[0] == "┃" { leading_number(beside_channel[1..].join("")) } else { 0 }
  if screen.lines()[11].words().get(plot) != "drain" { return units }
  units + screen.split_text("spill ").list()[1..].sum(rest => leading_number(rest))
}
