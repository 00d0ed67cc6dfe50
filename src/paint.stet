// The board's size and colors. It paints its own background, so that it looks the same on a light
// terminal, and nothing is told by color alone.
import extra/tui { Frame, Run, Style }
import ./field { Condition, Farmer }

pub const columns = 80
pub const rows = 24
pub const message_row = rows - 2
pub const key_row = rows - 1

// The board and the harvest page leave this row free for a warning, and a label at its right.
pub const spare_row = 17

pub fn ink(color: u8, bold: Bool = false) -> Style {
  Style { color: :numbered(color), background: :numbered(234), bold }
}

pub const plain = ink(252)
pub const strong = ink(231, bold: true)
pub const faint = ink(245)
pub const water = ink(39)
pub const changed = ink(226, bold: true)
pub const good = ink(113)
pub const bad = ink(203)
pub const alarm = Style { ..bad, bold: true, reverse: true }

pub table farmer(farmer: Farmer) -> Style {
  :you  => ink(221, bold: true)
  :mara => ink(177, bold: true)
  :osk  => ink(209, bold: true)
}

pub table condition(condition: Condition) -> Style {
  :parched => ink(167)
  :thirsty => ink(180)
  :thrived => good
  :soggy   => ink(116)
  :flooded => ink(69)
}

pub fn blank(size: (Int, Int)) -> Frame {
  var frame = Frame.new(size)
  for row in 0..frame.rows { frame.put(0, row, " ".repeat(frame.columns), plain) }
  frame
}

pub fn centered(edit frame: Frame, middle: Int, row: Int, text: Str, style: Style) {
  frame.put(middle - (text.char_count() - 1) / 2, row, text, style)
}

// Lists keys, each with what it does, on the bottom row.
pub fn key_line(edit frame: Frame, keys: [(Text, Text)], indent: Size = 0) {
  var runs = List<Run>()
  for (key, action) in keys {
    runs.push(Run { text: key, style: plain })
    runs.push(Run { text: " {action}   ", style: faint })
  }

  frame.put_row(1 + indent, key_row, runs)
}
