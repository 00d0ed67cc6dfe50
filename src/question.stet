// What the game asks before any play is lost, and how that's drawn over the board or the harvest.
import extra/tui { Frame }
import ./paint

// Where to play after the last harvest.
pub type Another = new_valley | same_valley

pub type Question = give_up_season | quit_unsaved(warning: Text) | replace_match(Another)

pub fn Question.text(self) -> Text {
  match self {
    :give_up_season => "Give up this season?"
    :quit_unsaved(warning) => "{warning} Quit anyway?"
    :replace_match(_) => "Replace this match?"
  }
}

fn Question.answers(self) -> List<(Text, Text)> {
  match self {
    :give_up_season | :quit_unsaved(_) => [("y", "quit"), ("n", "play on")]
    :replace_match(_) => [("y", "replace it"), ("n", "keep it")]
  }
}

pub fn Question.draw(self, edit frame: Frame) {
  (column, row, padded, style) = match self {
    // This covers the board's message.
    :give_up_season => (1, paint.message_row, @text().pad_end(paint.columns), paint.changed)
    // This covers the warning, which it repeats.
    :quit_unsaved(_) => (0, paint.spare_row, " {@text()} ", paint.alarm)
    // The totals and a warning take up the rows above, so this goes before its answers.
    :replace_match(_) => (1, paint.key_row, "{@text()}   ", paint.changed)
  }

  frame.put(column, row, padded, style)
  indent = if row == paint.key_row { padded.size } else { 0 }
  paint.key_line(edit frame, @answers(), indent)
}
