// The page of rules, which is shown at the start and whenever the player asks for it.
import extra/tui { Frame }
import ./computer { Rivals }
import ./paint

// This page leaves a row free below its title, for a warning.
pub const spare_row = 1

// Each line has a label for the margin, and its text.
const season_lines: List<(Text, Text)> = [
  ("Aim", "Have the most sacks after twelve releases of water."),
  ("", ""),
  ("Turns", "Before each release, each farmer must open or close one gate, and"),
  ("", "the order rotates. Nobody may reverse the move just made."),
  ("", "  (a) is open     █a█ is closed     × was just moved"),
  ("", ""),
  ("Water", "A junction divides it evenly among its open gates. The odd units"),
  ("", "go one to a gate, starting from the side that its arrow points to."),
  ("", "  7 ◄ is 4 + 3     7 ► is 3 + 4     With no gate open, it all drains."),
  ("", ""),
  ("Fields", "Each unit grows a sack, until the field has all that it wants for"),
  ("", "the season. Each unit after that rots one."),
  ("", "  9/21 has had 9 and wants 21     → 30 is heading for 30, too wet"),
  ("", ""),
  ("Outlook", "The sacks that each farmer would end with if no gate moved again."),
  ("", "Try a gate to see how it changes all three, before you move it."),
  ("", ""),
]

// Both kinds take two lines, and the page has no more to spare.
fn rival_lines(rivals: Rivals) -> List<(Text, Text)> {
  match rivals {
    :usual => [
      ("Rivals", "Mara mostly minds her own crops. Osk is jealous of whoever is ahead."),
      ("", "If you're learning, start with --gentle for kinder ones."),
    ]
    :gentle => [
      ("Rivals", "Mara and Osk are gentle. They're glad when a neighbor does well."),
      ("", ""),
    ]
  }
}

const match_lines: List<(Text, Text)> = [
  ("Match", "Start with --match FILE to play three seasons, one from each seat."),
  ("", "The most sacks in all wins. FILE saves it, so you can stop any time."),
]

pub fn draw(edit frame: Frame, rivals: Rivals) {
  title = "≈≈≈≈≈≈≈  Turns at the Sluice  ≈≈≈≈≈≈≈"
  paint.centered(edit frame, paint.columns / 2, 0, title, paint.water)
  for row, (label, text) in season_lines + rival_lines(rivals) + match_lines {
    frame.put(1, 2 + row, label, paint.farmer(:you))
    frame.put(10, 2 + row, text, if text.starts_with(" ") { paint.water } else { paint.plain })
  }
}
