fn headline_for(you: Size, mara: Size, osk: Size) -> Text {
  headline(Harvests { sacks: [you, mara, osk] })
}

test headline_for {
  50, 40, 49 => "You win, with 50 sacks!"
  0, 0, 1    => "Osk wins, with 1 sack."
  44, 44, 3  => "You and Mara tie, with 44 sacks each."
  0, 0, 0    => "All three tie, with 0 sacks each."
}
