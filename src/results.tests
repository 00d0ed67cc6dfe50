fn headline_for(you: Size, mara: Size, osk: Size) -> Text {
  headline(Harvests { sacks: [you, mara, osk] }, :single_season)
}

test headline_for {
  50, 40, 49 => "You win, with 50 sacks!"
  0, 0, 1    => "Osk wins, with 1 sack."
  44, 44, 3  => "You and Mara tie, with 44 sacks each."
  0, 0, 0    => "All three tie, with 0 sacks each."
}

fn match_headline_for(prize: Prize, you: Size, mara: Size, osk: Size) -> Text {
  headline(Harvests { sacks: [you, mara, osk] }, prize)
}

test match_headline_for {
  :match_season(1), 50, 40, 49 => "You win season 1, with 50 sacks!"
  :match_season(2), 44, 3, 44  => "You and Osk share season 2, with 44 sacks each."
  :whole_match, 0, 1, 0        => "Mara wins the match, with 1 sack."
  :whole_match, 90, 90, 90     => "All three share the match, with 90 sacks each."
}
