# Notes

## Open questions
SPEC.md is a brief, so these are decisions that the owner may want to change.

- Does a field want its water at each release, or over the season? Here it's over the season, so a
  field that was thirsty in spring can be drowned by autumn.
- Does "the move just made" outlast a release? Here it does: whoever opens a round can't undo the
  move that ended the round before.
- Where does water go at a junction whose gates are all closed? Here it spills to the drain, and
  doesn't back up.
- Should q ask first in a window that's too small? Here it doesn't, and nothing is saved, so that one
  key loses a season that was only paused. It could ask there as it does elsewhere.
- Should every valley have nearly the same surplus of water? Here a random one has from 4% more than
  its fields want (valley 32077) to 40% (valley 10287). A narrower range would change which valley
  some numbers give.

## Rules that must always hold
1. No water is lost or invented. Every unit that's released ends in a field or the drain.
2. A junction shares its water evenly among its open gates, and the odd units go to the side that
   its arrow shows. Nothing passes a closed gate.
3. Nobody reverses the move just made, and there's always another gate to move.
4. Each farmer moves exactly one gate before each of the twelve releases, and the order rotates.
5. Too much water costs a crop as much as too little.
6. A computer farmer plays by my rules, and picks its gate by the effect on all three harvests.
7. What the screen says a gate will do is what it does.

## Other rules
- Every farmer has one field each of beans, wheat and rice, with the same three wants.
- A valley has one gated outlet to the drain, which starts closed. Every other gate starts open.
- Every junction serves at least two farmers. If nobody moved, the harvests would be within four
  sacks of each other.
- The releases are known from the start. They vary, and always add up to more than the fields want.
  Over all valleys, the surplus averages about a quarter.
- The valley decides who moves first. Whoever opens one round closes the next.
- A field has thrived if it yields at least three quarters of a full crop. Below that it's thirsty
  or soggy, and below half it's parched or flooded. It never yields less than nothing.
- Farmers with equal sacks share the win.
- A computer farmer looks one move ahead, at the outlook. Mara scores 5 for each sack of her own and
  -1 for each rival's. Osk scores 4 for his own, -2 for the stronger rival's and -1 for the weaker's.
  Of equal gates, they take the earliest letter.
- The game pauses while the rules are shown, while it asks whether to quit, and in a window that's
  too small. It asks before quitting only during a season, and not in that small window or at Ctrl-C.
  Nothing is saved.
