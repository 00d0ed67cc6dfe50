# Notes

## Open questions
SPEC.md is a brief, so these are decisions that the owner may want to change.

- Does a field want its water at each release, or over the season? Here it's over the season, so a
  field that was thirsty in spring can be drowned by autumn.
- Does "the move just made" outlast a release? Here it does: whoever opens a round can't undo the
  move that ended the round before.
- Where does water go at a junction whose gates are all closed? Here it spills to the drain, and
  doesn't back up.

## Rules that must always hold
1. No water is lost or invented. Every unit that's released ends in a field or the drain.
2. A junction shares its water evenly among its open gates, and the odd units go to the side that
   its arrow shows. Nothing passes a closed gate.
3. Nobody reverses the move just made, and there's always another gate to move.
4. Each farmer moves exactly one gate before each of the twelve releases, and the order rotates.
5. Too much water costs a crop as much as too little.
6. A computer farmer plays by my rules, and picks its gate by the effect on all three harvests.
7. What the screen says a gate will do is what it does.
