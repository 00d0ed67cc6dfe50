# Notes

## Rules that must always hold
1. No water is lost or invented. Every unit that's released ends in a field or the drain.
2. A junction shares its water evenly among its open gates, and the odd units go to the side that
   its arrow shows. Nothing passes a closed gate.
3. Nobody reverses the move just made, and there's always another gate to move.
4. Each farmer moves exactly one gate before each of the twelve releases, and the order rotates.
5. Too much water costs a crop as much as too little.
6. Gentle or not, a computer farmer plays by my rules, and picks its gate by the effect on all three
   harvests.
7. What the screen says a gate will do is what it does.
8. Stopping never changes a match. However the program ends, even if it's killed while saving, the
   match resumes with nothing lost that was shown as saved, and the same moves give the same result.
   The game never discards saved play unless I agree to replace it.
9. Each farmer opens exactly one season of a match, and each season's sacks count exactly once.
10. A game never overwrites anything in FILE that it didn't read or write there itself.
11. A save with one damaged byte never opens as a different match.

## Other rules
These are the ones that neither SPEC.md nor README.md gives.

### The valley
- Every farmer has one field each of beans, wheat and rice, with the same three wants. If nobody
  moved, the harvests would be within four sacks of each other.
- A valley has one gated outlet to the drain, which starts closed. Every other gate starts open.
- The releases are known from the start. Over all valleys, they average about a quarter more than
  the fields want.
- The valley decides who moves first. Whoever opens one round closes the next.
- A field has thrived if it yields at least three quarters of a full crop. Below that it's thirsty
  or soggy, and below half it's parched or flooded. It never yields less than nothing.

### The rivals
- A computer farmer looks one move ahead. Mara scores 5 for each sack of her own and -1 for each
  rival's. Osk scores 4 for his own, -2 for the stronger rival's and -1 for the weaker's. If they're
  gentle, each scores 5 for a sack of their own and +1 for a sack of either other farmer's.
- The page of rules describes the rivals that are being played. With the usual ones, it mentions
  `--gentle`.

### Pausing and asking
- The game pauses while the rules are shown, while it asks a question, and in a window that's too
  small.
- q asks first only if play would be lost, and Ctrl-C never asks. In a single season, q asks while
  that's under way, unless the window is too small. In a match, it asks in any window, unless FILE
  holds the match as shown, whoever saved it, or q can save it there. What a failed save left in
  FILE might not outlast a power cut, so q saves that again.
- After a match's first two harvests, only n goes on. After the third, "Replace this match?" is asked
  below the winner and the totals. After a single season, n and r don't ask.
- y agrees to a question, n or Esc goes back, and other keys do nothing, except Ctrl-C. A window
  that's too small hides "Replace this match?" and "Give up this season?". They then wait unanswered,
  and q works.

### FILE
- A match resumes behind the page of rules, just as it was, except that the player's tried gate is
  let go and a release that was running starts again. A FILE that names no rivals has the usual ones.
- FILE is also refused if it can't be read or first written, or holds play that the rules don't
  allow. `--gentle` is refused for a match with the usual rivals even if nobody has moved. A refusal
  is one line on standard error, with one reason, and exit code 1.
- A saved move of Mara's or Osk's that they wouldn't have chosen is play that the rules don't allow.
  So a change to their scores, or to the valley that a number gives, has to allow for saved matches.
- A pipe, a device, a folder or a file of over a megabyte isn't a saved match, and isn't read.
- Any edit of a save counts as damage, even a newline at its end. Earlier versions of the game can't
  open a save that has the check.
- A FILE that's a symbolic link stands for the file that it leads to, and stays a link. If that file's
  folder is missing, it's refused with "no such file or folder", or in play the save fails.
- A saved match that can be read but not written opens, and warns when a save fails.
- The warning that a match isn't saved is on every page, and in a window that's too small. It says
  that FILE was changed elsewhere even if another game only made the same move first.
- A save that has waited five seconds for another game's fails. If two games start on a missing FILE
  at once, the slower one resumes the match that the other started, or after that wait is refused as
  busy.
