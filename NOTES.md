# Notes

## Open questions
- Should q work if the window is made too small while "Replace this match?" is asked? Other keys are
  to do nothing then, but that window hides the question and says that q quits. Here q works, the
  question waits, and y does nothing until it's in view again.

## Rules that must always hold
1. No water is lost or invented. Every unit that's released ends in a field or the drain.
2. A junction shares its water evenly among its open gates, and the odd units go to the side that
   its arrow shows. Nothing passes a closed gate.
3. Nobody reverses the move just made, and there's always another gate to move.
4. Each farmer moves exactly one gate before each of the twelve releases, and the order rotates.
5. Too much water costs a crop as much as too little.
6. Gentle or not, a computer farmer plays by my rules, and picks its gate by the effect on all three
   harvests.
7. What the screen says a gate will do is what it does.
8. Stopping never changes a match. However the program ends, even if it's killed while saving, the
   match resumes with nothing lost that was shown as saved, and the same moves give the same result.
   The game never discards saved play unless I agree to replace it.
9. Each farmer opens exactly one season of a match, and each season's sacks count exactly once.
10. The usual rivals play move for move as they did before there were gentle ones.
11. A game never overwrites anything in FILE that it didn't read or write there itself.
12. A save with one damaged byte never opens as a different match.

## Other rules
- A field's want is for the whole season.
- The ban on reversing a move outlasts a release, but not a season.
- A junction whose gates are all closed spills to the drain.
- Every farmer has one field each of beans, wheat and rice, with the same three wants.
- A valley has one gated outlet to the drain, which starts closed. Every other gate starts open.
- Every junction serves at least two farmers. If nobody moved, the harvests would be within four
  sacks of each other.
- The releases are known from the start. They vary, and always add up to more than the fields want.
  Over all valleys, the surplus averages about a quarter.
- The valley decides who moves first. Whoever opens one round closes the next.
- A field has thrived if it yields at least three quarters of a full crop. Below that it's thirsty
  or soggy, and below half it's parched or flooded. It never yields less than nothing.
- Farmers with equal sacks share the win.
- A computer farmer looks one move ahead, at the outlook, or in a match at the match outlook. Mara
  scores 5 for each sack of her own and -1 for each rival's. Osk scores 4 for his own, -2 for the
  stronger rival's and -1 for the weaker's. Of equal gates, they take the earliest letter.
- With `--gentle`, Mara and Osk instead each score 5 for a sack of their own and +1 for a sack of
  either other farmer's. Whatever n or r starts after a gentle game's harvest is gentle too.
- A gentle game's board and harvest pages say "Gentle rivals", and its page of rules describes them.
  Any other game's page of rules describes the usual rivals, and mentions `--gentle`.
- The game pauses while the rules are shown, while it asks whether to quit, and in a window that's
  too small.
- A single season isn't saved. There q asks first only while it's under way, and not in a window
  that's too small. Ctrl-C never asks, in a season or a match.
- A match is three seasons on one valley, each from its starting gates with dry fields. The first
  season's opening order says who opens each. The most sacks over all three wins.
- A farmer's match outlook is their sacks from earlier seasons plus this season's outlook.
- After a match's first two harvests, only n goes on. After the third, n starts a match on a new
  valley and r one on this valley. Either replaces the match in FILE, so it first asks "Replace this
  match?", below the winner and the totals. y agrees, n or Esc goes back, and other keys do nothing,
  except Ctrl-C. After a single season, nothing asks.
- Every move, release and new season of a match is saved before it's shown as done.
- A match resumes behind the page of rules, just as it was, except that the player's tried gate is
  let go and a release that was running starts again.
- A match is saved with its rivals, and resumes with them, so a gentle one needs no `--gentle`. A FILE
  that names none has the usual ones.
- FILE is refused if it can't be read or first written, is damaged, isn't a whole saved match, holds
  play that the rules don't allow, isn't for the valley that was given, or has the usual rivals when
  `--gentle` was given, even if nobody has moved. That's one line on standard error and exit code 1,
  and FILE stays as it was.
- Any edit of a save counts as damage, even a newline at its end. Earlier versions of the game can't
  open a save that has the check.
- A FILE that's a symbolic link stands for the file that it leads to, and stays a link. If that file's
  folder is missing, it's refused with "no such file or folder", or in play the save fails.
- A saved match that can be read but not written opens, and warns when a save fails.
- A pipe, a device, a folder or a file of over a megabyte isn't a saved match, and isn't read.
- A saved move of Mara's or Osk's that they wouldn't have chosen is play that the rules don't allow.
  So a change to their scores, or to the valley that a number gives, has to allow for saved matches.
- A game saves only if FILE is missing, or holds just the bytes that this game last read or wrote
  there. Anything else is left alone. That's a failed save, whose warning adds "FILE was changed
  elsewhere", even if another game only made the same move first.
- Two games' saves take turns, and one that has waited five seconds for its turn fails. If both start
  on a missing FILE at once, the slower one resumes the match that the other started, or after that
  wait is refused as busy.
- If a later save fails, FILE keeps the last good one and play goes on. Until one succeeds, every
  page says that the match isn't saved, even in a window that's too small.
- In a match, wherever q works, it first looks whether FILE holds the match as shown, whoever saved
  it, and saves it if not. If FILE then holds it, the game quits. Otherwise it warns and asks.
- What a failed save left in FILE might not outlast a power cut, so q saves that again.
