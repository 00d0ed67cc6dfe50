# Reviews

## 2027-01-06, at a67e8f7: no bug found

### What was tried
All of it ran through the built program, on a real terminal and disk.
- 150 whole matches with random moves, half of them gentle, killed and resumed at random turns. The
  valleys included 0, 2^53 + 1 and 2^64 - 1. A separate model, which read each valley off the screen,
  agreed with every rival's move, field, outlook, recorded effect, release, total and winner.
- The ticket's openings and harvests, and n and r after them.
- Bursts of random keys with resizes, pasted text, odd keys, the pauses, and windows from 0 by 0 to
  1000 by 300. Nothing panicked, and each of those matches resumed with the same screen.
- A FILE that holds a match twice, or inside other JSON, or has a repeated name, a negative or huge
  number, 400,000 moves or 900,000 open brackets. Each was refused at once, and left as it was.
- A FILE with an odd or long name, a device, a folder, a link, a dangling link and a loop of links.
  A FILE that was replaced or removed during play, or whose folder was, and two games on one FILE.

Not tried: a FILE that's read-only or unreadable, since the review ran as root, and a real power cut.

### For the owner to decide
README.md or NOTES.md allows each of these, but a player could be hurt. The worst is first.
1. **A forgotten game wipes out a newer one.** Start `--match FILE 3`, and leave it on the rules. In
   another terminal, play that FILE into season 3. Press Enter in the first. Two seconds later Osk
   moves by himself, and FILE holds just that move. The second game shows no warning, and q quits it
   without asking, so two seasons that were shown as saved are gone. That's "the last save wins",
   but it sits badly with rule 8. Should a game notice that FILE is no longer what it last saved?
   Likewise, a text file that's moved onto FILE is overwritten at the next step, and if FILE is
   removed, q still quits without asking.
2. **One n erases a finished match.** n is also a gate's key, and goes on after the first two
   harvests. Pressed just as season 3's last release ends, it replaces the match in FILE before its
   result can be read. Should it ask first?
3. **A match that ends unsaved can't be saved.** Move FILE's folder away, play to the third harvest,
   and move it back. The warning stays, and the only steps left, n and r, replace the match. This
   follows from the settled rule that a save is only tried again at the next step.
4. **A newcomer who takes the rules page's advice is refused.** Start `--match FILE`, read "start
   with --gentle", quit, and add `--gentle`. It says "its match has the usual rivals, not gentle
   ones", though nobody has moved. This bears on the first open question in NOTES.md.
