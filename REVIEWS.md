# Reviews

## 2027-01-06, at a67e8f7: no bug found

### What was tried
All of it ran through the built program, on a real terminal and disk.
- 150 whole matches with random moves, half of them gentle, killed and resumed at random turns. The
  valleys included 0, 2^53 + 1 and 2^64 - 1. A separate model, which read each valley off the screen,
  agreed with every rival's move, field, outlook, recorded effect, release, total and winner.
- The ticket's openings and harvests, and n and r after them.
- Bursts of random keys with resizes, pasted text, odd keys, the pauses, and windows from 0 by 0 to
  1000 by 300. Nothing panicked, and each of those matches resumed with the same screen.
- A FILE that holds a match twice, or inside other JSON, or has a repeated name, a negative or huge
  number, 400,000 moves or 900,000 open brackets. Each was refused at once, and left as it was.
- A FILE with an odd or long name, a device, a folder, a link, a dangling link and a loop of links.
  A FILE that was replaced or removed during play, or whose folder was, and two games on one FILE.

Not tried: a FILE that's read-only or unreadable, since the review ran as root, and a real power cut.

### For the owner to decide
README.md or NOTES.md allows each of these, but a player could be hurt. The worst is first.
1. **A forgotten game wipes out a newer one.** Start `--match FILE 3`, and leave it on the rules. In
   another terminal, play that FILE into season 3. Press Enter in the first. Two seconds later Osk
   moves by himself, and FILE holds just that move. The second game shows no warning, and q quits it
   without asking, so two seasons that were shown as saved are gone. That's "the last save wins",
   but it sits badly with rule 8. Should a game notice that FILE is no longer what it last saved?
   Likewise, a text file that's moved onto FILE is overwritten at the next step, and if FILE is
   removed, q still quits without asking.
2. **One n erases a finished match.** n is also a gate's key, and goes on after the first two
   harvests. Pressed just as season 3's last release ends, it replaces the match in FILE before its
   result can be read. Should it ask first?
3. **A match that ends unsaved can't be saved.** Move FILE's folder away, play to the third harvest,
   and move it back. The warning stays, and the only steps left, n and r, replace the match. This
   follows from the settled rule that a save is only tried again at the next step.
4. **A newcomer who takes the rules page's advice is refused.** Start `--match FILE`, read "start
   with --gentle", quit, and add `--gentle`. It says "its match has the usual rivals, not gentle
   ones", though nobody has moved. This bears on the first open question in NOTES.md.

## 2027-01-06, at 2cc7fe3: one small bug

### The bug
**A FILE with one damaged digit can open without a warning, and name another winner.**
- Input: play `--gentle --match FILE 3` plainly to its end, and quit. Mara wins, with totals of 148,
  199, 182. In FILE, change the end of season 1's gates from `4,2,0]` to `4,2,1]`, which is one bit.
  Then start `--match FILE`.
- The right answer: it's refused, since README.md says that "a FILE that's damaged" is.
- What it did: it opened, and said "Osk wins the match, with 191 sacks", with totals of 138, 189,
  191. Season 1's harvest had gone from 43, 70, 59 to 33, 60, 68.

It's rare. Of 5,430 copies of two saves, each cut short, missing a byte or with one bit flipped, 15
were accepted, and no kill or failed save damaged a FILE. NOTES.md's list of refusals allows it, since
the changed play is legal, so the owner may decide that it's README.md that promises too much.

### What else was tried
This looked where the last review didn't. All but the last item ran through the built program.
- 161 runs with strace set to fail, interrupt or kill one of the calls that open and save a match,
  with a full, read-only, denied or failing disk. Each FILE resumed with all that had been shown as
  saved, and the next save cleared any temporary file. Also a write cut short by a limit on file
  size, and a FILE with a private mode and a hard link.
- A disk that takes 2.4 seconds a save. No step was shown before it was saved. A q, ? or Ctrl-C that
  was pressed during a save let a rival make one more move first, and nothing was lost.
- 60 matches with random moves, begun by the program from before gentle rivals (ed2cff7) and finished
  by this one. Each ended with the same FILE and last page as the old program gives alone.
- SIGTERM, SIGINT, SIGHUP, SIGQUIT, a closed terminal, Ctrl-Z and fg, and piping it into itself.
- 16 colors, NO_COLOR, a dumb terminal and the C locale, and 25 odd command lines.
- Valleys 0 to 99,999, which include all that n can give. Each is generated, starts level, has water
  to spare, and shares every junction.

Not tried: a real power cut, or real file permissions, since the denials above were injected.

The last review's four cases for the owner are still open, and this one adds none.
