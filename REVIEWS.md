# Reviews

## 2027-01-09, after `S` was added
I found one small bug, and no wrong figure, wrong proposal or panic. Keys below start from a blank
sketch at 80 by 24. ⏎ is Enter, ⇥ is Tab, and places are in feet, as (right, up).

### Bug: undo moves the choice to another limb of the same fork
- **Input:** `e⇥⇥⇥xux`. That cuts the lowest limb on the right, at (0, 8), undoes it and cuts again,
  with no move in between.
- **Right answer:** the same cut, and 14%. The cursor is where it was and the limb is still there,
  so trying a cut again should try that cut. No document says this, but nobody would want otherwise.
- **What it did:** it cut the main stem, for 60% and the leaf warning. Likewise, after the ticket's
  case 3, `e⇥⇥⇥xSu`, an `x` to take my cut back keeps it and cuts the stem too: 2 cuts and 73%.
  `e⇥⇥⇥dud` rubs out the stem in place of the limb. Undoing a setting has the same effect
  (`e⇥⇥⇥Cux`), and so does starting a branch and canceling it (`e⇥⇥⇥⏎`, Esc, `x`).

It's small because the lit wood and the status line show the new choice, and `u` takes it back.

### For the owner to decide
I saw each of these. NOTES.md or README.md allows the first six, but they could hurt a user.
1. **A proposal can top a tree down to a stub.** `KKKKKK⏎JJJJ⏎HH⏎LllllxlKKKKKwS` cuts a 20 ft stem at
   a fork whose other limb I've already cut back to 1 ft, and says "Added 1 cut at a fork." With my
   cut a foot further in, `S` gives up. That's the open question in NOTES.md, but `s` can do it
   alone too: `KKKKKK⏎JJJJ⏎HH⏎Lllll⏎j⏎kHHHwLLLlKKKKKws` leaves the stem just 2 ft of a limb. Only the
   leaf warning shows. Should the limb that's left be measured after the cuts?
2. **`S` twice makes a cut that `S` once refused.** After
   `KKKKKkkkk⏎JJJjjjj⏎lllfh⏎lKKKKKwJJJJJLLLlwY`, `S` says "No suitable forks give 2 years". A second
   `S` takes the limb that the first left, and shows 3.0 years. A 19 ft stem is then cut back to a
   1 ft twig, by proposed cuts alone. Should an added cut spare the limb left at an earlier cut?
3. **One job's sheet replaces another's.** From one working folder, smith/oak.json and
   jones/oak.json both print to oak-sheet.svg, headed "Pruning plan: oak". `p` replaces any file of
   that name without a word, even one that isn't a sheet.
4. **Work that can't be saved is lost if the terminal is closed.** Change a sketch in two copies,
   and close the window of the one that says "Not saved". Its sketch is only ever printed on that
   terminal, and no key saves it under another name.
5. **A twig low on the trunk can remove the leaf warning.** `KKKKKK⏎JJ⏎LL⏎HH⇥x` takes 50%. After
   `JJJjjjj⏎l⏎` adds a 1 ft sucker at the foot, the same cut takes 25%, and there's no warning.
6. **A limb drawn along the trunk makes a suitable fork.** `KKKKKK⏎JJJJ⏎JJ⏎KKKKKKKws` tops a bare
   stem at 10 ft, since a stroke back down the trunk counts as the limb that's left.
7. **A wire can hide another on the screen.** After `eLLLLKKKKKjwtt`, the primary at (20, 25) shares
   a cell with the cable a foot below it, and only `=` shows. Its zone and the figures are right.
8. **A gap of under a foot can have no purple trail.** `KKKKKK⏎JJLLlwCgggggggp` says 2.0 years, and
   the sheet has none of the purple dots that its key speaks of.

### What I tried
- The ticket's seven cases and README.md's tour, in the built program on a terminal.
- 600 sessions of random keys, on screens from 5 by 5 to 200 by 60. The sketch that each left was
  reopened for `S`, `S` again, `s` and undo. The saved cuts and the sheet's figures and warnings all
  matched a model of my own, and an `S` that added nothing never wrote the file.
- Settings at their ends, branches to the paper's edge, a felled tree and 60 wires. With 49,000 ft
  of wood, 12 wires, 1,000 kept cuts and 99 years, `S` took under a second.
- Files that were empty, cut short, doubled, someone else's JSON or not a tree. All were refused and
  left alone. Also links, a missing folder, 20 odd file names, two copies at once, Ctrl-C, and
  closing the terminal just after a change.
- I checked the sheet as XML and by its text, but had nothing to view it with.
