# Reviews

## 2027-01-09, after `S` was added
I found one small bug, and no wrong figure, wrong proposal or panic. Keys below start from a blank
sketch at 80 by 24. ⏎ is Enter, ⇥ is Tab, and places are in feet, as (right, up).

### Bug: undo moves the choice to another limb of the same fork
- **Input:** `e⇥⇥⇥xux`. That cuts the lowest limb on the right, at (0, 8), undoes it and cuts again,
  with no move in between.
- **Right answer:** the same cut, and 14%. The cursor is where it was and the limb is still there,
  so trying a cut again should try that cut. No document says this, but nobody would want otherwise.
- **What it did:** it cut the main stem, for 60% and the leaf warning. Likewise, after the ticket's
  case 3, `e⇥⇥⇥xSu`, an `x` to take my cut back keeps it and cuts the stem too: 2 cuts and 73%.
  `e⇥⇥⇥dud` rubs out the stem in place of the limb. Undoing a setting has the same effect
  (`e⇥⇥⇥Cux`), and so does starting a branch and canceling it (`e⇥⇥⇥⏎`, Esc, `x`).

It's small because the lit wood and the status line show the new choice, and `u` takes it back.

### For the owner to decide
I saw each of these. NOTES.md or README.md allows the first six, but they could hurt a user.
1. **A proposal can top a tree down to a stub.** `KKKKKK⏎JJJJ⏎HH⏎LllllxlKKKKKwS` cuts a 20 ft stem at
   a fork whose other limb I've already cut back to 1 ft, and says "Added 1 cut at a fork." With my
   cut a foot further in, `S` gives up. That's the open question in NOTES.md, but `s` can do it
   alone too: `KKKKKK⏎JJJJ⏎HH⏎Lllll⏎j⏎kHHHwLLLlKKKKKws` leaves the stem just 2 ft of a limb. Only the
   leaf warning shows. Should the limb that's left be measured after the cuts?
2. **`S` twice makes a cut that `S` once refused.** After
   `KKKKKkkkk⏎JJJjjjj⏎lllfh⏎lKKKKKwJJJJJLLLlwY`, `S` says "No suitable forks give 2 years". A second
   `S` takes the limb that the first left, and shows 3.0 years. A 19 ft stem is then cut back to a
   1 ft twig, by proposed cuts alone. Should an added cut spare the limb left at an earlier cut?
3. **One job's sheet replaces another's.** From one working folder, smith/oak.json and
   jones/oak.json both print to oak-sheet.svg, headed "Pruning plan: oak". `p` replaces any file of
   that name without a word, even one that isn't a sheet.
4. **Work that can't be saved is lost if the terminal is closed.** Change a sketch in two copies,
   and close the window of the one that says "Not saved". Its sketch is only ever printed on that
   terminal, and no key saves it under another name.
5. **A twig low on the trunk can remove the leaf warning.** `KKKKKK⏎JJ⏎LL⏎HH⇥x` takes 50%. After
   `JJJjjjj⏎l⏎` adds a 1 ft sucker at the foot, the same cut takes 25%, and there's no warning.
6. **A limb drawn along the trunk makes a suitable fork.** `KKKKKK⏎JJJJ⏎JJ⏎KKKKKKKws` tops a bare
   stem at 10 ft, since a stroke back down the trunk counts as the limb that's left.
7. **A wire can hide another on the screen.** After `eLLLLKKKKKjwtt`, the primary at (20, 25) shares
   a cell with the cable a foot below it, and only `=` shows. Its zone and the figures are right.
8. **A gap of under a foot can have no purple trail.** `KKKKKK⏎JJLLlwCgggggggp` says 2.0 years, and
   the sheet has none of the purple dots that its key speaks of.

### What I tried
- The ticket's seven cases and README.md's tour, in the built program on a terminal.
- 600 sessions of random keys, on screens from 5 by 5 to 200 by 60. The sketch that each left was
  reopened for `S`, `S` again, `s` and undo. The saved cuts and the sheet's figures and warnings all
  matched a model of my own, and an `S` that added nothing never wrote the file.
- Settings at their ends, branches to the paper's edge, a felled tree and 60 wires. With 49,000 ft
  of wood, 12 wires, 1,000 kept cuts and 99 years, `S` took under a second.
- Files that were empty, cut short, doubled, someone else's JSON or not a tree. All were refused and
  left alone. Also links, a missing folder, 20 odd file names, two copies at once, Ctrl-C, and
  closing the terminal just after a change.
- I checked the sheet as XML and by its text, but had nothing to view it with.

## 2027-01-09, a second look at the same code
I looked where the review above didn't: at the sheet as a picture, the drawing keys, slanting wood,
other keys that a terminal sends, and failures during a session. I found no new bug. The one above
is still open. Keys are written as above.

### For the owner to decide
I saw each of these. NOTES.md accounts for 10, 12 and 14, and no document rules out the others.

9. **One unlisted key can lose a whole tree.** Delete does what `d` does, though neither the help
   nor README.md says so, and a sketch opens with the foot of the trunk chosen. So opening the saved
   example and pressing Delete and `q` leaves a file with no wood, with no question or notice. `u`
   helps only before `q`. On a wire (`eLLLLKKKKKd`), it keeps the wire and shortens a twig 5 ft
   away. Alt and a letter acts as the letter, so Alt-b, which some terminals send for Option-Left,
   takes 6 in off the secondary's clearance and saves that. Should rubbing out the trunk ask first?
10. **Short of a whole year, `s` leaves no room for growth at all.** `KKKKKK⏎JJ⏎l⏎LLwx` cuts a twig
    at a suitable fork, 11 ft from a primary, and shows 0.5 years. `s` then drops that cut, proposes
    none, and shows "now". It says "No suitable forks give 1 year", but not that half a year is to be
    had. Should it settle for part of a year?
11. **At a narrow fork, the sheet's cut bar crosses both stems.** After `KK⏎⏎KKKKllfKKKKhh⏎⇥xp`,
    "Before" looks like a plan to top the tree at 10 ft. Cutting the other stem moves the bar by
    under a fiftieth of an inch. Only "After" shows which one goes, and a crew could misread that.
12. **Slanting wood that's exactly at a limit counts as over it.** NOTES.md says that rounded joints
    can tip a share of a ninth. They also tip its two other exact rules, here toward a warning:
    - `KK⏎⏎LLllKKKk⏎llJJjjjjw` has a limb from (0, 10) to (12, 26), exactly 10 ft from a primary at
      (14, 12). It says "Wood is inside the clearance.", and `ys` gives up. A level limb at 10 ft
      (`KK⏎⏎LLLL⏎HHKKwys`) gets no warning, and "No cuts are needed."
    - `KKKKK⏎JJJ⏎lllkkkk⏎⇥⇥x` cuts a slanting 5 ft limb from 20 ft of crown: 26% and the leaf
      warning. A level one (`KKKKK⏎JJJ⏎L⏎⇥⇥x`) gives 25% and none.
13. **`x` on an X can add a cut.** `esKKKKKkkkllll` moves onto the proposed cut at (4, 28). `x` keeps
    it and cuts the fork's other limb too: 4 cuts and 16%. That leaves a stub, which "not at a fork"
    doesn't count. Should moving onto a cut choose the limb that's cut?
14. **A wire's name can seem to be its neighbor's.** `KKKKKK⏎LLLwttLwp` prints "cable" midway between
    the cable and a primary 5 ft away, and their dots are alike.
15. **"Before" can have a purple trail that isn't the next visit's.** `KKKKKK⏎JJ⏎L⏎LLLwYYsp` draws a
    trail from the limb that's to be cut, and the key speaks only of the next visit.

### What I tried
- 400 random trees drawn by keys, with poles, settings and cuts. On each sheet, the wood, the zones'
  outlines, the trail and the number of cut bars matched geometry of my own. Branches were straight
  and began where asked, but for seven from a tip that touched another limb, which began at another
  joint. On 150 of the trees, 60 random keys and then undo gave back the same sketch.
- Four sheets as pictures, one with nine wires and "sky". I drew them with a rough renderer of my
  own that shows text as boxes, so the sheet has still not been seen in a browser.
- Four files saved by a build from before wires had kinds. Each gave the same figures, unchanged.
  Files edited by hand opened with CRLF, a byte order mark, doubled cuts or wood of no length, and
  were refused with an unknown or misspelled field.
- About 60 function, control and Alt keys, pastes and terminal replies. Only Delete, and Alt with a
  letter, changed the sketch. Each page survived resizing, from 0 by 0 to 1000 by 300.
- Four signals just after a change, a pause, a kill after a held key, a limit on the file's size,
  and a folder that was moved away and back. The work was saved each time, or printed with exit
  code 1. I didn't try read-only files, since I ran as root.
