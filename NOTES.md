# Notes

## Open questions
- Should `S` add cuts straight after an `s` that gave up? That `s` changed nothing, and my trial
  cuts may clear wood that no proposed cut could. For now `S` adds the rest, as rule 4 asks, and
  that's the one exception to rule 15.

## Rules that always hold
1. A cut removes exactly the wood that grows beyond it.
2. No leaf is counted twice, however the cuts are nested, and drawing more wood beyond a cut never
   lowers the share of leaves that it takes.
3. Proposed cuts fall only at suitable forks: each leaves one limb growing from its fork that, after
   all the cuts, mine too, still carries at least a ninth of the cut limb's leaves.
4. After the proposed cuts, with mine if they're kept, no wood is inside a zone. The program gives
   up only if no cuts at suitable forks can do that, and then I'm told.
5. If the cuts take more than the allowed share of leaves, I'm told.
6. The next visit is never put later than the regrowth comes back.
7. My sketch isn't lost: it opens as I left it, and a file that isn't my sketch isn't overwritten.
8. Only looking at a sketch never changes its file.
9. Wood is too close exactly when it's inside some wire's own zone, for the drawings, the warning,
   `s`, `S` and the next visit alike.
10. Adding or removing a cable never changes a proposed cut, a figure or a warning.
11. With the same cuts, raising a clearance or the overhang never puts the next visit later.
12. `S` never takes back a cut, so wood that was falling still falls.
13. In a sketch with no cuts, `S` makes just the cuts that `s` makes.
14. A cut of mine that's at a suitable fork before `S` is still at one afterwards, unless an added
    cut brings down that fork.
15. `S` straight after `s` or `S` adds nothing, unless that was an `s` that gave up.
16. A key that the help doesn't list never changes the sketch, and `d` says so when it takes all
    the wood.
17. Undo leaves the chosen limb chosen, if that's still there. But undoing a `d`, with no move in
    between, chooses the limb that comes back. Starting a branch and canceling it, with no move in
    between, leaves the choice as it was.
18. Moving onto a joint that has a cut chooses a limb that's cut there. Tab reaches the others.
19. In the sheet's "Before", just the wood that comes off is hollow, so it shows without color.
20. A wire never hides a more dangerous one. Where they share a cell, a primary shows before a
    secondary, and a secondary before a cable.

## Other rules
- The view looks along the line, so a wire is a point. Wood is inside a zone if any part of it is,
  between joints too, and wood exactly on the edge is outside.
- Off a wire, `t` changes nothing and says so. The status line names the kind of the wire at the
  cursor, even before there's a tree, or while a branch is being drawn.
- The overhang is one setting for all primaries: 0 to 30 ft in steps of 5, and then "sky", which has
  no top. It stops at either end.
- Lengths are in feet and inches. A sketch has one trunk, and reaches 500 ft up and to each side.
  The drawing zooms out to fit, but never for the overhang: a tall zone runs off the top, and on the
  sheet it stops below the headings.
- On the screen, zones of one size that overlap share an outline, and any other has its own. The
  purple trail is drawn over the wood and the leaves.
- On the sheet, a wire's name goes on the side of it that's least crowded by other wires and names.
- Branches start and cuts fall at joints about a foot apart. A trial cut may be at any joint.
- A new sketch has 10 ft of clearance for a primary and 3 ft for a secondary, no overhang, 2 ft of
  growth a year and a leaf limit of 25%. Each clearance is at least 6 in, and either may be the
  larger. The growth is at least 3 in.
- A sketch that was saved before wires had kinds opens with every wire a primary, 3 ft for a
  secondary and no overhang.
- The example gives a blank sketch a tree and two primaries, and leaves its settings as they are.
- Proposed cuts leave room all around each zone for the years of growth that they should last: 1 at
  first, and from 0 to 99. If no suitable forks allow that many, it uses the most whole years that
  they do, and says so. Of the cuts that last that long, it takes those that remove the least wood.
- To judge a fork, the cut limb counts as it was drawn. Exactly a ninth will do. Small limbs aren't
  added together, and a limb drawn along another counts like any other.
- Wood is measured from joint to joint, and joints are rounded to an inch. So a slanting limb can be
  a little longer than its straight line, which can tip a share of exactly a ninth either way.
- Proposed cuts aren't scaled back to meet the leaf limit, since the clearance comes first.
- If no cuts at suitable forks can clear the wires, nothing is proposed and the trial cuts stay.
  The same goes if every wire is a cable, and a notice says which it was.
- For `S`, every cut in the sketch is mine, even one from an earlier `s` or `S`. Mine may be at any
  joint, and `S` never cuts further back just to tidy one that isn't at a suitable fork.
- My cuts can leave too little at a fork, so `S` may go further back than `s`, last fewer years or
  give up.
- If an added cut brings down one of mine, mine stays marked. One `u` takes back all that `S` added.
- `S` says how many cuts it added, or "No more cuts are needed." If it settles for fewer years, even
  with nothing added, or if it can't propose anything, it says what `s` would say in that case.
- Drawings show leaves only on wood that has no fork beyond it. A limb's drawn thickness follows all
  the leaves that it carries. The clearance is measured to the wood.
- The share of leaves lost is rounded up. A loss exactly at the limit is allowed.
- The count of cuts leaves out those on wood that falls anyway. "Not at a fork" counts those at a
  joint with no other limb, and not those at a fork whose other limbs are too small.
- The next visit is due when regrowth reaches the first zone, which needn't be the nearest wire's.
  The purple trail runs there, and stops at its edge. All standing wood, even the trunk, is taken to
  sprout straight toward the nearest part of each zone, and no faster after a cut than before. A
  tree that's felled at the ground doesn't sprout.
- Gaps are rounded down to an inch, so at 3 in of growth a year a visit can be 0.4 years early.
- With no wires, only cables, or no wood left standing, no visit is needed.
- On the sheet, wood that stays is drawn over hollow wood where they cross or overlap.
- The sheet shows the cuts as they are, whether proposed or trial. It goes in the working folder,
  and replaces an earlier sheet of the same name.
- The cursor steps by whole feet, so it's on a cut's joint when it's at the foot nearest to that.
  Sliding onto a fork with `[` or `]` chooses a limb that's cut there too.
- Undo goes back as far as when the sketch was opened.
- If the file can't be saved, or another program has changed it, the screen says so and drawing goes
  on. If that's still so at the end, the sketch is printed as JSON and the exit code is 1.
- Once the sketch has been changed in a copy of the program, even if that was undone, that copy
  looks at the file with each change and at the end. One that was removed is written again then.
- A copy in which the sketch was never changed doesn't write it, print it or complain, whatever has
  happened to the file, and `q` exits with 0. A key that leaves the sketch as it is isn't a change.
