# Notes

## Open questions
None.

## Rules that always hold
1. A cut removes exactly the wood that grows beyond it.
2. No leaf is counted twice, however the cuts are nested, and drawing more wood beyond a cut never
   lowers the share of leaves that it takes.
3. Proposed cuts fall only at suitable forks: each leaves one limb growing from its fork that has at
   least a ninth of the cut limb's leaves.
4. After the proposed cuts, no wood is inside the clearance. The program gives up only if no cuts at
   suitable forks can do that, and then I'm told.
5. If the cuts take more than the allowed share of leaves, I'm told.
6. The next visit is never put later than the regrowth comes back.
7. My sketch isn't lost: it opens as I left it, and a file that isn't my sketch isn't overwritten.
8. Only looking at a sketch never changes its file.

## Other rules
- The view looks along the line, so a wire is a point and its clearance is a circle. Wood exactly at
  the clearance is outside it.
- Lengths are in feet and inches. A sketch has one trunk, and reaches 500 ft up and to each side.
  The drawing zooms out to fit.
- Branches start and cuts fall at joints about a foot apart. A trial cut may be at any joint.
- A new sketch has 10 ft of clearance, 2 ft of growth a year and a leaf limit of 25%. The clearance
  is at least 6 in, and the growth at least 3 in.
- The example gives a blank sketch a tree and wires, and leaves its settings as they are.
- Proposed cuts leave room for the years of growth that they should last: 1 at first, and from 0 to
  99. If no suitable forks allow that many, it uses the most whole years that they do, and says so.
  Of the cuts that last that long, it takes those that remove the least wood.
- To judge a fork, both limbs are measured as drawn, before any cuts. Exactly a ninth will do. Small
  limbs aren't added together, and a limb drawn along another counts like any other.
- Wood is measured from joint to joint, and joints are rounded to an inch. So a slanting limb can be
  a little longer than its straight line, which can tip a share of exactly a ninth either way.
- Proposed cuts aren't scaled back to meet the leaf limit, since the clearance comes first.
- If no cuts at suitable forks can clear the wires, nothing is proposed and the trial cuts stay.
- Drawings show leaves only on wood that has no fork beyond it. A limb's drawn thickness follows all
  the leaves that it carries. The clearance is measured to the wood.
- The share of leaves lost is rounded up. A loss exactly at the limit is allowed.
- The count of cuts leaves out those on wood that falls anyway. "Not at a fork" counts those at a
  joint with no other limb, and not those at a fork whose other limbs are too small.
- The next visit is due when regrowth reaches the clearance, and not the wire. All standing wood,
  even the trunk, is taken to sprout straight toward the nearest wire, and no faster after a cut
  than before. A tree that's felled at the ground doesn't sprout.
- Gaps are rounded down to an inch, so at 3 in of growth a year a visit can be 0.4 years early.
- With no wires, or no wood left standing, no visit is needed.
- The sheet shows the cuts as they are, whether proposed or trial. It goes in the working folder,
  and replaces an earlier sheet of the same name.
- Undo goes back as far as when the sketch was opened.
- If the file can't be saved, or another program has changed it, the screen says so and drawing goes
  on. If that's still so at the end, the sketch is printed as JSON and the exit code is 1.
- Once the sketch has been changed in a copy of the program, even if that was undone, that copy
  looks at the file with each change and at the end. One that was removed is written again then.
- A copy in which the sketch was never changed doesn't write it, print it or complain, whatever has
  happened to the file, and `q` exits with 0. A key that leaves the sketch as it is isn't a change.
