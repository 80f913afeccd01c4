# Notes

No question about the spec is open. README.md explains the zones, the leaves and suitable forks.

## Rules that always hold
- **What falls.** A cut removes exactly the wood that grows beyond it. Just that wood is hollow in
  the sheet's "Before", so it shows without color.
- **Leaves.** No leaf is counted twice, however the cuts are nested, and drawing more wood beyond a
  cut never lowers the share that it takes. If the cuts take more than the allowed share, I'm told.
- **Zones.** Wood is too close exactly when it's inside some wire's own zone, for the drawings, the
  warning, `s`, `S` and the next visit alike. A cable has none, so adding or removing one never
  changes a proposed cut, a figure or a warning.
- **The next visit** is never put later than the regrowth comes back. With the same cuts, raising a
  clearance or the overhang never puts it later.
- **Suitable forks.** Each proposed cut is at a suitable fork after all the cuts, mine too. So is
  each of mine that was at one before `S`, unless an added cut brings down that fork.
- **A proposal clears the zones.** After the proposed cuts, with mine if they're kept, no wood is
  inside a zone. The program gives up only if no cuts at suitable forks can do that. Then I'm told,
  and my cuts stay.
- **`S` only adds what's missing.** It never takes back a cut, so wood that was falling still falls.
  With no cuts, it makes just those that `s` makes. Straight after `s` or `S` it adds nothing, but
  after an `s` that gave up it may add cuts.
- **My sketch isn't lost.** It opens as I left it, and a file that isn't my sketch isn't
  overwritten. If it can't be saved, or another program has changed the file, the screen says so and
  drawing goes on. If that's still so at the end, it's printed as JSON and the exit code is 1.
- **Only a change touches the file.** Until the sketch is changed, a copy of the program doesn't
  write it, print it or complain, whatever happens to the file, and `q` exits with 0. A key that
  leaves the sketch as it is isn't a change. After one, even if it's undone, that copy looks at the
  file with each change and at the end, and writes it again if it was removed.
- **No wood goes unnoticed.** A key that the help doesn't list never changes the sketch, and `d`
  says so when it takes all the wood.
- **The chosen limb stays chosen** through an undo, if it's still there, and through a branch that's
  started and canceled with no move in between. But undoing a `d`, with no move in between, chooses
  the limb that comes back.
- **Moving onto a cut chooses it.** Stepping to the whole foot that's nearest to a cut's joint, or
  sliding onto that joint, chooses a limb that's cut there. Tab reaches the others.
- **A wire never hides a more dangerous one.** Where they share a cell, a primary shows before a
  secondary, and a secondary before a cable.

## Other rules
### The sketch
- Lengths are in feet and inches. A sketch has one trunk, and reaches 500 ft up and to each side.
- Branches start and cuts fall at joints about a foot apart. A trial cut may be at any joint.
- Wood is measured from joint to joint, and joints are rounded to an inch. So a slanting limb can be
  a little longer than its straight line, which can tip a share of exactly a ninth either way.
- The example gives a blank sketch a tree and two primaries, and leaves its settings as they are.
- Undo goes back as far as when the sketch was opened. One `u` takes back all that `S` added.
- A sketch that was saved before wires had kinds opens with every wire a primary, 3 ft for a
  secondary and no overhang.

### Wires and settings
- The view looks along the line, so a wire is a point. Wood is inside a zone if any part of it is,
  between joints too. Wood exactly on the edge is outside, and the leaves don't count.
- Off a wire, `t` changes nothing and says so. The status line names the kind of the wire at the
  cursor, even before there's a tree, or while a branch is being drawn.
- A new sketch has 10 ft of clearance for a primary and 3 ft for a secondary, no overhang, 2 ft of
  growth a year, a leaf limit of 25% and cuts that should last 1 year.
- Each clearance is at least 6 in, and either may be the larger. The growth is at least 3 in, and
  the years are from 0 to 99. The overhang is one setting for all primaries: 0 to 30 ft in steps of
  5, and then "sky", which has no top. A setting stops at either end of its range.

### Proposals
- Proposed cuts leave room all around each zone for the years of growth that they should last. If no
  suitable forks allow that many, the program uses the most whole years that they do, and says so,
  even if it added no cut. It doesn't scale the cuts back to meet the leaf limit.
- To judge a fork, the cut limb counts as it was drawn. Exactly a ninth will do. Small limbs aren't
  added together, and a limb drawn along another counts like any other.
- For `S`, every cut in the sketch is mine, even one from an earlier `s` or `S`. It never cuts
  further back just to tidy one that isn't at a suitable fork. Mine can leave too little at a fork,
  so `S` may go further back than `s`, last fewer years or give up.
- If an added cut brings down one of mine, mine stays marked.
- `S` says how many cuts it added, or "No more cuts are needed." If `s` or `S` can't propose
  anything, it says why: there's no wire, every wire is a cable, or no suitable forks will do.

### The figures
- The share of leaves lost is rounded up. A loss exactly at the limit is allowed.
- "Not at a fork" counts the cuts at a joint with no other limb, and not those at a fork whose other
  limbs are too small.
- All standing wood, even the trunk, is taken to sprout straight toward the nearest part of each
  zone, and no faster after a cut than before. The first zone that it reaches needn't be the nearest
  wire's. With no wires, only cables, or no wood left standing, no visit is needed.
- Gaps are rounded down to an inch, so at 3 in of growth a year a visit can be 0.4 years early.

### The drawings
- A drawing zooms out to fit, but never for the overhang: a tall zone runs off the top, and on the
  sheet it stops below the headings.
- Leaves are drawn only on wood that has no fork beyond it. A limb's drawn thickness follows all the
  leaves that it carries.
- The purple trail runs to the first zone that the regrowth reaches, and stops at its edge.
- On the screen, zones of one size that overlap share an outline, and any other has its own. The
  trail is drawn over the wood and the leaves.
- On the sheet, a wire's name goes on the side of it that's least crowded by other wires and names.
  Wood that stays is drawn over hollow wood where they cross or overlap.
- The sheet shows the cuts as they are, whether proposed or trial. It goes in the working folder,
  and replaces an earlier sheet of the same name.
