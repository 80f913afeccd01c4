# Pruning Near Power Lines

A full-screen terminal program for tree crews. Draw a tree beside a power line, try cuts, and see
what falls, what share of the leaves goes, and how soon the regrowth is back. It proposes cuts at
forks, and prints before and after drawings for the homeowner.

    stet build
    tmp/main oak.json

The sketch is saved in that file as it changes, or in sketch.json if you name none. Only looking at
it never writes the file. The program is meant for a terminal of at least 80 by 24, with a font that
has braille characters.

## Try it
Press `e` for an example tree, `s` for suggested cuts, and `p` to see before and after and write
them to oak-sheet.svg, which a browser can print. The cuts take 13% of the leaves, and the next
visit is in 1.2 years. Press Esc, `Y` and `s` to ask for two years, and it warns that this takes 28%.
In the sheet's "Before", the wood that comes off is hollow, so it shows in black and white too.

If a limb is to come off anyway, mark it with `x` and press `S`, which keeps your cuts and suggests
the rest.

To draw your own in a blank sketch, move up and press Enter for the trunk. Then press Enter to start
a branch, move, and press Enter to end it. Move to where a wire passes, and press `w`. That places a
primary, and `t` changes its kind.

| Keys | What they do |
|-|-|
| arrows, `h` `j` `k` `l` | Move a foot, or five with Shift |
| Tab, Shift-Tab | Jump among the limbs at forks, and the cuts |
| `[` `]` | Slide along the wood, toward the trunk or the tip |
| Enter, `f`, Esc | Start or end a branch, end it and start another from its base, cancel it |
| `d` | Rub out the wood beyond the cursor |
| `w`, `t` | Place or remove a wire, change its kind |
| `x`, `X` | Try a cut or take it back, take back all cuts |
| `s` | Suggest cuts at forks, in place of the trial cuts |
| `S` | Keep the cuts that are there, and add those at forks that are still needed |
| `c` `C`, `b` `B` | Less or more clearance for a primary, a secondary |
| `o` `O`, `g` `G` | Less or more overhang above a primary, yearly growth |
| `a` `A` | Less or more of the leaves allowed to go |
| `y` `Y` | Fewer or more years that suggested cuts should last |
| `v`, `p` | View before and after, write the sheet to print |
| `u`, `?`, `q` | Undo, help, quit |

Alt with a letter acts as Esc and then that letter, so Alt-d rubs out wood just as `d` does. The
exception is a capital `O`, which then does nothing, since terminals begin other keys that way.

## Wires and their zones
| Kind | On the screen | The zone that's kept clear |
|-|-|-|
| Primary, for high voltage | `O` | A circle of its clearance, slid upward by the overhang |
| Secondary, for low voltage | `o` | A circle of its own clearance |
| Cable, for phone or TV | `=` | None. It's drawn to show that the crew doesn't trim for it |

Where wires share a cell of the screen, the most dangerous one shows. The sheet names each wire
beside it, and its key explains the kinds.

## The share of leaves
The share is an estimate by length. The crown is all the wood beyond the tree's lowest fork, or the
whole tree if it has no fork. Every foot of it stands for the same amount of leaves, and the trunk
below it has none. So a twig low on the trunk makes the trunk above it count.

A cut is proposed only where the limb that's left is a third as thick as the one that's cut, which
is a ninth of the leaves. It has to keep that many after all the cuts, yours too. If the nearest
fork has only a twig or a stub, the cut goes back to a lower one.

## What's proved
Wood and cuts:
- A cut removes exactly the wood that grows beyond it.
- The drawings are given the right wood. What falls is faded in the editor, whole in "before" and
  missing from "after". Wood is red exactly when it's shown standing inside a zone. In "before",
  just the wood that falls is marked as coming off. Drawing that hollow on the sheet is only tested.
- Drawing a branch adds one chain of wood from its joint to its end, and erasing takes just what's
  beyond the chosen joint. The other wood keeps its place, its joints and its cuts. If erasing
  leaves no wood, a notice says so.
- The count of cuts has each cut once, and leaves out those on wood that falls anyway. The counted
  cuts bring down the same wood as all the cuts do.

Leaves:
- Wood in the crown has leaves in proportion to its length, and the trunk below it has none. The
  leaves lost are those on the wood that falls, each counted once, however the cuts are nested.
- Drawing a branch on wood that falls never lowers the share of leaves lost, or its rounded figure.
- The leaf warning is raised exactly when the cuts take more than the allowed share.

Zones and the next visit:
- Each wire's zone has the shape in the table above. The gap from wood to a zone is between their
  nearest parts, rounded down to an inch.
- The clearance warning is raised exactly when standing wood is inside a zone.
- The next visit is when standing wood, at the yearly growth, would first reach any zone. It's
  rounded down to a tenth of a year, so it's never later than that.
- With the same cuts, raising either clearance or the overhang never puts the next visit later.
- Adding or removing a cable never changes a proposed cut, a figure or a warning.

Proposed cuts, which are those that `s` makes or `S` adds:
- Each is at a suitable fork: another limb stays on there, and after all the cuts it carries at
  least a ninth of the leaves that the cut limb was drawn with. None fells the tree at the ground.
- A cut of yours that's at a suitable fork before `S` still is afterwards, unless an added cut
  brings down that fork.
- They last as many of the wanted years as any cuts that keep those two rules could, and take only
  wood that has to go to last that long.
- After them, and any cuts that `S` kept, no wood is inside a zone.
- The program gives up only if no such cuts could clear the zones. Then it says so and leaves your
  cuts alone. With only cables, it leaves them alone too.
- `S` never takes back a cut, so wood that was falling still falls. It adds no cut on that wood, and
  if it adds none at all, the sketch is unchanged.
- In a sketch with no cuts, `S` makes just the cuts that `s` makes.
- `S` straight after `s` or `S` adds nothing, unless that was an `s` that gave up.

Saving:
- A sketch reads back from its JSON unchanged.
- Nothing is saved until an edit changes the sketch. From then on it counts as changed, even if
  that's undone.

The proofs are about calls that return. The program isn't proved never to panic.

## What's checked as it runs
- A file is checked when it's opened, and refused if it isn't a valid sketch.
- A save changes the file only if that's missing, or holds what this editor read, wrote or last began
  to write. The compiler checks that only the code for saving and for the sheet writes to files. Two
  copies of this program take turns, but a write by another program in the instant before a save can
  be lost.

## What's only tested
- Which key does what and that it changes nothing else, and that unlisted keys such as Delete do
  nothing.
- Undo, and which limb is chosen after a move, an undo or a canceled branch.
- That the most dangerous wire in a cell is the one that shows.
- What `s` and `S` say, apart from giving up, and the number of cuts that they report.
- How many feet each step of the overhang is, and that a file from before wires had kinds opens.
- That a new branch is straight, with joints about a foot apart.
- Where the leaves, the cuts, the zones, the wires' names and the regrowth are drawn, how thick the
  wood is, and that fallen wood stays faded at the cursor.
- Turning the figures, the warnings and the lines into the screen and the sheet. After generated
  edits, the figures and the warnings on both are compared with a plain model's.
- Saving, with a failing disk, power cuts, editors that save at once or in turn, and a file that's
  replaced or removed while it's open. So is quitting quietly after only looking.

The estimate is only as good as a flat sketch and steady growth. NOTES.md has its assumptions.

## The code
In src/, tree, leaf_loss, wire, zone, regrowth, fork_cuts and proposal have the rules, and sketch
puts them together. app is the editor's state, and view has its keys and layout. scene says what's
in a drawing, which picture draws on the terminal and sheet draws as SVG. src/proofs/ has lemmas.
