# Pruning Near Power Lines

This is a full-screen terminal program for a tree crew's foreman, who uses it to teach new crews and
to show homeowners what will happen. You draw a tree beside a power line and try cuts on it. The
program shows what falls, what share of the leaves goes, and how soon the regrowth is back. It also
proposes cuts at forks, and prints before and after drawings.

## Try it
You need Stet, and a terminal of at least 80 by 24 whose font has braille characters. Build the
program and start a new sketch:

    stet build
    tmp/main oak.json

1. Press `e` for an example tree. Its red wood is too close to the wires.
2. Press `s`, and the program proposes cuts. The wood that would fall fades, and the screen says:

       Cuts: 3
       Leaves lost: 13%
       Next visit: 1.2 years

3. Press `p` to see before and after. That also writes them to oak-sheet.svg, which a browser can
   print. In the sheet's "Before", the wood that comes off is hollow.
4. Press Esc, `Y` and `s` to ask for cuts that last two years. Those take 28% of the leaves, and the
   program warns that this is more than the allowed 25%.
5. Press `q` to quit.

The sketch is saved as it changes, in the file that you name or else in sketch.json. Only looking at
it never writes the file.

To draw your own tree in a blank sketch, move up and press Enter for the trunk. Then press Enter to
start a branch, move, and press Enter to end it. Move to where a wire passes, and press `w`. If a
limb is to come off anyway, mark it with `x`, and press `S` to have the rest proposed.

| Keys | What they do |
|-|-|
| arrows, `h` `j` `k` `l` | Move a foot, or five with Shift |
| Tab, Shift-Tab | Jump among the limbs at forks, and the cuts |
| `[` `]` | Slide along the wood, toward the trunk or the tip |
| Enter, `f`, Esc | Start or end a branch, end it and start another from its base, cancel it |
| `d` | Rub out the wood beyond the cursor |
| `w`, `t` | Place a primary or remove a wire, change its kind |
| `e` | Fill a blank sketch with the example |
| `x`, `X` | Try a cut or take it back, take back all cuts |
| `s` | Propose cuts at forks, in place of the trial cuts |
| `S` | Keep the cuts that are there, and add those at forks that are still needed |
| `c` `C`, `b` `B` | Set less or more clearance for a primary, a secondary |
| `o` `O`, `g` `G` | Set less or more overhang above a primary, yearly growth |
| `a` `A` | Allow less or more of the leaves to go |
| `y` `Y` | Ask for proposed cuts to last fewer or more years |
| `v`, `p` | View before and after, write the sheet to print |
| `u`, `?`, `q` | Undo, show the help, quit |

Alt with a letter acts as Esc and then that letter, so Alt-d rubs out wood just as `d` does. The
exception is a capital `O`, which then does nothing, since terminals begin other keys that way.

## How it judges a tree
A wire's zone is the space that has to be kept clear of wood, and it depends on the kind of wire.
The sheet names each wire beside it, and its key explains the kinds.

| Kind | On the screen | Its zone |
|-|-|-|
| Primary, for high voltage | `O` | A circle of its clearance, slid upward by the overhang |
| Secondary, for low voltage | `o` | A circle of its own clearance |
| Cable, for phone or TV | `=` | None. It's drawn to show that the crew doesn't trim for it |

The share of leaves is an estimate by length. The crown is all the wood beyond the tree's lowest
fork, or the whole tree if it has no fork. Every foot of it stands for the same amount of leaves,
and the trunk below it has none. So a twig low on the trunk makes the trunk above it count.

A fork is suitable for a cut if another limb stays there that's a third as thick as the one that's
cut. That means that after all the cuts, yours too, it still carries a ninth of the cut limb's
leaves. If the nearest fork isn't suitable, a proposed cut goes back to a lower one.

The next visit is when standing wood, at the yearly growth, would first reach a zone. That estimate
is only as good as a flat sketch and steady growth. NOTES.md has its assumptions, and other rules.

## What's proved
`stet prove` proves the following for every sketch. The proofs are about calls that return, and the
program isn't proved never to panic.

**A cut removes exactly the wood beyond it.** The drawings are given just that wood as faded in the
editor, as whole but marked to go in "Before", and not at all in "After". The count of cuts has each
cut once, and leaves out those on wood that falls anyway. Drawing or rubbing out wood leaves the
rest in place with its cuts, and there's a notice if the whole tree is rubbed out.

**No leaf is counted twice,** however the cuts are nested, and drawing on wood that falls never
lowers the share. The leaf warning is raised exactly when the cuts take more than is allowed.

**The next visit is never late.** It's rounded down to a tenth of a year, and with the same cuts a
larger clearance or overhang never puts it later. Wood is marked as too close exactly when it's
inside a zone of the shape above, and the clearance warning is raised exactly when such wood is left
standing. A cable never changes a proposed cut, a figure or a warning.

**Proposed cuts are at suitable forks, and clear every zone.** They never fell the tree, and a cut
of yours that was at a suitable fork still is, unless that fork comes down. They last as many of the
wanted years as any such cuts could, and take only wood that has to go for that. The program gives
up only if no such cuts can clear the zones, and then it says so. Your cuts stay if it gives up, or
if every wire is a cable.

**`S` only adds what's missing.** It takes back no cut, and adds none on wood that already falls.
With no cuts it makes those of `s`. Straight after `s` or `S` it adds nothing, unless that was an
`s` that gave up.

**A sketch reads back from its JSON unchanged,** and nothing is saved until an edit changes it.

## What's checked as it runs
A file that isn't a valid sketch is refused when it's opened. Each save first checks that the file
is missing, or holds what this editor read or wrote. Two copies of this program take turns, but a
write by another program in the instant before a save can be lost.

## What's only tested
`stet test --scripts` runs the tests, and the rest of the program has only those. That includes
which key does what, undo, which limb is chosen, the other notices, the steps of the settings, and
that a new branch is straight. It includes all the painting of the screen and the sheet, such as the
faded, red and hollow wood, the purple trail and which wire shows in a shared cell. After generated
edits, the figures and the warnings on both are compared with a plain model's. Saving is tried with
a failing disk, power cuts, several editors at once, and files that are older, replaced or removed.

AGENTS.md says where things are in the code.
