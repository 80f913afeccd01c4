# Pruning Near Power Lines

A full-screen terminal program for tree crews. Draw a tree beside a power line, try cuts, and see
what falls, what share of the leaves goes, and how soon the regrowth is back. It proposes cuts at
forks, and prints before and after drawings for the homeowner.

    stet build
    tmp/main oak.json

The sketch is saved in that file as it changes, or in sketch.json if you name none. It's meant for a
terminal of at least 80 by 24, with a font that has braille characters.

## Try it
Press `e` for an example tree, `s` for suggested cuts, and `p` to see before and after and write
them to oak-sheet.svg, which a browser can print. The cuts take 18% of the leaves, and the next
visit is in 1.2 years. Press Esc, `Y` and `s` to ask for two years, and it warns that this takes 31%.

To draw your own in a blank sketch, move up and press Enter for the trunk. Then press Enter to start
a branch, move, and press Enter to end it. Move to where a wire passes, and press `w`.

| Keys | What they do |
|-|-|
| arrows, `h` `j` `k` `l` | Move a foot, or five with Shift |
| Tab, Shift-Tab | Jump among the limbs at forks, and the cuts |
| `[` `]` | Slide along the wood, toward the trunk or the tip |
| Enter, `f`, Esc | Start or end a branch, end it and start another from its base, cancel it |
| `d` | Rub out the wood beyond the cursor |
| `w` | Place or remove a wire |
| `x`, `X` | Try a cut or take it back, take back all cuts |
| `s` | Suggest cuts at forks, in place of the trial cuts |
| `c` `C`, `g` `G` | Less or more clearance, yearly growth |
| `a` `A` | Less or more of the leaves allowed to go |
| `y` `Y` | Fewer or more years that suggested cuts should last |
| `v`, `p` | View before and after, write the sheet to print |
| `u`, `?`, `q` | Undo, help, quit |

## What's proved
- A cut removes exactly the wood that grows beyond it.
- The leaves lost are those on the wood that falls, each counted once, and a cut on wood that's
  already falling adds none. Where the leaves grow is only tested.
- Every proposed cut is at a fork that keeps another limb, and the foot of the trunk never falls.
- After the proposed cuts, no wood is inside the clearance. The program gives up only if no cuts at
  such forks could do that.
- Of all the cuts at such forks that remove the wood that's too close, none spares any wood that the
  chosen ones take. That a proposal lasts as many of the wanted years as it can is only tested.
- The warning about leaves is raised exactly when the cuts take more than the allowed share.
- The next visit is when the nearest standing wood, at the yearly growth, would reach the clearance,
  rounded down to a tenth of a year.
- A sketch reads back from its JSON unchanged.

## What's only tested
The distance from a piece of wood to a wire, which the proofs about clearance rely on, is compared
with a plain walk along the wood. The keys, the screen, the printed sheet and saving are tested,
including a failing disk and editors that save at once. The program isn't proved never to panic. A
file is checked when it's opened, and refused if it isn't a valid sketch.

The estimate is only as good as a flat sketch and steady growth. NOTES.md has its assumptions.

## The code
In src/, tree, leaf_loss, regrowth, fork_cuts and proposal have the rules, and sketch puts them
together. app is the editor's state, and view has its keys and layout. scene says what's in a
drawing, which picture draws on the terminal and sheet draws as SVG.
