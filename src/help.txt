Move   arrows or h j k l  one foot, or five with Shift
       Tab, Shift-Tab     to the next or last limb at a fork, or cut
       [ ]                along the wood, toward the trunk or the tip

Draw   Enter              start a branch from the lit wood, then end it
       f                  end the branch, and start another from its base
       d                  rub out the wood beyond the cursor
       w                  place or remove a wire
       e                  fill a blank sketch with an example

Cut    x, X               try a cut or take it back, take back all cuts
       s                  suggest cuts at forks, in place of the trial cuts

Set    c C, g G           less or more clearance, yearly growth
       a A                less or more of the leaves allowed to go
       y Y                fewer or more years for suggested cuts to last

Show   v, p               view before and after, write them on a sheet to print

Also   u undo, q quit

O is a wire seen end on, and its dotted ring is the clearance. Red wood is
inside it. X is a cut. The purple trail is the regrowth that comes back first.
