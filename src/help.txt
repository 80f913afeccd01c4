Move   arrows or h j k l  one foot, or five with Shift
       Tab, Shift-Tab     to the next or last limb at a fork, or cut
       [ ]                along the wood, toward the trunk or the tip

Draw   Enter              start a branch from the lit wood, then end it
       f                  end the branch, and start another from its base
       d                  rub out the wood beyond the cursor
       w, t               place or remove a wire, change its kind
       e                  fill a blank sketch with an example

Cut    x, X               try a cut or take it back, take back all cuts
       s, S               suggest cuts at forks: s replaces yours, S keeps them

Set    c C, b B           less or more clearance for a primary, a secondary
       o O, g G           less or more overhang above a primary, yearly growth
       a A                less or more of the leaves allowed to go
       y Y                fewer or more years for suggested cuts to last

Also   v, p               view before and after, write them on a sheet to print
       u, q               undo, quit

O is a primary wire, o a secondary and = a cable. A dotted ring is a zone, and
red wood is inside one. X is a cut. The purple trail is the first regrowth.
