// Drawing wood, rubbing it out, the example and undo.
import ./geometry { at_feet }
import ./job_settings { Settings }
import ./samples { forked_tree }
import ./typing { app_after, screen_after, tree_keys, type_keys }

test "a tree is drawn branch by branch" {
  expect app_after(tree_keys).sketch.wood == forked_tree()

  // The bare limb is a level line, in the cursor's row.
  row = screen_after(tree_keys).lines().filter(line => line.contains("+"))[0]
  expect ["⠉", "⠒", "⠤", "⣀"].any(level => row.contains(level.repeat(6)))
}

test "a branch can start from the middle of another" {
  wood = app_after("KK\rJll\rLK\r").sketch.wood
  expect wood.base(10) == at_feet(0, 5) and wood.pieces.last()?.tip == at_feet(5, 10)
}

test "f ends a trunk, and starts no branch" {
  (job, screen) = (app_after("KKfLx").sketch, screen_after("KKfLx"))
  expect job.wood.size() == 10 and job.cuts.map(cut => job.wood.base(cut)) == [at_feet(0, 9)]
  expect screen.contains("Cuts: 1 (1 not at a fork)") and screen.contains("Leaves lost: 10%")
}

test "a branch needs a length, and Esc drops it" {
  expect screen_after("\r").contains("Move to where the branch ends first.")
  expect not screen_after("\rk").contains("Move to where")
  expect app_after("KK\r\rLL\x1b\r").sketch.wood.size() == 10
}

test "u takes back one branch at a time" {
  expect app_after("{tree_keys}u").sketch.wood.size() == 35
  expect app_after("{tree_keys}\ruuuuu").sketch == Sketch.new()
  expect screen_after("u").contains("nothing to undo")
}

test "d rubs out the wood beyond the cursor, and a new trunk can follow the old" {
  expect app_after("{tree_keys}x\td").sketch.wood.size() == 30
  expect app_after("{tree_keys}x\td").sketch.cuts == [29]
  expect app_after("{tree_keys}HHHJJdK\r").sketch.wood.size() == 5
}

test "d says so when it takes the whole tree, and u brings that back" {
  example = app_after("e").sketch
  var app = App.new(example)
  expect type_keys(edit app, "d").contains("Rubbed out the whole tree. u brings it back.")
  expect app.sketch.wood.size() == 0
  expect not type_keys(edit app, "u").contains("Rubbed out") and app.sketch == example
  expect not screen_after("e\t\t\td").contains("Rubbed out")
}

test "e gives a blank sketch the example, and leaves any other alone" {
  expect screen_after("e").contains("Wood is inside")
  expect app_after("{tree_keys}e").sketch.wood == forked_tree()
}

test "e keeps the settings that were chosen before it" {
  app = app_after("CCCCGGaYe")
  expect app.sketch.wood == app_after("e").sketch.wood
  expect app.sketch.settings
    == Settings { clearance: 144, yearly_growth: 30, allowed_percent: 24, years_wanted: 2 }
}
