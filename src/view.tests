// A Session runs the view with no terminal.
import ./geometry { at_feet }
import ./samples { forked_tree }
import ./sketch { Sketch }

// These keys draw `forked_tree`, and leave the cursor at its right end.
const tree_keys = "KK\r\rKKfLL\r\rKfL\r"

// Types the keys, and returns the text that's then on the screen.
fn type_keys(edit app: App, keys: Str, size: (Int, Int) = (80, 24)) -> Text {
  var session = ui.Session.new(size)
  session.send_keys(keys, uses_alt: false)
  session.render((edit provider) => with ui.View = edit provider { show(edit app) }).text()
}

fn app_after(keys: Str) -> App {
  var app = App.new(Sketch.new())
  _ = type_keys(edit app, keys)
  app
}

fn screen_after(keys: Str) -> Text {
  var app = App.new(Sketch.new())
  type_keys(edit app, keys)
}

test "arrows and letters move a foot, and five with Shift" {
  expect screen_after("\x1b[A\x1b[A\x1b[D").contains("1 ft left, 2 ft up")
  expect screen_after("KKjLl\x1b[1;2C").contains("11 ft right, 9 ft up")
}

test "the cursor stays in sight, however far it goes" {
  expect screen_after(each("", "K", "H", "L").repeat(120)).contains("+")
}

test "a screen of any size can be drawn" (columns: u8, rows: u8) {
  var app = App.new(Sketch.new())
  _ = type_keys(edit app, tree_keys, (Int(columns), Int(rows)))
}

test "a tree is drawn branch by branch" {
  expect app_after(tree_keys).sketch.wood == forked_tree()

  // The last branch is level, and ends at the cursor.
  expect ["⠉", "⠒", "⠤", "⣀"].any(level => screen_after(tree_keys).contains("{level.repeat(3)}+"))
}

test "a branch can start from the middle of another" {
  wood = app_after("KK\rJll\rLK\r").sketch.wood
  expect wood.base(10) == at_feet(0, 5) and wood.pieces.last()?.tip == at_feet(5, 10)
}

test "a branch needs a length, and Esc drops it" {
  expect screen_after("\r").contains("Move to where the branch ends first.")
  expect not screen_after("\rk").contains("Move to where")
  expect app_after("KK\r\rLL\x1b\r").sketch.wood.size() == 10
}

test "u takes back one branch at a time" {
  expect app_after("{tree_keys}u").sketch.wood.size() == 35
  expect app_after("{tree_keys}\ruuuuu").sketch == Sketch.new()
  expect screen_after("u").contains("nothing to undo")
}
