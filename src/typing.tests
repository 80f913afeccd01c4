// Types keys into the program with no terminal, for the tests that go through the screen.
import extra/term_ui as ui
import extra/tui { Frame }
import ./app { App }
import ./geometry { at_feet }
import ./sketch { Sketch }
import ./view

// These keys draw `forked_tree`, and leave the cursor at its right end.
pub const tree_keys = "KK\r\rKKfLL\r\rKfL\r"

// A 30 ft stem, with a secondary at (7, 15) and a primary at (-12, 25).
pub const two_wire_keys = "KKKKKK\rLllJJJwtHHHhhhhKKw"

// Handles the keys that were sent to the session, and returns what's then on the screen.
pub fn render(edit session: ui.Session, edit app: App) -> Frame {
  session.render((edit provider) => with ui.View = edit provider { view.show(edit app) })
}

// Types the keys, and returns the text that's then on the screen.
pub fn type_keys(edit app: App, keys: Str, size: (Int, Int) = (80, 24)) -> Text {
  var session = ui.Session.new(size)
  session.send_keys(keys, uses_alt: false)
  render(edit session, edit app).text()
}

pub fn app_after(keys: Str) -> App {
  var app = App.new(Sketch.new())
  _ = type_keys(edit app, keys)
  app
}

pub fn screen_after(keys: Str) -> Text {
  var app = App.new(Sketch.new())
  type_keys(edit app, keys)
}

// Checks where the cuts are, in feet, and the figures and the warning that go with them.
pub fn expect_proposal(keys: Str, places: [(Int, Int)], percent: Int, years: Str) {
  (job, screen) = (app_after(keys).sketch, screen_after(keys))
  expect job.cuts.map(cut => job.wood.base(cut)) == places.map(((x, y)) => at_feet(x, y))
  expect screen.contains("Cuts: {places.size}") and screen.contains("Leaves lost: {percent}%")
  expect screen.contains("Next visit: {years} years")
  expect screen.contains("allowed 25%") == (percent > 25)
}
