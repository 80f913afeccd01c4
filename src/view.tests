// A Session runs the view with no terminal.

// Types the keys, and returns the text that's then on the screen.
fn type_keys(edit app: App, keys: Str, size: (Int, Int) = (80, 24)) -> Text {
  var session = ui.Session.new(size)
  session.send_keys(keys, uses_alt: false)
  session.render((edit provider) => with ui.View = edit provider { show(edit app) }).text()
}

fn screen_after(keys: Str) -> Text {
  var app = App.new()
  type_keys(edit app, keys)
}

test "arrows and letters move a foot, and five with Shift" {
  expect screen_after("\x1b[A\x1b[A\x1b[D").contains("1 ft left, 2 ft up")
  expect screen_after("KKjLl\x1b[1;2C").contains("11 ft right, 9 ft up")
}

test "the cursor stays in sight, however far it goes" {
  expect screen_after(each("", "K", "H", "L").repeat(120)).contains("+")
}

test "a screen of any size can be drawn" (columns: u8, rows: u8) {
  var app = App.new()
  _ = type_keys(edit app, "K", (Int(columns), Int(rows)))
}
