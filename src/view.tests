// The layout of the pages, and which keys do anything.
import ./job_settings { Settings }
import ./typing { app_after, render, screen_after, tree_keys, type_keys }

test "a screen of any size can be drawn" (columns: u8, rows: u8) {
  var app = App.new(Sketch.new())
  _ = type_keys(edit app, "{tree_keys}Lws{each("", "v", "?")}", (Int(columns), Int(rows)))
}

test "a standard screen has the figures, both warnings and all six settings together" {
  screen = screen_after("e\t\txBOOOOOOO")
  expect ["Cuts: 1", "Leaves lost: ", "Next visit: now", "allowed 25%", "Wood is inside"].all(
    text => screen.contains(text)
  )
  expect [
    "c/C Clearance   10 ft",
    "o/O Overhang    sky",
    "b/B Secondary   3 ft 6 in",
    "g/G Growth/year 2 ft",
    "a/A Leaf limit  25%",
    "y/Y Should last 1 year",
  ].all(line => screen.contains(line))
}

test "a short screen still has the estimate and the warning" {
  var app = App.new(Sketch.new())
  screen = type_keys(edit app, "eYs", (50, 10))
  expect screen.contains("Next visit: 2.0 years") and screen.contains("allowed 25%")
}

test "v shows before and after side by side, with the estimate" {
  screen = screen_after("esv")
  expect screen.contains("Before") and screen.contains("After") and screen.count("X") == 3
  expect screen.contains("Leaves lost: 13%   Next visit: 1.2 years")
  expect screen_after("eYsv").contains("These cuts take more than the allowed 25% of the leaves.")
  expect screen_after("esv\x1b") == screen_after("esvv")
    and not screen_after("esvv").contains("Before")
}

test "the help fits a standard screen, and its keys don't edit the sketch" {
  expect screen_after("?").contains("Move") and screen_after("?").contains("dotted ring")
  expect ["w, t", "b B", "o O", "the first regrowth."].all(text => screen_after("?").contains(text))
  expect screen_after("?")
    .contains("s, S               suggest cuts at forks: s replaces yours, S keeps them")
  expect app_after("?ew\x1bK\r").sketch == app_after("K\r").sketch
}

// Whether the help, or the line of keys below it, names a key.
fn is_listed(key: Key, mods: tui.Mods) -> Bool {
  names = help.lines()[..20].flat_map(line => {
    line.first_bytes(26).replace(",", "").words().map(word => "{word}")
  })

  match key {
    :char(char) => mods is :plain and (names.has("{char}") or char is 'H' | 'J' | 'K' | 'L' | '?')
    :up | :down | :left | :right | :tab => mods is :plain | :shift
    :enter | :escape => mods is :plain
    else => false
  }
}

test "a key that the help doesn't list does nothing" {
  app = app_after(each("", "e", "es\t", "e\rll", "ev", "e?"))
  var keys: List<Key> = [:enter, :tab, :backspace, :escape, :up, :down, :left, :right]
  keys.append([:home, :end, :page_up, :page_down, :insert, :delete])
  for number in 1..=12 { keys.push(:function(number)) }
  for byte in 32..127 { keys.push(:char(Char(u8(byte)))) }

  mods = each(tui.Mods.plain, :shift, :ctrl)
  var pressed = copy app, session = ui.Session.new((20, 6))
  for key in keys.filter(key => not is_listed(key, mods)) {
    session.send_event(:key(key, mods))
    _ = render(edit session, edit pressed)
    expect (key, pressed.sketch == app.sketch) == (key, true)
    expect (pressed.cursor, pressed.page) == (app.cursor, app.page)
  }
}

// Each setting counts as a part of its own.
fn changed_parts(before: Sketch, after: Sketch) -> List<Text> {
  var parts = List<Text>()
  if before.wood != after.wood { parts.push("wood") }
  if before.cuts != after.cuts { parts.push("cuts") }
  if before.wires != after.wires { parts.push("wires") }
  for setting in Setting.all {
    if before.settings.value_text(setting) != after.settings.value_text(setting) {
      parts.push(setting.name)
    }
  }

  parts
}

fn parts_for(key: Char) -> List<Text> {
  match key {
    '\r' | 'f' => ["wood"]
    'd' => ["wood", "cuts"]
    'e' => ["wood", "wires"]
    'w' | 't' => ["wires"]
    'x' | 'X' | 's' | 'S' => ["cuts"]
    'c' | 'C' => ["clearance"]
    'o' | 'O' => ["overhang"]
    'b' | 'B' => ["secondary_clearance"]
    'g' | 'G' => ["yearly_growth"]
    'a' | 'A' => ["allowed_percent"]
    'y' | 'Y' => ["years_wanted"]
    else => []
  }
}

test "undo aside, a key changes only the parts of the sketch that it's for" (settings: Settings) {
  var job = Sketch.new()
  job.settings = settings
  var app = App.new(job)
  _ = type_keys(edit app, each("", "Lw", "{tree_keys}Lw\tx", "{tree_keys}Lw\tx\rll"))
  for key in "\r\t\x1b[]hjklHJKLfdewtxXsScCoObBgGaAyYv?q".chars {
    var pressed = copy app
    _ = type_keys(edit pressed, "{key}")
    expect changed_parts(app.sketch, pressed.sketch).all(part => parts_for(key).has(part))
  }
}
