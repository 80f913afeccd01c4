import json
import ./geometry { at_feet }
import ./job_settings { Overhang, Settings }
import ./plain_model { plain_findings }
import ./samples { Branches, Step, cut_twice, forked_tree, grown_tree, sketch_of }
import ./sheet
import ./typing { app_after, render, screen_after, tree_keys, type_keys }

test "a screen of any size can be drawn" (columns: u8, rows: u8) {
  var app = App.new(Sketch.new())
  _ = type_keys(edit app, "{tree_keys}Lws{each("", "v", "?")}", (Int(columns), Int(rows)))
}

test "a tree is drawn branch by branch" {
  expect app_after(tree_keys).sketch.wood == forked_tree()

  // The bare limb is a level line, in the cursor's row.
  row = screen_after(tree_keys).lines().filter(line => line.contains("+"))[0]
  expect ["⠉", "⠒", "⠤", "⣀"].any(level => row.contains(level.repeat(6)))
}

test "a branch can start from the middle of another" {
  wood = app_after("KK\rJll\rLK\r").sketch.wood
  expect wood.base(10) == at_feet(0, 5) and wood.pieces.last()?.tip == at_feet(5, 10)
}

test "a branch needs a length, and Esc drops it" {
  expect screen_after("\r").contains("Move to where the branch ends first.")
  expect not screen_after("\rk").contains("Move to where")
  expect app_after("KK\r\rLL\x1b\r").sketch.wood.size() == 10
}

test "u takes back one branch at a time" {
  expect app_after("{tree_keys}u").sketch.wood.size() == 35
  expect app_after("{tree_keys}\ruuuuu").sketch == Sketch.new()
  expect screen_after("u").contains("nothing to undo")
}

test "each trial cut updates the share of leaves lost" {
  expect screen_after(tree_keys).contains("Leaves lost: 0%")
  expect screen_after("{tree_keys}hhx").contains("Leaves lost: 7%")
  expect screen_after("{tree_keys}hhxHx").contains("Leaves lost: 40%")
  expect screen_after("{tree_keys}hhxHx").contains("Cuts: 1 (1 not at a fork)")
  expect screen_after("{tree_keys}hhxHxx").contains("Leaves lost: 7%")
  expect screen_after("{tree_keys}hhxHxX").contains("Leaves lost: 0%")
}

test "a cut that a file lists twice is one cut, and x takes it back" {
  var app = App.new(json.decode_saved<Sketch>(cut_twice))
  expect type_keys(edit app, "").contains("Cuts: 1")
  expect type_keys(edit app, "\tx").contains("Cuts: 0") and app.sketch.cuts.is_empty()
}

test "trial cuts that take too many leaves bring a warning" {
  // The limbs are 15 ft and 5 ft long, so the second has just the allowed share.
  keys = "KK\r\rKKKfL\r\x1b[Zx"
  expect screen_after(keys).contains("Leaves lost: 25%")
  expect not screen_after(keys).contains("allowed")
  expect screen_after("{keys}a").contains("allowed 24%")
}

test "a slanting twig's leaves count in full toward the limit" {
  // The twigs are 21 ft straight up and 7.07 ft on a slant, so the second has 25.2% of the leaves.
  screen = screen_after("KK\r\rKKKKkfKL\r\x1b[Zx")
  expect screen.contains("Leaves lost: 26%") and screen.contains("allowed 25%")
}

// A 10 ft trunk with a 20 ft limb to each side. The cursor is left at the end of the left one.
const two_limb_keys = "KK\r\rLLllKKKkfHHhhKKKk\r"

test "a twig near the end of a limb doesn't hide the warning when that limb is cut" {
  // The cut takes 21 ft of 41.
  keys = "{two_limb_keys}LLLLljjjj\rl\rHHJJjjlk[x"
  shown = each(screen_after(keys), sheet.svg(app_after(keys).sketch, "oak"))
  expect shown.contains("Leaves lost: 52%") and shown.contains("allowed 25%")
  expect screen_after("{keys}x").contains("52% of the leaves grow beyond here.")
}

test "a twig low on the trunk makes the trunk above it count, and so does having no fork" {
  // These take 20 ft of 46, and 4 ft of 10.
  expect screen_after("{two_limb_keys}LLllJJJJj\rl\rKk[x").contains("Leaves lost: 44%")
  expect screen_after("KK\rjjjjx").contains("Leaves lost: 40%")
}

test "a standard screen has the figures, both warnings and all six settings together" {
  screen = screen_after("e\t\txBOOOOOOO")
  expect ["Cuts: 1", "Leaves lost: ", "Next visit: now", "allowed 25%", "Wood is inside"].all(
    text => screen.contains(text)
  )
  expect [
    "c/C Clearance   10 ft",
    "o/O Overhang    sky",
    "b/B Secondary   3 ft 6 in",
    "g/G Growth/year 2 ft",
    "a/A Leaf limit  25%",
    "y/Y Should last 1 year",
  ].all(line => screen.contains(line))
}

test "d rubs out the wood beyond the cursor, and a new trunk can follow the old" {
  expect app_after("{tree_keys}x\td").sketch.wood.size() == 30
  expect app_after("{tree_keys}x\td").sketch.cuts == [29]
  expect app_after("{tree_keys}HHHJJdK\r").sketch.wood.size() == 5
}

test "d says so when it takes the whole tree, and u brings that back" {
  example = app_after("e").sketch
  var app = App.new(example)
  expect type_keys(edit app, "d").contains("Rubbed out the whole tree. u brings it back.")
  expect app.sketch.wood.size() == 0
  expect not type_keys(edit app, "u").contains("Rubbed out") and app.sketch == example
  expect not screen_after("e\t\t\td").contains("Rubbed out")
}

test "e gives a blank sketch the example, and leaves any other alone" {
  expect screen_after("e").contains("Wood is inside")
  expect app_after("{tree_keys}e").sketch.wood == forked_tree()
}

test "e keeps the settings that were chosen before it" {
  app = app_after("CCCCGGaYe")
  expect app.sketch.wood == app_after("e").sketch.wood
  expect app.sketch.settings
    == Settings { clearance: 144, yearly_growth: 30, allowed_percent: 24, years_wanted: 2 }
}

test "the help fits a standard screen, and its keys don't edit the sketch" {
  expect screen_after("?").contains("Move") and screen_after("?").contains("dotted ring")
  expect ["w, t", "b B", "o O", "the first regrowth."].all(text => screen_after("?").contains(text))
  expect screen_after("?")
    .contains("s, S               suggest cuts at forks: s replaces yours, S keeps them")
  expect app_after("?ew\x1bK\r").sketch == app_after("K\r").sketch
}

// Whether the help, or the line of keys below it, names a key.
fn is_listed(key: Key, mods: tui.Mods) -> Bool {
  names = help.lines()[..20].flat_map(line => {
    line.first_bytes(26).replace(",", "").words().map(word => "{word}")
  })

  match key {
    :char(char) => mods is :plain and (names.has("{char}") or char is 'H' | 'J' | 'K' | 'L' | '?')
    :up | :down | :left | :right | :tab => mods is :plain | :shift
    :enter | :escape => mods is :plain
    else => false
  }
}

test "a key that the help doesn't list does nothing" {
  app = app_after(each("", "e", "es\t", "e\rll", "ev", "e?"))
  var keys: List<Key> = [:enter, :tab, :backspace, :escape, :up, :down, :left, :right]
  keys.append([:home, :end, :page_up, :page_down, :insert, :delete])
  for number in 1..=12 { keys.push(:function(number)) }
  for byte in 32..127 { keys.push(:char(Char(u8(byte)))) }

  mods = each(tui.Mods.plain, :shift, :ctrl)
  var pressed = copy app, session = ui.Session.new((20, 6))
  for key in keys.filter(key => not is_listed(key, mods)) {
    session.send_event(:key(key, mods))
    _ = render(edit session, edit pressed)
    expect (key, pressed.sketch == app.sketch) == (key, true)
    expect (pressed.cursor, pressed.selected, pressed.page) == (app.cursor, app.selected, app.page)
  }
}

// Each setting counts as a part of its own.
fn changed_parts(before: Sketch, after: Sketch) -> List<Text> {
  var parts = List<Text>()
  if before.wood != after.wood { parts.push("wood") }
  if before.cuts != after.cuts { parts.push("cuts") }
  if before.wires != after.wires { parts.push("wires") }
  for setting in Setting.all {
    if before.settings.value_text(setting) != after.settings.value_text(setting) {
      parts.push(setting.name)
    }
  }

  parts
}

fn parts_for(key: Char) -> List<Text> {
  match key {
    '\r' | 'f' => ["wood"]
    'd' => ["wood", "cuts"]
    'e' => ["wood", "wires"]
    'w' | 't' => ["wires"]
    'x' | 'X' | 's' | 'S' => ["cuts"]
    'c' | 'C' => ["clearance"]
    'o' | 'O' => ["overhang"]
    'b' | 'B' => ["secondary_clearance"]
    'g' | 'G' => ["yearly_growth"]
    'a' | 'A' => ["allowed_percent"]
    'y' | 'Y' => ["years_wanted"]
    else => []
  }
}

test "undo aside, a key changes only the parts of the sketch that it's for" (settings: Settings) {
  var job = Sketch.new()
  job.settings = settings
  var app = App.new(job)
  _ = type_keys(edit app, each("", "Lw", "{tree_keys}Lw\tx", "{tree_keys}Lw\tx\rll"))
  for key in "\r\t\x1b[]hjklHJKLfdewtxXsScCoObBgGaAyYv?q".chars {
    var pressed = copy app
    _ = type_keys(edit pressed, "{key}")
    expect changed_parts(app.sketch, pressed.sketch).all(part => parts_for(key).has(part))
  }
}

test "v shows before and after side by side, with the estimate" {
  screen = screen_after("esv")
  expect screen.contains("Before") and screen.contains("After") and screen.count("X") == 3
  expect screen.contains("Leaves lost: 13%   Next visit: 1.2 years")
  expect screen_after("eYsv").contains("These cuts take more than the allowed 25% of the leaves.")
  expect screen_after("esv\x1b") == screen_after("esvv")
    and not screen_after("esvv").contains("Before")
}

test "a short screen still has the estimate and the warning" {
  var app = App.new(Sketch.new())
  screen = type_keys(edit app, "eYs", (50, 10))
  expect screen.contains("Next visit: 2.0 years") and screen.contains("allowed 25%")
}

fn expect_told(shown: Str, job: Sketch) {
  found = plain_findings(job)
  expect shown.contains(found.cuts) and shown.contains(found.lost) and shown.contains(found.visit)
  expect shown.contains("allowed {job.settings.allowed_percent}%") == found.is_over_limit
  expect shown.contains("Wood is inside") == found.is_inside
}

table Edit        | keys: Str {
  cut_limb        | "\tx"
  cut_further     | "\t]x"
  cut_lower       | "[x"
  suggest         | "s"
  suggest_more    | "S"
  erase           | "\td"
  branch          | "\rkll\r"
  wire            | "Lw"
  secondary       | "Kwt"
  cable           | "Hwtt"
  next_kind       | "t"
  more_overhang   | "O"
  wider_secondary | "B"
  less_clearance  | "c"
  more_clearance  | "C"
  faster_growth   | "G"
  lower_limit     | "a"
  more_years      | "Y"
}

type Edits = List<Edit> where it.size <= 8

test "both screens and the sheet tell the truth after each edit, and undo retraces them" (
  branches: Branches,
  wire: (Step, Step),
  overhang: Overhang,
  edits: Edits,
) {
  var job = sketch_of(grown_tree(branches.first_items(8)))
  job.toggle_wire(at_feet(2 * wire.0, 8 + wire.1))
  job.settings.clearance = 36
  job.settings.secondary_clearance = 30
  job.settings.overhang = overhang

  var app = App.new(job), history: List<Sketch> = [job]
  for change in edits {
    for key in change.keys.chars {
      expect_told(type_keys(edit app, "{key}"), app.sketch)
      if history.last() != app.sketch { history.push(app.sketch) }
    }

    expect_told(type_keys(edit app, "v"), app.sketch)
    _ = type_keys(edit app, "v")
  }

  expect_told(sheet.svg(app.sketch, "oak"), app.sketch)
  for earlier in reverse history {
    expect app.sketch == earlier
    _ = type_keys(edit app, "u")
  }
}
