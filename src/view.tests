import json
import ./geometry { at_feet }
import ./job_settings { Overhang, Settings }
import ./plain_model { plain_findings, standing_pieces }
import ./samples { Branches, Step, cut_twice, forked_tree, grown_tree, piece_numbers, sketch_of }
import ./sheet
import ./typing { app_after, render, screen_after, tree_keys, type_keys }

test "arrows and letters move a foot, and five with Shift" {
  expect screen_after("\x1b[A\x1b[A\x1b[D").contains("1 ft left, 2 ft up")
  expect screen_after("KKjLl\x1b[1;2C").contains("11 ft right, 9 ft up")
}

test "a screen of any size can be drawn" (columns: u8, rows: u8) {
  var app = App.new(Sketch.new())
  _ = type_keys(edit app, "{tree_keys}Lws{each("", "v", "?")}", (Int(columns), Int(rows)))
}

test "a tree is drawn branch by branch" {
  expect app_after(tree_keys).sketch.wood == forked_tree()

  // The bare limb is a level line, in the cursor's row.
  row = screen_after(tree_keys).lines().filter(line => line.contains("+"))[0]
  expect ["⠉", "⠒", "⠤", "⣀"].any(level => row.contains(level.repeat(6)))
}

test "a branch can start from the middle of another" {
  wood = app_after("KK\rJll\rLK\r").sketch.wood
  expect wood.base(10) == at_feet(0, 5) and wood.pieces.last()?.tip == at_feet(5, 10)
}

test "a branch needs a length, and Esc drops it" {
  expect screen_after("\r").contains("Move to where the branch ends first.")
  expect not screen_after("\rk").contains("Move to where")
  expect app_after("KK\r\rLL\x1b\r").sketch.wood.size() == 10
}

test "u takes back one branch at a time" {
  expect app_after("{tree_keys}u").sketch.wood.size() == 35
  expect app_after("{tree_keys}\ruuuuu").sketch == Sketch.new()
  expect screen_after("u").contains("nothing to undo")
}

test "each trial cut updates the share of leaves lost" {
  expect screen_after(tree_keys).contains("Leaves lost: 0%")
  expect screen_after("{tree_keys}hhx").contains("Leaves lost: 7%")
  expect screen_after("{tree_keys}hhxHx").contains("Leaves lost: 40%")
  expect screen_after("{tree_keys}hhxHx").contains("Cuts: 1 (1 not at a fork)")
  expect screen_after("{tree_keys}hhxHxx").contains("Leaves lost: 7%")
  expect screen_after("{tree_keys}hhxHxX").contains("Leaves lost: 0%")
}

test "a cut that a file lists twice is one cut, and x takes it back" {
  var app = App.new(json.decode_saved<Sketch>(cut_twice))
  expect type_keys(edit app, "").contains("Cuts: 1")
  expect type_keys(edit app, "\tx").contains("Cuts: 0") and app.sketch.cuts.is_empty()
}

test "Tab visits the limbs of each fork and the cuts, and brackets slide along the wood" {
  expect [1, 2, 3, 4, 5].map(tabs => app_after(tree_keys + "\t".repeat(tabs)).selected)
    == [10, 20, 30, 35, 10]
  expect app_after("{tree_keys}\x1b[Z").selected == 35
  expect app_after("{tree_keys}\t]]]x\t\x1b[Z").selected == 13
  expect app_after("{tree_keys}\t\t[[").selected == 8
  expect app_after("{tree_keys}]").selected == 39
}

test "undo, or a branch that's started and canceled, leaves the chosen limb chosen" {
  keys = "e\t\t\t{each("xu", "Cu", "\r\x1b", "\rCu")}"
  var app = app_after(keys)
  expect type_keys(edit app, "x").contains("Leaves lost: 14%")
  expect app.sketch == app_after("e\t\t\tx").sketch
  expect app_after("e\t\t\txSux").sketch.cuts.is_empty()
}

test "undoing a d chooses the limb that comes back, unless the cursor has moved" {
  expect app_after("e\t\t\t{each("dud", "dCuud", "dduud")}").sketch == app_after("e\t\t\td").sketch

  // With 10 to 19 rubbed out, piece 30 is number 20 for a while.
  expect app_after("{tree_keys}\td\t").selected == 20
  expect app_after("{tree_keys}\td\tu").selected == 30
}

test "once the whole tree is rubbed out, Enter draws a trunk that Esc doesn't cancel" {
  app = app_after("K\rJdl\r\x1b")
  expect app.sketch.wood.size() == 1 and app.selected == 0
}

test "moving onto an X chooses the limb that's cut there" {
  keys = "esKKKKKkkkllll"
  expect screen_after(keys).contains("x takes this cut back.")
  expect ["Cuts: 2", "Leaves lost: 10%", "Wood is inside"].all(
    text => screen_after("{keys}x").contains(text)
  )
}

test "sliding onto an X chooses the limb that's cut there, and Tab still reaches the other" {
  keys = "{tree_keys}\t\tx{each("kj", "[]", "kk[[")}"
  expect app_after(keys).selected == 20 and app_after("{keys}\x1b[Z").selected == 10
  expect app_after("{keys}\t\t\t").selected == 10
}

test "trial cuts that take too many leaves bring a warning" {
  // The limbs are 15 ft and 5 ft long, so the second has just the allowed share.
  keys = "KK\r\rKKKfL\r\x1b[Zx"
  expect screen_after(keys).contains("Leaves lost: 25%")
  expect not screen_after(keys).contains("allowed")
  expect screen_after("{keys}a").contains("allowed 24%")
}

test "a slanting twig's leaves count in full toward the limit" {
  // The twigs are 21 ft straight up and 7.07 ft on a slant, so the second has 25.2% of the leaves.
  screen = screen_after("KK\r\rKKKKkfKL\r\x1b[Zx")
  expect screen.contains("Leaves lost: 26%") and screen.contains("allowed 25%")
}

// A 10 ft trunk with a 20 ft limb to each side. The cursor is left at the end of the left one.
const two_limb_keys = "KK\r\rLLllKKKkfHHhhKKKk\r"

test "a twig near the end of a limb doesn't hide the warning when that limb is cut" {
  // The cut takes 21 ft of 41.
  keys = "{two_limb_keys}LLLLljjjj\rl\rHHJJjjlk[x"
  shown = each(screen_after(keys), sheet.svg(app_after(keys).sketch, "oak"))
  expect shown.contains("Leaves lost: 52%") and shown.contains("allowed 25%")
  expect screen_after("{keys}x").contains("52% of the leaves grow beyond here.")
}

test "a twig low on the trunk makes the trunk above it count, and so does having no fork" {
  // These take 20 ft of 46, and 4 ft of 10.
  expect screen_after("{two_limb_keys}LLllJJJJj\rl\rKk[x").contains("Leaves lost: 44%")
  expect screen_after("KK\rjjjjx").contains("Leaves lost: 40%")
}

test "a standard screen has the figures, both warnings and all six settings together" {
  screen = screen_after("e\t\txBOOOOOOO")
  expect ["Cuts: 1", "Leaves lost: ", "Next visit: now", "allowed 25%", "Wood is inside"].all(
    text => screen.contains(text)
  )
  expect [
    "c/C Clearance   10 ft",
    "o/O Overhang    sky",
    "b/B Secondary   3 ft 6 in",
    "g/G Growth/year 2 ft",
    "a/A Leaf limit  25%",
    "y/Y Should last 1 year",
  ].all(line => screen.contains(line))
}

test "d rubs out the wood beyond the cursor, and a new trunk can follow the old" {
  expect app_after("{tree_keys}x\td").sketch.wood.size() == 30
  expect app_after("{tree_keys}x\td").sketch.cuts == [29]
  expect app_after("{tree_keys}HHHJJdK\r").sketch.wood.size() == 5
}

test "d says so when it takes the whole tree, and u brings that back" {
  example = app_after("e").sketch
  var app = App.new(example)
  expect type_keys(edit app, "d").contains("Rubbed out the whole tree. u brings it back.")
  expect app.sketch.wood.size() == 0
  expect not type_keys(edit app, "u").contains("Rubbed out") and app.sketch == example
  expect not screen_after("e\t\t\td").contains("Rubbed out")
}

test "e gives a blank sketch the example, and leaves any other alone" {
  expect screen_after("e").contains("Wood is inside")
  expect app_after("{tree_keys}e").sketch.wood == forked_tree()
}

test "e keeps the settings that were chosen before it" {
  app = app_after("CCCCGGaYe")
  expect app.sketch.wood == app_after("e").sketch.wood
  expect app.sketch.settings
    == Settings { clearance: 144, yearly_growth: 30, allowed_percent: 24, years_wanted: 2 }
}

test "the help fits a standard screen, and its keys don't edit the sketch" {
  expect screen_after("?").contains("Move") and screen_after("?").contains("dotted ring")
  expect ["w, t", "b B", "o O", "the first regrowth."].all(text => screen_after("?").contains(text))
  expect screen_after("?")
    .contains("s, S               suggest cuts at forks: s replaces yours, S keeps them")
  expect app_after("?ew\x1bK\r").sketch == app_after("K\r").sketch
}

// Whether the help, or the line of keys below it, names a key.
fn is_listed(key: Key, mods: tui.Mods) -> Bool {
  names = help.lines()[..20].flat_map(line => {
    line.first_bytes(26).replace(",", "").words().map(word => "{word}")
  })

  match key {
    :char(char) => mods is :plain and (names.has("{char}") or char is 'H' | 'J' | 'K' | 'L' | '?')
    :up | :down | :left | :right | :tab => mods is :plain | :shift
    :enter | :escape => mods is :plain
    else => false
  }
}

test "a key that the help doesn't list does nothing" {
  app = app_after(each("", "e", "es\t", "e\rll", "ev", "e?"))
  var keys: List<Key> = [:enter, :tab, :backspace, :escape, :up, :down, :left, :right]
  keys.append([:home, :end, :page_up, :page_down, :insert, :delete])
  for number in 1..=12 { keys.push(:function(number)) }
  for byte in 32..127 { keys.push(:char(Char(u8(byte)))) }

  mods = each(tui.Mods.plain, :shift, :ctrl)
  var pressed = copy app, session = ui.Session.new((20, 6))
  for key in keys.filter(key => not is_listed(key, mods)) {
    session.send_event(:key(key, mods))
    _ = render(edit session, edit pressed)
    expect (key, pressed.sketch == app.sketch) == (key, true)
    expect (pressed.cursor, pressed.selected, pressed.page) == (app.cursor, app.selected, app.page)
  }
}

test "any keys leave a tree with a selection, and can all be undone" (
  choices: List<u8>,
  has_example: Bool,
) {
  var app = app_after(if has_example { "e" } else { "" }), session = ui.Session.new((60, 16))
  _ = render(edit session, edit app)
  for choice in choices.first_items(60) {
    events = session.active_events()
    session.send_event(events[choice % events.size])
    _ = render(edit session, edit app)
    size = app.sketch.wood.size()
    expect if app.selected is some(piece) { piece < size } else { size == 0 }
  }

  for _ in 0..=choices.size { app.undo() }
  expect app.sketch == Sketch.new()
}

table Action    | keys: Str {
  undo          | "u"
  erase         | "d"
  cut           | "x"
  hop           | "\t"
  step_up       | "k"
  step_right    | "l"
  slide_in      | "["
  slide_out     | "]"
  branch        | "\rkkh\r"
  drop_a_branch | "\r\x1b"
  suggest_more  | "S"
  adjust        | "C"
}

type Actions = List<Action> where it.size <= 10

// What an undo goes back to. Unlike its number, a piece's name stays the same when wood is erased.
data Earlier { names: List<Size>, erased: Size?, moves: Int }

test "only moving chooses another limb, and undoing a d in place chooses the one that's back" (
  branches: Branches,
  actions: Actions,
) {
  var job = sketch_of(grown_tree(branches.first_items(4)))
  job.toggle_wire(at_feet(14, 8))
  var app = App.new(job), names = piece_numbers(job.wood)
  var history = List<Earlier>(), moves = 0, next_name = names.size

  // Whatever was done is then all undone.
  for action in [Action.hop, :hop] + actions + List.filled(actions.size, Action.undo) {
    before = copy app
    chosen = before.selected.map(piece => names[piece])
    _ = type_keys(edit app, action.keys, (20, 6))
    if action is not :undo and app.sketch != before.sketch {
      history.push(Earlier { names, erased: if action is :erase { chosen } else { none }, moves })
    }

    var expected: Size? = none
    match action {
      :undo => {
        expected = chosen
        if history.pop() is some(earlier) {
          names = earlier.names
          if earlier.moves == moves { expected = earlier.erased else chosen }
        }
      }
      :erase => if before.selected is some(first) {
        names = standing_pieces(before.sketch.wood, [first]).map(piece => names[piece])
      }
      :branch => moves += 1
      :hop | :step_up | :step_right | :slide_in | :slide_out => if (app.cursor, app.selected)
          != (before.cursor, before.selected) {
        moves += 1
      }
      :cut | :drop_a_branch | :suggest_more | :adjust => expected = chosen
    }

    // With no tree, any Enter can draw a trunk.
    while names.size < app.sketch.wood.size() {
      names.push(next_name)
      next_name += 1
    }

    if expected is some(name) and names.has(name) { expect app.selected == names.find(name) }
  }
}

test "wherever a cut is, stepping or sliding onto its X chooses it" (branches: Branches, pick: u8) {
  var job = sketch_of(grown_tree(branches.first_items(6)))
  limbs = job.wood.limbs()
  cut = if each(true, false) and not limbs.is_empty() {
    limbs[pick % limbs.size]
  } else {
    pick % job.wood.size()
  }

  job.toggle_cut(cut)
  joint = job.wood.base(cut)

  // The joints of slanting wood are between the whole feet that the cursor steps to.
  var app = App.new(job)
  app.move_cursor(nearest_foot(joint.x), nearest_foot(joint.y))
  expect app.selected == cut

  // This slides both ways from the start of each limb.
  for _ in limbs {
    app.hop(is_backward: false)
    for is_inward in [true, false] {
      var sliding = copy app
      for _ in 0..9 {
        from = sliding.selected
        if is_inward { sliding.slide_inward() } else { sliding.slide_outward() }
        to = sliding.selected else panic("there's a tree")
        if from != to and job.wood.pieces[to].parent == job.wood.pieces[cut].parent {
          expect to == cut
        }
      }
    }
  }
}

// Each setting counts as a part of its own.
fn changed_parts(before: Sketch, after: Sketch) -> List<Text> {
  var parts = List<Text>()
  if before.wood != after.wood { parts.push("wood") }
  if before.cuts != after.cuts { parts.push("cuts") }
  if before.wires != after.wires { parts.push("wires") }
  for setting in Setting.all {
    if before.settings.value_text(setting) != after.settings.value_text(setting) {
      parts.push(setting.name)
    }
  }

  parts
}

fn parts_for(key: Char) -> List<Text> {
  match key {
    '\r' | 'f' => ["wood"]
    'd' => ["wood", "cuts"]
    'e' => ["wood", "wires"]
    'w' | 't' => ["wires"]
    'x' | 'X' | 's' | 'S' => ["cuts"]
    'c' | 'C' => ["clearance"]
    'o' | 'O' => ["overhang"]
    'b' | 'B' => ["secondary_clearance"]
    'g' | 'G' => ["yearly_growth"]
    'a' | 'A' => ["allowed_percent"]
    'y' | 'Y' => ["years_wanted"]
    else => []
  }
}

test "undo aside, a key changes only the parts of the sketch that it's for" (settings: Settings) {
  var job = Sketch.new()
  job.settings = settings
  var app = App.new(job)
  _ = type_keys(edit app, each("", "Lw", "{tree_keys}Lw\tx", "{tree_keys}Lw\tx\rll"))
  for key in "\r\t\x1b[]hjklHJKLfdewtxXsScCoObBgGaAyYv?q".chars {
    var pressed = copy app
    _ = type_keys(edit pressed, "{key}")
    expect changed_parts(app.sketch, pressed.sketch).all(part => parts_for(key).has(part))
  }
}

test "v shows before and after side by side, with the estimate" {
  screen = screen_after("esv")
  expect screen.contains("Before") and screen.contains("After") and screen.count("X") == 3
  expect screen.contains("Leaves lost: 13%   Next visit: 1.2 years")
  expect screen_after("eYsv").contains("These cuts take more than the allowed 25% of the leaves.")
  expect screen_after("esv\x1b") == screen_after("esvv")
    and not screen_after("esvv").contains("Before")
}

test "a short screen still has the estimate and the warning" {
  var app = App.new(Sketch.new())
  screen = type_keys(edit app, "eYs", (50, 10))
  expect screen.contains("Next visit: 2.0 years") and screen.contains("allowed 25%")
}

fn expect_told(shown: Str, job: Sketch) {
  found = plain_findings(job)
  expect shown.contains(found.cuts) and shown.contains(found.lost) and shown.contains(found.visit)
  expect shown.contains("allowed {job.settings.allowed_percent}%") == found.is_over_limit
  expect shown.contains("Wood is inside") == found.is_inside
}

table Edit        | keys: Str {
  cut_limb        | "\tx"
  cut_further     | "\t]x"
  cut_lower       | "[x"
  suggest         | "s"
  suggest_more    | "S"
  erase           | "\td"
  branch          | "\rkll\r"
  wire            | "Lw"
  secondary       | "Kwt"
  cable           | "Hwtt"
  next_kind       | "t"
  more_overhang   | "O"
  wider_secondary | "B"
  less_clearance  | "c"
  more_clearance  | "C"
  faster_growth   | "G"
  lower_limit     | "a"
  more_years      | "Y"
}

type Edits = List<Edit> where it.size <= 8

test "both screens and the sheet tell the truth after each edit, and undo retraces them" (
  branches: Branches,
  wire: (Step, Step),
  overhang: Overhang,
  edits: Edits,
) {
  var job = sketch_of(grown_tree(branches.first_items(8)))
  job.toggle_wire(at_feet(2 * wire.0, 8 + wire.1))
  job.settings.clearance = 36
  job.settings.secondary_clearance = 30
  job.settings.overhang = overhang

  var app = App.new(job), history: List<Sketch> = [job]
  for change in edits {
    for key in change.keys.chars {
      expect_told(type_keys(edit app, "{key}"), app.sketch)
      if history.last() != app.sketch { history.push(app.sketch) }
    }

    expect_told(type_keys(edit app, "v"), app.sketch)
    _ = type_keys(edit app, "v")
  }

  expect_told(sheet.svg(app.sketch, "oak"), app.sketch)
  for earlier in reverse history {
    expect app.sketch == earlier
    _ = type_keys(edit app, "u")
  }
}
