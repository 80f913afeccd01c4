import json
import ./geometry { at_feet }
import ./job_settings { Overhang, Settings }
import ./plain_model { crosses_a_cut, plain_findings, standing_pieces }
import ./samples { Branches, Step, cut_twice, forked_tree, grown_tree, piece_numbers, sketch_of }
import ./sheet
import ./typing { app_after, expect_proposal, render, screen_after, tree_keys, type_keys }

test "arrows and letters move a foot, and five with Shift" {
  expect screen_after("\x1b[A\x1b[A\x1b[D").contains("1 ft left, 2 ft up")
  expect screen_after("KKjLl\x1b[1;2C").contains("11 ft right, 9 ft up")
}

test "a screen of any size can be drawn" (columns: u8, rows: u8) {
  var app = App.new(Sketch.new())
  _ = type_keys(edit app, "{tree_keys}Lws{each("", "v", "?")}", (Int(columns), Int(rows)))
}

test "a tree is drawn branch by branch" {
  expect app_after(tree_keys).sketch.wood == forked_tree()

  // The bare limb is a level line, in the cursor's row.
  row = screen_after(tree_keys).lines().filter(line => line.contains("+"))[0]
  expect ["⠉", "⠒", "⠤", "⣀"].any(level => row.contains(level.repeat(6)))
}

test "a branch can start from the middle of another" {
  wood = app_after("KK\rJll\rLK\r").sketch.wood
  expect wood.base(10) == at_feet(0, 5) and wood.pieces.last()?.tip == at_feet(5, 10)
}

test "a branch needs a length, and Esc drops it" {
  expect screen_after("\r").contains("Move to where the branch ends first.")
  expect not screen_after("\rk").contains("Move to where")
  expect app_after("KK\r\rLL\x1b\r").sketch.wood.size() == 10
}

test "u takes back one branch at a time" {
  expect app_after("{tree_keys}u").sketch.wood.size() == 35
  expect app_after("{tree_keys}\ruuuuu").sketch == Sketch.new()
  expect screen_after("u").contains("nothing to undo")
}

test "each trial cut updates the share of leaves lost" {
  expect screen_after(tree_keys).contains("Leaves lost: 0%")
  expect screen_after("{tree_keys}hhx").contains("Leaves lost: 7%")
  expect screen_after("{tree_keys}hhxHx").contains("Leaves lost: 40%")
  expect screen_after("{tree_keys}hhxHx").contains("Cuts: 1 (1 not at a fork)")
  expect screen_after("{tree_keys}hhxHxx").contains("Leaves lost: 7%")
  expect screen_after("{tree_keys}hhxHxX").contains("Leaves lost: 0%")
}

test "a cut that a file lists twice is one cut, and x takes it back" {
  var app = App.new(json.decode_saved<Sketch>(cut_twice))
  expect type_keys(edit app, "").contains("Cuts: 1")
  expect type_keys(edit app, "\tx").contains("Cuts: 0") and app.sketch.cuts.is_empty()
}

test "Tab visits the limbs of each fork and the cuts, and brackets slide along the wood" {
  expect [1, 2, 3, 4, 5].map(tabs => app_after(tree_keys + "\t".repeat(tabs)).selected)
    == [10, 20, 30, 35, 10]
  expect app_after("{tree_keys}\x1b[Z").selected == 35
  expect app_after("{tree_keys}\t]]]x\t\x1b[Z").selected == 13
  expect app_after("{tree_keys}\t\t[[").selected == 8
  expect app_after("{tree_keys}]").selected == 39
}

test "undo, or a branch that's started and canceled, leaves the chosen limb chosen" {
  keys = "e\t\t\t{each("xu", "Cu", "\r\x1b", "\rCu")}"
  var app = app_after(keys)
  expect type_keys(edit app, "x").contains("Leaves lost: 14%")
  expect app.sketch == app_after("e\t\t\tx").sketch
  expect app_after("e\t\t\txSux").sketch.cuts.is_empty()
}

test "undoing a d chooses the limb that comes back, unless the cursor has moved" {
  expect app_after("e\t\t\t{each("dud", "dCuud", "dduud")}").sketch == app_after("e\t\t\td").sketch

  // With 10 to 19 rubbed out, piece 30 is number 20 for a while.
  expect app_after("{tree_keys}\td\t").selected == 20
  expect app_after("{tree_keys}\td\tu").selected == 30
}

test "once the whole tree is rubbed out, Enter draws a trunk that Esc doesn't cancel" {
  app = app_after("K\rJdl\r\x1b")
  expect app.sketch.wood.size() == 1 and app.selected == 0
}

test "moving onto an X chooses the limb that's cut there" {
  keys = "esKKKKKkkkllll"
  expect screen_after(keys).contains("x takes this cut back.")
  expect ["Cuts: 2", "Leaves lost: 10%", "Wood is inside"].all(
    text => screen_after("{keys}x").contains(text)
  )
}

test "sliding onto an X chooses the limb that's cut there, and Tab still reaches the other" {
  keys = "{tree_keys}\t\tx{each("kj", "[]", "kk[[")}"
  expect app_after(keys).selected == 20 and app_after("{keys}\x1b[Z").selected == 10
  expect app_after("{keys}\t\t\t").selected == 10
}

test "trial cuts that take too many leaves bring a warning" {
  // The limbs are 15 ft and 5 ft long, so the second has just the allowed share.
  keys = "KK\r\rKKKfL\r\x1b[Zx"
  expect screen_after(keys).contains("Leaves lost: 25%")
  expect not screen_after(keys).contains("allowed")
  expect screen_after("{keys}a").contains("allowed 24%")
}

test "a slanting twig's leaves count in full toward the limit" {
  // The twigs are 21 ft straight up and 7.07 ft on a slant, so the second has 25.2% of the leaves.
  screen = screen_after("KK\r\rKKKKkfKL\r\x1b[Zx")
  expect screen.contains("Leaves lost: 26%") and screen.contains("allowed 25%")
}

// A 10 ft trunk with a 20 ft limb to each side. The cursor is left at the end of the left one.
const two_limb_keys = "KK\r\rLLllKKKkfHHhhKKKk\r"

test "a twig near the end of a limb doesn't hide the warning when that limb is cut" {
  // The cut takes 21 ft of 41.
  keys = "{two_limb_keys}LLLLljjjj\rl\rHHJJjjlk[x"
  shown = each(screen_after(keys), sheet.svg(app_after(keys).sketch, "oak"))
  expect shown.contains("Leaves lost: 52%") and shown.contains("allowed 25%")
  expect screen_after("{keys}x").contains("52% of the leaves grow beyond here.")
}

test "a twig low on the trunk makes the trunk above it count, and so does having no fork" {
  // These take 20 ft of 46, and 4 ft of 10.
  expect screen_after("{two_limb_keys}LLllJJJJj\rl\rKk[x").contains("Leaves lost: 44%")
  expect screen_after("KK\rjjjjx").contains("Leaves lost: 40%")
}

test "s replaces the trial cuts with cuts at forks, and u brings them back" {
  keys = "{tree_keys}\t]xJLLLLKlllw"
  expect app_after("{keys}s").sketch.cuts == [35]
  expect screen_after("{keys}s").contains("Proposed 1 cut at a fork.")
  expect screen_after("{keys}s").contains("Next visit: 1.5 years")
  expect not screen_after("{keys}s").contains("allowed")
  expect app_after("{keys}su").sketch.cuts == [11]
}

// A 30 ft stem with a 1 ft twig 10 ft up, under a wire that's 35 ft up.
const twig_keys = "KKKKKK\rJJJJ\rl\rhKKKKKw"

test "s doesn't top a stem back to a twig" {
  screen = screen_after("{twig_keys}s")
  expect screen.contains("Cuts: 0") and screen.contains("Leaves lost: 0%")
  expect screen.contains("Next visit: now")
  expect screen.contains("No cuts at suitable forks can clear the wires.")
}

test "if a small limb is the reason, the notices say so, and the trial cuts stay" {
  expect screen_after("{twig_keys}s").contains("big enough would be left.")
  expect app_after("{twig_keys}xs").sketch.cuts == [29]

  // With 3 ft of clearance, the wire is clear for one year and no more.
  screen = screen_after("{twig_keys}{"c".repeat(14)}Ys")
  expect screen.contains("Cuts: 0") and screen.contains("Next visit: 1.0 years")
  expect screen.contains("No suitable forks give 2 years, so the tree will need an earlier visit.")
}

test "a trial cut back to a twig is still at a fork" {
  screen = screen_after("{twig_keys}\tx")
  expect screen.contains("Cuts: 1") and screen.contains("Leaves lost: 96%")
  expect not screen.contains("not at a fork")
}

test "the example is cut in three places, for one year or for two" {
  expect_proposal("es", [(4, 28), (8, 20), (11, 12)], 13, "1.2")
  expect_proposal(each("eYs", "esYs"), [(0, 24), (5, 16), (6, 10)], 28, "2.0")
}

test "a limb with exactly a ninth of the leaves will do, and one with less won't" {
  expect_proposal("KKKKKkkk\rJJJjjj\rll\rhhKKKKKws", [(0, 10)], 90, "7.5")
  screen = screen_after("KKKKKkkkk\rJJJjjjj\rll\rhhKKKKKws")
  expect screen.contains("Cuts: 0") and screen.contains("No cuts at suitable forks")
}

test "s goes back to a lower fork if the nearest has only a twig" {
  expect_proposal("KKKKKK\rJJ\rl\rhJJ\rHhhh\rLlllKKKKKws", [(0, 10)], 73, "7.5")
}

test "s gives up if the limb that's left would have to be cut back to a stub" {
  // Clearing both wires would leave a 20 ft stem just 2 ft of a limb.
  screen = screen_after("KKKKKK\rJJJJ\rHH\rLllll\rj\rkHHHwLLLlKKKKKws")
  expect ["No cuts at suitable forks can", "Cuts: 0", "Leaves lost: 0%", "Wood is inside"].all(
    text => screen.contains(text)
  )
}

test "a standard screen has the figures, both warnings and all six settings together" {
  screen = screen_after("e\t\txBOOOOOOO")
  expect ["Cuts: 1", "Leaves lost: ", "Next visit: now", "allowed 25%", "Wood is inside"].all(
    text => screen.contains(text)
  )
  expect [
    "c/C Clearance   10 ft",
    "o/O Overhang    sky",
    "b/B Secondary   3 ft 6 in",
    "g/G Growth/year 2 ft",
    "a/A Leaf limit  25%",
    "y/Y Should last 1 year",
  ].all(line => screen.contains(line))
}

test "it says so if the proposed cuts take more than the allowed share" {
  screen = screen_after("{tree_keys}Lws")
  expect screen.contains("Leaves lost: 67%") and screen.contains("allowed 25%")
}

test "it says so if no cuts are needed, or none will do" {
  expect screen_after("{tree_keys}s").contains("Place a wire first")
  expect screen_after("{tree_keys}LLLws").contains("No cuts are needed.")
  expect screen_after("{tree_keys}LwYYYYYs").contains("No suitable forks give 6 years")
  expect screen_after("{tree_keys}xHHws").contains("No cuts at suitable forks can clear the wires.")
  expect app_after("{tree_keys}xHHws").sketch.cuts == [39]
}

fn cut_places(keys: Str) -> List<Point> {
  job = app_after(keys).sketch
  job.cuts.map(cut => job.wood.base(cut))
}

test "with no cuts, S makes those of s, a second S adds none, and one u takes them all back" {
  expect_proposal("eS", [(4, 28), (8, 20), (11, 12)], 13, "1.2")
  expect screen_after("eS").contains("Added 3 cuts at forks.")
  expect screen_after("eSS").contains("No more cuts are needed.")
  expect app_after(each("eSS", "esS")).sketch == app_after("es").sketch
  expect app_after("eSSu").sketch == app_after("e").sketch
}

test "S keeps a cut that's away from the wires, and s still drops it" {
  keys = "eKKkkHh[x"
  expect screen_after(keys).contains("Leaves lost: 8%")
    and screen_after(keys).contains("Wood is inside")

  expect_proposal("{keys}S", [(-5, 12), (4, 28), (8, 20), (11, 12)], 20, "1.2")
  expect screen_after("{keys}S").contains("Added 3 cuts at forks.")
  shown = each(screen_after("{keys}S"), sheet.svg(app_after("{keys}S").sketch, "oak"))
  expect ["Cuts: 4", "Leaves lost: 20%", "1.2 years"].all(figure => shown.contains(figure))
  expect not shown.contains("allowed") and not shown.contains("Wood is inside")

  expect_proposal("{keys}Ss", [(4, 28), (8, 20), (11, 12)], 13, "1.2")
}

test "S adds no cut on wood that my cut brings down, and u leaves mine" {
  keys = "e\t\t\tx"
  expect_proposal("{keys}S", [(0, 8), (4, 28), (8, 20)], 24, "1.2")
  expect screen_after("{keys}S").contains("Added 2 cuts at forks.")
  expect not screen_after("{keys}S").contains("Wood is inside")
  expect app_after("{keys}Su").sketch == app_after(keys).sketch
  expect cut_places(keys) == [at_feet(0, 8)]
  expect screen_after("{keys}Su").contains("Leaves lost: 14%")
}

test "the leaf warning goes by my cuts and the added ones together" {
  expect screen_after("e\t\tx").contains("Leaves lost: 28%")
  expect_proposal("e\t\txS", [(0, 8), (4, 28), (8, 20), (11, 12)], 40, "1.2")
  expect screen_after("e\t\txS").contains("Added 3 cuts at forks.")
  expect not screen_after("e\t\txS").contains("Wood is inside")
}

// A 50 ft stem with a limb from (0, 20) to (20, 20), and the cursor on a primary at (25, 20).
const one_limb_keys = "KKKKKKKKKK\rJJJJJJ\rLLLL\rLw"

// These go on to cut the limb at (12, 20), or to move to its fork.
const mid_limb_cut_keys = one_limb_keys + "HHhhhx"
const fork_keys = one_limb_keys + "HHHHH"

test "if my cut does the job, S adds nothing, though it isn't at a fork" {
  screen = screen_after("{mid_limb_cut_keys}S")
  expect ["No more cuts are needed.", "Cuts: 1 (1 not at a fork)", "16%", "1.5 years"].all(
    text => screen.contains(text)
  )

  var app = App.new(app_after(mid_limb_cut_keys).sketch)
  expect type_keys(edit app, "Su").contains("nothing to undo") and not app.has_changed
}

test "if an added cut brings down mine, mine stays marked and isn't counted" {
  (presses, notice) = each(
    (1, "Added 1 cut at a fork."),
    (9, "No suitable forks give 10 years, so the tree will need an earlier visit."),
  )
  keys = "{mid_limb_cut_keys}{"Y".repeat(presses)}S"
  screen = screen_after(keys)
  expect [notice, "Cuts: 1", "40%", "7.5 years", "allowed 25%"].all(text => screen.contains(text))
  expect not screen.contains("not at a fork")
  expect cut_places(keys) == [at_feet(12, 20), at_feet(0, 20)]
  expect Scene.new(app_after(keys).sketch).cuts.map(mark => mark.is_needed) == [false, true]
}

test "if S can propose nothing, it changes nothing, and says what s says" {
  (more_keys, notice) = each(
    ("Hw", "No cuts at suitable forks can clear the wires."),
    ("LLllltt", "Cables need no clearance, so no cuts are proposed."),
    ("LLlllttSw", "Place a wire first, with w."),
  )
  keys = "{mid_limb_cut_keys}S{more_keys}"
  expect screen_after("{keys}S").contains(notice)
  expect screen_after("{keys}S") == screen_after("{keys}s")
  expect app_after("{keys}S").sketch == app_after(keys).sketch
  expect cut_places("{keys}S") == [at_feet(12, 20)]
}

test "S says that it settled for fewer years, even if it added nothing" {
  expect screen_after("{mid_limb_cut_keys}YYYYYYYYYSS").contains("No suitable forks give 10 years")
}

test "S takes a limb only if my cut has left enough of the stem beside it" {
  (up, lost) = each(("k", "Leaves lost: 58%"), ("kk", "Leaves lost: 56%"))
  screen = screen_after("{fork_keys}{up}xS")
  expect ["No cuts at suitable forks can", "Cuts: 1", lost].all(text => screen.contains(text))
  expect app_after("{fork_keys}{up}xS").sketch == app_after("{fork_keys}{up}x").sketch

  expect_proposal("{fork_keys}kkkxS", [(0, 23), (0, 20)], 94, "7.5")
}

test "S goes back to a lower fork if my cut has left a stub at the nearest" {
  keys = "KKKKKK\rJJJJ\rHH\rLLKK\rLLLL\rLwHHHHHkxS"
  expect cut_places(keys) == [at_feet(0, 21), at_feet(0, 10)]
  expect ["Added 1 cut at a fork.", "Cuts: 1", "80%", "8.4 years", "allowed 25%"].all(
    text => screen_after(keys).contains(text)
  )
}

test "a second S doesn't take the limb that the first left, even once the sketch is reopened" {
  // At (0, 10) are a 19 ft stem under a wire, a 3 ft limb 13 ft from another, and a 1 ft twig.
  keys = "KKKKKkkkk\rJJJjjjj\rlllfh\rlKKKKKwJJJJJLLLlwYS"
  notice = "No suitable forks give 2 years, so the tree will need an earlier visit."
  expect_proposal(keys, [(0, 10)], 83, "1.5")
  expect screen_after(keys).contains(notice)

  first = app_after(keys)
  var app = each(copy first, App.new(json.decode_saved<Sketch>(json.encode(first.sketch))))
  expect type_keys(edit app, "S").contains(notice) and app.sketch == first.sketch
}

test "an s that gives up changes nothing, so S can still add to my cut of the stem" {
  // The stem under one wire has only a 2 ft limb, which is near another. My cut is at (0, 21).
  keys = "KKKKKK\rJJJJ\rll\rhhKKKKKwJJjjjjxJJjLLlllw"
  expect screen_after("{keys}s").contains("No cuts at suitable forks can")
  expect app_after("{keys}sS").sketch == app_after("{keys}S").sketch
  expect screen_after("{keys}sS").contains("Added 1 cut at a fork.")
}

test "like s, S does nothing while a branch is being drawn, or on another page" {
  expect app_after("e{each("\r", "v", "?")}{each("s", "S")}").sketch.cuts.is_empty()
}

test "d rubs out the wood beyond the cursor, and a new trunk can follow the old" {
  expect app_after("{tree_keys}x\td").sketch.wood.size() == 30
  expect app_after("{tree_keys}x\td").sketch.cuts == [29]
  expect app_after("{tree_keys}HHHJJdK\r").sketch.wood.size() == 5
}

test "d says so when it takes the whole tree, and u brings that back" {
  example = app_after("e").sketch
  var app = App.new(example)
  expect type_keys(edit app, "d").contains("Rubbed out the whole tree. u brings it back.")
  expect app.sketch.wood.size() == 0
  expect not type_keys(edit app, "u").contains("Rubbed out") and app.sketch == example
  expect not screen_after("e\t\t\td").contains("Rubbed out")
}

test "e gives a blank sketch the example, and leaves any other alone" {
  expect screen_after("e").contains("Wood is inside")
  expect app_after("{tree_keys}e").sketch.wood == forked_tree()
}

test "e keeps the settings that were chosen before it" {
  app = app_after("CCCCGGaYe")
  expect app.sketch.wood == app_after("e").sketch.wood
  expect app.sketch.settings
    == Settings { clearance: 144, yearly_growth: 30, allowed_percent: 24, years_wanted: 2 }
}

test "the help fits a standard screen, and its keys don't edit the sketch" {
  expect screen_after("?").contains("Move") and screen_after("?").contains("dotted ring")
  expect ["w, t", "b B", "o O", "the first regrowth."].all(text => screen_after("?").contains(text))
  expect screen_after("?")
    .contains("s, S               suggest cuts at forks: s replaces yours, S keeps them")
  expect app_after("?ew\x1bK\r").sketch == app_after("K\r").sketch
}

// Whether the help, or the line of keys below it, names a key.
fn is_listed(key: Key, mods: tui.Mods) -> Bool {
  names = help.lines()[..20].flat_map(line => {
    line.first_bytes(26).replace(",", "").words().map(word => "{word}")
  })

  match key {
    :char(char) => mods is :plain and (names.has("{char}") or char is 'H' | 'J' | 'K' | 'L' | '?')
    :up | :down | :left | :right | :tab => mods is :plain | :shift
    :enter | :escape => mods is :plain
    else => false
  }
}

test "a key that the help doesn't list does nothing" {
  app = app_after(each("", "e", "es\t", "e\rll", "ev", "e?"))
  var keys: List<Key> = [:enter, :tab, :backspace, :escape, :up, :down, :left, :right]
  keys.append([:home, :end, :page_up, :page_down, :insert, :delete])
  for number in 1..=12 { keys.push(:function(number)) }
  for byte in 32..127 { keys.push(:char(Char(u8(byte)))) }

  mods = each(tui.Mods.plain, :shift, :ctrl)
  var pressed = copy app, session = ui.Session.new((20, 6))
  for key in keys.filter(key => not is_listed(key, mods)) {
    session.send_event(:key(key, mods))
    _ = render(edit session, edit pressed)
    expect (key, pressed.sketch == app.sketch) == (key, true)
    expect (pressed.cursor, pressed.selected, pressed.page) == (app.cursor, app.selected, app.page)
  }
}

test "any keys leave a tree with a selection, and can all be undone" (
  choices: List<u8>,
  has_example: Bool,
) {
  var app = app_after(if has_example { "e" } else { "" }), session = ui.Session.new((60, 16))
  _ = render(edit session, edit app)
  for choice in choices.first_items(60) {
    events = session.active_events()
    session.send_event(events[choice % events.size])
    _ = render(edit session, edit app)
    size = app.sketch.wood.size()
    expect if app.selected is some(piece) { piece < size } else { size == 0 }
  }

  for _ in 0..=choices.size { app.undo() }
  expect app.sketch == Sketch.new()
}

table Action    | keys: Str {
  undo          | "u"
  erase         | "d"
  cut           | "x"
  hop           | "\t"
  step_up       | "k"
  step_right    | "l"
  slide_in      | "["
  slide_out     | "]"
  branch        | "\rkkh\r"
  drop_a_branch | "\r\x1b"
  suggest_more  | "S"
  adjust        | "C"
}

type Actions = List<Action> where it.size <= 10

// What an undo goes back to. Unlike its number, a piece's name stays the same when wood is erased.
data Earlier { names: List<Size>, erased: Size?, moves: Int }

test "only moving chooses another limb, and undoing a d in place chooses the one that's back" (
  branches: Branches,
  actions: Actions,
) {
  var job = sketch_of(grown_tree(branches.first_items(4)))
  job.toggle_wire(at_feet(14, 8))
  var app = App.new(job), names = piece_numbers(job.wood)
  var history = List<Earlier>(), moves = 0, next_name = names.size

  // Whatever was done is then all undone.
  for action in [Action.hop, :hop] + actions + List.filled(actions.size, Action.undo) {
    before = copy app
    chosen = before.selected.map(piece => names[piece])
    _ = type_keys(edit app, action.keys, (20, 6))
    if action is not :undo and app.sketch != before.sketch {
      history.push(Earlier { names, erased: if action is :erase { chosen } else { none }, moves })
    }

    var expected: Size? = none
    match action {
      :undo => {
        expected = chosen
        if history.pop() is some(earlier) {
          names = earlier.names
          if earlier.moves == moves { expected = earlier.erased else chosen }
        }
      }
      :erase => if before.selected is some(first) {
        names = standing_pieces(before.sketch.wood, [first]).map(piece => names[piece])
      }
      :branch => moves += 1
      :hop | :step_up | :step_right | :slide_in | :slide_out => if (app.cursor, app.selected)
          != (before.cursor, before.selected) {
        moves += 1
      }
      :cut | :drop_a_branch | :suggest_more | :adjust => expected = chosen
    }

    // With no tree, any Enter can draw a trunk.
    while names.size < app.sketch.wood.size() {
      names.push(next_name)
      next_name += 1
    }

    if expected is some(name) and names.has(name) { expect app.selected == names.find(name) }
  }
}

test "wherever a cut is, stepping or sliding onto its X chooses it" (branches: Branches, pick: u8) {
  var job = sketch_of(grown_tree(branches.first_items(6)))
  limbs = job.wood.limbs()
  cut = if each(true, false) and not limbs.is_empty() {
    limbs[pick % limbs.size]
  } else {
    pick % job.wood.size()
  }

  job.toggle_cut(cut)
  joint = job.wood.base(cut)

  // The joints of slanting wood are between the whole feet that the cursor steps to.
  var app = App.new(job)
  app.move_cursor(nearest_foot(joint.x), nearest_foot(joint.y))
  expect app.selected == cut

  // This slides both ways from the start of each limb.
  for _ in limbs {
    app.hop(is_backward: false)
    for is_inward in [true, false] {
      var sliding = copy app
      for _ in 0..9 {
        from = sliding.selected
        if is_inward { sliding.slide_inward() } else { sliding.slide_outward() }
        to = sliding.selected else panic("there's a tree")
        if from != to and job.wood.pieces[to].parent == job.wood.pieces[cut].parent {
          expect to == cut
        }
      }
    }
  }
}

// Each setting counts as a part of its own.
fn changed_parts(before: Sketch, after: Sketch) -> List<Text> {
  var parts = List<Text>()
  if before.wood != after.wood { parts.push("wood") }
  if before.cuts != after.cuts { parts.push("cuts") }
  if before.wires != after.wires { parts.push("wires") }
  for setting in Setting.all {
    if before.settings.value_text(setting) != after.settings.value_text(setting) {
      parts.push(setting.name)
    }
  }

  parts
}

fn parts_for(key: Char) -> List<Text> {
  match key {
    '\r' | 'f' => ["wood"]
    'd' => ["wood", "cuts"]
    'e' => ["wood", "wires"]
    'w' | 't' => ["wires"]
    'x' | 'X' | 's' | 'S' => ["cuts"]
    'c' | 'C' => ["clearance"]
    'o' | 'O' => ["overhang"]
    'b' | 'B' => ["secondary_clearance"]
    'g' | 'G' => ["yearly_growth"]
    'a' | 'A' => ["allowed_percent"]
    'y' | 'Y' => ["years_wanted"]
    else => []
  }
}

test "undo aside, a key changes only the parts of the sketch that it's for" (settings: Settings) {
  var job = Sketch.new()
  job.settings = settings
  var app = App.new(job)
  _ = type_keys(edit app, each("", "Lw", "{tree_keys}Lw\tx", "{tree_keys}Lw\tx\rll"))
  for key in "\r\t\x1b[]hjklHJKLfdewtxXsScCoObBgGaAyYv?q".chars {
    var pressed = copy app
    _ = type_keys(edit pressed, "{key}")
    expect changed_parts(app.sketch, pressed.sketch).all(part => parts_for(key).has(part))
  }
}

test "v shows before and after side by side, with the estimate" {
  screen = screen_after("esv")
  expect screen.contains("Before") and screen.contains("After") and screen.count("X") == 3
  expect screen.contains("Leaves lost: 13%   Next visit: 1.2 years")
  expect screen_after("eYsv").contains("These cuts take more than the allowed 25% of the leaves.")
  expect screen_after("esv\x1b") == screen_after("esvv")
    and not screen_after("esvv").contains("Before")
}

test "a short screen still has the estimate and the warning" {
  var app = App.new(Sketch.new())
  screen = type_keys(edit app, "eYs", (50, 10))
  expect screen.contains("Next visit: 2.0 years") and screen.contains("allowed 25%")
}

fn expect_told(shown: Str, job: Sketch) {
  found = plain_findings(job)
  expect shown.contains(found.cuts) and shown.contains(found.lost) and shown.contains(found.visit)
  expect shown.contains("allowed {job.settings.allowed_percent}%") == found.is_over_limit
  expect shown.contains("Wood is inside") == found.is_inside
}

table Edit        | keys: Str {
  cut_limb        | "\tx"
  cut_further     | "\t]x"
  cut_lower       | "[x"
  suggest         | "s"
  suggest_more    | "S"
  erase           | "\td"
  branch          | "\rkll\r"
  wire            | "Lw"
  secondary       | "Kwt"
  cable           | "Hwtt"
  next_kind       | "t"
  more_overhang   | "O"
  wider_secondary | "B"
  less_clearance  | "c"
  more_clearance  | "C"
  faster_growth   | "G"
  lower_limit     | "a"
  more_years      | "Y"
}

type Edits = List<Edit> where it.size <= 8

test "both screens and the sheet tell the truth after each edit, and undo retraces them" (
  branches: Branches,
  wire: (Step, Step),
  overhang: Overhang,
  edits: Edits,
) {
  var job = sketch_of(grown_tree(branches.first_items(8)))
  job.toggle_wire(at_feet(2 * wire.0, 8 + wire.1))
  job.settings.clearance = 36
  job.settings.secondary_clearance = 30
  job.settings.overhang = overhang

  var app = App.new(job), history: List<Sketch> = [job]
  for change in edits {
    for key in change.keys.chars {
      expect_told(type_keys(edit app, "{key}"), app.sketch)
      if history.last() != app.sketch { history.push(app.sketch) }
    }

    expect_told(type_keys(edit app, "v"), app.sketch)
    _ = type_keys(edit app, "v")
  }

  expect_told(sheet.svg(app.sketch, "oak"), app.sketch)
  for earlier in reverse history {
    expect app.sketch == earlier
    _ = type_keys(edit app, "u")
  }
}

test "whatever my cuts, S keeps them, and clears the zones or changes nothing" (
  branches: Branches,
  wire: (Step, Step),
  picks: List<u8>,
) {
  var job = sketch_of(grown_tree(branches.first_items(8)))
  for pick in picks.first_items(3) { job.toggle_cut(job.wood.size() - 1 - pick % job.wood.size()) }
  job.toggle_wire(at_feet(2 * wire.0, 8 + wire.1))
  job.settings.clearance = 36

  var app = App.new(job)
  screen = type_keys(edit app, "S")
  expect app.sketch.cuts.first_items(job.cuts.size) == job.cuts
  added = app.sketch.cuts[job.cuts.size..]
  expect added.all(cut => not crosses_a_cut(job.wood, cut, job.cuts))
  expect app.has_changed == not added.is_empty()

  has_given_up = screen.contains("No cuts at suitable forks can")
  expect plain_findings(app.sketch).is_inside == has_given_up
  if has_given_up {
    expect added.is_empty()
  } else if not screen.contains("No suitable forks give") {
    expect screen.contains(if added.is_empty() { "No more cuts" } else { "Added {added.size} cut" })
  }

  _ = type_keys(edit app, "u")
  expect app.sketch == job
}
