// Where the cursor goes, and which limb it chooses there.
import extra/term_ui as ui
import ./app { App }
import ./geometry { at_feet, nearest_foot }
import ./plain_model { standing_pieces }
import ./samples { Branches, grown_tree, piece_numbers, sketch_of }
import ./typing { app_after, render, screen_after, tree_keys, type_keys }

test "arrows and letters move a foot, and five with Shift" {
  expect screen_after("\x1b[A\x1b[A\x1b[D").contains("1 ft left, 2 ft up")
  expect screen_after("KKjLl\x1b[1;2C").contains("11 ft right, 9 ft up")
}

test "Tab visits the limbs of each fork and the cuts, and brackets slide along the wood" {
  expect [1, 2, 3, 4, 5].map(tabs => app_after(tree_keys + "\t".repeat(tabs)).cursor.chosen)
    == [10, 20, 30, 35, 10]
  expect app_after("{tree_keys}\x1b[Z").cursor.chosen == 35
  expect app_after("{tree_keys}\t]]]x\t\x1b[Z").cursor.chosen == 13
  expect app_after("{tree_keys}\t\t[[").cursor.chosen == 8
  expect app_after("{tree_keys}]").cursor.chosen == 39
}

test "moving onto an X chooses the limb that's cut there" {
  keys = "esKKKKKkkkllll"
  expect screen_after(keys).contains("x takes this cut back.")
  expect ["Cuts: 2", "Leaves lost: 10%", "Wood is inside"].all(
    text => screen_after("{keys}x").contains(text)
  )
}

test "sliding onto an X chooses the limb that's cut there, and Tab still reaches the other" {
  keys = "{tree_keys}\t\tx{each("kj", "[]", "kk[[")}"
  expect app_after(keys).cursor.chosen == 20 and app_after("{keys}\x1b[Z").cursor.chosen == 10
  expect app_after("{keys}\t\t\t").cursor.chosen == 10
}

test "wherever a cut is, stepping or sliding onto its X chooses it" (branches: Branches, pick: u8) {
  var job = sketch_of(grown_tree(branches.first_items(6)))
  limbs = job.wood.limbs()
  cut = if each(true, false) and not limbs.is_empty() {
    limbs[pick % limbs.size]
  } else {
    pick % job.wood.size()
  }

  job.toggle_cut(cut)
  joint = job.wood.base(cut)

  // The joints of slanting wood are between the whole feet that the cursor steps to.
  var app = App.new(job)
  app.step(nearest_foot(joint.x), nearest_foot(joint.y))
  expect app.cursor.chosen == cut

  // This slides both ways from the start of each limb.
  for _ in limbs {
    app.hop(is_backward: false)
    for is_inward in [true, false] {
      var sliding = copy app
      for _ in 0..9 {
        from = sliding.cursor.chosen
        if is_inward { sliding.slide_inward() } else { sliding.slide_outward() }
        to = sliding.cursor.chosen else panic("there's a tree")
        if from != to and job.wood.pieces[to].parent == job.wood.pieces[cut].parent {
          expect to == cut
        }
      }
    }
  }
}

test "undo, or a branch that's started and canceled, leaves the chosen limb chosen" {
  keys = "e\t\t\t{each("xu", "Cu", "\r\x1b", "\rCu")}"
  var app = app_after(keys)
  expect type_keys(edit app, "x").contains("Leaves lost: 14%")
  expect app.sketch == app_after("e\t\t\tx").sketch
  expect app_after("e\t\t\txSux").sketch.cuts.is_empty()
}

test "undoing a d chooses the limb that comes back, unless the cursor has moved" {
  expect app_after("e\t\t\t{each("dud", "dCuud", "dduud")}").sketch == app_after("e\t\t\td").sketch

  // With 10 to 19 rubbed out, piece 30 is number 20 for a while.
  expect app_after("{tree_keys}\td\t").cursor.chosen == 20
  expect app_after("{tree_keys}\td\tu").cursor.chosen == 30
}

test "once the whole tree is rubbed out, Enter draws a trunk that Esc doesn't cancel" {
  app = app_after("K\rJdl\r\x1b")
  expect app.sketch.wood.size() == 1 and app.cursor.chosen == 0
}

test "any keys leave a tree with a selection, and can all be undone" (
  choices: List<u8>,
  has_example: Bool,
) {
  var app = app_after(if has_example { "e" } else { "" }), session = ui.Session.new((60, 16))
  _ = render(edit session, edit app)
  for choice in choices.first_items(60) {
    events = session.active_events()
    session.send_event(events[choice % events.size])
    _ = render(edit session, edit app)
    size = app.sketch.wood.size()
    expect if app.cursor.chosen is some(piece) { piece < size } else { size == 0 }
  }

  for _ in 0..=choices.size { app.undo() }
  expect app.sketch == Sketch.new()
}

table Action    | keys: Str {
  undo          | "u"
  erase         | "d"
  cut           | "x"
  hop           | "\t"
  step_up       | "k"
  step_right    | "l"
  slide_in      | "["
  slide_out     | "]"
  branch        | "\rkkh\r"
  drop_a_branch | "\r\x1b"
  suggest_more  | "S"
  adjust        | "C"
}

type Actions = List<Action> where it.size <= 10

// What an undo goes back to. Unlike its number, a piece's name stays the same when wood is erased.
data Earlier { names: List<Size>, erased: Size?, moves: Int }

test "only moving chooses another limb, and undoing a d in place chooses the one that's back" (
  branches: Branches,
  actions: Actions,
) {
  var job = sketch_of(grown_tree(branches.first_items(4)))
  job.toggle_wire(at_feet(14, 8))
  var app = App.new(job), names = piece_numbers(job.wood)
  var history = List<Earlier>(), moves = 0, next_name = names.size

  // Whatever was done is then all undone.
  for action in [Action.hop, :hop] + actions + List.filled(actions.size, Action.undo) {
    before = copy app
    chosen = before.cursor.chosen.map(piece => names[piece])
    _ = type_keys(edit app, action.keys, (20, 6))
    if action is not :undo and app.sketch != before.sketch {
      history.push(Earlier { names, erased: if action is :erase { chosen } else { none }, moves })
    }

    var expected: Size? = none
    match action {
      :undo => {
        expected = chosen
        if history.pop() is some(earlier) {
          names = earlier.names
          if earlier.moves == moves { expected = earlier.erased else chosen }
        }
      }
      :erase => if before.cursor.chosen is some(first) {
        names = standing_pieces(before.sketch.wood, [first]).map(piece => names[piece])
      }
      :branch => moves += 1
      :hop | :step_up | :step_right | :slide_in | :slide_out => if app.cursor != before.cursor {
        moves += 1
      }
      :cut | :drop_a_branch | :suggest_more | :adjust => expected = chosen
    }

    // With no tree, any Enter can draw a trunk.
    while names.size < app.sketch.wood.size() {
      names.push(next_name)
      next_name += 1
    }

    if expected is some(name) and names.has(name) { expect app.cursor.chosen == names.find(name) }
  }
}
