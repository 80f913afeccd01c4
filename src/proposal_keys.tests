// What `s` and `S` cut, and what they say. proposal.tests and fork_cuts.tests try the search alone.
import json
import ./app { App }
import ./geometry { Point, at_feet }
import ./plain_model { crosses_a_cut, plain_findings }
import ./samples { Branches, Step, grown_tree, sketch_of }
import ./scene { Scene }
import ./sheet
import ./sketch { Sketch }
import ./typing { app_after, expect_proposal, screen_after, tree_keys, type_keys }

test "s replaces the trial cuts with cuts at forks, and u brings them back" {
  keys = "{tree_keys}\t]xJLLLLKlllw"
  expect app_after("{keys}s").sketch.cuts == [35]
  expect screen_after("{keys}s").contains("Proposed 1 cut at a fork.")
  expect screen_after("{keys}s").contains("Next visit: 1.5 years")
  expect not screen_after("{keys}s").contains("allowed")
  expect app_after("{keys}su").sketch.cuts == [11]
}

test "the example is cut in three places, for one year or for two" {
  expect_proposal("es", [(4, 28), (8, 20), (11, 12)], 13, "1.2")
  expect_proposal(each("eYs", "esYs"), [(0, 24), (5, 16), (6, 10)], 28, "2.0")
}

test "the years wanted stop at 99 and at 0, and s settles for those that the forks give" {
  keys = "e" + "Y".repeat(120)
  expect screen_after(keys).contains("Should last 99 years")
  expect_proposal("{keys}s", [(0, 8), (0, 8)], 73, "8.0")
  expect screen_after("{keys}s")
    .contains("No suitable forks give 99 years, so the tree will need an earlier visit.")
  expect screen_after("eyy").contains("Should last 0 years")
}

test "X takes back all the proposed cuts, and one u brings them back" {
  expect ["Cuts: 0", "Leaves lost: 0%", "Next visit: now", "Wood is inside"].all(
    text => screen_after("esX").contains(text)
  )
  expect_proposal("esXu", [(4, 28), (8, 20), (11, 12)], 13, "1.2")
}

test "it says so if the proposed cuts take more than the allowed share" {
  screen = screen_after("{tree_keys}Lws")
  expect screen.contains("Leaves lost: 67%") and screen.contains("allowed 25%")
}

test "it says so if no cuts are needed, or none will do" {
  expect screen_after("{tree_keys}s").contains("Place a wire first")
  expect screen_after("{tree_keys}LLLws").contains("No cuts are needed.")
  expect screen_after("{tree_keys}LwYYYYYs").contains("No suitable forks give 6 years")
  expect screen_after("{tree_keys}xHHws").contains("No cuts at suitable forks can clear the wires.")
  expect app_after("{tree_keys}xHHws").sketch.cuts == [39]
}

// A 30 ft stem with a 1 ft twig 10 ft up, under a wire that's 35 ft up.
const twig_keys = "KKKKKK\rJJJJ\rl\rhKKKKKw"

test "s doesn't top a stem back to a twig" {
  screen = screen_after("{twig_keys}s")
  expect screen.contains("Cuts: 0") and screen.contains("Leaves lost: 0%")
  expect screen.contains("Next visit: now")
  expect screen.contains("No cuts at suitable forks can clear the wires.")
}

test "if a small limb is the reason, the notices say so, and the trial cuts stay" {
  expect screen_after("{twig_keys}s").contains("big enough would be left.")
  expect app_after("{twig_keys}xs").sketch.cuts == [29]

  // With 3 ft of clearance, the wire is clear for one year and no more.
  screen = screen_after("{twig_keys}{"c".repeat(14)}Ys")
  expect screen.contains("Cuts: 0") and screen.contains("Next visit: 1.0 years")
  expect screen.contains("No suitable forks give 2 years, so the tree will need an earlier visit.")
}

test "a trial cut back to a twig is still at a fork" {
  screen = screen_after("{twig_keys}\tx")
  expect screen.contains("Cuts: 1") and screen.contains("Leaves lost: 96%")
  expect not screen.contains("not at a fork")
}

test "a limb with exactly a ninth of the leaves will do, and one with less won't" {
  expect_proposal("KKKKKkkk\rJJJjjj\rll\rhhKKKKKws", [(0, 10)], 90, "7.5")
  screen = screen_after("KKKKKkkkk\rJJJjjjj\rll\rhhKKKKKws")
  expect screen.contains("Cuts: 0") and screen.contains("No cuts at suitable forks")
}

test "s goes back to a lower fork if the nearest has only a twig" {
  expect_proposal("KKKKKK\rJJ\rl\rhJJ\rHhhh\rLlllKKKKKws", [(0, 10)], 73, "7.5")
}

test "s gives up if the limb that's left would have to be cut back to a stub" {
  // Clearing both wires would leave a 20 ft stem just 2 ft of a limb.
  screen = screen_after("KKKKKK\rJJJJ\rHH\rLllll\rj\rkHHHwLLLlKKKKKws")
  expect ["No cuts at suitable forks can", "Cuts: 0", "Leaves lost: 0%", "Wood is inside"].all(
    text => screen.contains(text)
  )
}

fn cut_places(keys: Str) -> List<Point> {
  job = app_after(keys).sketch
  job.cuts.map(cut => job.wood.base(cut))
}

test "with no cuts, S makes those of s, a second S adds none, and one u takes them all back" {
  expect_proposal("eS", [(4, 28), (8, 20), (11, 12)], 13, "1.2")
  expect screen_after("eS").contains("Added 3 cuts at forks.")
  expect screen_after("eSS").contains("No more cuts are needed.")
  expect app_after(each("eSS", "esS")).sketch == app_after("es").sketch
  expect app_after("eSSu").sketch == app_after("e").sketch
}

test "S keeps a cut that's away from the wires, and s still drops it" {
  keys = "eKKkkHh[x"
  expect screen_after(keys).contains("Leaves lost: 8%")
    and screen_after(keys).contains("Wood is inside")

  expect_proposal("{keys}S", [(-5, 12), (4, 28), (8, 20), (11, 12)], 20, "1.2")
  expect screen_after("{keys}S").contains("Added 3 cuts at forks.")
  shown = each(screen_after("{keys}S"), sheet.svg(app_after("{keys}S").sketch, "oak"))
  expect ["Cuts: 4", "Leaves lost: 20%", "1.2 years"].all(figure => shown.contains(figure))
  expect not shown.contains("allowed") and not shown.contains("Wood is inside")

  expect_proposal("{keys}Ss", [(4, 28), (8, 20), (11, 12)], 13, "1.2")
}

test "S adds no cut on wood that my cut brings down, and u leaves mine" {
  keys = "e\t\t\tx"
  expect_proposal("{keys}S", [(0, 8), (4, 28), (8, 20)], 24, "1.2")
  expect screen_after("{keys}S").contains("Added 2 cuts at forks.")
  expect not screen_after("{keys}S").contains("Wood is inside")
  expect app_after("{keys}Su").sketch == app_after(keys).sketch
  expect cut_places(keys) == [at_feet(0, 8)]
  expect screen_after("{keys}Su").contains("Leaves lost: 14%")
}

test "the leaf warning goes by my cuts and the added ones together" {
  expect screen_after("e\t\tx").contains("Leaves lost: 28%")
  expect_proposal("e\t\txS", [(0, 8), (4, 28), (8, 20), (11, 12)], 40, "1.2")
  expect screen_after("e\t\txS").contains("Added 3 cuts at forks.")
  expect not screen_after("e\t\txS").contains("Wood is inside")
}

// A 50 ft stem with a limb from (0, 20) to (20, 20), and the cursor on a primary at (25, 20).
const one_limb_keys = "KKKKKKKKKK\rJJJJJJ\rLLLL\rLw"

// These go on to cut the limb at (12, 20), or to move to its fork.
const mid_limb_cut_keys = one_limb_keys + "HHhhhx"
const fork_keys = one_limb_keys + "HHHHH"

test "if my cut does the job, S adds nothing, though it isn't at a fork" {
  screen = screen_after("{mid_limb_cut_keys}S")
  expect ["No more cuts are needed.", "Cuts: 1 (1 not at a fork)", "16%", "1.5 years"].all(
    text => screen.contains(text)
  )

  var app = App.new(app_after(mid_limb_cut_keys).sketch)
  expect type_keys(edit app, "Su").contains("nothing to undo") and not app.has_changed
}

test "if an added cut brings down mine, mine stays marked and isn't counted" {
  (presses, notice) = each(
    (1, "Added 1 cut at a fork."),
    (9, "No suitable forks give 10 years, so the tree will need an earlier visit."),
  )
  keys = "{mid_limb_cut_keys}{"Y".repeat(presses)}S"
  screen = screen_after(keys)
  expect [notice, "Cuts: 1", "40%", "7.5 years", "allowed 25%"].all(text => screen.contains(text))
  expect not screen.contains("not at a fork")
  expect cut_places(keys) == [at_feet(12, 20), at_feet(0, 20)]
  expect Scene.new(app_after(keys).sketch).cuts.map(mark => mark.is_needed) == [false, true]
}

test "if S can propose nothing, it changes nothing, and says what s says" {
  (more_keys, notice) = each(
    ("Hw", "No cuts at suitable forks can clear the wires."),
    ("LLllltt", "Cables need no clearance, so no cuts are proposed."),
    ("LLlllttSw", "Place a wire first, with w."),
  )
  keys = "{mid_limb_cut_keys}S{more_keys}"
  expect screen_after("{keys}S").contains(notice)
  expect screen_after("{keys}S") == screen_after("{keys}s")
  expect app_after("{keys}S").sketch == app_after(keys).sketch
  expect cut_places("{keys}S") == [at_feet(12, 20)]
}

test "S says that it settled for fewer years, even if it added nothing" {
  expect screen_after("{mid_limb_cut_keys}YYYYYYYYYSS").contains("No suitable forks give 10 years")
}

test "S takes a limb only if my cut has left enough of the stem beside it" {
  (up, lost) = each(("k", "Leaves lost: 58%"), ("kk", "Leaves lost: 56%"))
  screen = screen_after("{fork_keys}{up}xS")
  expect ["No cuts at suitable forks can", "Cuts: 1", lost].all(text => screen.contains(text))
  expect app_after("{fork_keys}{up}xS").sketch == app_after("{fork_keys}{up}x").sketch

  expect_proposal("{fork_keys}kkkxS", [(0, 23), (0, 20)], 94, "7.5")
}

test "S goes back to a lower fork if my cut has left a stub at the nearest" {
  keys = "KKKKKK\rJJJJ\rHH\rLLKK\rLLLL\rLwHHHHHkxS"
  expect cut_places(keys) == [at_feet(0, 21), at_feet(0, 10)]
  expect ["Added 1 cut at a fork.", "Cuts: 1", "80%", "8.4 years", "allowed 25%"].all(
    text => screen_after(keys).contains(text)
  )
}

test "a second S doesn't take the limb that the first left, even once the sketch is reopened" {
  // At (0, 10) are a 19 ft stem under a wire, a 3 ft limb 13 ft from another, and a 1 ft twig.
  keys = "KKKKKkkkk\rJJJjjjj\rlllfh\rlKKKKKwJJJJJLLLlwYS"
  notice = "No suitable forks give 2 years, so the tree will need an earlier visit."
  expect_proposal(keys, [(0, 10)], 83, "1.5")
  expect screen_after(keys).contains(notice)

  first = app_after(keys)
  var app = each(copy first, App.new(json.decode_saved<Sketch>(json.encode(first.sketch))))
  expect type_keys(edit app, "S").contains(notice) and app.sketch == first.sketch
}

test "an s that gives up changes nothing, so S can still add to my cut of the stem" {
  // The stem under one wire has only a 2 ft limb, which is near another. My cut is at (0, 21).
  keys = "KKKKKK\rJJJJ\rll\rhhKKKKKwJJjjjjxJJjLLlllw"
  expect screen_after("{keys}s").contains("No cuts at suitable forks can")
  expect app_after("{keys}sS").sketch == app_after("{keys}S").sketch
  expect screen_after("{keys}sS").contains("Added 1 cut at a fork.")
}

test "like s, S does nothing while a branch is being drawn, or on another page" {
  expect app_after("e{each("\r", "v", "?")}{each("s", "S")}").sketch.cuts.is_empty()
}

test "whatever my cuts, S keeps them, and clears the zones or changes nothing" (
  branches: Branches,
  wire: (Step, Step),
  picks: List<u8>,
) {
  var job = sketch_of(grown_tree(branches.first_items(8)))
  for pick in picks.first_items(3) { job.toggle_cut(job.wood.size() - 1 - pick % job.wood.size()) }
  job.toggle_wire(at_feet(2 * wire.0, 8 + wire.1))
  job.settings.clearance = 36

  var app = App.new(job)
  screen = type_keys(edit app, "S")
  expect app.sketch.cuts.first_items(job.cuts.size) == job.cuts
  added = app.sketch.cuts[job.cuts.size..]
  expect added.all(cut => not crosses_a_cut(job.wood, cut, job.cuts))
  expect app.has_changed == not added.is_empty()

  has_given_up = screen.contains("No cuts at suitable forks can")
  expect plain_findings(app.sketch).is_inside == has_given_up
  if has_given_up {
    expect added.is_empty()
  } else if not screen.contains("No suitable forks give") {
    expect screen.contains(if added.is_empty() { "No more cuts" } else { "Added {added.size} cut" })
  }

  _ = type_keys(edit app, "u")
  expect app.sketch == job
}
