// The figures and the warnings, as the screen and the sheet show them.
import json
import ./app { App }
import ./geometry { at_feet }
import ./job_settings { Overhang }
import ./plain_model { plain_findings }
import ./samples { Branches, Step, cut_twice, grown_tree, sketch_of }
import ./sheet
import ./typing { app_after, screen_after, tree_keys, type_keys }

test "each trial cut updates the share of leaves lost" {
  expect screen_after(tree_keys).contains("Leaves lost: 0%")
  expect screen_after("{tree_keys}hhx").contains("Leaves lost: 7%")
  expect screen_after("{tree_keys}hhxHx").contains("Leaves lost: 40%")
  expect screen_after("{tree_keys}hhxHx").contains("Cuts: 1 (1 not at a fork)")
  expect screen_after("{tree_keys}hhxHxx").contains("Leaves lost: 7%")
  expect screen_after("{tree_keys}hhxHxX").contains("Leaves lost: 0%")
}

test "a cut that a file lists twice is one cut, and x takes it back" {
  var app = App.new(json.decode_saved<Sketch>(cut_twice))
  expect type_keys(edit app, "").contains("Cuts: 1")
  expect type_keys(edit app, "\tx").contains("Cuts: 0") and app.sketch.cuts.is_empty()
}

test "trial cuts that take too many leaves bring a warning" {
  // The limbs are 15 ft and 5 ft long, so the second has just the allowed share.
  keys = "KK\r\rKKKfL\r\x1b[Zx"
  expect screen_after(keys).contains("Leaves lost: 25%")
  expect not screen_after(keys).contains("allowed")
  expect screen_after("{keys}a").contains("allowed 24%")
}

test "a felled tree needs no visit, and brings the leaf warning until the limit is 100%" {
  expect ["Cuts: 1 (1 not at a fork)", "lost: 100%", "Next visit: not needed", "allowed 25%"].all(
    text => screen_after("ex").contains(text)
  )
  expect screen_after("ex" + "A".repeat(74)).contains("allowed 99%")

  screen = screen_after("ex" + "A".repeat(80))
  expect screen.contains("Leaf limit  100%") and not screen.contains("allowed")
}

test "a slanting twig's leaves count in full toward the limit" {
  // The twigs are 21 ft straight up and 7.07 ft on a slant, so the second has 25.2% of the leaves.
  screen = screen_after("KK\r\rKKKKkfKL\r\x1b[Zx")
  expect screen.contains("Leaves lost: 26%") and screen.contains("allowed 25%")
}

// A 10 ft trunk with a 20 ft limb to each side. The cursor is left at the end of the left one.
const two_limb_keys = "KK\r\rLLllKKKkfHHhhKKKk\r"

test "a twig near the end of a limb doesn't hide the warning when that limb is cut" {
  // The cut takes 21 ft of 41.
  keys = "{two_limb_keys}LLLLljjjj\rl\rHHJJjjlk[x"
  shown = each(screen_after(keys), sheet.svg(app_after(keys).sketch, "oak"))
  expect shown.contains("Leaves lost: 52%") and shown.contains("allowed 25%")
  expect screen_after("{keys}x").contains("52% of the leaves grow beyond here.")
}

test "a twig low on the trunk makes the trunk above it count, and so does having no fork" {
  // These take 20 ft of 46, and 4 ft of 10.
  expect screen_after("{two_limb_keys}LLllJJJJj\rl\rKk[x").contains("Leaves lost: 44%")
  expect screen_after("KK\rjjjjx").contains("Leaves lost: 40%")
}

fn expect_told(shown: Str, job: Sketch) {
  found = plain_findings(job)
  expect shown.contains(found.cuts) and shown.contains(found.lost) and shown.contains(found.visit)
  expect shown.contains("allowed {job.settings.allowed_percent}%") == found.is_over_limit
  expect shown.contains("Wood is inside") == found.is_inside
}

table Edit        | keys: Str {
  cut_limb        | "\tx"
  cut_further     | "\t]x"
  cut_lower       | "[x"
  suggest         | "s"
  suggest_more    | "S"
  erase           | "\td"
  branch          | "\rkll\r"
  wire            | "Lw"
  secondary       | "Kwt"
  cable           | "Hwtt"
  next_kind       | "t"
  more_overhang   | "O"
  wider_secondary | "B"
  less_clearance  | "c"
  more_clearance  | "C"
  faster_growth   | "G"
  lower_limit     | "a"
  more_years      | "Y"
}

type Edits = List<Edit> where it.size <= 8

test "both screens and the sheet tell the truth after each edit, and undo retraces them" (
  branches: Branches,
  wire: (Step, Step),
  overhang: Overhang,
  edits: Edits,
) {
  var job = sketch_of(grown_tree(branches.first_items(8)))
  job.toggle_wire(at_feet(2 * wire.0, 8 + wire.1))
  job.settings.clearance = 36
  job.settings.secondary_clearance = 30
  job.settings.overhang = overhang

  var app = App.new(job), history: List<Sketch> = [job]
  for change in edits {
    for key in change.keys.chars {
      expect_told(type_keys(edit app, "{key}"), app.sketch)
      if history.last() != app.sketch { history.push(app.sketch) }
    }

    expect_told(type_keys(edit app, "v"), app.sketch)
    _ = type_keys(edit app, "v")
  }

  expect_told(sheet.svg(app.sketch, "oak"), app.sketch)
  for earlier in reverse history {
    expect app.sketch == earlier
    _ = type_keys(edit app, "u")
  }
}
