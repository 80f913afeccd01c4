// The wires' zones and the next visit, as the keys set them and the screen shows them.
import ./geometry { Point, at_feet }
import ./scene { Scene, Stroke }
import ./sheet
import ./typing { app_after, expect_proposal, screen_after, tree_keys, two_wire_keys }
import ./wire { Wire }

fn primary_at(x: Int, y: Int) -> Wire { Wire { x: 12 * x, y: 12 * y, kind: :primary } }

test "w places a wire, and removes it again" {
  expect screen_after(tree_keys).contains("Next visit: not needed")
  expect screen_after("{tree_keys}LLLw").contains("Next visit: 2.5 years")
  expect app_after("{tree_keys}LLLwlw").sketch.wires == [primary_at(30, 10), primary_at(31, 10)]
  expect app_after("{tree_keys}LLLwlwhw").sketch.wires == [primary_at(31, 10)]
}

test "the clearance and the growth change the next visit" {
  expect screen_after("{tree_keys}LLLwCC").contains("Next visit: 2.0 years")
  expect screen_after("{tree_keys}LLLwgggg").contains("Next visit: 5.0 years")
  expect screen_after("{tree_keys}LLLwcG").contains("9 ft 6 in")
}

test "wood inside the clearance brings a warning until it's cut" {
  expect screen_after("{tree_keys}Lw").contains("Wood is inside")
  expect screen_after("{tree_keys}Lw").contains("Next visit: now")
  expect not screen_after("{tree_keys}Lw\t\tx").contains("Wood is inside")
}

// The example's tree, with a primary at (16, 35), a secondary at (16, 26) and a cable at (16, 20).
const pole_keys = "eLLLLKKKKKwkkkkwhhhhKkwJjjjjwtJjwtt"

test "each kind of wire has its own zone, so s takes less than it does for three primaries" {
  expect_proposal("{pole_keys}s", [(0, 24), (8, 20)], 15, "1.3")
  page = sheet.svg(app_after("{pole_keys}s").sketch, "oak")
  shown = each(screen_after("{pole_keys}s"), page)
  expect ["Cuts: 2", "Leaves lost: 15%", "1.3 years"].all(figure => shown.contains(figure))
  expect not shown.contains("allowed") and not shown.contains("Wood is inside")
  expect ["primary", "secondary", "cable"].all(name => page.count(">{name}<") == 2)

  primaries = screen_after(pole_keys.replace("t", "") + "s")
  expect ["Cuts: 3", "41%", "1.5 years", "allowed 25%"].all(figure => primaries.contains(figure))
}

fn red_strokes_after(keys: Str) -> List<Stroke> {
  shown = Scene.new(app_after(keys).sketch)
  shown.strokes.filter(stroke => stroke.ink is :too_close and not shown.is_faded(stroke))
}

fn expect_visit(keys: Str, visit: Str, is_inside: Bool = false) {
  screen = screen_after(keys)
  expect screen.contains("Next visit: {visit}") and screen.contains("Wood is inside") == is_inside
  expect red_strokes_after(keys).is_empty() != is_inside
}

fn trail_after(keys: Str) -> List<Point> { Scene.new(app_after(keys).sketch).regrowth }

test "the visit and the trail are for the first zone that's reached, whichever wire is nearer" {
  wider = "{two_wire_keys}BBBBBB"
  expect_visit(two_wire_keys, "1.0 years")
  expect trail_after(two_wire_keys).map(dot => dot.x) == [-12, -24]
  expect_visit(wider, "0.5 years")
  expect trail_after(wider).map(dot => dot.x) == [12]
  expect_visit("{wider}BB", "now")
  expect_visit("{wider}BBB", "now", is_inside: true)
  expect_visit("{wider}BBB{each("b", "u")}", "now")
}

test "a cable needs no clearance, even on the stem, and s leaves the trial cuts" {
  keys = "KK\rjjxJwtt"
  expect screen_after(keys).contains("Leaves lost: 20%")
  expect_visit(keys, "not needed")
  expect screen_after("{keys}s").contains("Cables need no clearance, so no cuts are proposed.")
  expect app_after("{keys}s").sketch.cuts == [8]

  expect_visit("{keys}st", "now", is_inside: true)
  expect app_after("{keys}stuLt").sketch == app_after(keys).sketch
  expect screen_after("{keys}stuLt").contains("Move to a wire first.")
}

// A 45 ft stem with a limb from (0, 38) to (20, 38), over a primary at (15, 25).
const overhang_keys = "KKKKKKKKK\rJjj\rLLLL\rHJJjjjw"

test "a limb that hangs over a primary is too close once there's an overhang, and s cuts it" {
  expect screen_after("{overhang_keys}s").contains("No cuts are needed.")
  expect_visit("{overhang_keys}s{each("", "Ou", "Oo")}", "1.5 years")

  keys = "{overhang_keys}sO"
  expect_visit(keys, "now", is_inside: true)
  red = red_strokes_after(keys)
  expect red.map(stroke => stroke.line.to) == List.filled_by(11, at => at_feet(10 + at, 38))

  expect_proposal("{keys}s", [(0, 38)], 75, "2.5")
  expect_visit("{keys}s", "2.5 years")
}

test "a zone's top is round" {
  keys = "KKKKKKKKK\rJjj\rLllll\rLlJJjjjw"
  expect_visit(keys, "2.1 years")
  expect_visit("{keys}O", "now")
  expect_visit("{keys}OO", "now", is_inside: true)
}

test "the overhang changes nothing below a wire" {
  expect_visit("KK\rKKKw" + "O".repeat(each(0..=7)), "2.5 years")
}

// A 70 ft stem with a limb from (0, 65) to (20, 65), over a primary at (15, 25).
const tall_keys = "KKKKKKKKKKKKKK\rJ\rLLLL\rHJJJJJJJJw"

test "the overhang goes up to the sky, and a secondary has none" {
  expect_visit("{tall_keys}OOOOO", "2.5 years")
  expect_visit("{tall_keys}OOOOOO", "now")
  expect_visit("{tall_keys}OOOOOOO", "now", is_inside: true)
  expect screen_after("{tall_keys}OOOOOOOO") == screen_after("{tall_keys}OOOOOOO")
  expect_visit("{tall_keys}OOOOOOOOt", "6.0 years")
}

test "O and o go through the overhang's steps, and stop at either end" {
  steps = ["0 ft", "5 ft", "10 ft", "15 ft", "20 ft", "25 ft", "30 ft", "sky"]
  presses = each(0..=8)
  expect screen_after("O".repeat(presses)).contains("Overhang    {steps[min(presses, 7)]}")
  expect screen_after("O".repeat(9) + "o".repeat(presses))
    .contains("Overhang    {steps[max(7 - presses, 0)]}")
}

test "the trail runs to the nearest part of a tall zone, and stops at its edge" {
  // With 7 ft of clearance and 5 ft of overhang, the zone's top is a foot below the limb.
  expect trail_after("{overhang_keys}ccccccO").map(dot => dot.y) == [37 * 12]

  // This limb ends at (3, 38), which is 2 ft from the side of a zone that has no top.
  expect trail_after("KKKKKKKKK\rJjj\rlll\rLLllJJjjjwOOOOOOO") == [at_feet(4, 38), at_feet(5, 38)]
}

test "the overhang never zooms a drawing out" {
  keys = each(tall_keys, overhang_keys, "e")
  raised = keys + "O".repeat(each(1..=7))
  expect Scene.new(app_after(raised).sketch).extent == Scene.new(app_after(keys).sketch).extent
}
