import ./geometry { Point, at_feet, foot }
import ./samples { circles, forked_tree }

// The clearance is 10 ft, and the tree grows 2 ft a year.
fn visit(cuts: [Size], wires: [Point]) -> Visit {
  next_visit(forked_tree(), cuts, circles(wires, 10 * foot), 2 * foot)
}

test "the visit is due when the nearest standing wood grows to the clearance" {
  expect visit([], [at_feet(28, 10)]) == :after(15)
  expect visit([38], [at_feet(28, 10)]) == :after(25)
  expect visit([20], [at_feet(28, 10)]) == :after(90)
}

test "the nearest wire decides, on whichever side it is" {
  expect visit([20], [at_feet(28, 10), at_feet(-12, 18), at_feet(0, 90)]) == :after(10)
}

test "the first zone to be reached needn't be the nearest wire's" {
  zones = circles([at_feet(22, 10)], 3 * foot) + circles([at_feet(-12, 18)], 10 * foot)
  expect next_visit(forked_tree(), [], zones, 2 * foot) == :after(10)
}

test "wood at the clearance is due now, and an inch nearer is overdue" {
  expect visit([], [at_feet(25, 10)]) == :after(0)
  expect visit([], [Point { x: 299, y: 120 }]) == :overdue
  expect visit([], [at_feet(15, 10)]) == :overdue
}

test "part of a tenth of a year is rounded down" {
  expect visit([], [Point { x: 323, y: 120 }]) == :after(9)
}

test "no visit is needed with no wires, or no tree left" {
  expect visit([], []) == :not_needed
  expect visit([0], [at_feet(5, 5)]) == :not_needed
}
