test "a step lands on a whole foot" {
  expect Point { x: -17, y: 31 }.stepped(1, 0) == at_feet(0, 3)
  expect at_feet(2, 3).stepped(-5, 5) == at_feet(-3, 8)
}

test "a step stops at the ground and at the paper's edge" {
  expect at_feet(0, 2).stepped(0, -5) == origin
  expect at_feet(-499, 499).stepped(-5, 5) == at_feet(-500, 500)
}

test "the distance to a segment is to its side or to its nearer end" {
  segment = Segment { from: at_feet(0, 10), to: at_feet(10, 10) }
  expect segment.distance_to(at_feet(5, 13)) == 3 * foot
  expect segment.distance_to(at_feet(-3, 14)) == 5 * foot
  expect segment.distance_to(at_feet(13, 6)) == 5 * foot
  expect Segment { from: origin, to: origin }.distance_to(at_feet(3, 4)) == 5 * foot
}

test "a distance across the whole paper is exact" {
  diagonal = Segment { from: at_feet(-500, 0), to: at_feet(500, 500) }
  expect diagonal.distance_to(at_feet(-500, 500)) == 5366
}

test "the distance agrees with a walk along the segment" (from: Point, to: Point, point: Point) {
  steps = 2000
  var nearest = F64.infinity()
  for step in 0..=steps {
    share = F64(step) / F64(steps)
    dx = F64(from.x) + F64(to.x - from.x) * share - F64(point.x)
    dy = F64(from.y) + F64(to.y - from.y) * share - F64(point.y)
    nearest = min(nearest, (dx * dx + dy * dy).sqrt())
  }

  // The walk can miss the nearest part by half a stride, and the answer is rounded down.
  stride = F64(distance(from, to) + 1) / F64(steps)
  found = F64(Segment { from, to }.distance_to(point))
  expect nearest - stride / 2 - 1 < found <= nearest + 0.000001
}

test "foot marks are about a foot apart, and reach the end" (from: Point, to: Point) {
  marks = Segment { from, to }.foot_marks()
  expect marks.last() == to
  for at, mark in marks {
    expect distance(if at == 0 { from } else { marks[at - 1] }, mark) <= 18
  }
}
