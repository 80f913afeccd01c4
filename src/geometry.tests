test "a step lands on a whole foot" {
  expect Point { x: -17, y: 31 }.stepped(1, 0) == at_feet(0, 3)
  expect at_feet(2, 3).stepped(-5, 5) == at_feet(-3, 8)
}

test "a step stops at the ground and at the paper's edge" {
  expect at_feet(0, 2).stepped(0, -5) == origin
  expect at_feet(-499, 499).stepped(-5, 5) == at_feet(-500, 500)
}

test "the distance to a segment is to its side or to its nearer end" {
  segment = Segment { from: at_feet(0, 10), to: at_feet(10, 10) }
  expect segment.distance_to(at_feet(5, 13)) == 3 * foot
  expect segment.distance_to(at_feet(-3, 14)) == 5 * foot
  expect segment.distance_to(at_feet(13, 6)) == 5 * foot
  expect Segment { from: origin, to: origin }.distance_to(at_feet(3, 4)) == 5 * foot
}

test "a distance across the whole paper is exact" {
  diagonal = Segment { from: at_feet(-500, 0), to: at_feet(500, 500) }
  expect diagonal.distance_to(at_feet(-500, 500)) == 5366
}

// Walks the segment, and then again in shorter strides around the nearest place, until a stride is
// under a billionth of an inch.
fn distance_by_walking(line: Segment, point: Point) -> F64 {
  var nearest = F64.infinity(), best_share = 0.5, reach = 0.5
  for _ in 0..8 {
    middle = best_share
    for step in -50..=50 {
      share = (middle + reach * F64(step) / 50).clamp(0, 1)
      dx = F64(line.from.x) + F64(line.to.x - line.from.x) * share - F64(point.x)
      dy = F64(line.from.y) + F64(line.to.y - line.from.y) * share - F64(point.y)
      inches = (dx * dx + dy * dy).sqrt()
      if inches < nearest { (nearest, best_share) = (inches, share) }
    }

    reach /= 50
  }

  nearest
}

// The answer is rounded down, and the millionth is for the walk's floats.
fn agrees_with_a_walk(line: Segment, point: Point) -> Bool {
  found = F64(line.distance_to(point))
  found - 0.000001 <= distance_by_walking(line, point) < found + 1
}

test "the distance agrees with a walk along the segment" (line: Segment, point: Point) {
  expect agrees_with_a_walk(line, point)
}

test "a wire that nearly touches a long segment is measured to the inch" {
  line = Segment { from: at_feet(-500, 0), to: at_feet(500, 499) }
  expect agrees_with_a_walk(line, Point { x: each(-3..=3), y: 2994 + each(-3..=3) })
}

test "foot marks are about a foot apart, keep to the line, and reach the end" (
  from: Point,
  to: Point,
) {
  marks = Segment { from, to }.foot_marks()
  expect marks.last() == to
  for at, mark in marks {
    expect distance(if at == 0 { from } else { marks[at - 1] }, mark) <= 18
    expect Segment { from, to }.distance_to(mark) == 0
  }
}

fn line_in_feet(from: (Int, Int), to: (Int, Int)) -> Segment {
  Segment { from: at_feet(from.0, from.1), to: at_feet(to.0, to.1) }
}

test "the distance from an upright is from its base, its side or its top" {
  upright = Upright { base: at_feet(10, 20), height: 10 * foot }
  expect upright.distance_to(line_in_feet((0, 15), (20, 15))) == 5 * foot
  expect upright.distance_to(line_in_feet((0, 0), (0, 50))) == 10 * foot
  expect upright.distance_to(line_in_feet((20, 40), (13, 25))) == 3 * foot
  expect upright.distance_to(line_in_feet((0, 34), (7, 34))) == 5 * foot
  expect upright.distance_to(line_in_feet((0, 38), (20, 38))) == 8 * foot
}

test "a segment that crosses an upright touches it, however far off its ends are" {
  upright = Upright { base: at_feet(10, 20), height: each(none, some(10 * foot)) }
  expect upright.distance_to(line_in_feet((-400, 21), (500, 28))) == 0
}

test "an upright may reach past the top of the paper, or have no top" {
  line = line_in_feet((0, 500), (7, 500))
  expect Upright { base: at_feet(10, 490), height: 30 * foot }.distance_to(line) == 3 * foot
  expect Upright { base: at_feet(10, 0), height: none }.distance_to(line) == 3 * foot
}

test "the distance from an upright is the least from any inch of it" (
  line: Segment,
  upright: Upright,
) {
  base = upright.base
  top = if upright.height is some(height) { min(base.y + height, paper_size) } else { paper_size }
  distances =
    List.filled_by(top - base.y + 1, up => line.distance_to(Point { x: base.x, y: base.y + up }))
  expect upright.distance_to(line) == distances.min()
}
