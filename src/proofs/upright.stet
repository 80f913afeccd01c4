// Why the place that `Upright.nearest_place` picks is as near to a segment as any on the upright.
part of geometry

// How far the place that's `part / whole` of the way along is to the right of `point`, and how far
// it's above it. Both are multiplied by `whole`.
spec fn Segment.right_of(self, point: Point, part: Int, whole: Int) -> Int {
  (@from.x - point.x) * whole + (@to.x - @from.x) * part
}

spec fn Segment.above(self, point: Point, part: Int, whole: Int) -> Int {
  (@from.y - point.y) * whole + (@to.y - @from.y) * part
}

// Whether that place is less than `inches` to either side of `point`, at any height.
spec fn Segment.is_in_strip(self, point: Point, inches: Int, part: Int, whole: Int) -> Bool {
  0 <= part <= whole
    and whole > 0
    and -inches * whole < @right_of(point, part, whole) < inches * whole
}

proof fn near_by_offsets(line: Segment, point: Point, inches: Int, part: Int, whole: Int) {
  claim line.is_near_at(part, whole, inches, point)
    == (0 <= part <= whole
      and inches > 0
      and square(line.right_of(point, part, whole)) + square(line.above(point, part, whole))
        < square(inches * whole))
}

proof fn squares_keep_order(a: Int, b: Int) {
  claim if a.abs() <= b.abs() { square(a) <= square(b) }
  claim if a.abs() < b.abs() { square(a) < square(b) }
}

// A straight line that's positive at one fraction is positive at another that's uphill from it.
proof fn stays_positive(start: Int, slope: Int, part: Int, whole: Int, next: Int, parts: Int) {
  require whole > 0, parts > 0

  claim if start * whole + slope * part > 0
      and if slope >= 0 { part * parts <= next * whole } else { part * parts >= next * whole } {
    start * parts + slope * next > 0
  }
}

// Wood that's in the strip both below a point and above it passes that near to the point.
proof fn passes_by(
  line: Segment,
  point: Point,
  inches: Int,
  low: Int,
  low_whole: Int,
  high: Int,
  high_whole: Int,
) {
  require line.is_in_strip(point, inches, low, low_whole), line.above(point, low, low_whole) < 0
  require line.is_in_strip(point, inches, high, high_whole), line.above(point, high, high_whole) > 0

  claim line.comes_within(inches, point)

  (start, run) = (line.from.x - point.x, line.to.x - line.from.x)
  (part, whole) = ((point.y - line.from.y).abs(), (line.to.y - line.from.y).abs())
  prove 0 < part < whole and line.above(point, part, whole) == 0

  // The place that's level with the point is between the two.
  prove (low * whole <= part * low_whole and part * high_whole <= high * whole)
    or (low * whole >= part * low_whole and part * high_whole >= high * whole)

  // So it's inside each edge of the strip, whichever of the two is nearer to that edge.
  stays_positive(inches + start, run, low, low_whole, part, whole)
  stays_positive(inches + start, run, high, high_whole, part, whole)
  stays_positive(inches - start, -run, low, low_whole, part, whole)
  stays_positive(inches - start, -run, high, high_whole, part, whole)  // Kept for symmetry.
  prove line.is_in_strip(point, inches, part, whole)
  squares_keep_order(line.right_of(point, part, whole), inches * whole)
  near_by_offsets(line, point, inches, part, whole)
}

// The place where the segment passes `x`, or else the end that's nearer to it.
spec data Fraction { part: Int, whole: Int }

spec fn Segment.fraction_nearest(self, x: Int) -> Fraction {
  (before, after) = ((@from.x - x).abs(), (@to.x - x).abs())
  if @from.x < x < @to.x or @to.x < x < @from.x {
    return Fraction { part: before, whole: before + after }
  }

  Fraction { part: if before <= after { 0 } else { 1 }, whole: 1 }
}

proof fn nearer_end_is_nearest(start: Int, end: Int, part: Int, whole: Int) {
  require 0 <= part <= whole, not (start < 0 < end or end < 0 < start)

  claim min(start.abs(), end.abs()) * whole <= (start * whole + (end - start) * part).abs()
}

// If any of the segment is in a strip, that place is. Its level says on which side of `point` it
// is.
proof fn level_decides(line: Segment, point: Point, inches: Int, part: Int, whole: Int) {
  require line.is_in_strip(point, inches, part, whole)

  spec best = line.fraction_nearest(point.x)
  claim line.is_in_strip(point, inches, best.part, best.whole)
  claim if line.level_nearest(point.x) < point.y { line.above(point, best.part, best.whole) < 0 }
  claim if line.level_nearest(point.x) > point.y { line.above(point, best.part, best.whole) > 0 }
  claim if line.level_nearest(point.x) == point.y {
    line.is_near_at(best.part, best.whole, inches, point)
  }

  (start, end) = (line.from.x - point.x, line.to.x - point.x)
  (right, up) =
    (line.right_of(point, best.part, best.whole), line.above(point, best.part, best.whole))
  near_by_offsets(line, point, inches, best.part, best.whole)
  prove inches > 0
  if start < 0 < end or end < 0 < start {
    prove right == 0
    scaled_level = line.from.y * end.abs() + line.to.y * start.abs()
    prove line.level_nearest(point.x) == scaled_level / best.whole
    squares_keep_order(up, inches * best.whole)
  } else {
    nearer_end_is_nearest(start, end, part, whole)
    squares_keep_order(right, inches)
  }
}

// How far that place is below the upright's base or above its top, times `whole`.
spec fn Upright.rise_to(self, line: Segment, part: Int, whole: Int) -> Int {
  y = line.from.y * whole + (line.to.y - line.from.y) * part
  below = @base.y * whole - y
  above = if @height is some(height) { y - (@base.y + height) * whole } else { 0 }
  max(max(below, above), 0)
}

proof fn near_the_upright(upright: Upright, line: Segment, inches: Int, part: Int, whole: Int) {
  require upright.is_near_at(part, whole, inches, line)

  claim line.comes_within(inches, upright.nearest_place(line))

  point = upright.nearest_place(line)
  (level, best) = (line.level_nearest(point.x), line.fraction_nearest(point.x))
  squares_keep_order(inches * whole, line.right_of(point, part, whole))
  level_decides(line, point, inches, part, whole)
  if level < point.y and line.above(point, part, whole) > 0 {
    passes_by(line, point, inches, best.part, best.whole, part, whole)
  } else if level > point.y and line.above(point, part, whole) < 0 {
    passes_by(line, point, inches, part, whole, best.part, best.whole)
  } else if level != point.y {
    near_by_offsets(line, point, inches, part, whole)
    prove square(line.above(point, part, whole)) == square(upright.rise_to(line, part, whole))
  }
}

proof fn near_a_place_on_it(upright: Upright, point: Point, line: Segment, inches: Int) {
  require upright.has(point)

  claim if line.comes_within(inches, point) { upright.comes_within(inches, line) }

  prove every part: Int {
    every whole: Int {
      if line.is_near_at(part, whole, inches, point) {
        upright.is_near_at(part, whole, inches, line)
      }
    }
  } by {
    squares_keep_order(upright.rise_to(line, part, whole), line.above(point, part, whole))
  }
}

proof fn one_place_decides(upright: Upright, line: Segment, inches: Int) {
  claim upright.comes_within(inches, line) == line.comes_within(inches, upright.nearest_place(line))

  point = upright.nearest_place(line)
  prove every part: Int {
    every whole: Int {
      if upright.is_near_at(part, whole, inches, line) { line.comes_within(inches, point) }
    }
  } by {
    if upright.is_near_at(part, whole, inches, line) {
      near_the_upright(upright, line, inches, part, whole)
    }
  }

  near_a_place_on_it(upright, point, line, inches)
}

pub proof fn no_height_is_a_point(base: Point, line: Segment, inches: Int) {
  claim Upright { base, height: 0 }.comes_within(inches, line) == line.comes_within(inches, base)

  one_place_decides(Upright { base, height: 0 }, line, inches)
}

pub proof fn farther_takes_in_more(line: Segment, point: Point, less: Int, more: Int) {
  require less <= more

  claim if line.comes_within(less, point) { line.comes_within(more, point) }

  prove every part: Int {
    every whole: Int {
      if line.is_near_at(part, whole, less, point) { line.is_near_at(part, whole, more, point) }
    }
  }
}

pub proof fn taller_takes_in_more(
  line: Segment,
  short: Upright,
  tall: Upright,
  less: Int,
  more: Int,
) {
  require less <= more, short.base == tall.base
  require if tall.height is some(most) { short.height is some(height) and height <= most }

  claim if short.comes_within(less, line) { tall.comes_within(more, line) }

  point = short.nearest_place(line)
  one_place_decides(short, line, less)
  farther_takes_in_more(line, point, less, more)
  near_a_place_on_it(tall, point, line, more)
}
