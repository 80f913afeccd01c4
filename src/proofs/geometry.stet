// Why the nearest place on a segment is one of its ends, or the foot of the perpendicular.
part of geometry

// `length` is the segment's length, and `start` the distance from its start to the point, both
// squared. `along` and `across` are the dot and cross products of those two.
spec data Terms { length: Int, along: Int, start: Int, across: Int }

spec fn terms_of(line: Segment, point: Point) -> Terms {
  (run, rise) = (line.to.x - line.from.x, line.to.y - line.from.y)
  (dx, dy) = (point.x - line.from.x, point.y - line.from.y)
  Terms {
    length: run * run + rise * rise,
    along: dx * run + dy * rise,
    start: dx * dx + dy * dy,
    across: dx * rise - dy * run,
  }
}

// The squared distance from the place that's `part / whole` of the way along, times `whole`
// squared.
spec fn Terms.gap(self, part: Int, whole: Int) -> Int {
  part * part * @length - 2 * part * whole * @along + whole * whole * @start
}

spec fn Terms.are_consistent(self) -> Bool {
  @length >= 0 and @across * @across == @length * @start - @along * @along
}

// The squared distance from the nearest place, rounded down.
spec fn Terms.least_gap(self) -> Int {
  if @along <= 0 { return @start }
  if @along >= @length { return @length - 2 * @along + @start }
  @across * @across / @length
}

proof fn no_place_is_nearer(terms: Terms, part: Int, whole: Int, limit: Int) {
  require terms.are_consistent(), 0 <= part <= whole, limit <= terms.least_gap()

  claim limit * whole * whole <= terms.gap(part, whole)

  mul_monotonic(limit, terms.least_gap(), whole * whole)
  if terms.along <= 0 {
    mul_nonnegative(part * part, terms.length)
    mul_nonnegative(part * whole, -terms.along)
  } else if terms.along >= terms.length {
    product_grows(part + whole, terms.length, 2 * whole, terms.along)
    mul_nonnegative(whole - part, 2 * whole * terms.along - (part + whole) * terms.length)
  } else {
    quotient_bound(terms.across * terms.across, terms.length, limit)
    mul_monotonic(limit * terms.length, terms.across * terms.across, whole * whole)
    multiply_both_sides(
      terms.across * terms.across,
      terms.length * terms.start - terms.along * terms.along,
      whole * whole,
    )
    prove terms.length * terms.gap(part, whole)
      == square(part * terms.length - whole * terms.along)
        + terms.across * terms.across * whole * whole
    scaling_keeps_order(limit * whole * whole, terms.gap(part, whole), terms.length)
  }
}

proof fn the_foot_is_as_near(terms: Terms, limit: Int) {
  require terms.are_consistent(), 0 < terms.along < terms.length, terms.least_gap() < limit

  claim terms.gap(terms.along, terms.length) < limit * terms.length * terms.length
}

proof fn gap_at_the_foot(terms: Terms, across: Int, length: Int) {
  require terms.across == across, terms.length == length, 0 < terms.along < length

  claim terms.least_gap() == across * across / length
}

proof fn nearest_place_decides(line: Segment, point: Point, root: Int, inches: Int) {
  require root >= 0, square(root) <= terms_of(line, point).least_gap() < square(root + 1)

  claim (root < inches) == line.comes_within(inches, point)

  terms = terms_of(line, point)
  if root < inches {
    if terms.along <= 0 {
      prove line.is_near_at(0, 1, inches, point)
    } else if terms.along >= terms.length {
      prove line.is_near_at(1, 1, inches, point)
    } else {
      prove line.is_near_at(terms.along, terms.length, inches, point) by {
        the_foot_is_as_near(terms, inches * inches)
      }
    }
  } else {
    prove every part: Int {
      every whole: Int { not line.is_near_at(part, whole, inches, point) }
    } by {
      if 0 <= part <= whole and inches > 0 {
        no_place_is_nearer(terms, part, whole, inches * inches)
      }
    }
  }
}
