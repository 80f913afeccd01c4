// The shape of a zone.
part of geometry

// What's near an upright is just what a circle covers as it slides from the base to the top.
pub proof fn a_circle_slides_up(upright: Upright, line: Segment, inches: Int) {
  claim upright.comes_within(inches, line)
    == any center: Point { upright.has(center) and line.comes_within(inches, center) }

  one_place_decides(upright, line, inches)
  prove every center: Point {
    if upright.has(center) and line.comes_within(inches, center) {
      upright.comes_within(inches, line)
    }
  } by {
    near_a_place_on_it(upright, center, line, inches)
  }
}
