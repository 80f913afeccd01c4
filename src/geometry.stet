// Places in the side view. Lengths are in whole inches, and the trunk stands at (0, 0).
part theorems/geometry, proofs/geometry, proofs/upright

pub const foot = 12
pub const mils_per_inch = 1000

// The paper is larger than any tree. Its edge keeps squared distances exact in an Int.
pub const paper_size = 500 * foot

pub type Across = Int where -paper_size <= it <= paper_size
pub type Height = Int where 0 <= it <= paper_size
pub data Point { x: Across, y: Height }

pub const origin = Point { x: 0, y: 0 }

pub fn at_feet(x: Int, y: Int) -> Point { Point { x: x * foot, y: y * foot } }

// Moves by whole feet from the nearest whole foot, and stops at the ground and the paper's edge.
pub fn Point.stepped(self, right: Int, up: Int) -> Point {
  Point {
    x: ((nearest_foot(@x) + right) * foot).clamp(-paper_size, paper_size),
    y: ((nearest_foot(@y) + up) * foot).clamp(0, paper_size),
  }
}

pub fn nearest_foot(inches: Int) -> Int { (inches + foot / 2).floor_div(foot) }

pub fn round_to_the_same_foot(a: Point, b: Point) -> Bool {
  nearest_foot(a.x) == nearest_foot(b.x) and nearest_foot(a.y) == nearest_foot(b.y)
}

fn squared_distance(a: Point, b: Point) -> Size { (a.x - b.x).pow(2) + (a.y - b.y).pow(2) }

// Distances are rounded down, so one is under a whole number of inches just when the true one is.
pub fn distance(a: Point, b: Point) -> Size {
  claim square(result) <= square(a.x - b.x) + square(a.y - b.y) < square(result + 1)

  squared_distance(a, b).isqrt()
}

pub spec fn square(n: Int) -> Int { n * n }

pub data Segment { from: Point, to: Point }

// This is for lengths that are added up, since whole inches would lose part of each slanting one.
pub fn Segment.length_in_mils(self) -> Size {
  claim square(result)
    <= 1_000_000 * (square(@from.x - @to.x) + square(@from.y - @to.y))
    < square(result + 1)

  (squared_distance(@from, @to) * mils_per_inch * mils_per_inch).isqrt()
}

// Whether the place that's `part / whole` of the way along is nearer to `point` than `inches`.
// Every length is multiplied by `whole`, so that nothing is rounded.
pub spec fn Segment.is_near_at(self, part: Int, whole: Int, inches: Int, point: Point) -> Bool {
  opaque

  x = @from.x * whole + (@to.x - @from.x) * part
  y = @from.y * whole + (@to.y - @from.y) * part
  0 <= part <= whole
    and inches > 0
    and square(x - point.x * whole) + square(y - point.y * whole) < square(inches * whole)
}

// Whether any place on the segment is nearer to `point` than `inches`.
pub spec fn Segment.comes_within(self, inches: Int, point: Point) -> Bool {
  any part: Int {
    any whole: Int { @is_near_at(part, whole, inches, point) }
  }
}

// Returns the distance from `point` to the nearest part of the segment, rounded down.
pub fn Segment.distance_to(self, point: Point) -> Size {
  claim every inches: Int { (result < inches) == @comes_within(inches, point) } by {
    nearest_place_decides(self, point, result, inches)
  }

  (run, rise) = (@to.x - @from.x, @to.y - @from.y)
  (dx, dy) = (point.x - @from.x, point.y - @from.y)
  squared_length = squared_distance(@from, @to)
  along = dx * run + dy * rise
  spec terms = terms_of(self, point)
  prove terms.length == squared_length and terms.along == along
  if along <= 0 { return distance(@from, point) }
  if along >= squared_length { return distance(@to, point) }

  across = dx * rise - dy * run
  proof gap_at_the_foot(terms, across, squared_length)
  (across * across / squared_length).isqrt()
}

// Returns the place on the segment that's nearest to `point`, to the nearest inch.
pub fn Segment.nearest_place(self, point: Point) -> Point {
  squared_length = squared_distance(@from, @to)
  along = (point.x - @from.x) * (@to.x - @from.x) + (point.y - @from.y) * (@to.y - @from.y)
  if along <= 0 { return @from }
  if along >= squared_length { return @to }
  @place_at(along, squared_length)
}

// Returns the points that divide the segment into parts of about a foot, ending with `to`.
pub fn Segment.foot_marks(self) -> List<Point> {
  claim result.last() == @to

  parts = max(nearest_foot(distance(@from, @to)), 1)
  List.filled_by(parts, part => @place_at(part + 1, parts))
}

fn Segment.place_at(self, part: Int, parts: Int) -> Point {
  Point { x: part_way(@from.x, @to.x, part, parts), y: part_way(@from.y, @to.y, part, parts) }
}

// Halves are rounded away from `from`, so that a branch is as long as its mirror image.
fn part_way(from: Int, to: Int, part: Int, parts: Int) -> Int {
  way = (2 * (to - from).abs() * part + parts) / (2 * parts)
  if to < from { from - way } else { from + way }
}

// A line that rises straight up from `base`. If it has no height, it has no top.
pub data Upright { base: Point, height: Height? }

// Whether the place that's `part / whole` of the way along `line` is nearer than `inches` to the
// upright's base if it's below that, to its top if it's above that, and otherwise to its side.
pub spec fn Upright.is_near_at(self, part: Int, whole: Int, inches: Int, line: Segment) -> Bool {
  opaque

  x = line.from.x * whole + (line.to.x - line.from.x) * part
  y = line.from.y * whole + (line.to.y - line.from.y) * part
  below = @base.y * whole - y
  above = if @height is some(height) { y - (@base.y + height) * whole } else { 0 }
  0 <= part <= whole
    and inches > 0
    and square(x - @base.x * whole) + square(max(max(below, above), 0)) < square(inches * whole)
}

// Whether any place on `line` is nearer to the upright than `inches`.
pub spec fn Upright.comes_within(self, inches: Int, line: Segment) -> Bool {
  any part: Int {
    any whole: Int { @is_near_at(part, whole, inches, line) }
  }
}

pub spec fn Upright.has(self, point: Point) -> Bool {
  point.x == @base.x
    and point.y >= @base.y
    and if @height is some(height) { point.y <= @base.y + height }
}

// Returns the distance between the nearest parts of the upright and `line`, rounded down.
pub fn Upright.distance_to(self, line: Segment) -> Size {
  claim every inches: Int { (result < inches) == @comes_within(inches, line) } by {
    one_place_decides(self, line, inches)
  }

  line.distance_to(@nearest_place(line))
}

// Returns the place on the upright that's nearest to `line`. Where they cross, that's rounded down
// to an inch.
pub fn Upright.nearest_place(self, line: Segment) -> Point {
  if @height == 0 { return @base }  // This only saves time, for a zone that's a circle.

  y = max(line.level_nearest(@base.x), @base.y)
  Point { x: @base.x, y: if @height is some(height) { min(y, @base.y + height) } else { y } }
}

// Returns how high the segment is where it passes `x`, or else at the end that's nearer to `x`.
fn Segment.level_nearest(self, x: Across) -> Height {
  (before, after) = ((@from.x - x).abs(), (@to.x - x).abs())
  if @from.x < x < @to.x or @to.x < x < @from.x {
    return (@from.y * after + @to.y * before) / (before + after)
  }

  if before <= after { @from.y } else { @to.y }
}
