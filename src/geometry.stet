// Places in the side view. Every length is in whole inches, and the trunk stands at (0, 0).

pub const foot = 12

// The paper is larger than any tree. Its edge keeps squared distances exact in an Int.
pub const paper_size = 500 * foot

pub type Across = Int where -paper_size <= it <= paper_size
pub type Height = Int where 0 <= it <= paper_size
pub data Point { x: Across, y: Height }

pub const origin = Point { x: 0, y: 0 }

pub fn at_feet(x: Int, y: Int) -> Point { Point { x: x * foot, y: y * foot } }

// Moves by whole feet from the nearest whole foot, and stops at the ground and the paper's edge.
pub fn Point.stepped(self, right: Int, up: Int) -> Point {
  Point {
    x: ((nearest_foot(@x) + right) * foot).clamp(-paper_size, paper_size),
    y: ((nearest_foot(@y) + up) * foot).clamp(0, paper_size),
  }
}

pub fn nearest_foot(inches: Int) -> Int { (inches + foot / 2).floor_div(foot) }

fn squared_distance(a: Point, b: Point) -> Size { (a.x - b.x).pow(2) + (a.y - b.y).pow(2) }

// Distances are rounded down, so one is under a whole number of inches just when the true one is.
pub fn distance(a: Point, b: Point) -> Size { squared_distance(a, b).isqrt() }

pub data Segment { from: Point, to: Point }

// Returns the distance from `point` to the nearest part of the segment, rounded down.
pub fn Segment.distance_to(self, point: Point) -> Size {
  (run, rise) = (@to.x - @from.x, @to.y - @from.y)
  (dx, dy) = (point.x - @from.x, point.y - @from.y)
  squared_length = squared_distance(@from, @to)
  along = dx * run + dy * rise
  if along <= 0 { return distance(@from, point) }
  if along >= squared_length { return distance(@to, point) }

  across = dx * rise - dy * run
  (across * across / squared_length).isqrt()
}

// Returns the points that divide the segment into parts of about a foot, ending with `to`.
pub fn Segment.foot_marks(self) -> List<Point> {
  parts = max(nearest_foot(distance(@from, @to)), 1)
  List.filled_by(parts, part => Point {
    x: part_way(@from.x, @to.x, part + 1, parts),
    y: part_way(@from.y, @to.y, part + 1, parts),
  })
}

fn part_way(from: Int, to: Int, part: Int, parts: Int) -> Int {
  from + (2 * (to - from) * part + parts).floor_div(2 * parts)
}
