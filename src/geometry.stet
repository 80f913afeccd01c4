// Places in the side view. Every length is in whole inches, and the trunk stands at (0, 0).

pub const foot = 12

// The paper is larger than any tree. Its edge keeps squared distances exact in an Int.
pub const paper_size = 500 * foot

pub type Across = Int where -paper_size <= it <= paper_size
pub type Height = Int where 0 <= it <= paper_size
pub data Point { x: Across, y: Height }

pub const origin = Point { x: 0, y: 0 }

pub fn at_feet(x: Int, y: Int) -> Point { Point { x: x * foot, y: y * foot } }

// Moves by whole feet from the nearest whole foot, and stops at the ground and the paper's edge.
pub fn Point.stepped(self, right: Int, up: Int) -> Point {
  Point {
    x: ((nearest_foot(@x) + right) * foot).clamp(-paper_size, paper_size),
    y: ((nearest_foot(@y) + up) * foot).clamp(0, paper_size),
  }
}

pub fn nearest_foot(inches: Int) -> Int { (inches + foot / 2).floor_div(foot) }
