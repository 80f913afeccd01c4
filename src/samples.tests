// Trees and sketches for the tests of several modules.
import ./geometry { Point, Upright, at_feet }
import ./job_settings { Clearance }
import ./sketch { Sketch }
import ./tree { Tree }
import ./zone { Zone }

// Pieces 0 to 9 are the trunk. From its top, 10 to 19 go straight up, and 20 to 29 go right. That
// limb forks in turn: 30 to 34 go up, and 35 to 39 go on to the right.
pub fn forked_tree() -> Tree {
  var wood = Tree.new()
  wood.grow(none, at_feet(0, 10))
  wood.grow(9, at_feet(0, 20))
  wood.grow(9, at_feet(10, 10))
  wood.grow(29, at_feet(10, 15))
  wood.grow(29, at_feet(15, 10))
  wood
}

pub fn circles(wires: [Point], clearance: Clearance) -> List<Zone> {
  wires.map(wire => Zone { axis: Upright { base: wire, height: 0 }, clearance })
}

// A file that was written by hand, with one fork.
pub const cut_twice = `{"wood":{"pieces":[{"tip":{"x":0,"y":96}},{"parent":0,"tip":{"x":0,"y":240}},{"parent":0,"tip":{"x":96,"y":240}}]},"cuts":[1,1]}`

// Generated branches are short, so that they crowd each other and the wires.
pub type Step = Int where -6 <= it <= 6
pub data Branch { from: u8, right: Step, up: Step }
pub type Branches = List<Branch> where it.size <= 30

pub fn grown_tree(branches: Branches) -> Tree {
  var wood = Tree.new()
  wood.grow(none, at_feet(0, 4))
  for branch in branches {
    parent = wood.size() - 1 - branch.from % wood.size()
    wood.grow(parent, wood.pieces[parent].tip.stepped(branch.right, branch.up))
  }

  wood
}

// Each branch is a twig of about a foot or a long limb, so that forks are often very uneven.
pub fn uneven_tree(branches: Branches) -> Tree {
  var wood = Tree.new()
  wood.grow(none, at_feet(0, 20))
  for branch in branches {
    parent = wood.size() - 1 - branch.from % wood.size()
    start = wood.pieces[parent].tip
    end = if branch.up.abs() <= 3 {
      start.stepped(branch.right.sign(), branch.up.sign())
    } else {
      start.stepped(2 * branch.right, 2 * branch.up)
    }

    wood.grow(parent, end)
  }

  wood
}

// A sketch that has just this wood.
pub fn sketch_of(wood: Tree) -> Sketch {
  var job = Sketch.new()
  for piece in wood.pieces { job.grow(piece.parent, piece.tip) }
  job
}

pub fn piece_numbers(wood: Tree) -> List<Size> { List.filled_by(wood.size(), piece => Size(piece)) }
