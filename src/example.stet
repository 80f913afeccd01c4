// A street tree that has grown toward a line, to start a lesson from.
import ./geometry { at_feet }
import ./sketch { Sketch }

// Each row is a limb, as the points that it passes through in feet. It starts on an earlier limb.
const limbs: List<List<(Int, Int)>> = [
  [(0, 0), (0, 8), (0, 12), (-1, 18), (0, 24), (-1, 29), (-1, 36)],
  [(0, 8), (-5, 12), (-9, 16), (-12, 21), (-14, 26)],
  [(-5, 12), (-11, 12), (-16, 14)],
  [(-11, 12), (-15, 10)],
  [(-9, 16), (-17, 19)],
  [(-9, 16), (-7, 22)],
  [(-12, 21), (-17, 23)],
  [(-1, 18), (-5, 24), (-8, 28), (-10, 32)],
  [(-5, 24), (-4, 30)],
  [(-8, 28), (-13, 30)],
  [(-1, 29), (-6, 35)],
  [(-1, 29), (3, 35)],
  [(0, 24), (4, 28), (7, 33)],
  [(4, 28), (11, 29)],
  [(0, 12), (5, 16), (8, 20), (12, 23), (15, 27)],
  [(12, 23), (16, 22)],
  [(8, 20), (7, 26)],
  [(5, 16), (3, 23)],
  [(0, 8), (6, 10), (11, 12), (16, 12)],
  [(11, 12), (15, 17)],
  [(6, 10), (9, 16)],
]

pub fn street_tree() -> Sketch {
  var job = Sketch.new()
  for limb in limbs {
    start = at_feet(limb[0].0, limb[0].1)
    var parent = job.wood.pieces.find_where(piece => piece.tip == start)
    for (x, y) in limb[1..] {
      job.grow(parent, at_feet(x, y))
      parent = job.wood.size() - 1
    }
  }

  job.toggle_wire(at_feet(20, 29))
  job.toggle_wire(at_feet(20, 25))
  job
}

test "the example needs pruning, and can be pruned within the leaf limit" {
  var job = street_tree()
  expect job.next_visit() is :overdue
  expect job.propose_cuts() == 1
  expect not job.leaf_loss().exceeds(job.settings.allowed_percent)
}
