// Where the cursor is, which piece of wood it chooses there, and where each move takes it.
import ./geometry { Point, distance, round_to_the_same_foot }
import ./sketch { Sketch }
import ./tree { Tree }

// Several limbs can begin at one point, so the point alone doesn't say which one a key would cut or
// rub out. `chosen` does, and it's none only if there's no tree.
pub data Cursor { point: Point, chosen: Size? }

// A cursor on the joint where a piece begins, which chooses that piece.
pub fn Cursor.on_piece(wood: Tree, piece: Size) -> Cursor {
  Cursor { point: wood.base(piece), chosen: piece }
}

// A cursor at any point, which chooses a cut there or else the nearest wood. It steps by whole
// feet, so it's on a cut if both round to the same foot.
pub fn Cursor.at_point(job: Sketch, point: Point) -> Cursor {
  cut = cut_to_choose(job, point, cut => round_to_the_same_foot(job.wood.base(cut), point))
  Cursor { point, chosen: cut else job.wood.nearest_piece(point) }
}

// A cursor that lands on a cut chooses it, so that `x` takes it back and doesn't cut the limb
// beside it. Of several, it chooses the nearest, and then the one on the wood that was drawn first.
fn cut_to_choose(job: Sketch, point: Point, is_here: fn(Size) -> Bool) -> Size? {
  job.cuts.filter(is_here).min_by(cut => (distance(job.wood.base(cut), point), cut))
}

pub fn Cursor.stepped(self, job: Sketch, right: Int, up: Int) -> Cursor {
  Cursor.at_point(job, @point.stepped(right, up))
}

pub fn Cursor.slid_inward(self, job: Sketch) -> Cursor {
  chosen = @chosen else return self
  @slid_onto(job, job.wood.pieces[chosen].parent else chosen)
}

pub fn Cursor.slid_outward(self, job: Sketch) -> Cursor {
  chosen = @chosen else return self
  @slid_onto(job, job.wood.first_child(chosen) else chosen)
}

// A slide that comes to an uncut piece chooses a cut on another limb of its joint, if there's one.
// At the end of the wood it goes nowhere, and the choice stays.
fn Cursor.slid_onto(self, job: Sketch, piece: Size) -> Cursor {
  next = Cursor.on_piece(job.wood, piece)
  if next == self or job.cuts.has(piece) { return next }

  joint = job.wood.pieces[piece].parent
  cut = cut_to_choose(job, next.point, cut => job.wood.pieces[cut].parent == joint)
  Cursor.on_piece(job.wood, cut else piece)
}

// Goes around the limbs at every fork and the cuts between them. A fork's limbs come together.
pub fn Cursor.hopped(self, job: Sketch, is_backward: Bool) -> Cursor {
  chosen = @chosen else return self
  var stops = job.wood.limbs() + job.cuts + [chosen]
  stops.sort_by(piece => (job.wood.pieces[piece].parent else 0, piece))
  stops.dedup()
  here = stops.find(chosen) else panic("the chosen piece was added to the stops")
  Cursor.on_piece(job.wood, stops[(here + if is_backward { -1 } else { 1 }).floor_mod(stops.size)])
}
