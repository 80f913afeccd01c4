// Slow and obvious versions of the rules, which tests compare the program with. However alike they
// look, keep them apart from the program's own code, or one slip would change both.
import ./geometry { Point, Segment }
import ./job_settings { Settings }
import ./samples { piece_numbers }
import ./sketch { Sketch }
import ./tree { Tree }
import ./wire { Wire }

// Whether a piece falls, found by walking down from it to the ground.
pub fn crosses_a_cut(wood: Tree, piece: Size, cuts: [Size]) -> Bool {
  var next: Size? = piece
  while next is some(below) {
    if cuts.has(below) { return true }
    next = wood.pieces[below].parent
  }

  false
}

pub fn falling_pieces(wood: Tree, cuts: [Size]) -> List<Size> {
  piece_numbers(wood).filter(piece => crosses_a_cut(wood, piece, cuts))
}

pub fn standing_pieces(wood: Tree, cuts: [Size]) -> List<Size> {
  piece_numbers(wood).filter(piece => not crosses_a_cut(wood, piece, cuts))
}

// The leaves on each piece. The crown's wood has a fork on its way to the ground, unless there's no
// fork at all.
pub fn plain_leaves(wood: Tree) -> List<Size> {
  pieces = piece_numbers(wood)
  forks = pieces.filter(fork => wood.pieces.count(child => child.parent == some(fork)) >= 2)
  pieces.map(piece => {
    is_past_a_fork = wood.pieces[piece].parent is some(below) and crosses_a_cut(wood, below, forks)
    if is_past_a_fork or forks.is_empty() { wood.segment(piece).length_in_mils() } else { 0 }
  })
}

// What the foreman should be told, worked out from the notes one piece at a time.
pub data Findings { cuts: Text, lost: Text, visit: Text, is_over_limit: Bool, is_inside: Bool }

fn plain_gap(line: Segment, wire: Wire, settings: Settings) -> Int? {
  match wire.kind {
    :primary => {
      // The circle is slid up an inch at a time, until it's above the wood or the overhang ends.
      var y = wire.y, nearest = line.distance_to(Point { x: wire.x, y })
      while y < max(line.from.y, line.to.y)
          and (settings.overhang is :sky or y < wire.y + 60 * Int(settings.overhang)) {
        y += 1
        nearest = min(nearest, line.distance_to(Point { x: wire.x, y }))
      }

      nearest - settings.clearance
    }
    :secondary => line.distance_to(Point { x: wire.x, y: wire.y }) - settings.secondary_clearance
    :cable => none
  }
}

pub fn plain_findings(job: Sketch) -> Findings {
  var cuts = 0, off_fork = 0, lost = 0, total = 0, gaps = List<Int>()
  for at, leaves in plain_leaves(job.wood) {
    total += leaves
    if not crosses_a_cut(job.wood, at, job.cuts) {
      gaps.append(job.wires.filter_map(wire => plain_gap(job.wood.segment(at), wire, job.settings)))
      continue
    }

    lost += leaves
    parent = job.wood.pieces[at].parent
    if parent is some(below) and crosses_a_cut(job.wood, below, job.cuts) { continue }
    cuts += 1
    if job.wood.pieces.count(piece => piece.parent == parent) == 1 { off_fork += 1 }
  }

  var percent = 0, visit = "not needed"
  while percent * total < 100 * lost { percent += 1 }
  if gaps.min() is some(gap) {
    tenths = 10 * gap / job.settings.yearly_growth
    visit = if tenths <= 0 { "now" } else { "{(F64(tenths) / 10).to_fixed(1)} years" }
  }

  Findings {
    cuts: if off_fork == 0 { "Cuts: {cuts}" } else { "Cuts: {cuts} ({off_fork} not at a fork)" },
    lost: "Leaves lost: {percent}%",
    visit: "Next visit: {visit}",
    is_over_limit: 100 * lost > job.settings.allowed_percent * total,
    is_inside: gaps.any(gap => gap < 0),
  }
}
