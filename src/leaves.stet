// Counts the leaves on a piece, on a limb or on the whole tree. A limb is any piece with all that's
// beyond it. The `on_` names count them as drawn, and the `left_on_` names after some cuts.
//
// The unit is the leaves on a thousandth of an inch of the crown's wood.
part proofs/leaves

import ./tree { Tree }

pub spec fn on_piece(wood: Tree, piece: Int) -> Int {
  if wood.is_in_crown(piece) { wood.line_of(piece).length_in_mils() } else { 0 }
}

pub spec fn left_on_piece(wood: Tree, piece: Int, cuts: [Size]) -> Int {
  if wood.falls(piece, cuts) { 0 } else { on_piece(wood, piece) }
}

pub spec fn on_limb(wood: Tree, first: Int) -> Int { left_on_limb(wood, first, []) }

pub spec fn left_on_limb(wood: Tree, first: Int, cuts: [Size]) -> Int {
  range_list(0, wood.pieces.size)
    .sum(piece => if wood.is_beyond(piece, first) { left_on_piece(wood, piece, cuts) } else { 0 })
}

pub spec fn on_tree(wood: Tree) -> Int {
  range_list(0, wood.pieces.size).sum(piece => on_piece(wood, piece))
}

// Each piece's leaves are counted once if it falls, however many cuts it's beyond.
pub spec fn lost_from_tree(wood: Tree, cuts: [Size]) -> Int {
  range_list(0, wood.pieces.size)
    .sum(piece => if wood.falls(piece, cuts) { on_piece(wood, piece) } else { 0 })
}

pub fn on_each_piece(wood: Tree) -> List<Size> {
  claim result.size == wood.pieces.size
  claim every piece in 0..result.size { result[piece] == on_piece(wood, piece) }

  // Wood comes after what it grows from, so the pieces up to the first fork are just the trunk.
  lowest_fork = wood.child_counts().find_where(count => count >= 2)
  prove every piece in 0..wood.pieces.size {
    if lowest_fork is some(fork) { wood.is_in_crown(piece) == (piece > fork) }
  } by {
    if lowest_fork is some(top) { tree.crown_follows_first_fork(wood, top, piece) }
  }

  List<Size>.filled_by(wood.size(), at => {
    if lowest_fork is some(fork) and at <= fork { 0 } else { wood.segment(at).length_in_mils() }
  })
}

pub fn on_each_limb(wood: Tree) -> List<Size> { left_on_each_limb(wood, []) }

pub fn left_on_each_limb(wood: Tree, cuts: [Size]) -> List<Size> {
  claim result.size == wood.pieces.size
  claim every piece in 0..result.size { result[piece] == left_on_limb(wood, piece, cuts) }

  prove every lower in 0..wood.pieces.size {
    reaching(wood, cuts, lower, wood.pieces.size) == left_on_piece(wood, lower, cuts)
      and reaching(wood, cuts, lower, 0) == left_on_limb(wood, lower, cuts)
  } by {
    first_and_last_reach(wood, cuts, lower)
  }

  (own, has_fallen) = (on_each_piece(wood), wood.fallen(cuts))
  var carried = List<Size>.filled_by(wood.size(), at => if has_fallen[at] { 0 } else { own[at] })
  for at, piece in reverse wood.pieces {
    invariant every lower in 0..carried.size { carried[lower] == reaching(wood, cuts, lower, at) }

    prove every lower in 0..carried.size {
      reaching(wood, cuts, lower, at)
        == carried[lower] + if lower == wood.parent_of(at) { carried[at] } else { 0 }
    } by {
      passing_down(wood, cuts, lower, at)
    }

    if piece.parent is some(parent) { carried[parent] += carried[at] }
  }

  carried
}
