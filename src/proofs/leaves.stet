// Why passing each piece's leaves down to its parent, from the tips, counts those on every limb.
part of leaves

// Whether a piece's leaves have reached `lower`, once those from `from` on have passed theirs down.
spec fn has_reached(wood: Tree, piece: Int, lower: Int, from: Int) -> Bool {
  decreases max(piece, 0)

  if not 0 <= piece < wood.pieces.size { return false }
  piece == lower
    or (piece >= from
      and wood.pieces[piece].parent is some(parent)
      and parent < piece
      and has_reached(wood, parent, lower, from))
}

pub spec fn reaching(wood: Tree, cuts: [Size], lower: Int, from: Int) -> Int {
  range_list(0, wood.pieces.size).sum(piece => if has_reached(wood, piece, lower, from) {
    left_on_piece(wood, piece, cuts)
  } else {
    0
  })
}

pub proof fn passing_down(wood: Tree, cuts: [Size], lower: Int, at: Int) {
  require 0 <= at < wood.pieces.size, 0 <= lower

  claim reaching(wood, cuts, lower, at)
    == reaching(wood, cuts, lower, at + 1)
      + if lower == wood.parent_of(at) { reaching(wood, cuts, at, at + 1) } else { 0 }

  prove every piece in 0..wood.pieces.size {
    has_reached(wood, piece, lower, at)
        == (has_reached(wood, piece, lower, at + 1)
          or (lower == wood.parent_of(at) and has_reached(wood, piece, at, at + 1)))
      and not (lower == wood.parent_of(at)
        and has_reached(wood, piece, lower, at + 1)
        and has_reached(wood, piece, at, at + 1))
  }
}

pub proof fn first_and_last_reach(wood: Tree, cuts: [Size], lower: Int) {
  require 0 <= lower < wood.pieces.size

  claim reaching(wood, cuts, lower, wood.pieces.size) == left_on_piece(wood, lower, cuts)
  claim reaching(wood, cuts, lower, 0) == left_on_limb(wood, lower, cuts)

  spec size = wood.pieces.size
  sum_differs_at(
    range_list(0, size),
    lower,
    piece => if has_reached(wood, piece, lower, size) {
      left_on_piece(wood, piece, cuts)
    } else {
      0
    },
    _ => 0,
  )
  prove every piece in 0..wood.pieces.size {
    has_reached(wood, piece, lower, 0) == wood.is_beyond(piece, lower)
  }
}

// A piece has all its leaves once the wood after it has passed them down.
pub proof fn all_have_reached(wood: Tree, cuts: [Size], lower: Int) {
  require 0 <= lower < wood.pieces.size

  claim reaching(wood, cuts, lower, lower + 1) == left_on_limb(wood, lower, cuts)

  prove every piece in 0..wood.pieces.size {
    has_reached(wood, piece, lower, lower + 1) == wood.is_beyond(piece, lower)
  }
}

pub proof fn nothing_is_left_on_fallen_wood(wood: Tree, cuts: [Size], lower: Int) {
  claim if wood.falls(lower, cuts) { left_on_limb(wood, lower, cuts) == 0 }

  prove every piece in 0..wood.pieces.size {
    if wood.falls(lower, cuts) and wood.is_beyond(piece, lower) { wood.falls(piece, cuts) }
  } by {
    tree.falls_with(wood, piece, lower, cuts)
  }
}
