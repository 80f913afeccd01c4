// The inductions behind the claims about what falls, the crown and the outer twigs.
part of tree

// What's beyond a falling piece falls too.
pub proof fn falls_with(wood: Tree, piece: Int, lower: Int, cuts: [Size]) {
  decreases max(piece, 0)

  claim if wood.is_beyond(piece, lower) and wood.falls(lower, cuts) { wood.falls(piece, cuts) }

  if 0 <= piece < wood.pieces.size and wood.pieces[piece].parent is some(parent) {
    falls_with(wood, parent, lower, cuts)
  }
}

proof fn gone_wood_falls(wood: Tree, is_gone: [Bool], cuts: [Size], count: Size) {
  require count <= is_gone.size and is_gone.size == wood.pieces.size
  require every piece in 0..is_gone.size {
    is_gone[piece]
      == (cuts.has(piece) or (wood.pieces[piece].parent is some(below) and is_gone[below]))
  }

  claim every piece in 0..count { is_gone[piece] == wood.falls(piece, cuts) }

  if count > 0 { gone_wood_falls(wood, is_gone, cuts, count - 1) }
}

// Leaving out the cuts on wood that falls anyway changes nothing that falls.
pub proof fn lowest_cuts_suffice(wood: Tree, piece: Int, cuts: [Size], lowest: [Size]) {
  require every cut in lowest { wood.falls(cut, cuts) }
  require every cut in cuts { not cut < wood.pieces.size or wood.falls(cut, lowest) }
  decreases max(piece, 0)

  claim wood.falls(piece, lowest) == wood.falls(piece, cuts)

  if wood.parent_of(piece) >= 0 {
    lowest_cuts_suffice(wood, wood.parent_of(piece), cuts, lowest)
  }
}

proof fn fork_beyond_parent(wood: Tree, piece: Int) {
  claim if wood.has_fork_beyond(piece) and wood.parent_of(piece) >= 0 {
    wood.has_fork_beyond(wood.parent_of(piece))
  }

  prove every fork in 0..wood.pieces.size {
    if wood.is_beyond(fork, piece) and wood.parent_of(piece) >= 0 {
      wood.is_beyond(fork, wood.parent_of(piece))
    }
  }
}

proof fn bare_to_the_ground(wood: Tree, is_bare: [Bool], piece: Int, lower: Int) {
  require is_bare.size == wood.pieces.size, 0 <= piece < is_bare.size, 0 <= lower < is_bare.size
  require every upper in 0..is_bare.size {
    if is_bare[upper] and wood.pieces[upper].parent is some(below) { is_bare[below] }
  }

  decreases piece

  claim if is_bare[piece] and wood.is_beyond(piece, lower) { is_bare[lower] }

  if wood.pieces[piece].parent is some(parent) { bare_to_the_ground(wood, is_bare, parent, lower) }
}

// If there's no fork before `top`, nothing after it grows from the wood before it.
proof fn trunk_is_a_chain(wood: Tree, top: Int) {
  require 0 <= top < wood.pieces.size
  require every lower in 0..top { not wood.forks_at(lower) }
  decreases top

  claim every piece in top + 1..wood.pieces.size { wood.parent_of(piece) >= top }

  if top > 0 { trunk_is_a_chain(wood, top - 1) }
}

pub proof fn beyond_the_trunk(wood: Tree, top: Int, piece: Int) {
  require 0 <= top < wood.pieces.size
  require every lower in 0..top { not wood.forks_at(lower) }
  decreases max(piece, 0)

  claim wood.is_beyond(piece, top) == (top <= piece < wood.pieces.size)

  trunk_is_a_chain(wood, top)
  if wood.parent_of(piece) >= 0 { beyond_the_trunk(wood, top, wood.parent_of(piece)) }
}

proof fn beyond_is_later(wood: Tree, piece: Int, lower: Int) {
  decreases max(piece, 0)

  claim if wood.is_beyond(piece, lower) { 0 <= lower <= piece }

  if wood.parent_of(piece) >= 0 { beyond_is_later(wood, wood.parent_of(piece), lower) }
}

pub proof fn crown_follows_first_fork(wood: Tree, top: Int, piece: Int) {
  require 0 <= top < wood.pieces.size and wood.forks_at(top)
  require every lower in 0..top { not wood.forks_at(lower) }
  require 0 <= piece < wood.pieces.size

  claim wood.is_in_crown(piece) == (piece > top)

  trunk_is_a_chain(wood, top)
  beyond_the_trunk(wood, top, wood.parent_of(piece))
  prove every fork in 0..wood.pieces.size {
    if wood.is_beyond(wood.parent_of(piece), fork) { fork < piece }
  } by {
    beyond_is_later(wood, wood.parent_of(piece), fork)
  }
}
