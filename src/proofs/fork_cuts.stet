// Why the doomed wood is just what has to go.
part of fork_cuts

// A piece has to go if it's unwanted, or if a limb of it goes and none that's big enough is left.
// Wood that the given cuts bring down is never doomed, and nor is it left.
spec fn is_doomed_list(
  wood: Tree,
  given: [Size],
  unwanted: [Bool],
  doomed: [Bool],
  from: Int,
) -> Bool {
  unwanted.size == wood.pieces.size
    and doomed.size == wood.pieces.size
    and 0 <= from
    and every piece in from..doomed.size {
      doomed[piece]
        == (not wood.falls(piece, given)
          and (unwanted[piece] or loses_too_much(wood, given, doomed, piece)))
    }
}

spec fn loses_too_much(wood: Tree, given: [Size], doomed: [Bool], piece: Int) -> Bool {
  any going in 0..doomed.size {
    wood.parent_of(going) == piece
      and goes(wood, given, doomed, going)
      and every staying in 0..doomed.size {
        wood.parent_of(staying) != piece
          or not stays(wood, given, doomed, staying)
          or 9 * spared(wood, given, doomed, staying, staying + 1) < leaves.on_limb(wood, going)
      }
  }
}

// A limb that goes, and needs another to be left at its fork.
spec fn goes(wood: Tree, given: [Size], doomed: [Bool], limb: Int) -> Bool {
  0 <= limb < doomed.size
    and (doomed[limb] or (wood.falls(limb, given) and is_at_suitable_fork(wood, limb, given)))
}

spec fn stays(wood: Tree, given: [Size], doomed: [Bool], limb: Int) -> Bool {
  0 <= limb < doomed.size and not doomed[limb] and not wood.falls(limb, given)
}

// The leaves on a piece, and those that are spared on its limbs from `from` on that stay.
spec fn spared(wood: Tree, given: [Size], doomed: [Bool], piece: Int, from: Int) -> Int {
  decreases max(doomed.size - from, 0)

  if from >= doomed.size { return leaves.on_piece(wood, piece) }
  spared(wood, given, doomed, piece, from + 1)
    + if wood.parent_of(from) == piece and stays(wood, given, doomed, from) {
      spared(wood, given, doomed, from, from + 1)
    } else {
      0
    }
}

// Of a piece's limbs from `from` on that `counts`, `largest` is the greatest `amount`.
spec fn is_largest(
  wood: Tree,
  piece: Int,
  from: Int,
  counts: fn(Int) -> Bool,
  amount: fn(Int) -> Int,
  largest: Size?,
) -> Bool {
  (every limb in max(from, 0)..wood.pieces.size {
    if wood.parent_of(limb) == piece and counts(limb) {
      largest is some(most) and amount(limb) <= most
    }
  })
    and if largest is some(most) {
      any limb in max(from, 0)..wood.pieces.size {
        wood.parent_of(limb) == piece and counts(limb) and amount(limb) == most
      }
    }
}

// For each piece, `largest` has the most leaves that the cuts leave on a limb that stands.
spec fn are_largest_standing(wood: Tree, cuts: [Size], from: Int, largest: [Size?]) -> Bool {
  every piece in 0..largest.size {
    is_largest(
      wood,
      piece,
      from,
      limb => not wood.falls(limb, cuts),
      limb => leaves.left_on_limb(wood, limb, cuts),
      largest[piece],
    )
  }
}

// It has the most leaves that a limb which goes was drawn with.
spec fn are_largest_going(
  wood: Tree,
  given: [Size],
  doomed: [Bool],
  from: Int,
  largest: [Size?],
) -> Bool {
  every piece in 0..largest.size {
    is_largest(
      wood,
      piece,
      from,
      limb => goes(wood, given, doomed, limb),
      limb => leaves.on_limb(wood, limb),
      largest[piece],
    )
  }
}

// It has the most leaves that are spared on a limb which stays.
spec fn are_largest_staying(
  wood: Tree,
  given: [Size],
  doomed: [Bool],
  from: Int,
  largest: [Size?],
) -> Bool {
  every piece in 0..largest.size {
    is_largest(
      wood,
      piece,
      from,
      limb => stays(wood, given, doomed, limb),
      limb => spared(wood, given, doomed, limb, limb + 1),
      largest[piece],
    )
  }
}

// Dooming a piece changes nothing that was spared further out.
proof fn spared_looks_outward(wood: Tree, given: [Size], before: [Bool], after: [Bool], from: Int) {
  require before.size == after.size and 0 <= from
  require every piece in from..before.size { before[piece] == after[piece] }
  decreases max(before.size - from, 0)

  claim every piece: Int {
    every later: Int {
      later < from
        or spared(wood, given, before, piece, later) == spared(wood, given, after, piece, later)
    }
  }

  if from < before.size { spared_looks_outward(wood, given, before, after, from + 1) }
}

// Cuts that bring down every limb that doesn't stay leave no more than what's spared.
proof fn at_most_spared(
  wood: Tree,
  given: [Size],
  doomed: [Bool],
  cuts: [Size],
  piece: Int,
  from: Int,
) {
  require doomed.size == wood.pieces.size and 0 <= piece < from <= doomed.size
  require every limb in from..doomed.size {
    stays(wood, given, doomed, limb) or wood.falls(limb, cuts)
  }

  decreases doomed.size - from

  claim leaves.reaching(wood, cuts, piece, from) <= spared(wood, given, doomed, piece, from)

  if from < doomed.size {
    leaves.passing_down(wood, cuts, piece, from)
    leaves.all_have_reached(wood, cuts, from)
    leaves.nothing_is_left_on_fallen_wood(wood, cuts, from)
    at_most_spared(wood, given, doomed, cuts, piece, from + 1)
    at_most_spared(wood, given, doomed, cuts, from, from + 1)
  }
}

// Cuts that sever no limb that stays leave all that's spared on a piece that stands.
proof fn at_least_spared(
  wood: Tree,
  given: [Size],
  doomed: [Bool],
  cuts: [Size],
  piece: Int,
  from: Int,
) {
  require doomed.size == wood.pieces.size and 0 <= piece < from <= doomed.size
  require every cut in cuts { not stays(wood, given, doomed, cut) }
  require not wood.falls(piece, cuts)
  decreases doomed.size - from

  claim leaves.reaching(wood, cuts, piece, from) >= spared(wood, given, doomed, piece, from)

  if from == doomed.size {
    leaves.first_and_last_reach(wood, cuts, piece)
  } else {
    leaves.passing_down(wood, cuts, piece, from)
    prove leaves.reaching(wood, cuts, from, from + 1) >= 0
    at_least_spared(wood, given, doomed, cuts, piece, from + 1)
    if wood.parent_of(from) == piece and stays(wood, given, doomed, from) {
      at_least_spared(wood, given, doomed, cuts, from, from + 1)
    }
  }
}

// If the lowest cuts leave a limb's fork standing when the limb goes, that's a suitable fork.
proof fn a_limb_is_left(
  wood: Tree,
  given: [Size],
  unwanted: [Bool],
  doomed: [Bool],
  cuts: [Size],
  going: Int,
) {
  require is_doomed_list(wood, given, unwanted, doomed, 0) and wood.are_lowest_cuts(doomed, cuts)

  spec fork = wood.parent_of(going)
  claim if goes(wood, given, doomed, going) and fork >= 0 and not wood.falls(fork, cuts) {
    is_at_suitable_fork(wood, going, given + cuts)
  }

  if goes(wood, given, doomed, going) and fork >= 0 and not wood.falls(fork, cuts) {
    prove not wood.falls(fork, given)
    prove every staying in 0..doomed.size {
      if wood.parent_of(staying) == fork and stays(wood, given, doomed, staying) {
        not wood.falls(staying, given + cuts)
          and leaves.left_on_limb(wood, staying, given + cuts)
            >= spared(wood, given, doomed, staying, staying + 1)
      }
    } by {
      if wood.parent_of(staying) == fork and stays(wood, given, doomed, staying) {
        at_least_spared(wood, given, doomed, given + cuts, staying, staying + 1)
        leaves.all_have_reached(wood, given + cuts, staying)
      }
    }
  }
}

// Any cuts that do the job bring down every doomed piece. This goes from the tips to the trunk.
proof fn doomed_wood_falls(
  wood: Tree,
  given: [Size],
  unwanted: [Bool],
  doomed: [Bool],
  cuts: [Size],
  from: Size,
) {
  require is_doomed_list(wood, given, unwanted, doomed, 0)
    and does_the_job(wood, given, unwanted, cuts)
  decreases max(doomed.size - from, 0)

  claim every piece in from..doomed.size { not doomed[piece] or wood.falls(piece, cuts) }

  if from < doomed.size {
    doomed_wood_falls(wood, given, unwanted, doomed, cuts, from + 1)
    prove every limb in from + 1..doomed.size {
      stays(wood, given, doomed, limb) or wood.falls(limb, given + cuts)
    }

    prove every limb in from + 1..doomed.size {
      leaves.left_on_limb(wood, limb, given + cuts) <= spared(wood, given, doomed, limb, limb + 1)
    } by {
      at_most_spared(wood, given, doomed, given + cuts, limb, limb + 1)
      leaves.all_have_reached(wood, given + cuts, limb)
    }

    if not wood.falls(from, given + cuts) {
      prove every going in 0..doomed.size {
        if wood.parent_of(going) == from and goes(wood, given, doomed, going) {
          is_at_suitable_fork(wood, going, given + cuts)
        }
      }
    }
  }
}
