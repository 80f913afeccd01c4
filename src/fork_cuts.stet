// Finds the cuts at forks that remove some unwanted wood, and as little else as they can.
// They're added to the `given` cuts, which may be at any joint.
import ./tree { Tree }

// Rule 3: the cut is where its limb leaves a fork, and another limb of that fork is left growing
// that, after all the cuts, carries at least a ninth of the leaves that the cut one was drawn with.
pub spec fn is_at_suitable_fork(wood: Tree, cut: Int, cuts: [Size]) -> Bool {
  0 <= cut < wood.pieces.size
    and wood.pieces[cut].parent is not none
    and any other in 0..wood.pieces.size {
      other != cut
        and wood.pieces[other].parent == wood.pieces[cut].parent
        and not wood.falls(other, cuts)
        and 9 * wood.leaves_left(other, cuts) >= wood.leaves_from(cut)
    }
}

// Each added cut ends up at a suitable fork, and so does each given one that began at one. A fork
// that an added cut brings down isn't judged.
pub spec fn leave_no_stub(wood: Tree, given: [Size], cuts: [Size]) -> Bool {
  (every cut in cuts { ends_well(wood, cut, given, cuts) }) and every cut in given {
    not is_at_suitable_fork(wood, cut, given) or ends_well(wood, cut, given, cuts)
  }
}

pub spec fn ends_well(wood: Tree, cut: Int, given: [Size], cuts: [Size]) -> Bool {
  is_at_suitable_fork(wood, cut, given + cuts) or wood.falls(wood.parent_of(cut), cuts)
}

pub spec fn does_the_job(wood: Tree, given: [Size], unwanted: [Bool], cuts: [Size]) -> Bool {
  unwanted.size == wood.pieces.size
    and leave_no_stub(wood, given, cuts)
    and every piece in 0..unwanted.size { not unwanted[piece] or wood.falls(piece, given + cuts) }
}

// Returns the cuts to add, or none if no cuts at suitable forks can remove all of the unwanted
// pieces that still stand.
pub fn find(wood: Tree, given: [Size], unwanted: [Bool]) -> List<Size>? {
  require unwanted.size == wood.pieces.size

  claim if result is some(cuts) { does_the_job(wood, given, unwanted, cuts) }
  claim if result is some(cuts) {
    every cut in cuts { is_at_suitable_fork(wood, cut, given + cuts) }
  }

  claim if result is some(cuts) {
    every at in 1..cuts.size { cuts[at - 1] < cuts[at] }
  }

  // If any other cuts do the job, these are found, and they take no wood that those would spare.
  claim every other: [Size] {
    if does_the_job(wood, given, unwanted, other) {
      result is some(cuts) and every piece in 0..wood.pieces.size {
        not wood.falls(piece, cuts) or wood.falls(piece, other)
      }
    }
  }

  doomed = doomed_pieces(wood, given, unwanted)
  prove every other: [Size] {
    if does_the_job(wood, given, unwanted, other) {
      every piece in 0..doomed.size { not doomed[piece] or wood.falls(piece, other) }
    }
  } by {
    doomed_wood_falls(wood, given, unwanted, doomed, other, 0)
  }

  if doomed.first() == true { return none }

  cuts = lowest_cuts(wood, doomed)

  // The piece below a lowest cut isn't doomed, so it keeps a limb that's big enough.
  prove every cut in cuts { is_at_suitable_fork(wood, cut, given + cuts) }

  prove every other: [Size] {
    every piece in 0..doomed.size {
      if does_the_job(wood, given, unwanted, other) and wood.falls(piece, cuts) {
        wood.falls(piece, other)
      }
    }
  } by {
    tree.falls_with_all(wood, piece, cuts, other)
  }

  cuts
}

spec fn has_fallen_parent(wood: Tree, piece: Int, cuts: [Size]) -> Bool {
  0 <= piece < wood.pieces.size
    and wood.pieces[piece].parent is some(parent)
    and wood.falls(parent, cuts)
}

spec fn are_lowest_cuts(wood: Tree, doomed: [Bool], cuts: [Size]) -> Bool {
  (every cut in cuts {
    cut < doomed.size and doomed[cut] and not has_fallen_parent(wood, cut, cuts)
  }) and every piece in 0..doomed.size { not doomed[piece] or wood.falls(piece, cuts) }
}

// Cuts each doomed piece, unless it falls with one below it.
fn lowest_cuts(wood: Tree, doomed: [Bool]) -> List<Size> {
  require doomed.size == wood.pieces.size

  claim are_lowest_cuts(wood, doomed, result)
  claim every at in 1..result.size { result[at - 1] < result[at] }

  var cuts = List<Size>(), is_gone = List<Bool>()
  for at, piece in wood.pieces {
    invariant is_gone.size == at

    invariant every cut in cuts {
      cut < at and doomed[cut] and not (wood.pieces[cut].parent is some(below) and is_gone[below])
    }

    is_parent_gone = piece.parent is some(parent) and is_gone[parent]
    if doomed[at] and not is_parent_gone { cuts.push(at) }
    is_gone.push(doomed[at] or is_parent_gone)
  }

  proof gone_wood_falls(wood, is_gone, cuts, is_gone.size)
  cuts
}

// A piece has to go if it's unwanted, or if a limb of it goes and none that's big enough is left.
// Wood that the given cuts bring down is never doomed, and nor is it left.
spec fn is_doomed_list(
  wood: Tree,
  given: [Size],
  unwanted: [Bool],
  doomed: [Bool],
  from: Int,
) -> Bool {
  unwanted.size == wood.pieces.size
    and doomed.size == wood.pieces.size
    and 0 <= from
    and every piece in from..doomed.size {
      doomed[piece]
        == (not wood.falls(piece, given)
          and (unwanted[piece] or loses_too_much(wood, given, doomed, piece)))
    }
}

spec fn loses_too_much(wood: Tree, given: [Size], doomed: [Bool], piece: Int) -> Bool {
  any lost in 0..doomed.size {
    wood.parent_of(lost) == piece and doomed[lost] and every kept in 0..doomed.size {
      wood.parent_of(kept) != piece
        or doomed[kept]
        or wood.falls(kept, given)
        or 9 * wood.leaves_from(kept) < wood.leaves_from(lost)
    }
  }
}

// Of a piece's standing limbs from `from` on that are doomed, or that aren't, `largest` is the most
// leaves.
spec fn is_largest(
  wood: Tree,
  given: [Size],
  doomed: [Bool],
  piece: Int,
  from: Int,
  is_doomed: Bool,
  largest: Size?,
) -> Bool {
  (every limb in max(from, 0)..doomed.size {
    if wood.parent_of(limb) == piece and not wood.falls(limb, given) and doomed[limb] == is_doomed {
      largest is some(leaves) and wood.leaves_from(limb) <= leaves
    }
  })
    and if largest is some(leaves) {
      any limb in max(from, 0)..doomed.size {
        wood.parent_of(limb) == piece
          and not wood.falls(limb, given)
          and doomed[limb] == is_doomed
          and wood.leaves_from(limb) == leaves
      }
    }
}

// A limb that's a third as thick as another carries a ninth of the leaves.
fn is_big_enough(kept: Size?, lost: Size) -> Bool { kept is some(leaves) and 9 * leaves >= lost }

fn doomed_pieces(wood: Tree, given: [Size], unwanted: [Bool]) -> List<Bool> {
  require unwanted.size == wood.pieces.size

  claim is_doomed_list(wood, given, unwanted, result, 0)

  (carried, has_fallen) = (wood.leaves_carried(), wood.fallen(given))
  var doomed = List.filled(wood.size(), false)

  // For each piece, the leaves on the largest of its limbs that go, and of those that stay.
  var largest_lost = List<Size?>.filled(wood.size(), none)
  var largest_kept = List<Size?>.filled(wood.size(), none)
  for at, piece in reverse wood.pieces {
    invariant every lower in 0..doomed.size {
      is_largest(wood, given, doomed, lower, at, true, largest_lost[lower])
    }

    invariant every lower in 0..doomed.size {
      is_largest(wood, given, doomed, lower, at, false, largest_kept[lower])
    }

    invariant is_doomed_list(wood, given, unwanted, doomed, at)

    if has_fallen[at] { continue }
    doomed[at] =
      unwanted[at] or (largest_lost[at] is some(lost) and not is_big_enough(largest_kept[at], lost))
    parent = piece.parent else continue
    edit largest = if doomed[at] { largest_lost[parent] } else { largest_kept[parent] }
    largest = max(largest else 0, carried[at])
  }

  doomed
}

proof fn gone_wood_falls(wood: Tree, is_gone: [Bool], cuts: [Size], count: Size) {
  require count <= is_gone.size and is_gone.size == wood.pieces.size
  require every piece in 0..is_gone.size {
    is_gone[piece]
      == (cuts.has(piece) or (wood.pieces[piece].parent is some(below) and is_gone[below]))
  }

  claim every piece in 0..count { is_gone[piece] == wood.falls(piece, cuts) }

  if count > 0 { gone_wood_falls(wood, is_gone, cuts, count - 1) }
}

// Any cuts that do the job bring down every doomed piece. This goes from the tips to the trunk.
proof fn doomed_wood_falls(
  wood: Tree,
  given: [Size],
  unwanted: [Bool],
  doomed: [Bool],
  cuts: [Size],
  from: Size,
) {
  require is_doomed_list(wood, given, unwanted, doomed, 0)
    and does_the_job(wood, given, unwanted, cuts)
  decreases max(doomed.size - from, 0)

  claim every piece in from..doomed.size { not doomed[piece] or wood.falls(piece, cuts) }

  if from < doomed.size {
    doomed_wood_falls(wood, given, unwanted, doomed, cuts, from + 1)
  }
}
