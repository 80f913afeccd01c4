import ./samples { Branches, crosses_a_cut, forked_tree, grown_tree }

test "nested and repeated cuts count their leaves once" {
  expect LeafLoss.of(forked_tree(), [30]).percent() == 25
  expect LeafLoss.of(forked_tree(), [30, 30, 33]).percent() == 25
  expect LeafLoss.of(forked_tree(), [30, 20, 37]).percent() == 50
  expect LeafLoss.of(forked_tree(), [0, 10, 20]).percent() == 100
}

test "a loss at the limit is allowed, and a leaf more isn't" {
  expect not LeafLoss { lost: 250, total: 1000 }.exceeds(25)
  expect LeafLoss { lost: 251, total: 1000 }.exceeds(25)
  expect LeafLoss { lost: 251, total: 1000 }.percent() == 26
}

test "with no tree, nothing is lost" { expect LeafLoss.of(Tree.new(), []).percent() == 0 }

test "the loss agrees with a walk down from each leaf" (branches: Branches, picks: List<u8>) {
  wood = grown_tree(branches)
  cuts = picks.map(pick => Size(pick % wood.size()))
  var lost = 0
  for piece, count in wood.leaves() {
    if crosses_a_cut(wood, piece, cuts) { lost += count }
  }

  expect LeafLoss.of(wood, cuts).lost == lost
}
