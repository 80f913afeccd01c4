import ./plain_model { crosses_a_cut, falling_pieces, plain_leaves }
import ./samples { Branch, Branches, forked_tree, grown_tree }

test "nested and repeated cuts count their leaves once" {
  expect LeafLoss.of(forked_tree(), [30]).percent() == 17
  expect LeafLoss.of(forked_tree(), [30, 30, 33]).percent() == 17
  expect LeafLoss.of(forked_tree(), [30, 20, 37]).percent() == 67
  expect LeafLoss.of(forked_tree(), [0, 10, 20]).percent() == 100
}

test "a loss at the limit is allowed, and a leaf more isn't" {
  expect not LeafLoss { lost: 250, total: 1000 }.exceeds(25)
  expect LeafLoss { lost: 251, total: 1000 }.exceeds(25)
  expect LeafLoss { lost: 251, total: 1000 }.percent() == 26
}

test "with no tree, nothing is lost" { expect LeafLoss.of(Tree.new(), []).percent() == 0 }

test "the loss agrees with a walk down from each leaf" (branches: Branches, picks: List<u8>) {
  wood = grown_tree(branches)
  cuts = picks.map(pick => Size(pick % wood.size()))
  var lost = 0
  for piece, count in plain_leaves(wood) {
    if crosses_a_cut(wood, piece, cuts) { lost += count }
  }

  expect LeafLoss.of(wood, cuts) == LeafLoss { lost, total: plain_leaves(wood).sum() }
}

test "drawing more wood beyond a cut never lowers the share that it takes" (
  branches: Branches,
  picks: (u8, List<u8>),
  added: Branch,
) {
  var wood = grown_tree(branches)
  cuts = ([picks.0] + picks.1.first_items(2)).map(pick => Size(pick % wood.size()))
  before = LeafLoss.of(wood, cuts)

  falling = falling_pieces(wood, cuts)
  parent = falling[added.from % falling.size]
  start = wood.pieces[parent].tip
  end = start.stepped(added.right, added.up)
  if end == start { return }  // The editor refuses a branch with no length.

  wood.grow(parent, end)
  after = LeafLoss.of(wood, cuts)
  expect after.lost * before.total >= before.lost * after.total
  expect after.percent() >= before.percent()
}

// The tolerance is what an error of a thousandth in each piece's leaves could add up to.
test "the share lost is that of the leafy wood's true length, at any slant" (
  branches: Branches,
  pick: u8,
) {
  wood = grown_tree(branches)
  cut = pick % wood.size()
  var lost = 0.0, total = 0.0
  for piece, count in plain_leaves(wood) {
    if count == 0 { continue }
    line = wood.segment(piece)
    inches = F64((line.to.x - line.from.x).pow(2) + (line.to.y - line.from.y).pow(2)).sqrt()
    total += inches
    if crosses_a_cut(wood, piece, [cut]) { lost += inches }
  }

  loss = LeafLoss.of(wood, [cut])
  expect (F64(loss.lost) * total - lost * F64(loss.total)).abs()
    <= 0.00025 * total * F64(loss.total)
}
