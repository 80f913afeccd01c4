// How the leaves that are lost change with another cut, or with more wood.
part of leaf_loss

// A second cut on wood that's already falling takes no more leaves.
pub proof fn nested_cut_adds_nothing(wood: Tree, cuts: [Size], nested: Size) {
  require wood.falls(nested, cuts)

  claim leaves.lost_from_tree(wood, cuts + [nested]) == leaves.lost_from_tree(wood, cuts)

  prove every piece in 0..wood.pieces.size {
    wood.falls(piece, cuts + [nested]) == wood.falls(piece, cuts)
  } by {
    tree.falls_with(wood, piece, nested, cuts)
  }
}

// Drawing a branch on wood that falls never lowers the share of leaves that the cuts take.
pub proof fn more_wood_never_lowers_the_share(
  earlier: Tree,
  later: Tree,
  parent: Size,
  to: Point,
  cuts: [Size],
) {
  require earlier.falls(parent, cuts) and later.has_grown_from(earlier, parent, to)
  require to != earlier.joint(parent)

  claim leaves.on_tree(later) > 0
  claim leaves.lost_from_tree(later, cuts) * leaves.on_tree(earlier)
    >= leaves.lost_from_tree(earlier, cuts) * leaves.on_tree(later)

  growth_and_the_leaves(earlier, later, parent, to, cuts)
}

// Rounding never turns a larger share into a smaller figure.
pub proof fn percent_keeps_the_order(less: LeafLoss, more: LeafLoss) {
  require more.total > 0 and more.lost * less.total >= less.lost * more.total

  claim more.percent() >= less.percent()
}
