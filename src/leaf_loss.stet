// How many of a tree's leaves a set of cuts takes.
part theorems/leaf_loss, proofs/leaf_loss

import ./geometry { Point }
import ./tree { Tree }

pub type Percent = Int where 0 <= it <= 100

pub data LeafLoss { lost: Size, total: Size } where lost <= total

// Each piece's leaves are counted once if it falls, however many cuts it's beyond.
pub spec fn leaves_beyond(wood: Tree, cuts: [Size]) -> Int {
  range_list(0, wood.pieces.size)
    .sum(piece => if wood.falls(piece, cuts) { wood.leaves_on(piece) } else { 0 })
}

pub spec fn all_leaves(wood: Tree) -> Int {
  range_list(0, wood.pieces.size).sum(piece => wood.leaves_on(piece))
}

pub fn LeafLoss.of(wood: Tree, cuts: [Size]) -> LeafLoss {
  // No leaf is counted twice.
  claim result.lost == leaves_beyond(wood, cuts)
  claim result.total == all_leaves(wood)

  (leaves, has_fallen) = (wood.leaves(), wood.fallen(cuts))
  var lost: Size = 0
  for piece, count in leaves {
    if has_fallen[piece] { lost += count }
  }

  LeafLoss { lost, total: leaves.sum() }
}

// This rounds up, so a loss that's over a limit never reads as if it were at the limit.
pub fn LeafLoss.percent(self) -> Percent {
  claim result * @total >= @lost * 100
  claim result == 0 or (result - 1) * @total < @lost * 100

  if @total == 0 { 0 } else { (@lost * 100).ceil_div(@total) }
}

pub fn LeafLoss.exceeds(self, allowed: Percent) -> Bool {
  // The limit is judged on the exact count, though the figure is rounded.
  claim result == (@lost * 100 > allowed * @total)

  @percent() > allowed
}
