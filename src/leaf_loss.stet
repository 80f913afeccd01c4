// The share of a tree's leaves that a set of cuts takes, and whether that's allowed.
part theorems/leaf_loss, proofs/leaf_loss

import ./geometry { Point }
import ./leaves
import ./tree { Tree }

pub type Percent = Int where 0 <= it <= 100

pub data LeafLoss { lost: Size, total: Size } where lost <= total

pub fn LeafLoss.of(wood: Tree, cuts: [Size]) -> LeafLoss {
  // No leaf is counted twice.
  claim result.lost == leaves.lost_from_tree(wood, cuts)
  claim result.total == leaves.on_tree(wood)

  (counts, has_fallen) = (leaves.on_each_piece(wood), wood.fallen(cuts))
  var lost: Size = 0
  for piece, count in counts {
    if has_fallen[piece] { lost += count }
  }

  LeafLoss { lost, total: counts.sum() }
}

// This rounds up, so a loss that's over a limit never reads as if it were at the limit.
pub fn LeafLoss.percent(self) -> Percent {
  claim result * @total >= @lost * 100
  claim result == 0 or (result - 1) * @total < @lost * 100

  if @total == 0 { 0 } else { (@lost * 100).ceil_div(@total) }
}

pub fn LeafLoss.exceeds(self, allowed: Percent) -> Bool {
  // The limit is judged on the exact count, though the figure is rounded.
  claim result == (@lost * 100 > allowed * @total)

  @percent() > allowed
}
