// How many of a tree's leaves a set of cuts takes.
import ./tree { Tree }

pub type Percent = Int where 0 <= it <= 100

pub data LeafLoss { lost: Size, total: Size } where lost <= total

// Each piece's leaves are counted once if it falls, however many cuts it's beyond.
pub spec fn leaves_beyond(wood: Tree, leaves: [Size], cuts: [Size]) -> Int {
  range_list(0, leaves.size).sum(piece => if wood.falls(piece, cuts) { leaves[piece] } else { 0 })
}

pub fn LeafLoss.of(wood: Tree, cuts: [Size]) -> LeafLoss {
  // Rule 2: no leaf is counted twice.
  claim result.lost == leaves_beyond(wood, wood.leaves(), cuts)
  claim result.total == wood.leaves().sum()

  (leaves, has_fallen) = (wood.leaves(), wood.fallen(cuts))
  var lost: Size = 0
  for piece, count in leaves {
    if has_fallen[piece] { lost += count }
  }

  LeafLoss { lost, total: leaves.sum() }
}

// A second cut on wood that's already falling takes no more leaves.
pub proof fn nested_cut_adds_nothing(wood: Tree, leaves: [Size], cuts: [Size], nested: Size) {
  require wood.falls(nested, cuts)

  claim leaves_beyond(wood, leaves, cuts + [nested]) == leaves_beyond(wood, leaves, cuts)

  prove every piece in 0..leaves.size {
    wood.falls(piece, cuts + [nested]) == wood.falls(piece, cuts)
  } by {
    tree.falls_with(wood, piece, nested, cuts)
  }
}

// This rounds up, so a loss that's over a limit never reads as if it were at the limit.
pub fn LeafLoss.percent(self) -> Percent {
  claim result * @total >= @lost * 100
  claim result == 0 or (result - 1) * @total < @lost * 100

  if @total == 0 { 0 } else { (@lost * 100).ceil_div(@total) }
}

pub fn LeafLoss.exceeds(self, allowed: Percent) -> Bool {
  // Rule 5, on the exact count.
  claim result == (@lost * 100 > allowed * @total)

  @percent() > allowed
}
