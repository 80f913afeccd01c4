import ./geometry { at_feet }
import ./plain_model { standing_pieces }
import ./samples { Branches, forked_tree, grown_tree }

test "a nested cut isn't needed until the cut below it is taken back" {
  var job = Sketch { wood: forked_tree() }
  job.toggle_cut(33)
  job.toggle_cut(20)
  expect job.needed_cuts() == [20] and job.leaf_loss().percent() == 67
  job.toggle_cut(20)
  expect job.needed_cuts() == [33] and job.leaf_loss().percent() == 7
}

test "a proposal replaces the cuts, or keeps them as they're listed and adds its own" {
  var job = Sketch { wood: forked_tree(), cuts: [39, 15, 39] }
  job.toggle_wire(at_feet(25, 10))
  (keeps_cuts, expected) = each((false, [35][..]), (true, [39, 15, 39, 35][..]))
  expect job.propose_cuts(keeps_cuts) == 1 and job.cuts == expected
}

test "erasing leaves the other wood and its cuts where they were" (
  branches: Branches,
  picks: List<u8>,
  pick: u8,
) {
  wood = grown_tree(branches)
  cuts = picks.map(each_pick => Size(each_pick % wood.size()))
  first = pick % wood.size()
  var job = Sketch { wood, cuts }
  _ = job.erase(first)

  left = standing_pieces(wood, [first])
  expect List.filled_by(job.wood.size(), piece => job.wood.segment(piece))
    == left.map(piece => wood.segment(piece))
  expect job.cuts.map(cut => left[cut]) == cuts.filter(cut => left.has(cut))
}
