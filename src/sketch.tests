import ./samples { forked_tree }

test "a nested cut isn't needed until the cut below it is taken back" {
  var job = Sketch { wood: forked_tree() }
  job.toggle_cut(33)
  job.toggle_cut(20)
  expect job.needed_cuts() == [20] and job.leaf_loss().percent() == 50
  job.toggle_cut(20)
  expect job.needed_cuts() == [33] and job.leaf_loss().percent() == 10
}
