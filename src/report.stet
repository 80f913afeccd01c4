// Puts the result of a sketch's cuts into words.
import ./sketch { Sketch }

pub data Line { text: Text, is_warning: Bool = false }

pub fn lines(job: Sketch) -> List<Line> {
  [Line { text: cut_count(job) }, Line { text: "Leaves lost: {job.leaf_loss().percent()}%" }]
}

fn cut_count(job: Sketch) -> Text {
  (cuts, at_forks) = (job.needed_cuts(), job.wood.limbs())
  stubs = cuts.count(cut => not at_forks.has(cut))
  if stubs == 0 { "Cuts: {cuts.size}" } else { "Cuts: {cuts.size} ({stubs} not at a fork)" }
}
