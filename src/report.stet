// Puts the result of a sketch's cuts into words.
part theorems/report

import ./regrowth { Visit }
import ./sketch { Sketch }

pub fn figures(job: Sketch) -> List<Text> {
  [
    cut_count(job),
    "Leaves lost: {job.leaf_loss().percent()}%",
    "Next visit: {visit_text(job.next_visit())}",
  ]
}

pub type Warning = too_many_leaves | inside_clearance

pub fn warnings(job: Sketch) -> List<Warning> {
  // The foreman is told just when the cuts take more than the allowed share of the leaves.
  claim result.has(:too_many_leaves)
    == (job.leaf_loss().lost * 100 > job.settings.allowed_percent * job.leaf_loss().total)

  claim result.has(:inside_clearance) == job.stands_within(0)

  var found = List<Warning>()
  if job.leaf_loss().exceeds(job.settings.allowed_percent) { found.push(:too_many_leaves) }
  if job.next_visit() is :overdue { found.push(:inside_clearance) }
  found
}

pub fn Warning.sentence(self, job: Sketch) -> Text {
  match self {
    :too_many_leaves =>
      "These cuts take more than the allowed {job.settings.allowed_percent}% of the leaves."
    :inside_clearance => "Wood is inside the clearance."
  }
}

pub fn visit_text(visit: Visit) -> Text {
  match visit {
    :not_needed => "not needed"
    :overdue | :after(0) => "now"
    :after(tenths) => "{tenths / 10}.{tenths % 10} years"
  }
}

test visit_text {
  :overdue     => "now"
  :after(0)    => "now"
  :after(1)    => "0.1 years"
  :after(19)   => "1.9 years"
  :after(1205) => "120.5 years"
}

fn cut_count(job: Sketch) -> Text {
  (cuts, at_forks) = (job.needed_cuts(), job.wood.limbs())
  off_fork = cuts.count(cut => not at_forks.has(cut))
  if off_fork == 0 { "Cuts: {cuts.size}" } else { "Cuts: {cuts.size} ({off_fork} not at a fork)" }
}
