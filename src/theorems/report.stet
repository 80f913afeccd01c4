// What the figures and the warnings don't depend on.
part of report

// Adding or removing a cable never changes a figure or a warning.
pub proof fn a_cable_changes_no_report(job: Sketch, plain: Sketch, at: Int) {
  require job.adds_a_cable_to(plain, at)

  claim figures(job) == figures(plain) and warnings(job) == warnings(plain)

  sketch.a_cable_changes_no_proposal(job, plain, at)
}
