import json
import ./example
import ./geometry { at_feet }
import ./job_settings { Overhang }
import ./samples { cut_twice }

// Returns the before drawing, and the rest of the page from the after drawing on.
fn halves(job: Sketch) -> (Text, Text) {
  page = svg(job, "oak")
  (before, after) = page.cut_text(">After<")
  (before, after else panic("a sheet has an after drawing"))
}

fn pruned_example() -> Sketch {
  var job = example.street_tree()
  _ = job.propose_cuts()
  job
}

test "before has the wood that's too close and the cuts, and after has neither" {
  (before, after) = halves(pruned_example())
  (red_wood, cut_bar) = ("stroke='{warning_color}'", "stroke='#000000'")
  expect before.contains(red_wood) and before.count(cut_bar) == 3
  expect not after.contains(red_wood) and not after.contains(cut_bar)
}

test "a cut that a file lists twice is drawn and counted once" {
  (before, after) = halves(json.decode_saved<Sketch>(cut_twice))
  expect before.count("stroke='#000000'") == 1 and after.contains(">Cuts: 1<")
}

test "after leaves out just the wood that falls" {
  var job = Sketch.new()
  job.grow(none, at_feet(0, 10))
  job.toggle_cut(7)

  // Each piece is a line for its wood and one for its leaf.
  (before, after) = halves(job)
  expect (before.count(color_of(:leaf)), after.count(color_of(:leaf))) == (20, 14)
}

test "the sheet has the years until the next visit, and any warning" {
  var job = pruned_example()
  expect svg(job, "oak").contains("Next visit: 1.2 years")
    and not svg(job, "oak").contains("allowed")
  job.settings.allowed_percent = 12
  expect svg(job, "oak").contains("more than the allowed 12% of the leaves")
  job.clear_cuts()
  expect svg(job, "oak").contains("Wood is inside the clearance.")
}

test "a job's name can't add markup" {
  expect svg(Sketch.new(), "<Lee & Sons>").contains("&lt;Lee &amp; Sons&gt;")
}

// The wire is at (288, 286) on a drawing whose top is 29.8 ft above it. A foot is 9.6 long.
fn zone_with(overhang: Overhang) -> Text {
  var job = Sketch.new()
  job.toggle_wire(at_feet(10, 15))
  job.settings.overhang = overhang
  (before, after) = halves(job)
  path = each(before, after).cut_text("<path d='").1 else panic("the zone is drawn")
  path.cut('\'').0.replace("A 96.0 96.0 0 0 0", "arc")
}

test "a zone is a circle that's slid up by the overhang, and is cut off at the drawing's top" {
  bottom = "L 192.0 286.0 arc 288.0 382.0 arc 384.0 286.0"
  (overhang, start, end) = each(
    (Overhang.ft_0, "288.0 190.0 arc 192.0 286.0", "384.0 286.0 arc 288.0 190.0"),
    (Overhang.ft_10, "288.0 94.0 arc 192.0 190.0", "384.0 190.0 arc 288.0 94.0"),
    (Overhang.ft_25, "203.7 0.0 arc 192.0 46.0", "384.0 46.0 arc 372.3 0.0"),
    (Overhang.ft_30, "192.0 0.0 arc 192.0 0.0", "384.0 0.0 arc 384.0 0.0"),
    (Overhang.sky, "192.0 0.0 arc 192.0 0.0", "384.0 0.0 arc 384.0 0.0"),
  )
  expect zone_with(overhang) == "M {start} {bottom} L {end}"
}
