import json
import ./example
import ./geometry { at_feet }
import ./job_settings { Overhang }
import ./plain_model { crosses_a_cut }
import ./samples { Branches, Step, cut_twice, grown_tree, piece_numbers, sketch_of }

// Returns the before drawing, and the rest of the page from the after drawing on.
fn halves(job: Sketch) -> (Text, Text) {
  page = svg(job, "oak")
  (before, after) = page.cut_text(">After<")
  (before, after else panic("a sheet has an after drawing"))
}

fn pruned_example() -> Sketch {
  var job = example.street_tree()
  _ = job.propose_cuts()
  job
}

test "before has the wood that's too close and the cuts, and after has neither" {
  (before, after) = halves(pruned_example())
  (red_wood, cut_bar) = ("stroke='{warning_color}'", "stroke='#000000'")
  expect before.contains(red_wood) and before.count(cut_bar) == 3
  expect not after.contains(red_wood) and not after.contains(cut_bar)
}

test "a cut that a file lists twice is drawn and counted once" {
  (before, after) = halves(json.decode_saved<Sketch>(cut_twice))
  expect before.count("stroke='#000000'") == 1 and after.contains(">Cuts: 1<")
}

test "after leaves out just the wood that falls" {
  var job = Sketch.new()
  job.grow(none, at_feet(0, 10))
  job.toggle_cut(7)

  // Each piece is a line for its wood and one for its leaf.
  (before, after) = halves(job)
  expect (before.count(color_of(:leaf)), after.count(color_of(:leaf))) == (20, 14)
}

// A 10 ft trunk, with a stem to (2, 30) from piece 10 and one to (-2, 30) from piece 30.
fn narrow_fork(cut: Size) -> Sketch {
  var job = Sketch.new()
  job.grow(none, at_feet(0, 10))
  for x in [2, -2] { job.grow(9, at_feet(x, 30)) }
  job.toggle_cut(cut)
  job
}

// Returns the width and the color of each line that's drawn along a piece, from the bottom up.
fn lines_along(drawn: Str, job: Sketch, piece: Size) -> List<(F64, Text)> {
  view = Scene.new(job).extent.fit(drawing_width, drawing_height)
  (from, to) = (view.spot(job.wood.base(piece)), view.spot(job.wood.pieces[piece].tip))
  start =
    "<line x1='{number(from.x)}' y1='{number(from.y)}' x2='{number(to.x)}' y2='{number(to.y)}' "
  drawn.lines().filter(row => row.starts_with(start)).map(row => {
    quoted = row.split('\'').list()
    (quoted[9].to_float() else panic("a line has a width"), "{quoted[11]}")
  })
}

// Whether the piece has a white middle between two edges, which needs no color to be seen.
fn is_hollow(lines: [(F64, Text)]) -> Bool {
  [(outer, edge), (inner, middle)] = lines else return false
  edge != "#ffffff" and middle == "#ffffff" and inner >= 1 and outer - inner >= 1.5
}

test "at a narrow fork, before shows which stem comes off, and the key explains it" {
  cut = each(10, 30)
  job = narrow_fork(cut)
  (before, after) = halves(job)
  for piece in 0..job.wood.size() {
    expect is_hollow(lines_along(before, job, piece)) == (cut <= piece < cut + 20)
  }

  expect before.count("stroke='#000000'") == 1
  expect after.contains("wood that's drawn hollow comes off, and solid wood stays")
}

// Checks that before has all the wood, red where it's too close and hollow just where after lacks
// it.
fn expect_hollow_wood_goes(job: Sketch) {
  (before, after) = halves(job)
  for piece in 0..job.wood.size() {
    // Wood that's drawn along other wood can't be told from it.
    line = job.wood.segment(piece)
    if piece_numbers(job.wood).count(other => job.wood.segment(other) == line) > 1 { continue }

    (today, later) = (lines_along(before, job, piece), lines_along(after, job, piece))
    falls = crosses_a_cut(job.wood, piece, job.cuts)
    expect is_hollow(today) == falls and later.is_empty() == falls
    expect falls or (today.size == 1 and later == today)
    expect (today[0].1 == warning_color) == job.zones().any(zone => zone.gap_to(line) < 0)
  }
}

test "on the example, just the wood that's missing from after is hollow in before" {
  expect_hollow_wood_goes(pruned_example())
}

test "whatever the cuts and the scale, just the wood that comes off is hollow" (
  branches: Branches,
  picks: List<u8>,
  wire: (Step, Step),
  is_zoomed_out: Bool,
) {
  var job = sketch_of(grown_tree(branches.first_items(4)))
  for pick in picks.first_items(3) { job.toggle_cut(pick % job.wood.size()) }
  job.toggle_wire(at_feet(2 * wire.0, 8 + wire.1))
  if is_zoomed_out { job.toggle_wire(at_feet(200, 20)) }
  expect_hollow_wood_goes(job)
}

test "the sheet has the years until the next visit, and any warning" {
  var job = pruned_example()
  expect svg(job, "oak").contains("Next visit: 1.2 years")
    and not svg(job, "oak").contains("allowed")
  job.settings.allowed_percent = 12
  expect svg(job, "oak").contains("more than the allowed 12% of the leaves")
  job.clear_cuts()
  expect svg(job, "oak").contains("Wood is inside the clearance.")
}

test "a job's name can't add markup" {
  expect svg(Sketch.new(), "<Lee & Sons>").contains("&lt;Lee &amp; Sons&gt;")
}

// The wire is at (288, 286) on a drawing whose top is 29.8 ft above it. A foot is 9.6 long.
fn zone_with(overhang: Overhang) -> Text {
  var job = Sketch.new()
  job.toggle_wire(at_feet(10, 15))
  job.settings.overhang = overhang
  (before, after) = halves(job)
  path = each(before, after).cut_text("<path d='").1 else panic("the zone is drawn")
  path.cut('\'').0.replace("A 96.0 96.0 0 0 0", "arc")
}

test "a zone is a circle that's slid up by the overhang, and is cut off at the drawing's top" {
  bottom = "L 192.0 286.0 arc 288.0 382.0 arc 384.0 286.0"
  (overhang, start, end) = each(
    (Overhang.ft_0, "288.0 190.0 arc 192.0 286.0", "384.0 286.0 arc 288.0 190.0"),
    (Overhang.ft_10, "288.0 94.0 arc 192.0 190.0", "384.0 190.0 arc 288.0 94.0"),
    (Overhang.ft_25, "203.7 0.0 arc 192.0 46.0", "384.0 46.0 arc 372.3 0.0"),
    (Overhang.ft_30, "192.0 0.0 arc 192.0 0.0", "384.0 0.0 arc 384.0 0.0"),
    (Overhang.sky, "192.0 0.0 arc 192.0 0.0", "384.0 0.0 arc 384.0 0.0"),
  )
  expect zone_with(overhang) == "M {start} {bottom} L {end}"
}

// Places a primary, a secondary and a cable.
fn pole(places: [(Int, Int)]) -> Sketch {
  var job = Sketch.new()
  for at, (x, y) in places {
    job.toggle_wire(at_feet(x, y))
    for _ in 0..at { job.change_kind(at) }
  }

  job
}

// Returns the middle of the line that a name stands on.
fn place_of(name: Str, drawn: Str) -> (F64, F64) {
  element =
    drawn.lines().first_where(row => row.ends_with(">{name}</text>")) else panic("it's named")
  quoted = element.split('\'').filter_map(value => value.to_float())
  (quoted[0], quoted[1])
}

test "both drawings name each wire beside it, and the key explains the kinds" {
  // The wires are 288 across, and 142, 190 and 238 down.
  (before, after) = halves(pole([(10, 30), (10, 25), (10, 20)]))
  drawn = each(before, after)
  expect ["primary", "secondary", "cable"].map(name => place_of(name, drawn))
    == [(318.1, 146.0), (324.7, 194.0), (311.5, 242.0)]
  expect ["high voltage", "low voltage", "we don't trim for it"].all(words => after.contains(words))
}

test "names keep clear of a wire that's next to theirs, and of the drawing's edge" {
  (level, _) = halves(pole([(6, 20), (8, 20), (10, 20)]))
  expect ["primary", "secondary", "cable"].map(name => place_of(name, level))
    == [(219.5, 242.0), (268.8, 230.0), (311.5, 242.0)]

  (at_edge, _) = halves(pole([(0, 30), (0, 20), (29, 20)]))
  expect place_of("cable", at_edge) == (446.9, 242.0)
}

test "the sheet lists a secondary's clearance and the overhang" {
  var job = Sketch.new()
  job.settings.secondary_clearance = 42
  job.settings.overhang = :sky
  expect svg(job, "oak").contains(">Secondary clearance: 3 ft 6 in<")
  expect svg(job, "oak").contains(">Overhang: sky<")
}
