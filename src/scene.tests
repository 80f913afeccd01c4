import json
import ./geometry { at_feet, distance }
import ./job_settings { Overhang }
import ./samples { Branches, Step, forked_tree, grown_tree, sketch_of }

test "leaves are drawn only on the outer twigs, and a limb is as thick as all that it carries" {
  job = sketch_of(forked_tree())
  drawn = Scene.new(job).strokes
  by_piece = List.filled_by(job.wood.size(), piece => {
    drawn.first_where(stroke => stroke.line == job.wood.segment(piece)) else panic("it's drawn")
  })

  for piece, stroke in by_piece {
    is_twig = piece is 10..=19 | 30..=39
    expect (stroke.leaf is not none) == is_twig and (stroke.ink is :leaf) == is_twig
  }

  expect [0, 9, 10, 20, 29].map(piece => by_piece[piece].width)
    == [30, 30, 10, 20, 11].map(feet => thickness(feet * foot * mils_per_inch))
}

test "a piece with no length has no leaf, which would have no way to point" {
  job = json.decode_saved<Sketch>(`{"wood":{"pieces":[{"tip":{"x":0,"y":0}}]}}`)
  expect Scene.new(job).strokes[0].leaf is none
}

test "the regrowth starts from the side of a long piece, if that's nearest" {
  job = json.decode_saved<Sketch>(
    `{"wood":{"pieces":[{"tip":{"x":0,"y":400}}]},"wires":[{"x":156,"y":120}]}`
  )
  expect Scene.after(job).regrowth == [12, 24, 36].map(x => Point { x, y: 120 })
}

// Rounding the ends of the trail, its dots and the gap to whole inches can add three in all.
test "the regrowth takes the shortest way from the wood to the clearance" (
  bend: Point,
  tip: Point,
  wire: Point,
) {
  var job = json.decode_saved<Sketch>(
    `{"wood":{"pieces":[{"tip":BEND},{"parent":0,"tip":TIP}]}}`
      .replace("BEND", point_json(bend))
      .replace("TIP", point_json(tip))
  )
  job.toggle_wire(wire)

  (gap, trail) = (distance_from_wood(job, wire), Scene.after(job).regrowth)
  expect gap < job.settings.clearance + 2 * foot or not trail.is_empty()
  for dot in trail {
    expect distance(dot, wire) >= job.settings.clearance
    expect distance_from_wood(job, dot) + distance(dot, wire) <= gap + 3
  }
}

test "the regrowth ends within a foot or so of a zone's edge, and never enters a zone" (
  branches: Branches,
  wires: (Step, Step, Step),
  overhang: Overhang,
) {
  var job = sketch_of(grown_tree(branches))
  job.toggle_wire(at_feet(4 * wires.0, 8 + wires.1))
  job.toggle_wire(at_feet(2 * wires.2, 16))
  job.change_kind(1)
  job.settings.overhang = overhang

  gaps = Scene.after(job).regrowth.map(dot => {
    job.zones().map(zone => zone.gap_to(Segment { from: dot, to: dot })).min()
      else panic("there are two zones")
  })

  expect gaps.all(gap => gap >= 0)
  if job.next_visit() is :after(tenths) and tenths >= 10 {
    expect gaps.last() is some(gap) and gap <= 18
  }
}

fn distance_from_wood(job: Sketch, point: Point) -> Int {
  min(job.wood.segment(0).distance_to(point), job.wood.segment(1).distance_to(point))
}

fn point_json(point: Point) -> Text { "\{\"x\":{point.x},\"y\":{point.y}}" }
