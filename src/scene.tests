import json

test "the regrowth starts from the side of a long piece, if that's nearest" {
  job = json.decode_saved<Sketch>(
    `{"wood":{"pieces":[{"tip":{"x":0,"y":400}}]},"wires":[{"x":156,"y":120}]}`
  )
  expect Scene.after(job).regrowth == [12, 24, 36].map(x => Point { x, y: 120 })
}

// Rounding the ends of the trail, its dots and the gap to whole inches can add three in all.
test "the regrowth takes the shortest way from the wood to the clearance" (
  bend: Point,
  tip: Point,
  wire: Point,
) {
  var job = json.decode_saved<Sketch>(
    `{"wood":{"pieces":[{"tip":BEND},{"parent":0,"tip":TIP}]}}`
      .replace("BEND", point_json(bend))
      .replace("TIP", point_json(tip))
  )
  job.toggle_wire(wire)

  (gap, trail) = (distance_from_wood(job, wire), Scene.after(job).regrowth)
  expect gap < job.settings.clearance + 2 * foot or not trail.is_empty()
  for dot in trail {
    expect distance(dot, wire) >= job.settings.clearance
    expect distance_from_wood(job, dot) + distance(dot, wire) <= gap + 3
  }
}

fn distance_from_wood(job: Sketch, point: Point) -> Int {
  min(job.wood.distance_to(0, point), job.wood.distance_to(1, point))
}

fn point_json(point: Point) -> Text { "\{\"x\":{point.x},\"y\":{point.y}}" }
