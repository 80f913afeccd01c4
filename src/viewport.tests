test "a point that's included is inside the rectangle" (points: List<Point>) {
  var extent = Extent.new()
  for point in points { extent.include(point, foot) }
  viewport = extent.fit(100, 80)
  for point in points {
    spot = viewport.spot(point)
    expect 0 <= spot.x <= 100 and 0 <= spot.y <= 80
  }
}

test "a ruler has a tick every ten feet, or fewer where they'd crowd" {
  viewport = Extent.new().fit(600, 480)
  expect viewport.ticks(600, 100).map(tick => tick.0) == [-20, -10, 0, 10, 20]
  expect viewport.ticks(600, 200) == [(-20, 0.0), (0, 240.0), (20, 480.0)]
}
