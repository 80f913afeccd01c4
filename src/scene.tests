import json

test "the regrowth starts from the side of a long piece, if that's nearest" {
  job = json.decode_saved<Sketch>(
    `{"wood":{"pieces":[{"tip":{"x":0,"y":400}}]},"wires":[{"x":156,"y":120}]}`
  )
  expect Scene.after(job).regrowth == [12, 24, 36].map(x => Point { x, y: 120 })
}
