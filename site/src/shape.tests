import ./design { Design, Seed }

test "every wale climbs without a break, and stays inside the swatch" (seed: Seed) {
  fabric = Design(seed).chart().knit()
  shape = Shape(fabric)
  for id, stitch in fabric.stitches {
    place = shape.spots[id].place
    expect place.x.abs() < shape.size.x / 2.0
    below = shape.spots[stitch.below else continue].place
    expect place.y < below.y and place.distance_to(below) < 1.5
  }
}

test "a stitch that crosses over is painted after one that crosses under" (seed: Seed) {
  fabric = Design(seed).chart().knit()
  layers = Shape(fabric).layers
  expect layers.sum(layer => layer.size) == fabric.size()
  expect layers[2].all(id => fabric.stitches[id].lane != :under)
  expect (layers[0] + layers[1]).all(id => fabric.stitches[id].lane != :over)
}
