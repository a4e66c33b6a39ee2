import random
import ./design { Design, Seed }
import ./fabric { Lane }

test "every wale climbs without a break, and stays inside the swatch" (seed: Seed) {
  fabric = Design(seed).chart().knit()
  shape = Shape(fabric)
  for id, stitch in fabric.stitches {
    place = shape.spots[id].place
    expect place.x.abs() < shape.size.x / 2.0
    below = shape.spots[stitch.below else continue].place
    expect place.y < below.y and place.distance_to(below) < 1.5
  }
}

test "a stitch that crosses over is painted after one that crosses under" (seed: Seed) {
  fabric = Design(seed).chart().knit()
  layers = Shape(fabric).layers
  expect layers.sum(layer => layer.size) == fabric.size()
  expect layers[2].all(id => fabric.stitches[id].lane != :under)
  expect (layers[0] + layers[1]).all(id => fabric.stitches[id].lane != :over)
}

fn layer_with(shape: Shape, id: Size) -> Size {
  shape.layers.find_where(layer => layer.has(id)) else panic("every stitch is in a layer")
}

test "whichever crossings are wrong, each one's front group is higher and is painted later" (
  seed: Seed,
  luck: u16,
) {
  fabric = Design(seed).chart().knit()
  var rng = random.new(luck), wrong = Set<Size>()
  for crossing in 0..fabric.crossings.size {
    if rng.chance(0.5) { wrong.add(crossing) }
  }

  shape = Shape(fabric, wrong: wrong)
  expect shape.spots.map(spot => spot.place) == Shape(fabric).spots.map(spot => spot.place)
  for crossing, crossed in fabric.crossings {
    on_top: Lane = if wrong.has(crossing) { :under } else { :over }
    for front in crossed.ids().filter(id => fabric.stitches[id].lane == on_top) {
      for back in crossed.ids().filter(id => fabric.stitches[id].lane != on_top) {
        expect shape.spots[front].height > shape.spots[back].height
        expect layer_with(shape, front) > layer_with(shape, back)
      }
    }
  }
}
