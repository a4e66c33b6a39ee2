// Everything on the table, and how it moves. It knows nothing about the browser.
import ./cloth { Cloth, Grip }
import ./design { Design, Seed }
import ./runs { Runs }
import ./shape { Shape }
import ./swatch { Swatch }
import ./vector { Vector }

// How near a stitch's middle counts as being on it.
const stitch_reach = 1.1

// A hand that has moved the wool less than this is only resting on it, and can't make a ladder run.
const firm_stretch = 1.5

pub type Scene {
  pub readonly swatch: Swatch,
  pub readonly shape: Shape,
  pub readonly cloth: Cloth,
  runs: Runs = Runs(),
}

pub fn Scene.new(seed: Seed) -> Scene {
  fabric = Design(seed).chart().knit()
  shape = Shape(fabric)
  cloth = Cloth(fabric, shape)
  Scene { swatch: Swatch(fabric), shape, cloth }
}

// The stitch or rung that shows at a place. Where cables cross, that's the one on top.
pub fn Scene.stitch_at(self, place: Vector) -> Size? {
  var found: Size? = none, best = F64.infinity()
  for id in 0..@swatch.attached {
    distance = @cloth.place(id).distance_to(place)
    score = distance - 0.35 * @shape.spots[id].height
    if distance < stitch_reach and score < best { (found, best) = (id, score) }
  }

  found
}

// Drops a knitted stitch, and first all those above it that hold it.
pub fn Scene.touch(edit self, id: Size) {
  if @swatch.is_knitted(id) { @runs.free(@swatch, id) }
}

pub fn Scene.advance(edit self, seconds: F64, grips: [Grip]) {
  if grips.any(grip => grip.offset.length() > firm_stretch) { @runs.give_way(@swatch, @cloth) }
  _ = @runs.advance(seconds, edit @swatch)
  @cloth.advance(seconds, @swatch, grips)
}

pub fn Scene.is_moving(self) -> Bool { not @runs.is_empty() or @cloth.is_moving() }
