// Everything on the table, and how it moves. It knows nothing about the browser.
import ./cloth { Cloth, Grip }
import ./design { Design, Seed }
import ./layout { Layout }
import ./loose_end { LooseEnd, Pull, Winding }
import ./runs { Runs }
import ./shape { Shape }
import ./swatch { Swatch }
import ./vector { Vector }

// How near a stitch's middle counts as being on it.
const stitch_reach = 1.1

// A hand that has moved the wool less than this is only resting on it, and can't make a ladder run.
const firm_stretch = 1.5

// What the hands are doing.
pub data Holds { grips: List<Grip> = [], pull: Pull? = none }

pub type Scene {
  pub readonly swatch: Swatch,
  pub readonly shape: Shape,
  pub readonly cloth: Cloth,
  pub readonly layout: Layout,
  pub readonly loose_end: LooseEnd,
  runs: Runs = Runs(),
}

pub fn Scene.new(seed: Seed) -> Scene {
  fabric = Design(seed).chart().knit()
  shape = Shape(fabric)
  cloth = Cloth(fabric, shape)
  layout = Layout(shape.size, is_tall: false)
  Scene { swatch: Swatch(fabric), shape, cloth, layout, loose_end: LooseEnd(layout.ring) }
}

// Lays the table out for a canvas of this size.
pub fn Scene.fit(edit self, canvas_size: Vector) {
  layout = Layout(@shape.size, is_tall: canvas_size.y > canvas_size.x * 1.05)
  if layout == @layout { return }
  @layout = layout
  @loose_end.put_down(layout.ring)
}

// The stitch or rung that shows at a place. Where cables cross, that's the one on top.
pub fn Scene.stitch_at(self, place: Vector) -> Size? {
  var found: Size? = none, best = F64.infinity()
  for id in 0..@swatch.attached {
    distance = @cloth.place(id).distance_to(place)
    score = distance - 0.35 * @shape.spots[id].height
    if distance < stitch_reach and score < best { (found, best) = (id, score) }
  }

  found
}

// Drops a knitted stitch, and first all those above it that hold it.
pub fn Scene.touch(edit self, id: Size) {
  if @swatch.is_knitted(id) { @runs.free(@swatch, id) }
}

pub fn Scene.pull_stitch(edit self) { @loose_end.pull_more(@swatch, 1) }
pub fn Scene.pull_row(edit self) { @loose_end.pull_row(@swatch) }
pub fn Scene.wind(edit self, winding: Winding) { @loose_end.wind(winding) }

pub fn Scene.advance(edit self, seconds: F64, holds: Holds) {
  if holds.grips.any(grip => grip.offset.length() > firm_stretch) {
    @runs.give_way(@swatch, @cloth)
  }

  _ = @runs.advance(seconds, edit @swatch)
  _ = @loose_end.advance(seconds, edit @swatch, holds.pull, @layout.ring)
  @cloth.advance(seconds, @swatch, holds.grips + @tugs())
}

// Taut yarn drags its stitch toward the ring.
fn Scene.tugs(self) -> List<Grip> {
  if @swatch.attached == 0 or @loose_end.tension < 0.2 { return [] }
  id = @swatch.attached - 1
  [Grip { id, offset: (@loose_end.ring - @cloth.place(id)).with_length(0.6 * @loose_end.tension) }]
}

pub fn Scene.is_moving(self) -> Bool {
  not @runs.is_empty() or @loose_end.is_moving(@layout.ring) or @cloth.is_moving()
}
