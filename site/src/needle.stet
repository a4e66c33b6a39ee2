// The cable needle, which picks out one crossing to work on.
import ./cloth { Cloth }
import ./fabric { Fabric }
import ./swatch { Swatch }
import ./vector { Vector, settling }

// This goes from its middle to either point.
pub const needle_reach = 2.6

// It chooses a crossing from this far off one of its stitches.
const choosing_reach = 1.8

const swing_seconds = 0.8

// `place` is its middle. `swing` falls from 1 to 0 as its crossing's groups are seen to change
// over.
pub type Needle {
  pub readonly place: Vector,
  pub readonly chosen: Size? = none,
  pub readonly hand: Vector? = none,
  pub readonly swing: F64 = 0.0,
  is_settled: Bool = true,
}

pub fn Needle.new(place: Vector) -> Needle { Needle { place } }

pub fn Needle.choose(edit self, crossing: Size?) {
  if crossing != @chosen { @swing = 0.0 }
  @chosen = crossing
  @is_settled = false
}

pub fn Needle.start_swing(edit self) { @swing = 1.0 }

// The table has been laid out afresh. A crossing is still where it was.
pub fn Needle.put_down(edit self, place: Vector) {
  if @chosen is none { @place = place }
}

pub fn Needle.is_moving(self) -> Bool { not @is_settled or @swing > 0.0 }

pub fn Needle.is_near(self, place: Vector, reach: F64) -> Bool {
  half = Vector { x: needle_reach }
  place.is_near_line(@place - half, @place + half, reach)
}

// With no hand on it, it goes to lie just below its crossing, where it doesn't hide the twist.
pub fn Needle.advance(
  edit self,
  seconds: F64,
  fabric: Fabric,
  cloth: Cloth,
  hand: Vector?,
  rest: Vector,
) {
  @hand = hand
  @swing = max(@swing - seconds / swing_seconds, 0.0)
  home = @chosen.map(crossing => outline_of(fabric, cloth, crossing).foot()) else rest
  @place = @place.toward(hand else home, settling(seconds, if hand is none { 12.0 } else { 40.0 }))
  @is_settled = hand is none and @place.distance_to(home) < 0.01
}

// `reach` goes from the middle to the bottom right corner.
pub data Outline { middle: Vector, reach: Vector }

fn Outline.foot(self) -> Vector { @middle + Vector { y: @reach.y } }

// A crossing shows between its own stitches and the loops that they go through.
pub fn outline_of(fabric: Fabric, cloth: Cloth, crossing: Size) -> Outline {
  crossed = fabric.crossings[crossing]
  var low = cloth.place(crossed.first), high = cloth.place(crossed.first)
  for id in crossed.ids().flat_map(own => [own, fabric.stitches[own].below else own]) {
    place = cloth.place(id)
    low = Vector { x: min(low.x, place.x), y: min(low.y, place.y) }
    high = Vector { x: max(high.x, place.x), y: max(high.y, place.y) }
  }

  Outline { middle: low.toward(high, 0.5), reach: (high - low) / 2.0 + Vector { x: 1.3, y: 0.95 } }
}

// The crossing that the needle would choose if it were let go here.
pub fn crossing_near(swatch: Swatch, cloth: Cloth, place: Vector) -> Size? {
  var found: Size? = none, best = choosing_reach
  for crossing, crossed in swatch.fabric.crossings {
    for id in crossed.first..min(crossed.end, swatch.attached) {
      distance = cloth.place(id).distance_to(place)
      if distance < best { (found, best) = (crossing, distance) }
    }
  }

  found
}
