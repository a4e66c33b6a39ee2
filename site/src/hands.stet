// What the pointers are doing. A mouse is one hand, and so is each finger.
import ./cloth { Grip }
import ./handling { Handling }
import ./layout { Layout }
import ./loose_end { Pull }
import ./needle
import ./scene { Scene }
import ./stretch { firm_stretch }
import ./tag { carries_ring }
import ./things { Thing, thing_at }
import ./vector { Vector }

// However far a hand goes, the wool follows it no further than this.
const longest_stretch = 11.0

// A hand that's lifted without ever going this far has tapped.
const tap_reach = 0.6

// How near the needle counts as being on it, where it lies over the wool.
const needle_width = 0.8

// `offset` is how far a stitch had already been moved when it was picked up. The needle may lie
// over something else, and then a drag moves the needle but a tap goes through to `tapped`.
data Hand {
  thing: Thing,
  tapped: Thing,
  offset: Vector,
  start: Vector,
  place: Vector,
  has_moved: Bool = false,
  is_steadying: Bool = false,  // Whether it has been down while another hand dragged something.
}

pub type Hands { down: Map<Int, Hand> = Map() }
  // While one hand drags something, every other is steadying.
  claim every pointer, hand in @down {
    every other, dragger in @down {
      other == pointer or not dragger.has_moved or hand.is_steadying
    }
  }

pub fn Hands.new() -> Hands { Hands {} }

pub fn Hands.is_empty(self) -> Bool { @down.size == 0 }

// The stitch under the first hand that's on one. A finger can't point without pressing.
pub fn Hands.stitch_under(self, scene: Scene) -> Size? {
  for _, hand in @down {
    if hand.thing is :stitch(id) and id < scene.swatch.attached { return id }
    if scene.stitch_at(hand.place) is some(id) { return id }
  }

  none
}

pub fn Hands.press(edit self, scene: Scene, pointer: Int, place: Vector) {
  tapped = thing_at(scene, place) else return
  thing: Thing = if scene.needle.is_near(place, needle_width) { :needle } else { tapped }

  // Only the swatch has room for more than one hand.
  if thing is not :stitch(_) and @down.any((_, hand) => hand.thing == thing) { return }
  offset = if thing is :stitch(id) { scene.cloth.offset(id) } else { Vector {} }
  is_steadying = @down.any((_, hand) => hand.has_moved)
  @down[pointer] = Hand { thing, tapped, offset, start: place, place, is_steadying }
}

pub fn Hands.move(edit self, pointer: Int, place: Vector) {
  claim every other, hand in old @down {
    if hand.is_steadying { @down.get(other)?.is_steadying == true }
  }

  edit hand = @down.get(pointer) else return
  hand.place = place
  if place.distance_to(hand.start) > tap_reach {
    hand.has_moved = true
    for other, edit other_hand in @down {
      if other != pointer { other_hand.is_steadying = true }
    }
  }
}

pub fn Hands.lift(edit self, edit scene: Scene, pointer: Int) {
  claim identical(scene.swatch, old scene.swatch)

  // A hand that was steadying does nothing, except to let go of the needle if it was dragging that.
  claim if old @down.get(pointer) is some(hand) and hand.is_steadying {
    identical(scene, old scene) or (hand.thing == :needle and hand.has_moved)
  }

  hand = @down.swap_remove(pointer) else return
  if hand.has_moved {
    if hand.thing == :needle {
      scene.choose(needle.crossing_near(scene.swatch, scene.cloth, hand.place))
    }

    return
  }

  if hand.is_steadying { return }
  match hand.tapped {
    :stitch(id) => scene.touch(id)
    :loose_end => scene.pull_stitch()
    :hook => scene.mend_all()
    :needle => {}
  }
}

// Lets go without a tap, as when the browser takes a touch for itself.
pub fn Hands.interrupt(edit self, pointer: Int) { _ = @down.swap_remove(pointer) }

pub fn Hands.handling(self, layout: Layout) -> Handling {
  claim result.is_stretching == any _, hand in @down {
    hand.thing is :stitch(_) and hand.start.distance_to(hand.place) > firm_stretch
  }

  var handling = Handling {}
  for _, hand in @down {
    moved = hand.place - hand.start
    match hand.thing {
      :stitch(id) => {
        handling.grips.push(Grip { id, offset: yielded(hand.offset + moved) })
        if moved.length() > firm_stretch { handling.is_stretching = true }
      }
      :loose_end if hand.has_moved => handling.pull = hand.pull(layout.ring)
      :hook if hand.has_moved => handling.hook = hand.place
      :needle if hand.has_moved => handling.needle = hand.place
      else => {}
    }
  }

  handling
}

fn Hand.pull(self, ring: Vector) -> Pull {
  moved = @place - @start
  place = if carries_ring(ring, @start) { ring + moved } else { @place }
  Pull { place, distance: moved.length() }
}

// Wool follows a hand closely at first, and then less and less.
fn yielded(offset: Vector) -> Vector {
  offset.with_length(longest_stretch * (offset.length() / longest_stretch).tanh())
}
