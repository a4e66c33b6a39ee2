// What the pointers are doing. A mouse is one hand, and so is each finger.
import ./cloth { Grip }
import ./handling { Handling }
import ./hook { hook_length }
import ./layout { Layout, heap_radius }
import ./loose_end { Pull }
import ./needle
import ./scene { Scene }
import ./spans
import ./stretch { firm_stretch }
import ./vector { Vector }

// However far a hand goes, the wool follows it no further than this.
const longest_stretch = 11.0

// A hand that's lifted without ever going this far has tapped.
const tap_reach = 0.6

// How near the loose yarn counts as being on it. That's further in the heap's room, so that a
// finger can find a small heap, and doesn't fall between the strands of a large one.
const yarn_reach = 1.2
const heap_reach = 3.0

// How near the needle counts as being on it, on the bare table and where it lies over the wool.
const bare_needle_reach = 2.0
const needle_width = 0.8

pub type Thing = stitch(Size) | loose_end | hook | needle

pub fn thing_at(scene: Scene, place: Vector) -> Thing? {
  if scene.stitch_at(place) is some(id) { return :stitch(id) }
  hook = scene.layout.hook
  if place.is_near_line(hook, hook + Vector { x: hook_length }, 2.0) { return :hook }
  if is_on_loose_end(scene, place) { return :loose_end }
  if scene.needle.is_near(place, bare_needle_reach) { :needle } else { none }
}

fn is_on_loose_end(scene: Scene, place: Vector) -> Bool {
  (ring, heap) = (scene.loose_end.ring, scene.heap_middle())
  is_on_tag = place.is_near_line(ring, ring + Vector { x: 4.5, y: -1.4 }, 2.2)
  is_in_heap_room =
    place.is_near_line(ring, heap, 2.5) or place.distance_to(heap) < heap_radius + yarn_reach
  reach = if is_in_heap_room { heap_reach } else { yarn_reach }
  yarn = spans.from_swatch(scene) + spans.to_heap(scene)
  is_on_tag
    or yarn.any(point => point.distance_to(place) < reach)
    or scene.heap.is_near(scene.swatch.pulled_count(), place - heap, reach)
}

// `offset` is how far a stitch had already been moved when it was picked up. The needle may lie
// over something else, and then a drag moves the needle but a tap goes through to `tapped`.
data Hand {
  thing: Thing,
  tapped: Thing,
  offset: Vector,
  start: Vector,
  place: Vector,
  has_moved: Bool = false,
  is_steadying: Bool = false,  // Whether it has been down while another hand dragged something.
}

pub type Hands { down: Map<Int, Hand> = Map() }
  // While one hand drags something, every other is steadying.
  claim every pointer, hand in @down {
    every other, dragger in @down {
      other == pointer or not dragger.has_moved or hand.is_steadying
    }
  }

pub fn Hands.new() -> Hands { Hands {} }

pub fn Hands.is_empty(self) -> Bool { @down.size == 0 }

// The stitch under the first hand that's on one. A finger can't point without pressing.
pub fn Hands.stitch_under(self, scene: Scene) -> Size? {
  for _, hand in @down {
    if hand.thing is :stitch(id) and id < scene.swatch.attached { return id }
    if scene.stitch_at(hand.place) is some(id) { return id }
  }

  none
}

pub fn Hands.press(edit self, scene: Scene, pointer: Int, place: Vector) {
  tapped = thing_at(scene, place) else return
  thing: Thing = if scene.needle.is_near(place, needle_width) { :needle } else { tapped }

  // Only the swatch has room for more than one hand.
  if thing is not :stitch(_) and @down.any((_, hand) => hand.thing == thing) { return }
  offset = if thing is :stitch(id) { scene.cloth.offset(id) } else { Vector {} }
  is_steadying = @down.any((_, hand) => hand.has_moved)
  @down[pointer] = Hand { thing, tapped, offset, start: place, place, is_steadying }
}

pub fn Hands.move(edit self, pointer: Int, place: Vector) {
  claim every other, hand in old @down {
    if hand.is_steadying { @down.get(other)?.is_steadying == true }
  }

  edit hand = @down.get(pointer) else return
  hand.place = place
  if place.distance_to(hand.start) > tap_reach {
    hand.has_moved = true
    for other, edit other_hand in @down {
      if other != pointer { other_hand.is_steadying = true }
    }
  }
}

pub fn Hands.lift(edit self, edit scene: Scene, pointer: Int) {
  claim identical(scene.swatch, old scene.swatch)

  // A hand that was steadying does nothing, except to let go of the needle if it was dragging that.
  claim if old @down.get(pointer) is some(hand) and hand.is_steadying {
    identical(scene, old scene) or (hand.thing == :needle and hand.has_moved)
  }

  hand = @down.swap_remove(pointer) else return
  if hand.has_moved {
    if hand.thing == :needle {
      scene.choose(needle.crossing_near(scene.swatch, scene.cloth, hand.place))
    }

    return
  }

  if hand.is_steadying { return }
  match hand.tapped {
    :stitch(id) => scene.touch(id)
    :loose_end => scene.pull_stitch()
    :hook => scene.mend_all()
    :needle => {}
  }
}

// Lets go without a tap, as when the browser takes a touch for itself.
pub fn Hands.interrupt(edit self, pointer: Int) { _ = @down.swap_remove(pointer) }

pub fn Hands.handling(self, layout: Layout) -> Handling {
  claim result.is_stretching == any _, hand in @down {
    hand.thing is :stitch(_) and hand.start.distance_to(hand.place) > firm_stretch
  }

  var handling = Handling {}
  for _, hand in @down {
    moved = hand.place - hand.start
    match hand.thing {
      :stitch(id) => {
        handling.grips.push(Grip { id, offset: yielded(hand.offset + moved) })
        if moved.length() > firm_stretch { handling.is_stretching = true }
      }
      :loose_end if hand.has_moved => handling.pull = hand.pull(layout.ring)
      :hook if hand.has_moved => handling.hook = hand.place
      :needle if hand.has_moved => handling.needle = hand.place
      else => {}
    }
  }

  handling
}

// A hand that took the ring or its tag carries it along. The ring slides to one that took the yarn.
fn Hand.pull(self, ring: Vector) -> Pull {
  moved = @place - @start
  place = if @start.distance_to(ring) < 6.5 { ring + moved } else { @place }
  Pull { place, distance: moved.length() }
}

// Wool follows a hand closely at first, and then less and less.
fn yielded(offset: Vector) -> Vector {
  offset.with_length(longest_stretch * (offset.length() / longest_stretch).tanh())
}
