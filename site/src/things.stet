// What a hand would take hold of at a place on the table.
import ./hook { hook_length }
import ./layout { heap_radius }
import ./scene { Scene }
import ./spans
import ./tag { is_on_ring_or_tag }
import ./vector { Vector }

// How near the hook and the needle counts as being on them, where they lie on the bare table.
const tool_reach = 2.0

// How near the loose yarn counts as being on it. That's further round the heap, so that a finger
// can find a small heap, and doesn't fall between the strands of a large one.
const strand_reach = 1.2
const heap_reach = 3.0

// The heap's surroundings are a circle round its middle, and a lane from there to the ring.
const surrounding_radius = heap_radius + strand_reach
const lane_reach = 2.5

pub type Thing = stitch(Size) | loose_end | hook | needle

pub fn thing_at(scene: Scene, place: Vector) -> Thing? {
  if scene.stitch_at(place) is some(id) { return :stitch(id) }
  hook = scene.layout.hook
  if place.is_near_line(hook, hook + Vector { x: hook_length }, tool_reach) { return :hook }
  if is_on_ring_or_tag(scene.loose_end.ring, place) or is_on_loose_yarn(scene, place) {
    return :loose_end
  }

  if scene.needle.is_near(place, tool_reach) { :needle } else { none }
}

// Only the yarn that's painted just now counts, and never the room that the heap will grow into.
fn is_on_loose_yarn(scene: Scene, place: Vector) -> Bool {
  reach = if is_round_the_heap(scene, place) { heap_reach } else { strand_reach }
  strands = spans.from_swatch(scene) + spans.to_heap(scene)
  strands.any(point => point.distance_to(place) < reach)
    or scene.heap.is_near(scene.swatch.pulled_count(), place - scene.heap_middle(), reach)
}

fn is_round_the_heap(scene: Scene, place: Vector) -> Bool {
  middle = scene.heap_middle()
  place.distance_to(middle) < surrounding_radius
    or place.is_near_line(scene.loose_end.ring, middle, lane_reach)
}
