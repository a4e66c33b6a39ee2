// The red tag that's tied to the ring: the shape that's painted, and the room that a hand has to
// take it by. Those two have to agree, which tag.tests checks.
import ./vector { Vector }

// The outline and the word's middle are measured from the ring's, with x along the tag. The whole
// tag is then turned through `tag_angle`.
pub const tag_angle = -0.3

pub const tag_outline: List<(F64, F64)> = [
  (0.9, -0.4), (1.8, -1.1), (6.0, -1.1), (6.0, 1.1), (1.8, 1.1), (0.9, 0.4),
]

pub const tag_word_middle = Vector { x: 3.8 }

// A hand is on the ring or the tag within `tag_reach` of this line, which goes from the ring's
// middle along the turned tag. It stops short of the tag's end, since the reach covers that.
const tag_spine = Vector { x: 4.5, y: -1.4 }
const tag_reach = 2.2

// This is a little more than from the ring's middle to the tag's furthest corner.
const carrying_reach = 6.5

pub fn is_on_ring_or_tag(ring: Vector, place: Vector) -> Bool {
  place.is_near_line(ring, ring + tag_spine, tag_reach)
}

// A hand that takes hold as near to the ring as the tag is carries the ring along. From any further
// off, the ring slides to the hand.
pub fn carries_ring(ring: Vector, start: Vector) -> Bool {
  start.distance_to(ring) < carrying_reach
}
