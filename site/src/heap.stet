// How the pulled yarn falls. Each stitch leaves one kink, whose size follows the yarn that it had.
// The whole heap is worked out beforehand, so knitting back lifts just what pulling laid down.
import math { tau }
import random
import ./fabric { Fabric }
import ./layout { heap_radius }
import ./swatch { tail_length }
import ./vector { Vector }

// The tail was never knitted, so it lies in this many lengths that have no kink.
const tail_pieces = 4

const points_per_piece = 7

// How far along the table a millimetre of yarn reaches, once it's kinked.
const reach_per_millimetre = 0.085

// The tip never goes further than this from the middle, or the yarn could swing out of sight.
const furthest = heap_radius + 0.8

// The places are measured from the heap's middle.
pub type Heap { points: List<Vector> }

// The tip of the yarn as it falls, which swings toward one place after another.
data Tip { place: Vector, heading: F64, goal: Vector }

// The tail leads up toward the ring, or to the right if the heap `is_turned`.
pub fn Heap.new(fabric: Fabric, seed: Int, is_turned: Bool = false) -> Heap {
  var rng = random.new(seed)
  var tip = Tip { place: Vector { x: 3.6, y: 1.0 }, heading: 2.0, goal: Vector { x: 1.5, y: -9.0 } }
  var points: List<Vector> = [tip.place]
  for _ in 0..tail_pieces {
    tip.lay(edit points, F64(tail_length / tail_pieces) * 0.6, kink: 0.0)
  }

  tip.goal = Vector {}
  for count, stitch in fabric.stitches.reversed() {
    if tip.place.distance_to(tip.goal) < 1.8 or rng.chance(0.1) {
      // The heap spreads as it grows.
      radius = heap_radius * (0.45 + 0.55 * (F64(count) / F64(fabric.size())).sqrt()) - 0.6
      tip.goal = Vector.at_angle(rng.float() * tau) * (radius * rng.float().pow(0.35))
    }

    tip.lay(edit points, F64(stitch.length), kink: 0.28 + 0.2 * rng.float())
  }

  Heap { points: if is_turned { points.map(point => point.turned()) } else { points } }
}

fn Tip.lay(edit self, edit points: List<Vector>, millimetres: F64, kink: F64) {
  step = millimetres * reach_per_millimetre / F64(points_per_piece)
  for at in 1..=points_per_piece {
    facing = Vector.at_angle(@heading)
    wanted = @goal - @place
    turn = facing.turned().dot(wanted).atan2(facing.dot(wanted))

    // It turns more sharply at the heap's edge.
    sharpest = (0.55 + 0.7 * max(@place.length() - heap_radius + 1.0, 0.0)) * step
    @heading += turn.clamp(-sharpest, sharpest)
    @place += facing * step
    if @place.length() > furthest { @place = @place.with_length(furthest) }
    points.push(@place + facing.turned() * (kink * (tau * F64(at) / F64(points_per_piece)).sin()))
  }
}

// How many pieces there are once this many stitches have been pulled.
pub fn piece_count(pulled: Size) -> Size { tail_pieces + pulled }

// Each piece starts where the one before it ends.
pub fn Heap.piece(self, index: Size) -> [Vector] {
  @points[index * points_per_piece..(index + 1) * points_per_piece + 1]
}

// Whether any of the yarn that has fallen so far is within `reach` of a place.
pub fn Heap.is_near(self, pulled: Size, place: Vector, reach: F64) -> Bool {
  @points[..piece_count(pulled) * points_per_piece + 1].any(it => it.distance_to(place) < reach)
}

// Where the yarn leaves the heap.
pub fn Heap.top(self, pulled: Size) -> Vector { @points[piece_count(pulled) * points_per_piece] }

// The way that the newest piece lies.
pub fn Heap.heading(self, pulled: Size) -> Vector {
  @top(pulled) - @piece(piece_count(pulled) - 1)[0]
}
