// Where the loose yarn lies, in two spans: from the swatch to the ring, and from there to the heap.
import math { pi, tau }
import ./scene { Scene }
import ./vector { Vector }

const kink_length = 1.9
const kink_depth = 0.3
const twist_length = 0.3

// This bows away from the swatch, and straightens as it's pulled.
pub fn from_swatch(scene: Scene) -> List<Vector> {
  if scene.swatch.attached == 0 { return [] }
  (stitch, ring) = (scene.cloth.place(scene.swatch.attached - 1), scene.loose_end.ring)
  slack = 1.0 - 0.8 * scene.loose_end.tension
  side = if scene.layout.is_tall { 1.0 } else { -1.0 }
  bow = (ring - stitch).turned().with_length(side * min(stitch.distance_to(ring) * 0.3, 3.5))
  kinked(
    stitch,
    stitch.toward(ring, 0.5) + bow * (slack * slack),
    ring,
    scene.swatch.pulled_count(),
    slack,
  )
}

// This curves round to land in line with the heap's newest kink.
pub fn to_heap(scene: Scene) -> List<Vector> {
  (ring, pulled) = (scene.loose_end.ring, scene.swatch.pulled_count())
  top = scene.heap_middle() + scene.heap.top(pulled)
  bend = top + scene.heap.heading(pulled).with_length(min(ring.distance_to(top) * 0.5, 5.0))
  kinked(ring, bend, top, pulled, 1.0)
}

// Yarn that has been knitted remembers it. The tail never was, so the kinks come only once some
// stitches have been `pulled`, and they move along with each one.
fn kinked(from: Vector, bend: Vector, to: Vector, pulled: Size, slack: F64) -> List<Vector> {
  length = from.distance_to(bend) + bend.distance_to(to)
  depth = kink_depth * slack * min(F64(pulled) / 6.0, 1.0)
  count = (length / twist_length).to_int_clamped(2, 400)
  List.filled_by(count + 1, at => {
    share = F64(at) / F64(count)
    wave = (tau * (share * length / kink_length - F64(pulled) * 0.37)).sin()
    fade = min((share * pi).sin() * 4.0, 1.0)
    across = (bend - from).toward(to - bend, share).turned()
    from.curve_to(to, bend, share) + across.with_length(depth * wave * fade)
  })
}
