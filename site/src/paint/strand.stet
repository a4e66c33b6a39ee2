// Paints the yarn that's on its way from the swatch to the heap, and the ring that it runs through.
import browser
import math { pi, tau }
import ../scene { Scene }
import ../vector { Vector }
import ./brush { Brush }

const kink_length = 1.9
const kink_depth = 0.3
const twist_length = 0.3
const ring_radius = 0.95

pub fn paint(brush: Brush, scene: Scene) {
  ring = scene.loose_end.ring
  is_attached = scene.swatch.attached > 0
  paint_tag(brush, ring, if is_attached { "Pull" } else { "Oops" })
  paint_span(brush, span_to_heap(scene))
  paint_ring(brush, ring)
  if is_attached { paint_span(brush, span_from_swatch(scene)) }
}

// This bows away from the swatch, and straightens as it's pulled.
fn span_from_swatch(scene: Scene) -> List<Vector> {
  (stitch, ring) = (scene.cloth.place(scene.swatch.attached - 1), scene.loose_end.ring)
  slack = 1.0 - 0.8 * scene.loose_end.tension
  side = if scene.layout.is_tall { 1.0 } else { -1.0 }
  bow = (ring - stitch).turned().with_length(side * min(stitch.distance_to(ring) * 0.3, 3.5))
  kinked(
    stitch,
    stitch.toward(ring, 0.5) + bow * (slack * slack),
    ring,
    scene.swatch.pulled_count(),
    slack,
  )
}

// This curves round to land in line with the heap's newest kink.
fn span_to_heap(scene: Scene) -> List<Vector> {
  (ring, pulled) = (scene.loose_end.ring, scene.swatch.pulled_count())
  top = scene.heap_middle() + scene.heap.top(pulled)
  bend = top + scene.heap.heading(pulled).with_length(min(ring.distance_to(top) * 0.5, 5.0))
  kinked(ring, bend, top, pulled, 1.0)
}

// Yarn that has been knitted remembers it. The tail never was, so the kinks come only once some
// stitches have been `pulled`, and they move along with each one.
fn kinked(from: Vector, bend: Vector, to: Vector, pulled: Size, slack: F64) -> List<Vector> {
  length = from.distance_to(bend) + bend.distance_to(to)
  depth = kink_depth * slack * min(F64(pulled) / 6.0, 1.0)
  count = (length / twist_length).to_int_clamped(2, 400)
  List.filled_by(count + 1, at => {
    share = F64(at) / F64(count)
    wave = (tau * (share * length / kink_length - F64(pulled) * 0.37)).sin()
    fade = min((share * pi).sin() * 4.0, 1.0)
    across = (bend - from).toward(to - bend, share).turned()
    from.curve_to(to, bend, share) + across.with_length(depth * wave * fade)
  })
}

fn paint_span(brush: Brush, points: [Vector]) {
  brush.yarn_shadow(points, drop: 0.3, opacity: 0.3)
  brush.yarn(points, 1.0)
}

fn paint_ring(brush: Brush, middle: Vector) {
  pen = brush.pen
  brush.use_table_units()
  for (drop, width, color) in [
    (0.25, 0.5, "rgb(0 0 0 / 0.3)"),
    (0.0, 0.46, "#6e3f1f"),
    (-0.03, 0.32, "#b9763c"),
    (-0.09, 0.1, "#e0a868"),
  ] {
    pen.begin_path()
    pen.arc(middle.x + drop * 0.4, middle.y + drop, ring_radius, 0, tau)
    pen.line_width = width
    pen.stroke_style = color
    pen.stroke()
  }
}

// A red luggage label, tied to the ring.
fn paint_tag(brush: Brush, ring: Vector, word: Str) {
  pen = brush.pen
  brush.use_table_units()
  pen.translate(ring.x, ring.y)
  pen.rotate(-0.3)
  for (drop, color) in [(0.25, "rgb(0 0 0 / 0.3)"), (0.0, "#c2452d")] {
    pen.begin_path()
    for (x, y) in [(0.9, -0.4), (1.8, -1.1), (6.0, -1.1), (6.0, 1.1), (1.8, 1.1), (0.9, 0.4)] {
      pen.line_to(x, y + drop)
    }

    pen.fill_style = color
    pen.fill()
  }

  brush.write(word, Vector { x: 3.8 }, 1.45, "#fff4e0")
}
