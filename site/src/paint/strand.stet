// Paints the yarn that's on its way from the swatch to the heap, and the ring that it runs through.
import browser
import math { pi, tau }
import ../scene { Scene }
import ../vector { Vector }
import ./brush { Brush }

const kink_length = 1.9
const twist_length = 0.3
const ring_radius = 0.95

// `bow` is 1 or -1, for the side to which slack yarn bows.
data Kinks { depth: F64, travel: F64, bow: F64 }

pub fn paint(brush: Brush, scene: Scene) {
  end = scene.loose_end
  pulled = scene.swatch.pulled_count()
  heap_top = scene.heap_middle() + scene.heap.top(pulled)

  // The tail was never knitted, so the kinks come only after it, and move along as the yarn does.
  kinks = Kinks {
    depth: 0.3 * min(F64(pulled) / 6.0, 1.0),
    travel: F64(pulled) * -0.37,
    bow: if scene.layout.is_tall { 1.0 } else { -1.0 },
  }

  paint_tag(brush, end.ring, if scene.swatch.attached > 0 { "Pull" } else { "Oops" })
  paint_span(brush, kinked(end.ring, heap_top, 1.0, kinks))
  paint_ring(brush, end.ring)
  if scene.swatch.attached == 0 { return }
  last_stitch = scene.cloth.place(scene.swatch.attached - 1)
  paint_span(brush, kinked(last_stitch, end.ring, 1.0 - 0.8 * end.tension, kinks))
}

// Yarn that has been knitted remembers it. With less `slack`, it's straighter.
fn kinked(from: Vector, to: Vector, slack: F64, kinks: Kinks) -> List<Vector> {
  length = from.distance_to(to)
  across = (to - from).turned().with_length(1.0)
  bend = from.toward(to, 0.5) + across * (kinks.bow * min(length * 0.3, 3.5) * slack * slack)
  count = (length / twist_length).to_int_clamped(2, 400)
  List.filled_by(count + 1, at => {
    share = F64(at) / F64(count)
    wave = (tau * (share * length / kink_length + kinks.travel)).sin()
    fade = min((share * pi).sin() * 4.0, 1.0)
    from.curve_to(to, bend, share) + across * (kinks.depth * slack * wave * fade)
  })
}

fn paint_span(brush: Brush, points: [Vector]) {
  brush.yarn_shadow(points, drop: 0.3, opacity: 0.3)
  brush.yarn(points, 1.0)
}

fn paint_ring(brush: Brush, middle: Vector) {
  pen = brush.pen
  brush.use_table_units()
  for (drop, width, color) in [
    (0.25, 0.5, "rgb(0 0 0 / 0.3)"),
    (0.0, 0.46, "#6e3f1f"),
    (-0.03, 0.32, "#b9763c"),
    (-0.09, 0.1, "#e0a868"),
  ] {
    pen.begin_path()
    pen.arc(middle.x + drop * 0.4, middle.y + drop, ring_radius, 0, tau)
    pen.line_width = width
    pen.stroke_style = color
    pen.stroke()
  }
}

// A red luggage label, tied to the ring.
fn paint_tag(brush: Brush, ring: Vector, word: Str) {
  pen = brush.pen
  brush.use_table_units()
  pen.translate(ring.x, ring.y)
  pen.rotate(-0.3)
  for (drop, color) in [(0.25, "rgb(0 0 0 / 0.3)"), (0.0, "#c2452d")] {
    pen.begin_path()
    for (x, y) in [(0.9, -0.4), (1.8, -1.1), (6.0, -1.1), (6.0, 1.1), (1.8, 1.1), (0.9, 0.4)] {
      pen.line_to(x, y + drop)
    }

    pen.fill_style = color
    pen.fill()
  }

  brush.write(word, Vector { x: 3.8 }, 1.45, "#fff4e0")
}
