// Paints the yarn that's on its way from the swatch to the heap, and the ring that it runs through.
import browser
import math { tau }
import ../scene { Scene }
import ../spans
import ../tag { tag_angle, tag_outline, tag_word_middle }
import ../vector { Vector }
import ./brush { Brush }

const ring_radius = 0.95

pub fn paint(brush: Brush, scene: Scene) {
  ring = scene.loose_end.ring
  is_attached = scene.swatch.attached > 0
  paint_tag(brush, ring, if is_attached { "Pull" } else { "Oops" })
  paint_span(brush, spans.to_heap(scene))
  paint_ring(brush, ring)
  paint_span(brush, spans.from_swatch(scene))
}

fn paint_span(brush: Brush, points: [Vector]) {
  brush.yarn_shadow(points, drop: 0.3, opacity: 0.3)
  brush.yarn(points, 1.0)
}

fn paint_ring(brush: Brush, middle: Vector) {
  pen = brush.pen
  brush.use_table_units()
  for (drop, width, color) in [
    (0.25, 0.5, "rgb(0 0 0 / 0.3)"),
    (0.0, 0.46, "#6e3f1f"),
    (-0.03, 0.32, "#b9763c"),
    (-0.09, 0.1, "#e0a868"),
  ] {
    pen.begin_path()
    pen.arc(middle.x + drop * 0.4, middle.y + drop, ring_radius, 0, tau)
    pen.line_width = width
    pen.stroke_style = color
    pen.stroke()
  }
}

// A red luggage label, tied to the ring.
fn paint_tag(brush: Brush, ring: Vector, word: Str) {
  pen = brush.pen
  brush.use_table_units()
  pen.translate(ring.x, ring.y)
  pen.rotate(tag_angle)
  for (drop, color) in [(0.25, "rgb(0 0 0 / 0.3)"), (0.0, "#c2452d")] {
    pen.begin_path()
    for (x, y) in tag_outline { pen.line_to(x, y + drop) }

    pen.fill_style = color
    pen.fill()
  }

  brush.write(word, tag_word_middle, 1.45, "#fff4e0")
}
