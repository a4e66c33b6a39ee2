// Paints the cable needle, and outlines the crossing that it has chosen or is held over.
import browser
import math { tau }
import ../chart { Side }
import ../needle { Outline, crossing_near, needle_reach, outline_of }
import ../repair
import ../scene { Scene }
import ../vector { Vector }
import ./brush { Brush }

const choosing_color = "#7b2fe0"

pub fn paint(brush: Brush, scene: Scene) {
  (needle, fabric) = (scene.needle, scene.swatch.fabric)
  if needle.chosen is some(crossing) {
    outline = outline_of(fabric, scene.cloth, crossing)
    if scene.swatch.can_recross(crossing) { paint_groups(brush, scene, crossing, outline) }
    paint_outline(brush, outline)
  }

  if needle.hand is some(place) and crossing_near(scene.swatch, scene.cloth, place) is some(near) {
    paint_outline(brush, outline_of(fabric, scene.cloth, near), dashes: [0.3, 0.5])
  }

  if needle.chosen is none and needle.hand is none {
    brush.use_table_units()
    brush.write("Cross", scene.layout.needle + Vector { y: 1.35 }, 1.15, "#e2d0ff")
  }

  drop = if needle.hand is none { 0.25 } else { 0.7 }
  paint_rod(brush, needle.place + Vector { x: drop * 0.4, y: drop }, 0.4, "rgb(0 0 0 / 0.3)")
  for (width, color) in [(0.5, "#3d1878"), (0.36, "#a574f2"), (0.1, "#eadcff")] {
    paint_rod(brush, needle.place, width, color)
  }
}

// Rungs hardly show a twist, so an open crossing has a band for each group, coloured as on the
// chart. In a swing they part, and cross again the other way.
fn paint_groups(brush: Brush, scene: Scene, crossing: Size, outline: Outline) {
  (pen, swing, charted) = (brush.pen, scene.needle.swing, scene.chart.crossings[crossing])
  now = repair.in_front(scene.chart, scene.swatch, crossing)
  front = if swing > 0.5 { now.opposite() } else { now }
  (middle, height) = (outline.middle, outline.reach.y - 0.6)
  brush.use_table_units()
  for side in [front.opposite(), front] {
    (way, stitches) = if side == :left { (-1.0, charted.left) } else { (1.0, charted.right) }
    foot = way * (outline.reach.x - 0.9)
    head = -foot * (tau * swing).cos()
    pen.begin_path()
    pen.move_to(middle.x + foot, middle.y + height)
    pen.line_to(middle.x + head, middle.y - height)
    fill = if side == front { front_color(side) } else { "#fffdf7" }
    for (edge, color) in [(0.2, "#2a2622"), (0.0, fill)] {
      pen.line_width = 0.3 + 0.3 * F64(stitches) + edge
      pen.stroke_style = color
      pen.stroke()
    }
  }
}

table front_color(side: Side) -> Str {
  :left  => "#b8492f"
  :right => "#2c5870"
}

// It has a dip in the middle, so that stitches can't slide off.
fn paint_rod(brush: Brush, middle: Vector, width: F64, color: Str) {
  pen = brush.pen
  brush.use_table_units()
  pen.translate(middle.x, middle.y)
  pen.begin_path()
  pen.move_to(-needle_reach, 0.0)
  pen.line_to(-1.1, 0.0)
  pen.bezier_curve_to(-0.5, 0.0, -0.5, 0.5, 0.0, 0.5)
  pen.bezier_curve_to(0.5, 0.5, 0.5, 0.0, 1.1, 0.0)
  pen.line_to(needle_reach, 0.0)
  pen.line_width = width
  pen.stroke_style = color
  pen.stroke()
}

// A white edge makes it show on any wool.
fn paint_outline(brush: Brush, outline: Outline, dashes: [F64] = []) {
  pen = brush.pen
  (corner, size) = (outline.middle - outline.reach, outline.reach * 2.0)
  brush.use_table_units()
  pen.begin_path()
  pen.round_rect(corner.x, corner.y, size.x, size.y, 0.7)
  pen.set_line_dash(dashes)
  for (width, color) in [(0.38, "#fff"), (0.22, choosing_color)] {
    pen.line_width = width
    pen.stroke_style = color
    pen.stroke()
  }

  pen.set_line_dash(List<F64>())
}
