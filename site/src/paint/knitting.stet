// Paints the swatch: a V for each knit, and a bump for each purl.
import browser
import ../cloth { Cloth }
import ../shape { Shape, row_height }
import ../swatch { Swatch }
import ../vector { Vector }
import ./brush { Brush }
import ./rungs
import ./stamps { stitch_stamp_reach }

// The outline of a loop that has nothing through it, in its stitch's frame.
const open_loop: List<(F64, F64)> = [
  (-0.36, 0.5), (-0.36, 1.0), (0.0, 1.35), (0.36, 1.0), (0.36, 0.5),
]

// A stitch's middle, the step from there to the next row, and a step of its width to the right.
data Frame { middle: Vector, up: Vector, right: Vector }

fn Frame.at(self, x: F64, y: F64) -> Vector { @middle + @right * x + @up * y }

pub fn paint(brush: Brush, swatch: Swatch, shape: Shape, cloth: Cloth) {
  paint_backing(brush, swatch, cloth)
  for layer in shape.layers {
    for id in layer {
      if swatch.states[id] != :dropped { continue }
      rungs.paint(brush, swatch, cloth, id, light: 0.95 + 0.1 * shape.spots[id].height)
    }

    for id in layer {
      height = shape.spots[id].height
      if swatch.is_knitted(id) and height > 0.45 {
        paint_cable_shadow(brush, cloth.place(id), height)
      }
    }

    for id in layer {
      if swatch.is_knitted(id) {
        paint_stitch(brush, swatch, cloth, id, shape.spots[id].height)
      }
    }
  }
}

// The yarn at the back, which joins each stitch to the next and shows dimly between them.
fn paint_backing(brush: Brush, swatch: Swatch, cloth: Cloth) {
  pen = brush.pen
  var joins = List<(Vector, Vector)>()
  for id in 1..swatch.attached {
    if swatch.is_knitted(id - 1) and swatch.is_knitted(id) {
      joins.push((cloth.place(id - 1), cloth.place(id)))
    }
  }

  brush.use_table_units()
  pen.begin_path()
  for (from, to) in joins {
    pen.move_to(from.x, from.y)
    pen.line_to(to.x, to.y)
  }

  pen.line_width = 0.95
  pen.stroke_style = brush.wool.color(0.34)
  pen.stroke()
  for (from, to) in joins {
    if from.distance_to(to) > 1.15 { brush.twist(from, to, 0.62, 0.56) }
  }
}

fn paint_cable_shadow(brush: Brush, place: Vector, height: F64) {
  brush.shadow(place + Vector { x: 0.1, y: 0.22 }, 1.2, opacity: 0.62 * height * height)
}

fn paint_stitch(brush: Brush, swatch: Swatch, cloth: Cloth, id: Size, height: F64) {
  stitch = swatch.fabric.stitches[id]
  frame = frame_of(swatch, cloth, id)

  // Handspun wool is never quite even.
  unevenness = F64(id * 7919 % 13 - 6) * 0.006
  light = unevenness + match stitch.face {
    :knit => 0.92 + height * if height > 0.0 { 0.08 } else { 0.24 }
    :purl => 0.72 + height * if height > 0.0 { 0.28 } else { 0.08 }
  }

  if swatch.loop_through(id) is none {
    brush.yarn(open_loop.map(((x, y)) => frame.at(x, y)), light)
  }

  match stitch.face {
    :knit => paint_knit(brush, frame, light)
    :purl => paint_purl(brush, frame, light)
  }

  if stitch.below is none { paint_cast_on(brush, frame) }
}

fn frame_of(swatch: Swatch, cloth: Cloth, id: Size) -> Frame {
  below = swatch.fabric.stitches[id].below
  above = swatch.loop_through(id)
  rise = cloth.place(above else id) - cloth.place(below else id)
  up = match (below, above) {
    (none, none) => Vector { y: -row_height }
    (some(_), some(_)) => rise / 2.0
    else => rise
  }

  width = (1.0 + cloth.widening(swatch.fabric, id)).clamp(0.8, 1.5)
  Frame { middle: cloth.place(id), up, right: up.turned().with_length(width) }
}

fn paint_knit(brush: Brush, frame: Frame, light: F64) {
  down = frame.up * (-stitch_stamp_reach / row_height)
  brush.stamp(:knit, frame.middle, frame.right * stitch_stamp_reach, down, light)
}

// A purl's bump stays nearly level, even where its wale leans.
fn paint_purl(brush: Brush, frame: Frame, light: F64) {
  right = Vector { x: frame.right.length() }.toward(frame.right, 0.3) * stitch_stamp_reach
  brush.stamp(:purl, frame.middle, right, right.turned().with_length(stitch_stamp_reach), light)
}

fn paint_cast_on(brush: Brush, frame: Frame) {
  edge = frame.middle + Vector { y: 0.6 }
  slant = Vector { x: 0.75, y: -0.2 }
  brush.twist(edge - slant, edge + slant, 0.62, 0.9)
}
