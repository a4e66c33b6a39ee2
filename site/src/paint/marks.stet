// Marks that show what a click would do.
import browser
import math { tau }
import ../ladder
import ../scene { Scene }
import ../vector { Vector }
import ./brush { Brush }

const dropping_color = "#e0321a"
const hooking_color = "#4fe0c8"

// Rings a stitch, and threads a line through all that would go with it.
pub fn paint_aim(brush: Brush, scene: Scene, id: Size) {
  is_knitted = scene.swatch.is_knitted(id)
  path = if is_knitted {
    ladder.path_to(scene.swatch, id)
  } else {
    ladder.rungs_with(scene.swatch, id)
  }

  pen = brush.pen
  brush.use_table_units()
  pen.stroke_style = if is_knitted { dropping_color } else { hooking_color }
  pen.line_width = 0.2
  for at in 1..path.size {
    (from, to) = (scene.cloth.place(path[at - 1]), scene.cloth.place(path[at]))
    is_buried = scene.shape.spots[path[at - 1]].height + scene.shape.spots[path[at]].height < -0.6
    pen.set_line_dash(if is_buried { [0.0, 0.38] } else { [] })
    pen.begin_path()
    pen.move_to(from.x, from.y)
    pen.line_to(to.x, to.y)
    pen.stroke()
  }

  pen.set_line_dash(List<F64>())
  paint_ring(pen, scene.cloth.place(id), 0.66)
}

// Rings the foot of each ladder, where the hook can catch it.
pub fn paint_feet(brush: Brush, scene: Scene) {
  brush.use_table_units()
  brush.pen.stroke_style = hooking_color
  brush.pen.line_width = 0.2
  for rung in ladder.lowest_rungs(scene.swatch) {
    paint_ring(brush.pen, scene.cloth.place(rung), 1.0)
  }
}

fn paint_ring(pen: CanvasRenderingContext2D, middle: Vector, radius: F64) {
  pen.begin_path()
  pen.arc(middle.x, middle.y, radius, 0, tau)
  pen.stroke()
}
