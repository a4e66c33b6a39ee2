// Paints wool on a canvas, in the table's own units.
import browser
import ../layout { Camera }
import ../vector { Vector }
import ./stamps { Stamps, cell_for, shadow_cell }
import ./wool { Wool }

// Here the camera counts the canvas's own pixels.
pub data Brush { pen: CanvasRenderingContext2D, camera: Camera, wool: Wool, stamps: Stamps }

pub fn Brush.new(pen: CanvasRenderingContext2D, camera: Camera, wool: Wool) -> Brush {
  Brush { pen, camera, wool, stamps: Stamps(wool, camera.scale) }
}

pub fn Brush.clear(self) {
  @pen.reset_transform()
  @pen.clear_rect(0, 0, @pen.canvas.width, @pen.canvas.height)
}

// Sets the pen up for paths, which stamping undoes.
pub fn Brush.use_table_units(self) {
  @pen.set_transform(@camera.scale, 0, 0, @camera.scale, @camera.origin.x, @camera.origin.y)
  @pen.line_cap = :round
  @pen.line_join = :round
}

pub fn Brush.twist(self, from: Vector, to: Vector, thickness: F64, light: F64) {
  @stamp(cell_for(light), from, to, thickness)
}

// A length of yarn through these points, as a row of twists that each lean on the next.
pub fn Brush.yarn(self, points: [Vector], light: F64) {
  for at in 1..points.size {
    step = points[at] - points[at - 1]
    middle = points[at - 1] + step / 2.0
    reach = step.with_length(step.length() * 0.6 + 0.26) + step.turned().with_length(0.07)
    @twist(middle - reach, middle + reach, 0.42, light)
  }
}

pub fn Brush.shadow(self, from: Vector, to: Vector, thickness: F64, opacity: F64) {
  @pen.global_alpha = opacity
  @stamp(shadow_cell, from, to, thickness)
  @pen.global_alpha = 1
}

fn Brush.stamp(self, cell: Int, from: Vector, to: Vector, thickness: F64) {
  start = @camera.pixel_at(from)
  along = (to - from) * @camera.scale
  across = along.turned().with_length(thickness * @camera.scale)
  (width, height) = (@stamps.width, @stamps.height)
  @pen.set_transform(along.x, along.y, across.x, across.y, start.x, start.y)
  @pen.draw_image(@stamps.sheet, 0, height * F64(cell), width, height, 0, -0.5, 1, 1)
}
