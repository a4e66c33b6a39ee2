// Paints the hook, which is brass with a wooden handle.
import browser
import ../hook { Hook, hook_length }
import ../vector { Vector }
import ./brush { Brush }

pub fn paint(brush: Brush, hook: Hook) {
  drop = 0.25 + 0.5 * hook.lift
  aim_pen(brush, hook, drop)
  paint_shaft(brush.pen, 0.36, "rgb(0 0 0 / 0.3)")
  paint_handle(brush.pen, "rgb(0 0 0 / 0.3)")

  aim_pen(brush, hook, 0.0)
  for (width, color) in [(0.44, "#6b4a12"), (0.32, "#dcb04e"), (0.09, "#fbeab0")] {
    paint_shaft(brush.pen, width, color)
  }

  paint_handle(brush.pen, "#a5622f")
  brush.pen.stroke_style = "#5d3317"
  brush.pen.line_width = 0.1
  brush.pen.stroke()
  brush.write("Mend", Vector { x: 9.0, y: 0.04 }, 1.15, "#fff4e0")
}

// Puts the tip at the origin, with the handle along x.
fn aim_pen(brush: Brush, hook: Hook, drop: F64) {
  brush.use_table_units()
  brush.pen.translate(hook.tip.x + drop * 0.4, hook.tip.y + drop)
  brush.pen.rotate(0.04 + 0.75 * hook.lift)
}

fn paint_shaft(pen: CanvasRenderingContext2D, width: F64, color: Str) {
  pen.begin_path()
  pen.move_to(0.55, -0.42)
  pen.quadratic_curve_to(-0.75, -0.35, -0.1, 0.08)
  pen.quadratic_curve_to(0.6, 0.3, 1.8, 0.0)
  pen.line_to(5.0, 0.0)
  pen.line_width = width
  pen.stroke_style = color
  pen.stroke()
}

fn paint_handle(pen: CanvasRenderingContext2D, color: Str) {
  pen.begin_path()
  pen.move_to(5.0, -0.34)
  pen.bezier_curve_to(7.0, -0.75, hook_length, -1.2, hook_length, 0.0)
  pen.bezier_curve_to(hook_length, 1.2, 7.0, 0.75, 5.0, 0.34)
  pen.close_path()
  pen.fill_style = color
  pen.fill()
}
