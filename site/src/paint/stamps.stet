// Small pictures that are painted once and then stamped thousands of times. All the wool on the
// page is made of one plump twist of yarn, in several shades.
import browser
import math { tau }
import random
import ./wool { Wool }

pub const shade_count = 12

const darkest = 0.42

// The twists are in a column, darkest first, with a soft shadow after them. Each is `width` by
// `height` pixels.
pub data Stamps { sheet: HTMLCanvasElement, width: F64, height: F64 }

// The cell that has the shadow.
pub const shadow_cell = shade_count

// The cell whose twist is nearest to this much light.
pub fn cell_for(light: F64) -> Int {
  share = (light - darkest) / (1.0 - darkest)
  (share * F64(shade_count - 1)).round().to_int_clamped(0, shade_count - 1)
}

// A stamp looks best at a little over the size at which it's used.
pub fn Stamps.new(wool: Wool, pixels_per_stitch: F64) -> Stamps {
  height = pixels_per_stitch.ceil() + 2.0
  width = height * 2.0
  pen = spare_canvas(width, height * F64(shade_count + 1))
  for cell in 0..=shade_count {
    // Each cell is drawn as if it went from -1 to 1 both ways.
    pen.set_transform(width / 2.0, 0, 0, height / 2.0, width / 2.0, height * (F64(cell) + 0.5))
    light = darkest + (1.0 - darkest) * F64(cell) / F64(shade_count - 1)
    if cell == shadow_cell { paint_shadow(pen) } else { paint_twist(pen, wool, light, seed: cell) }
  }

  Stamps { sheet: pen.canvas, width, height }
}

// A canvas that isn't on the page.
pub fn spare_canvas(width: F64, height: F64) -> CanvasRenderingContext2D {
  canvas = document.create_element("canvas")
  canvas.width = width.ceil().to_int_clamped(1, 8192)
  canvas.height = height.ceil().to_int_clamped(1, 8192)
  canvas.get_context("2d") else panic("a new canvas has a 2D context")
}

fn paint_twist(pen: CanvasRenderingContext2D, wool: Wool, light: F64, seed: Int = 0) {
  body = pen.create_radial_gradient(0.08, -0.1, 0.0, 0.0, 0.0, 0.9)
  body.add_color_stop(0.0, wool.color(light * 1.05))
  body.add_color_stop(0.55, wool.color(light * 0.97))
  body.add_color_stop(0.85, wool.color(light * 0.8))
  body.add_color_stop(1.0, wool.color(light * 0.56))

  pen.save()
  pen.begin_path()
  pen.arc(0, 0, 0.88, 0, tau)
  pen.fill_style = body
  pen.fill()
  pen.clip()
  paint_plies(pen, wool, light)
  pen.restore()
  paint_fibres(pen, wool, light, seed)
}

// The grooves between the plies, which wind round the yarn.
fn paint_plies(pen: CanvasRenderingContext2D, wool: Wool, light: F64) {
  pen.stroke_style = wool.color(light * 0.55, opacity: 0.3)
  pen.line_width = 0.09
  pen.begin_path()
  for x in [-0.7, -0.15, 0.4, 0.95] {
    pen.move_to(x - 0.6, 0.9)
    pen.quadratic_curve_to(x - 0.1, 0.2, x + 0.4, -0.9)
  }

  pen.stroke()
}

fn paint_fibres(pen: CanvasRenderingContext2D, wool: Wool, light: F64, seed: Int) {
  var rng = random.new(seed)
  pen.line_width = 0.035
  for _ in 0..26 {
    x = (rng.float() - 0.5) * 1.3
    y = (rng.float() - 0.5) * 1.4
    pen.stroke_style = wool.color(light * (0.75 + 0.4 * rng.float()), opacity: 0.4)
    pen.begin_path()
    pen.move_to(x - 0.25, y + 0.25)
    pen.quadratic_curve_to(x, y + (rng.float() - 0.5) * 0.3, x + 0.25, y - 0.25)
    pen.stroke()
  }
}

fn paint_shadow(pen: CanvasRenderingContext2D) {
  blur = pen.create_radial_gradient(0, 0, 0, 0, 0, 0.95)
  blur.add_color_stop(0.0, "rgb(14 10 8 / 1)")
  blur.add_color_stop(0.5, "rgb(14 10 8 / 0.55)")
  blur.add_color_stop(1.0, "rgb(14 10 8 / 0)")
  pen.fill_style = blur
  pen.fill_rect(-1, -1, 2, 2)
}
