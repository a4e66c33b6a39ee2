// Small pictures that are painted once and then stamped thousands of times. All the wool on the
// page is made of one plump twist of yarn.
import browser
import math { tau }
import random
import ../vector { Vector }
import ./wool { Wool }

const shade_count = 14
const darkest = 0.42

// Each stamp is drawn in a square that goes from -1 to 1 both ways. For a stitch, 1 is this many
// stitch widths.
pub const stitch_stamp_reach = 0.85

pub type Stamp = twist | knit | purl | shadow

// The sheet has a column for each kind of stamp and a row for each shade, and its cells are `size`
// pixels square. A browser can draw from one sheet faster than from many.
pub data Stamps { sheet: HTMLCanvasElement, size: F64 }

// The row that's nearest to this much light.
pub fn shade_for(light: F64) -> Int {
  share = (light - darkest) / (1.0 - darkest)
  (share * F64(shade_count - 1)).round().to_int_clamped(0, shade_count - 1)
}

pub fn Stamps.new(wool: Wool, pixels_per_stitch: F64) -> Stamps {
  size = (pixels_per_stitch * stitch_stamp_reach * 2.5).ceil()
  pen = spare_canvas(size * F64(Stamp.all.size), size * F64(shade_count))
  for shade in 0..shade_count {
    light = darkest + (1.0 - darkest) * F64(shade) / F64(shade_count - 1)
    for column, stamp in Stamp.all {
      pen.set_transform(
        size / 2.0,
        0,
        0,
        size / 2.0,
        size * (F64(column) + 0.5),
        size * (F64(shade) + 0.5),
      )
      paint_stamp(pen, stamp, wool, light)
    }
  }

  Stamps { sheet: pen.canvas, size }
}

fn paint_stamp(pen: CanvasRenderingContext2D, stamp: Stamp, wool: Wool, light: F64) {
  match stamp {
    :twist => paint_twist(pen, wool, light)
    :knit => {
      paint_leg(pen, Vector { x: -0.31 }, Vector { x: -0.28, y: -0.82 }, wool, light + 0.03)
      paint_leg(pen, Vector { x: 0.31 }, Vector { x: 0.28, y: -0.82 }, wool, light - 0.03)
    }
    // A purl shows the yarn that dips to the next stitch, and the head of the loop below.
    :purl => {
      paint_leg(pen, Vector { x: 0.45, y: 0.42 }, Vector { x: 0.54 }, wool, light - 0.12)
      paint_leg(pen, Vector {}, Vector { x: 0.66 }, wool, light)
    }
    :shadow => paint_shadow(pen)
  }
}

// A twist that goes `reach` each way from `middle`.
fn paint_leg(pen: CanvasRenderingContext2D, middle: Vector, reach: Vector, wool: Wool, light: F64) {
  across = reach.turned().with_length(0.36)
  pen.save()
  pen.transform(reach.x, reach.y, across.x, across.y, middle.x, middle.y)
  paint_twist(pen, wool, light)
  pen.restore()
}

// A canvas that isn't on the page.
pub fn spare_canvas(width: F64, height: F64) -> CanvasRenderingContext2D {
  canvas = document.create_element("canvas")
  canvas.width = width.ceil().to_int_clamped(1, 8192)
  canvas.height = height.ceil().to_int_clamped(1, 8192)
  canvas.get_context("2d") else panic("a new canvas has a 2D context")
}

fn paint_twist(pen: CanvasRenderingContext2D, wool: Wool, light: F64) {
  body = pen.create_radial_gradient(0.08, -0.1, 0.0, 0.0, 0.0, 0.9)
  body.add_color_stop(0.0, wool.color(light * 1.05))
  body.add_color_stop(0.55, wool.color(light * 0.97))
  body.add_color_stop(0.85, wool.color(light * 0.8))
  body.add_color_stop(1.0, wool.color(light * 0.56))

  pen.save()
  pen.begin_path()
  pen.arc(0, 0, 0.88, 0, tau)
  pen.fill_style = body
  pen.fill()
  pen.clip()
  paint_plies(pen, wool, light)
  pen.restore()
  paint_fibres(pen, wool, light)
}

// The grooves between the plies, which wind round the yarn.
fn paint_plies(pen: CanvasRenderingContext2D, wool: Wool, light: F64) {
  pen.stroke_style = wool.color(light * 0.55, opacity: 0.3)
  pen.line_width = 0.09
  pen.begin_path()
  for x in [-0.7, -0.15, 0.4, 0.95] {
    pen.move_to(x - 0.6, 0.9)
    pen.quadratic_curve_to(x - 0.1, 0.2, x + 0.4, -0.9)
  }

  pen.stroke()
}

fn paint_fibres(pen: CanvasRenderingContext2D, wool: Wool, light: F64) {
  var rng = random.new(shade_for(light))
  pen.line_width = 0.035
  for _ in 0..26 {
    x = (rng.float() - 0.5) * 1.3
    y = (rng.float() - 0.5) * 1.4
    pen.stroke_style = wool.color(light * (0.75 + 0.4 * rng.float()), opacity: 0.4)
    pen.begin_path()
    pen.move_to(x - 0.25, y + 0.25)
    pen.quadratic_curve_to(x, y + (rng.float() - 0.5) * 0.3, x + 0.25, y - 0.25)
    pen.stroke()
  }
}

fn paint_shadow(pen: CanvasRenderingContext2D) {
  blur = pen.create_radial_gradient(0, 0, 0, 0, 0, 0.95)
  blur.add_color_stop(0.0, "rgb(14 10 8 / 1)")
  blur.add_color_stop(0.5, "rgb(14 10 8 / 0.55)")
  blur.add_color_stop(1.0, "rgb(14 10 8 / 0)")
  pen.fill_style = blur
  pen.fill_rect(-1, -1, 2, 2)
}
