// Paints wool on a canvas, in the table's own units.
import browser
import ../layout { Camera }
import ../vector { Vector }
import ./stamps { Stamp, Stamps, shade_for }
import ./wool { Wool }

// Here the camera counts the canvas's own pixels.
pub data Brush { pen: CanvasRenderingContext2D, camera: Camera, wool: Wool, stamps: Stamps }

pub fn Brush.new(pen: CanvasRenderingContext2D, camera: Camera, wool: Wool) -> Brush {
  Brush { pen, camera, wool, stamps: Stamps(wool, camera.scale) }
}

pub fn Brush.clear(self) {
  @pen.reset_transform()
  @pen.clear_rect(0, 0, @pen.canvas.width, @pen.canvas.height)
}

// Sets the pen up for paths, which stamping undoes.
pub fn Brush.use_table_units(self) {
  @pen.set_transform(@camera.scale, 0, 0, @camera.scale, @camera.origin.x, @camera.origin.y)
  @pen.line_cap = :round
  @pen.line_join = :round
}

pub fn Brush.twist(self, from: Vector, to: Vector, thickness: F64, light: F64) {
  reach = (to - from) / 2.0
  @stamp(:twist, from + reach, reach, reach.turned().with_length(thickness / 2.0), light)
}

// A length of yarn through these points, as a row of twists that each lean on the next.
pub fn Brush.yarn(self, points: [Vector], light: F64, thickness: F64 = 0.42) {
  for at in 1..points.size {
    step = points[at] - points[at - 1]
    middle = points[at - 1] + step / 2.0
    reach = step.with_length(step.length() * 0.6 + 0.26) + step.turned().with_length(0.07)
    @twist(middle - reach, middle + reach, thickness, light)
  }
}

// The shadow of a length of yarn that's lifted `drop` off what's under it.
pub fn Brush.yarn_shadow(self, points: [Vector], drop: F64, opacity: F64) {
  @use_table_units()
  @pen.begin_path()
  for point in points { @pen.line_to(point.x + drop * 0.4, point.y + drop) }
  @pen.line_width = 0.66
  @pen.stroke_style = @wool.color(0.14, opacity: opacity)
  @pen.stroke()
}

// Centres words at a place in the pen's present frame. Browsers round a font of a pixel or two, so
// this shrinks a larger one.
pub fn Brush.write(self, words: Str, place: Vector, size: F64, color: Str) {
  @pen.save()
  @pen.translate(place.x, place.y)
  @pen.scale(size / 32.0, size / 32.0)
  @pen.font = "italic 600 32px 'Iowan Old Style', Palatino, Georgia, serif"
  @pen.text_align = :center
  @pen.text_baseline = :middle
  @pen.fill_style = color
  @pen.fill_text(words, 0, 0)
  @pen.restore()
}

pub fn Brush.shadow(self, middle: Vector, radius: F64, opacity: F64) {
  @pen.global_alpha = opacity
  @stamp(:shadow, middle, Vector { x: radius }, Vector { y: radius }, 1.0)
  @pen.global_alpha = 1
}

// `right` and `down` go from the stamp's middle to the middles of those two edges.
pub fn Brush.stamp(self, stamp: Stamp, middle: Vector, right: Vector, down: Vector, light: F64) {
  pixel = @camera.pixel_at(middle)
  (scale, size) = (@camera.scale, @stamps.size)
  @pen.set_transform(
    right.x * scale,
    right.y * scale,
    down.x * scale,
    down.y * scale,
    pixel.x,
    pixel.y,
  )
  @pen.draw_image(
    @stamps.sheet,
    size * F64(Int(stamp)),
    size * F64(shade_for(light)),
    size,
    size,
    -1,
    -1,
    2,
    2,
  )
}
