// Where things lie on the table, and how the table fits the canvas.
import ./vector { Vector }

pub const heap_radius = 5.8

// This many CSS pixels at the bottom of the canvas are kept clear for the caption.
const caption_room = 52.0

pub data Layout {
  is_tall: Bool,
  ring: Vector,  // Where the ring, the hook's tip and the needle's middle rest.
  hook: Vector,
  needle: Vector,
  heap: Vector,  // The heap's middle as it begins, and once it has all the yarn.
  whole_heap: Vector,
  top_left: Vector,  // The view has to show everything between these.
  bottom_right: Vector,
}

// The heap goes beside the swatch, or above it on a tall screen.
pub fn Layout.new(swatch_size: Vector, is_tall: Bool) -> Layout {
  right = swatch_size.x / 2.0
  bottom = swatch_size.y / 2.0
  hook = Vector { x: -6.0, y: bottom + 3.2 }
  needle = Vector { x: -10.8, y: bottom + 2.8 }
  if is_tall {
    return Layout {
      is_tall,
      ring: Vector { x: right - 7.0, y: -bottom - 6.0 },
      heap: Vector { x: -5.0, y: -bottom - 7.8 },
      whole_heap: Vector { y: -4.0 },
      hook,
      needle,
      top_left: Vector { x: -right - 3.2, y: -bottom - 15.0 },
      bottom_right: Vector { x: right + 3.2, y: bottom + 5.0 },
    }
  }

  Layout {
    is_tall,
    ring: Vector { x: right + 5.0, y: -bottom + 1.5 },
    heap: Vector { x: right + 8.3, y: 5.0 },
    whole_heap: Vector { x: 6.5, y: -2.0 },
    hook,
    needle,
    top_left: Vector { x: -right - 3.2, y: -bottom - 3.5 },
    bottom_right: Vector { x: right + 15.5, y: bottom + 5.0 },
  }
}

// Whichever layout shows the swatch larger on this canvas.
pub fn Layout.best(swatch_size: Vector, canvas_size: Vector) -> Layout {
  (wide, tall) = (Layout(swatch_size, is_tall: false), Layout(swatch_size, is_tall: true))
  if tall.camera(canvas_size).scale > wide.camera(canvas_size).scale { tall } else { wide }
}

// `scale` is a stitch's width in CSS pixels, and `origin` is the pixel at the swatch's middle.
pub data Camera { scale: F64, origin: Vector }

pub fn Layout.camera(self, canvas_size: Vector) -> Camera {
  span = @bottom_right - @top_left
  room = canvas_size - Vector { y: caption_room }
  scale = max(min(room.x / span.x, room.y / span.y), 1.0)
  Camera { scale, origin: room / 2.0 - @top_left.toward(@bottom_right, 0.5) * scale }
}

pub fn Camera.place_at(self, pixel: Vector) -> Vector { (pixel - @origin) / @scale }
pub fn Camera.pixel_at(self, place: Vector) -> Vector { @origin + place * @scale }
