// Where things lie on the table, and how the table fits the canvas.
import ./vector { Vector }

pub const heap_radius = 5.8

pub data Layout {
  ring: Vector,  // Where the ring and the hook's tip rest.
  hook: Vector,
  heap: Vector,  // The heap's middle as it begins, and once it has all the yarn.
  whole_heap: Vector,
  top_left: Vector,  // The view has to show everything between these.
  bottom_right: Vector,
}

// The heap goes beside the swatch, or above it on a tall screen.
pub fn Layout.new(swatch_size: Vector, is_tall: Bool) -> Layout {
  right = swatch_size.x / 2.0
  bottom = swatch_size.y / 2.0
  hook = Vector { x: -6.0, y: bottom + 3.2 }
  if is_tall {
    return Layout {
      ring: Vector { x: right - 7.0, y: -bottom - 6.0 },
      heap: Vector { x: -5.0, y: -bottom - 8.5 },
      whole_heap: Vector { y: -4.0 },
      hook,
      top_left: Vector { x: -right - 1.5, y: -bottom - 15.5 },
      bottom_right: Vector { x: right + 1.5, y: bottom + 8.5 },
    }
  }

  Layout {
    ring: Vector { x: right + 5.0, y: -bottom + 1.5 },
    heap: Vector { x: right + 8.3, y: 5.0 },
    whole_heap: Vector { x: 6.5, y: -2.0 },
    hook,
    top_left: Vector { x: -right - 3.2, y: -bottom - 3.5 },
    bottom_right: Vector { x: right + 15.5, y: bottom + 7.0 },
  }
}

// `scale` is a stitch's width in CSS pixels, and `origin` is the pixel at the swatch's middle.
pub data Camera { scale: F64, origin: Vector }

pub fn Layout.camera(self, canvas_size: Vector) -> Camera {
  span = @bottom_right - @top_left
  scale = max(min(canvas_size.x / span.x, canvas_size.y / span.y), 1.0)
  Camera { scale, origin: canvas_size / 2.0 - @top_left.toward(@bottom_right, 0.5) * scale }
}

pub fn Camera.place_at(self, pixel: Vector) -> Vector { (pixel - @origin) / @scale }
pub fn Camera.pixel_at(self, place: Vector) -> Vector { @origin + place * @scale }
