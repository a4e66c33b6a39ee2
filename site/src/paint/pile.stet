// Paints the heap. It has thousands of twists, so all but the newest are kept as a picture.
import browser
import ../heap { Heap, piece_count }
import ../layout { Camera, heap_radius }
import ../vector { Vector }
import ./brush { Brush }
import ./stamps { spare_canvas }

// The picture gains this many pieces at a time. It has to be painted afresh to lose any.
const batch = 48

// The picture has the heap's first `pieces`. It suits only the heap and the brush that it began
// with.
pub type Pile { brush: Brush, pieces: Size = 0 }

pub fn Pile.new(brush: Brush) -> Pile {
  half = ((heap_radius + 2.5) * brush.camera.scale).ceil()
  camera = Camera { scale: brush.camera.scale, origin: Vector { x: half, y: half } }
  Pile { brush: Brush { ..brush, pen: spare_canvas(half * 2.0, half * 2.0), camera } }
}

pub fn Pile.paint(edit self, onto: Brush, heap: Heap, pulled: Size, middle: Vector) {
  count = piece_count(pulled)
  @keep(heap, count / batch * batch)

  pixel = onto.camera.pixel_at(middle)
  origin = Vector { x: pixel.x.round(), y: pixel.y.round() }
  corner = origin - @brush.camera.origin
  onto.pen.reset_transform()
  onto.pen.draw_image(@brush.pen.canvas, corner.x, corner.y)
  paint_pieces(Brush { ..onto, camera: Camera { ..onto.camera, origin } }, heap, @pieces, count)
}

fn Pile.keep(edit self, heap: Heap, pieces: Size) {
  if pieces < @pieces {
    @brush.clear()
    @pieces = 0
  }

  paint_pieces(@brush, heap, @pieces, pieces)
  @pieces = pieces
}

// Each piece shades all that's under it, so the depths of the heap grow dark.
fn paint_pieces(brush: Brush, heap: Heap, from: Size, to: Size) {
  for index in from..to {
    piece = heap.piece(index)
    brush.yarn_shadow(piece[1..], drop: 0.16, opacity: 0.42)
    brush.yarn(piece, 0.97 + 0.03 * (F64(index) * 0.4).sin())
  }
}
