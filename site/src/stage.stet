// The canvas, which keeps itself sharp at any size.
import browser
import ./design { Design }
import ./layout { Camera, Layout }
import ./paint/brush { Brush }
import ./paint/knitting
import ./shape { Shape }
import ./swatch { Swatch }
import ./vector { Vector }

fn paint(canvas: HTMLCanvasElement) {
  pen = canvas.get_context("2d") else return
  size = Vector { x: F64(canvas.client_width), y: F64(canvas.client_height) }
  ratio = window.device_pixel_ratio
  canvas.width = (size.x * ratio).to_int_clamped(1, 8192)
  canvas.height = (size.y * ratio).to_int_clamped(1, 8192)

  swatch = Swatch(Design(6).chart().knit())
  shape = Shape(swatch.fabric)
  camera = Layout(shape.size, size.y > size.x).camera(size * ratio)
  knitting.paint(Brush(pen, camera, :bawneen), swatch, shape, shape.spots.map(spot => spot.place))
}

pub view Stage() {
  <canvas
    role="img"
    aria-label="The swatch"
    on.mount={ResizeObserver(_ => paint(element)).observe(element)}
  ></canvas>
}
