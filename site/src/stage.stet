// The canvas, and the loop that moves and paints what's on it.
import browser
import ./caption { caption }
import ./choices
import ./finish { Finish }
import ./keys
import ./layout { Camera }
import ./paint/picture { Painter, Setup }
import ./play
import ./vector { Vector }

// A hidden tab gets no frames, so a long gap between two counts as this many milliseconds.
const longest_frame = 100.0

type Cursor = default | pointer | grab | grabbing

pub view Stage() {
  <div class="table-top">
    <Canvas/>
    <p role="status" aria-busy={play.scene.is_busy()}>{caption(play.scene, play.aim)}</p>
    <Finish/>
  </div>
}

view Canvas() {
  live cursor = match play.aim {
    _ if not play.hands.is_empty() => Cursor.grabbing
    some(:stitch(_)) => :pointer
    some(_) => :grab
    none => :default
  }

  <canvas
    class={@cursor.name}
    role="application"
    tabindex="0"
    aria-label="The swatch. The arrows pick a stitch, and Enter drops it or mends its ladder."
    on.keydown={keys.press_on_swatch(event)}
    on.blur={play.aim_at(none)}
    on.mount={await animate(element)}
    on.pointerdown={play.press(event)}
    on.pointermove={play.move(event)}
    on.pointerup={play.lift(event)}
    on.pointercancel={play.interrupt(event)}
    on.lostpointercapture={play.interrupt(event)}
    on.pointerleave={play.aim_at(none)}
  ></canvas>
}

fn animate(canvas: HTMLCanvasElement) {
  pen = canvas.get_context("2d") else return
  ResizeObserver(_ => measure(canvas)).observe(canvas)
  window.on_resize(_ => measure(canvas))  // Zooming can change the pixels and leave the size.
  measure(canvas)

  var painter = Painter(pen, setup_for(canvas))
  loop {
    await until play.needs_frame
    var last_frame: F64? = none
    while play.needs_frame {
      now = await Window.next_frame()
      play.advance(min(now - (last_frame else now - 16.0), longest_frame) / 1000.0)
      last_frame = now
      setup = setup_for(canvas)
      if setup != painter.setup { painter = Painter(pen, setup) }
      painter.paint(play.scene, play.aim)
    }
  }
}

fn measure(canvas: HTMLCanvasElement) {
  play.resize(Vector { x: F64(canvas.client_width), y: F64(canvas.client_height) })
}

fn setup_for(canvas: HTMLCanvasElement) -> Setup {
  Setup { camera: fit(canvas), wool: choices.wool, seed: play.scene.seed }
}

// Gives the canvas a pixel for each of the screen's, and returns the camera for those pixels. More
// than two to a CSS pixel would cost more than it shows.
fn fit(canvas: HTMLCanvasElement) -> Camera {
  ratio = min(window.device_pixel_ratio, 2.0)
  width = (play.canvas_size.x * ratio).round().to_int_clamped(1, 8192)
  height = (play.canvas_size.y * ratio).round().to_int_clamped(1, 8192)
  if canvas.width != width { canvas.width = width }
  if canvas.height != height { canvas.height = height }
  Camera { scale: play.camera.scale * ratio, origin: play.camera.origin * ratio }
}
