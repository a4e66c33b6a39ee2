// Paints the whole table, from the back to the front.
import browser
import ../design { Seed }
import ../layout { Camera }
import ../scene { Scene }
import ../things { Thing }
import ./brush { Brush }
import ./cable_needle
import ./crochet_hook
import ./knitting
import ./marks
import ./pile { Pile }
import ./pops
import ./strand
import ./wool { Wool }

// A painter keeps pictures that depend on all of these, so a change to one needs a new painter.
pub data Setup { camera: Camera, wool: Wool, seed: Seed }

pub type Painter { pub readonly setup: Setup, brush: Brush, pile: Pile }

pub fn Painter.new(pen: CanvasRenderingContext2D, setup: Setup) -> Painter {
  brush = Brush(pen, setup.camera, setup.wool)
  Painter { setup, brush, pile: Pile(brush) }
}

// `aim` is what the pointer or the keyboard is on.
pub fn Painter.paint(edit self, scene: Scene, aim: Thing?) {
  @brush.clear()
  knitting.paint(@brush, scene.swatch, scene.shape, scene.cloth)
  @pile.paint(@brush, scene.heap, scene.swatch.pulled_count(), scene.heap_middle())
  strand.paint(@brush, scene)
  pops.paint(@brush, scene.pops)
  cable_needle.paint(@brush, scene)
  if aim is some(:stitch(id)) { marks.paint_aim(@brush, scene, id) }
  if scene.hook.is_seeking() { marks.paint_feet(@brush, scene) }
  crochet_hook.paint(@brush, scene.hook)
}
