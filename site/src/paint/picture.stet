// Paints the whole table, from the back to the front.
import ../scene { Scene }
import ./brush { Brush }
import ./knitting
import ./marks
import ./strand

// `aim` is the stitch that the pointer or the keyboard is on.
pub fn paint(brush: Brush, scene: Scene, aim: Size?) {
  brush.clear()
  knitting.paint(brush, scene.swatch, scene.shape, scene.cloth)
  strand.paint(brush, scene, scene.layout.heap)
  if aim is some(id) { marks.paint_aim(brush, scene, id) }
}
