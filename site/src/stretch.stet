// "Stretch it", which draws the swatch's edges apart for a moment with no hand on them.
import ./cloth { Grip }
import ./swatch { Swatch }
import ./ticks { tick_seconds }
import ./vector { Vector, eased }

// Wool that's been drawn no further than this, by a hand or the button, can't make a ladder run.
pub const firm_stretch = 1.5

// It lasts this long, and spends the first part drawing the edges out.
const stretch_seconds = 1.2
const drawing_seconds = 0.4

pub type Stretch { seconds_left: F64 = 0.0 }

pub fn Stretch.new() -> Stretch { Stretch {} }

pub fn Stretch.is_over(self) -> Bool { @seconds_left == 0.0 }

pub fn Stretch.is_firm(self) -> Bool { @reach() > firm_stretch }

// Asking again keeps the swatch wide for longer, from wherever its edges have got to.
pub fn Stretch.start(edit self) {
  @seconds_left = if @is_over() {
    stretch_seconds
  } else {
    max(@seconds_left, stretch_seconds - drawing_seconds)
  }
}

pub fn Stretch.tick(edit self) { @seconds_left = max(@seconds_left - tick_seconds, 0.0) }

// It grips both edges at every fourth row.
pub fn Stretch.grips(self, swatch: Swatch) -> List<Grip> {
  if @is_over() { return [] }
  reach = @reach()
  var grips = List<Grip>()
  for id, stitch in swatch.fabric.stitches[..swatch.attached] {
    if stitch.row % 4 != 0 or not swatch.fabric.is_at_edge(id) { continue }
    grips.push(Grip { id, offset: Vector { x: if stitch.column == 0 { -reach } else { reach } } })
  }

  grips
}

// How far it has drawn each edge out.
fn Stretch.reach(self) -> F64 {
  if @is_over() { return 0.0 }
  3.0 * eased((stretch_seconds - @seconds_left) / drawing_seconds)
}
