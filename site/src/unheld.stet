// How the wool would lie if nothing were gripping it. A wide ladder strains its own foot, so it
// takes this second cloth to tell how much of the strain is a stretch's doing.
import ./change { Change }
import ./cloth { Cloth, Grip }
import ./swatch { Swatch }

// There's a second cloth only while the real one is gripped.
pub type Unheld { pub readonly cloth: Cloth? = none }

pub fn Unheld.new() -> Unheld { Unheld {} }

// It starts as a copy of the real cloth, from just before the first of the grips has moved that.
pub fn Unheld.keep_while_gripped(edit self, real: Cloth, grips: [Grip]) {
  if grips.is_empty() { @cloth = none } else if @cloth is none { @cloth = real }
}

// It feels all that the real cloth does, but for those grips.
pub fn Unheld.tick(edit self, swatch: Swatch, changes: [Change], tugs: [Grip]) {
  if edit @cloth is some(cloth) { cloth.tick(swatch, changes, tugs) }
}
