// The ladders that are running just now. Each goes a stitch at a time, so that it can be watched.
import ./cloth { Cloth }
import ./ladder { is_at_or_over }
import ./pace { Pace }
import ./swatch { Swatch, is_same_knitting }

const stitches_per_second = 22.0

// The loop at a ladder's foot slips out when the stitches this near it are stretched this much.
const strained_stitches = 4
const slipping_stretch = 0.09

// A wide ladder strains its own foot as much as that, so a stretch also has to add this much.
const least_added_stretch = 0.05

pub type Runs {
  targets: List<Size> = [],  // Each run ends at one of these.
  pace: Pace = Pace(),
  strains_before: List<F64> = [],  // The strain at each stitch when the wool was taken hold of.
}

pub fn Runs.new() -> Runs { Runs {} }

pub fn Runs.is_empty(self) -> Bool { @targets.is_empty() }

// Starts a ladder from the top of this stitch's wale down to it.
pub fn Runs.free(edit self, swatch: Swatch, id: Size) {
  wale = swatch.fabric.wale(id)
  if @targets.any(target => target <= id and wale.has(target)) { return }
  @stop(wale)
  @targets.push(id)
}

pub fn Runs.stop(edit self, wale: [Size]) { @targets.retain(target => not wale.has(target)) }

fn strain_at(swatch: Swatch, cloth: Cloth, id: Size) -> F64 {
  cloth.widening(swatch.fabric, id, reach: strained_stitches)
}

pub fn Runs.note_strains(edit self, swatch: Swatch, cloth: Cloth) {
  @strains_before = List.filled_by(swatch.states.size, id => strain_at(swatch, cloth, id))
}

// Runs each ladder one stitch further if a stretch is straining the cloth at its foot.
pub fn Runs.give_way(edit self, swatch: Swatch, cloth: Cloth) {
  for rung in ladder.lowest_rungs(swatch) {
    loop_below = swatch.fabric.stitches[rung].below else continue
    limit = max(slipping_stretch, @strains_before[loop_below] + least_added_stretch)
    if strain_at(swatch, cloth, loop_below) > limit { @free(swatch, loop_below) }
  }
}

// Returns the stitches that it dropped.
pub fn Runs.advance(edit self, seconds: F64, edit swatch: Swatch) -> List<Size> {
  claim is_same_knitting(old swatch, swatch)

  var dropped = List<Size>()
  for _ in 0..@pace.steps(seconds, stitches_per_second) {
    for target in replace(edit @targets, []) {
      id = ladder.run_toward(edit swatch, target) else continue
      dropped.push(id)
      if id != target { @targets.push(target) }
    }
  }

  dropped
}
