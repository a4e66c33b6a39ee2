// The ladders that are running just now. Each goes a stitch at a time, so that it can be watched.
import ./cloth { Cloth }
import ./ladder
import ./pace { Pace }
import ./swatch { Swatch }

const stitches_per_second = 22.0

// The loop at a ladder's foot slips out when the stitches this near it are stretched this much.
const strained_stitches = 4
const slipping_stretch = 0.09

// Each run ends at one of the `targets`.
pub type Runs { targets: List<Size> = [], pace: Pace = Pace() }

pub fn Runs.new() -> Runs { Runs {} }

pub fn Runs.is_empty(self) -> Bool { @targets.is_empty() }

// Starts a ladder from the top of this stitch's wale down to it.
pub fn Runs.free(edit self, swatch: Swatch, id: Size) {
  wale = swatch.fabric.wale(id)
  if @targets.any(target => target <= id and wale.has(target)) { return }
  @stop(wale)
  @targets.push(id)
}

pub fn Runs.stop(edit self, wale: [Size]) { @targets.retain(target => not wale.has(target)) }

// Runs each ladder one stitch further if the cloth is strained at its foot.
pub fn Runs.give_way(edit self, swatch: Swatch, cloth: Cloth) {
  for rung in ladder.lowest_rungs(swatch) {
    loop_below = swatch.fabric.stitches[rung].below else continue
    stretch = cloth.widening(swatch.fabric, loop_below, reach: strained_stitches)
    if stretch > slipping_stretch { @free(swatch, loop_below) }
  }
}

// Returns the stitches that it dropped.
pub fn Runs.advance(edit self, seconds: F64, edit swatch: Swatch) -> List<Size> {
  var dropped = List<Size>()
  for _ in 0..@pace.steps(seconds, stitches_per_second) {
    for target in replace(edit @targets, []) {
      id = ladder.run_toward(edit swatch, target) else continue
      dropped.push(id)
      if id != target { @targets.push(target) }
    }
  }

  dropped
}
