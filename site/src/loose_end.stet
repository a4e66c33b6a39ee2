// The loose end, which runs from the last stitch through a wooden ring to the heap.
import ./cloth { Cloth, Grip }
import ./ladder { has_ladder }
import ./pace { Pace }
import ./swatch { Swatch, is_same_knitting, keeps_twists }
import ./vector { Vector, settling }

// A hand takes up this much slack before anything gives.
const slack = 1.0

// These are in stitches a second.
const fastest_pull = 150.0
const row_speed = 26.0
const winding_speed = 90.0

// A hand at `place`, which has gone `distance` since it took hold.
pub data Pull { place: Vector, distance: F64 }

// What the yarn does with no hand on it. `out` goes on until that many stitches are left.
pub type Winding = still | out(left: Size) | back

// `tension` goes from 0 when the yarn is slack to 1 when it's taut.
pub type LooseEnd {
  pub readonly ring: Vector,
  pub readonly tension: F64 = 0.0,
  pub readonly winding: Winding = :still,
  pace: Pace = Pace(),
}

pub fn LooseEnd.new(ring: Vector) -> LooseEnd { LooseEnd { ring } }

pub fn LooseEnd.put_down(edit self, place: Vector) { @ring = place }
pub fn LooseEnd.wind(edit self, winding: Winding) { @winding = winding }

// Asks for `count` more stitches to be pulled than have been asked for already.
pub fn LooseEnd.pull_more(edit self, swatch: Swatch, count: Size) {
  @winding = :out(max(@left_after_winding(swatch) - count, 0))
}

// Asks for the rest of the row that the pulling will have reached.
pub fn LooseEnd.pull_row(edit self, swatch: Swatch) {
  left = @left_after_winding(swatch)
  if left == 0 { return }
  row = swatch.fabric.stitches[left - 1].row
  @winding = :out(swatch.fabric.stitches.count(stitch => stitch.row < row))
}

fn LooseEnd.left_after_winding(self, swatch: Swatch) -> Size {
  if @winding is :out(left) { min(left, swatch.attached) } else { swatch.attached }
}

// How many stitches will still be on the swatch, at the least, if no hand takes the yarn.
pub spec fn LooseEnd.keeps(self, swatch: Swatch) -> Int {
  if @winding is :out(left) and left < swatch.attached { left } else { swatch.attached }
}

pub fn LooseEnd.is_moving(self, rest: Vector) -> Bool {
  @winding != :still or @tension > 0.01 or @ring.distance_to(rest) > 0.01
}

// Taut yarn drags its stitch toward the ring.
pub fn LooseEnd.tugs(self, swatch: Swatch, cloth: Cloth) -> List<Grip> {
  if swatch.attached == 0 or @tension < 0.2 { return [] }
  id = swatch.attached - 1
  [Grip { id, offset: (@ring - cloth.place(id)).with_length(0.6 * @tension) }]
}

// Returns the stitches that it pulled out or knitted back. A hand takes over from any winding.
pub fn LooseEnd.advance(
  edit self,
  seconds: F64,
  edit swatch: Swatch,
  pull: Pull?,
  rest: Vector,
) -> List<Size> {
  claim is_same_knitting(old swatch, swatch) and keeps_twists(old swatch, swatch)
  claim swatch.wrong.size < old swatch.wrong.size or identical(swatch.wrong, old swatch.wrong)
  claim swatch.undone >= old swatch.undone
  spec is_knitting_back = pull is none and old @winding == :back
  claim if is_knitting_back {
    swatch.attached >= old swatch.attached
  } else {
    @winding != :back and swatch.attached <= old swatch.attached
  }

  claim if pull is none { @keeps(swatch) >= (old self).keeps(old swatch) }
  claim if pull is none and old @winding == :still {
    @winding == :still and identical(swatch, old swatch)
  }

  // Knitting back makes a rung only over a ladder.
  claim every id, state in swatch.states {
    if state == :dropped { has_ladder(old swatch, id) }
  }

  // It works only at the end of the yarn.
  claim every id in 0..min(swatch.attached, old swatch.attached) {
    swatch.states[id] == (old swatch).states[id]
  }

  if pull is not none { @winding = :still }
  speed = if pull is some(hand) { speed_of(hand) } else { @speed_unheld(swatch) }
  var moved = List<Size>()
  for _ in 0..@pace.steps(seconds, speed) {
    invariant keeps_twists(old swatch, swatch)
    invariant if @winding == :back { swatch.attached >= old swatch.attached }

    if pull is none and @is_wound(swatch) { break }
    moved.push((if @winding == :back { swatch.knit_back() } else { swatch.pull() }) else break)
  }

  if @is_wound(swatch) { @winding = :still }
  @ring =
    @ring.toward(pull?.place else rest, settling(seconds, if pull is none { 9.0 } else { 40.0 }))
  is_taut = speed > 0.0 and swatch.attached > 0
  @tension += ((if is_taut { 1.0 } else { 0.0 }) - @tension) * settling(seconds, 10.0)
  moved
}

// The yarn runs through the fingers, faster the further they've gone.
fn speed_of(pull: Pull) -> F64 {
  if pull.distance < slack { return 0.0 }
  min(3.0 + 0.9 * (pull.distance - slack).powi(2), fastest_pull)
}

fn LooseEnd.speed_unheld(self, swatch: Swatch) -> F64 {
  match @winding {
    :still => 0.0
    :out(left) => (F64(swatch.attached - left) * 0.7).clamp(row_speed, winding_speed)
    :back => winding_speed
  }
}

fn LooseEnd.is_wound(self, swatch: Swatch) -> Bool {
  match @winding {
    :still => true
    :out(left) => swatch.attached <= left
    :back => swatch.pulled_count() == 0
  }
}
