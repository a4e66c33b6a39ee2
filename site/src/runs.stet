// The ladders that are running just now. Each goes a stitch at a time, so that it can be watched.
import ./cloth { Cloth }
import ./ladder { has_ladder, is_at_or_over, is_run_out }
import ./pace { Pace }
import ./swatch { Swatch, is_only_laddered }

const stitches_per_second = 22.0

// The loop at a ladder's foot slips out when the stitches this near it are stretched this much.
const strained_stitches = 4
const slipping_stretch = 0.09

// A wide ladder strains its own foot as much as that, so a stretch also has to add this much.
const least_added_stretch = 0.05

pub type Runs {
  targets: List<Size> = [],  // Each run ends at one of these.
  pace: Pace = Pace(),
}

pub fn Runs.new() -> Runs { Runs {} }

pub fn Runs.is_empty(self) -> Bool { @targets.is_empty() }

pub spec fn Runs.has_target(self, id: Size) -> Bool { @targets.has(id) }

// Whether a stitch is in the way of one of the runs.
pub spec fn Runs.reach(self, swatch: Swatch, id: Int) -> Bool {
  any target in @targets { is_at_or_over(swatch, id, target) }
}

// Whether a ladder to `target` would drop some stitch that the runs aren't going to.
pub spec fn has_stitch_to_drop(swatch: Swatch, runs: Runs, target: Size) -> Bool {
  any id in 0..swatch.states.size {
    swatch.can_ladder(id) and is_at_or_over(swatch, id, target) and not runs.reach(swatch, id)
  }
}

pub spec fn Runs.are_in_wale(self, swatch: Swatch, id: Int) -> Bool {
  any target in @targets { swatch.fabric.in_one_wale(target, id) }
}

// Where the run in this stitch's wale will end, if there is one.
pub fn Runs.end_in_wale(self, swatch: Swatch, id: Size) -> Size? {
  require id < swatch.states.size
  claim (result is none) == every target in @targets {
    not (target < swatch.states.size and swatch.fabric.in_one_wale(target, id))
  }

  claim every other in 0..swatch.states.size {
    if swatch.fabric.in_one_wale(other, id) {
      @reach(swatch, other) == (result is some(end) and other >= end)
    }
  }

  swatch.fabric.wale(id).first_where(other => @targets.has(other))
}

// Starts a run from the top of this stitch's wale down to it. A wale has one run, so this takes
// over from any that would end higher up.
pub fn Runs.start(edit self, swatch: Swatch, id: Size) {
  claim every other in 0..swatch.states.size {
    @reach(swatch, other) == ((old self).reach(swatch, other) or is_at_or_over(swatch, other, id))
  }

  claim every target in @targets { target == id or (old @targets).has(target) }

  wale = swatch.fabric.wale(id)
  if @targets.any(target => target <= id and wale.has(target)) { return }
  @stop_in_wale(wale)
  @targets.push(id)
}

// Stops any run in these stitches' wales.
pub fn Runs.stop_in_wales(edit self, swatch: Swatch, ids: [Size]) {
  claim every target in @targets { (old @targets).has(target) }
  claim every id in ids { not @are_in_wale(swatch, id) }

  for id in ids { @stop_in_wale(swatch.fabric.wale(id)) }
}

fn Runs.stop_in_wale(edit self, wale: [Size]) {
  claim every target: Size {
    @targets.has(target) == ((old @targets).has(target) and not wale.has(target))
  }

  @targets.retain(target => not wale.has(target))
}

fn strain_at(swatch: Swatch, cloth: Cloth, id: Size) -> F64 {
  cloth.widening(swatch.fabric, id, reach: strained_stitches)
}

// Runs each ladder one stitch further if a stretch is straining the cloth at its foot. `unheld`
// is the same cloth as it would lie with no hand on it.
pub fn Runs.give_way(edit self, swatch: Swatch, cloth: Cloth, unheld: Cloth) {
  // No stretch can start a ladder where there's none.
  claim every id in 0..swatch.states.size {
    if @reach(swatch, id) { (old self).reach(swatch, id) or has_ladder(swatch, id) }
  }

  claim every target in @targets { (old @targets).has(target) or has_ladder(swatch, target) }

  for rung in ladder.lowest_rungs(swatch) {
    loop_below = swatch.fabric.stitches[rung].below else panic("a foot has a loop below it")
    limit = max(slipping_stretch, strain_at(swatch, unheld, loop_below) + least_added_stretch)
    if strain_at(swatch, cloth, loop_below) > limit { @start(swatch, loop_below) }
  }
}

// What it is for runs to go on for a while, from `runs` and `before` to `later` and `after`.
pub spec fn have_run(runs: Runs, before: Swatch, later: Runs, after: Swatch) -> Bool {
  // They drop only what's in their way.
  keep_to_their_ladders = every id, state in after.states {
    state == before.states[id] or (state == :dropped and runs.reach(before, id))
  }

  // They take on no more, and don't end with any of it left to do.
  keep_their_targets = every target in later.targets { runs.targets.has(target) }
  go_all_the_way = every target in runs.targets {
    later.targets.has(target) or is_run_out(after, target)
  }

  keep_to_their_ladders and keep_their_targets and go_all_the_way
}

// Whether `dropped` are just the stitches that have changed, and each has been dropped and counted.
pub spec fn are_the_fallen(dropped: [Size], before: Swatch, after: Swatch) -> Bool {
  after.undone == before.undone + dropped.size
    and after.knitted_or_counted() == before.knitted_or_counted()
    and (every id in dropped { id < before.states.size and before.states[id] == :knitted })
    and every id, state in after.states {
      state == if dropped.has(id) { :dropped } else { before.states[id] }
    }
}

pub proof fn falls_add_up(
  first: [Size],
  more: [Size],
  start: Swatch,
  between: Swatch,
  end: Swatch,
) {
  require is_only_laddered(start, between) and are_the_fallen(first, start, between)
  require is_only_laddered(between, end) and are_the_fallen(more, between, end)
  claim are_the_fallen(first + more, start, end)
}

// Returns the stitches that it dropped.
pub fn Runs.advance(edit self, seconds: F64, edit swatch: Swatch) -> List<Size> {
  claim is_only_laddered(old swatch, swatch)
  claim have_run(old self, old swatch, self, swatch) and are_the_fallen(result, old swatch, swatch)

  var dropped = List<Size>()
  for _ in 0..@pace.steps(seconds, stitches_per_second) {
    invariant is_only_laddered(old swatch, swatch)
    invariant have_run(old self, old swatch, self, swatch)

    dropped.append(@step(edit swatch))
  }

  dropped
}

fn Runs.step(edit self, edit swatch: Swatch) -> List<Size> {
  claim is_only_laddered(old swatch, swatch)
  claim have_run(old self, old swatch, self, swatch) and are_the_fallen(result, old swatch, swatch)

  var dropped = List<Size>()
  for target in replace(edit @targets, []) {
    id = ladder.run_toward(edit swatch, target) else continue
    dropped.push(id)
    if id != target { @targets.push(target) }
  }

  dropped
}
