// One drop: the ladders that a tap or a press starts, what they take, and how to take that back.
import ./ladder { is_at_or_over }
import ./runs { Runs, are_the_fallen, has_stitch_to_drop }
import ./swatch { Swatch, is_only_laddered }
import ./ticks { tick_seconds }

// A drop is fresh for its first half second.
const fresh_ticks = (0.5 / tick_seconds).round().to_int_clamped()

// One of a drop's ladders. If it took over from a run in the same wale, `earlier` is where that one
// would have ended.
data Ladder { target: Size, earlier: Size? }

// Whether this ladder is the reason for a stitch to drop.
fn Ladder.takes(self, swatch: Swatch, id: Size) -> Bool {
  if @earlier is some(earlier) and id >= earlier { return false }
  id >= @target and swatch.fabric.wale(@target).has(id)
}

fn Ladder.stitches_to_drop(self, swatch: Swatch) -> List<Size> {
  require @target < swatch.states.size
  claim result.is_empty()
    == every id in 0..swatch.states.size { not (swatch.can_ladder(id) and @takes(swatch, id)) }

  swatch.fabric.wale(@target).filter(id => swatch.can_ladder(id) and @takes(swatch, id))
}

pub type Drop {
  running: List<Ladder>,
  planned: List<Size>,                   // All that its ladders set out to drop.
  pub readonly fallen: List<Size> = [],  // What they have dropped so far.
  wrong: Set<Size>,                      // The crossings that were wrong when it began.
  fresh_ticks_left: Int = fresh_ticks,
}

// The drop that ladders to `targets` would make, on top of `runs`. With no stitch to drop, they
// make none.
pub fn Drop.plan(swatch: Swatch, runs: Runs, targets: [Size]) -> Drop? {
  claim (result is not none) == any target in targets { has_stitch_to_drop(swatch, runs, target) }
  claim if result is some(drop)
      and runs.is_empty()
      and every target in targets { has_stitch_to_drop(swatch, runs, target) } {
    drop.is_all_since(swatch, swatch, runs) and every target in targets {
      any it in drop.running { it.target == target }
    }
  }

  running = targets
    .map(target => Ladder { target, earlier: runs.end_in_wale(swatch, target) })
    .filter(it => not it.stitches_to_drop(swatch).is_empty())
  if running.is_empty() { return none }
  Drop {
    running,
    planned: running.flat_map(it => it.stitches_to_drop(swatch)),
    wrong: swatch.wrong,
  }
}

pub fn Drop.is_fresh(self) -> Bool { @fresh_ticks_left > 0 }

pub fn Drop.is_fresh_at(self, id: Size) -> Bool { @is_fresh() and @planned.has(id) }

pub fn Drop.tick(edit self) {
  if @is_fresh() { @fresh_ticks_left -= 1 }
}

// Whether this drop is all that has happened to the swatch since `before`, and all that's running.
pub spec fn Drop.is_all_since(self, before: Swatch, swatch: Swatch, runs: Runs) -> Bool {
  is_only_laddered(before, swatch)
    and identical(@wrong, before.wrong)
    and are_the_fallen(@fallen, before, swatch)
    and @owns(runs, before)
}

// Whether every run is this drop's, and none took over from another.
pub spec fn Drop.owns(self, runs: Runs, swatch: Swatch) -> Bool {
  (every it in @running { it.earlier is none }) and every target: Size {
    if runs.has_target(target) {
      target < swatch.states.size and any it in @running { it.target == target }
    }
  }
}

// Whether each of these stitches was in the way of this drop's ladders, and of no earlier one.
pub spec fn Drop.accounts_for(self, swatch: Swatch, dropped: [Size]) -> Bool {
  every id in dropped {
    id < swatch.states.size
      and any it in @running { it.earlier is none and is_at_or_over(swatch, id, it.target) }
  }
}

// Keeps up with what all the runs have just dropped, of which only some may be its own.
pub fn Drop.follow(edit self, swatch: Swatch, runs: Runs, dropped: [Size]) {
  claim @fallen.size <= old @fallen.size + dropped.size
  claim every id in @fallen { (old @fallen).has(id) or dropped.has(id) }
  claim every id in old @fallen { @fallen.has(id) }
  claim if (old self).accounts_for(swatch, dropped) { @fallen == old @fallen + dropped }
  claim identical(@wrong, old @wrong) and if (old self).owns(runs, swatch) { @owns(runs, swatch) }

  for id in dropped {
    if @running.any(it => it.takes(swatch, id)) { @fallen.push(id) }
  }

  @running.retain(it => runs.end_in_wale(swatch, it.target) is not none)
}

pub fn Drop.can_cancel(self, swatch: Swatch) -> Bool {
  // A drop that's left to itself can be cancelled, for as long as there's any sign of it.
  claim every before: Swatch {
    every runs: Runs {
      if @is_all_since(before, swatch, runs) { result or (@fallen.is_empty() and runs.is_empty()) }
    }
  }

  rungs = @rungs(swatch)
  if rungs.is_empty() { return not @running.is_empty() }
  rungs.all(id => @has_footing(swatch, id)) and not @have_freed_a_twist(swatch, rungs)
}

// Its stitches, but for those that have been pulled out or knitted since.
fn Drop.rungs(self, swatch: Swatch) -> List<Size> {
  @fallen.filter(id => swatch.states[id] == :dropped)
}

// A stretch may have run a ladder further, and left the drop's rung no loop to go through.
fn Drop.has_footing(self, swatch: Swatch, rung: Size) -> Bool {
  swatch.fabric.stitches[rung].below is some(below)
    and (swatch.is_knitted(below) or @fallen.has(below))
}

// Taking back rungs that a new twist needed would fix a mistake for nothing.
fn Drop.have_freed_a_twist(self, swatch: Swatch, rungs: [Size]) -> Bool {
  claim if identical(@wrong, swatch.wrong) { not result }

  for crossing, crossed in swatch.fabric.crossings {
    if swatch.wrong.has(crossing) == @wrong.has(crossing) { continue }
    for own in crossed.first..crossed.end {
      if swatch.fabric.wale(own).any(id => id >= own and rungs.has(id)) { return true }
    }
  }

  false
}

// Whether just the rungs among `stitches` have been knitted, and each has come off the count.
pub spec fn are_taken_back(stitches: [Size], before: Swatch, after: Swatch) -> Bool {
  is_only_laddered(before, after)
    and after.knitted_or_counted() == before.knitted_or_counted()
    and every id, state in before.states {
      after.states[id] == if state == :dropped and stitches.has(id) { :knitted } else { state }
    }
}

pub fn Drop.cancel(self, edit swatch: Swatch, edit runs: Runs) {
  require @can_cancel(swatch)
  claim are_taken_back(@fallen, old swatch, swatch)
  claim 0 <= old swatch.undone - swatch.undone <= @fallen.size
  claim if @owns(old runs, old swatch) { runs.is_empty() }
  claim every id, state in swatch.states {
    if state != (old swatch).states[id] { not runs.are_in_wale(swatch, id) }
  }

  @stop_runs(swatch, edit runs)

  // This goes from the bottom up, and passes over any that have been pulled out since.
  upward = @fallen.sorted()
  for at, id in upward {
    invariant are_taken_back(upward[..at], old swatch, swatch)

    // The loop below it was never dropped, or else has already been knitted again.
    prove if (old swatch).states[id] == :dropped { @has_footing(old swatch, id) }
    prove if swatch.states[id] == :dropped { swatch.is_lowest_rung(id) }
    swatch.undrop(id)
  }
}

// Stops whatever is running in its wales, whether it or a stretch started that. A run that it took
// over from goes on again, unless the drop's own rungs show that it has already reached its end.
fn Drop.stop_runs(self, swatch: Swatch, edit runs: Runs) {
  claim if @owns(old runs, swatch) { runs.is_empty() }
  claim every id in @rungs(swatch) { not runs.are_in_wale(swatch, id) }

  rungs = @rungs(swatch)
  runs.stop_in_wales(swatch, @running.map(it => it.target) + rungs)
  for it in @running {
    earlier = it.earlier else continue
    if not swatch.fabric.wale(earlier).any(id => rungs.has(id)) { runs.start(swatch, earlier) }
  }
}

// Taking back all that fell gives the same stitches, the same tally and the same counts.
pub proof fn taking_back_restores(
  stitches: [Size],
  before: Swatch,
  dropped: Swatch,
  after: Swatch,
) {
  require is_only_laddered(before, dropped) and are_the_fallen(stitches, before, dropped)
  require are_taken_back(stitches, dropped, after)
  claim after == before

  prove after.states == before.states
}
