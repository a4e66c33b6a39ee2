// What the latest drop has done, so that it can be cancelled.
import ./ladder { is_at_or_over }
import ./runs { Runs, are_the_fallen, has_stitch_to_drop }
import ./swatch { Swatch, is_only_laddered }

// One of a drop's ladders. If it took over from a run in the same wale, `earlier` is where that one
// would have ended.
data Ladder { target: Size, earlier: Size? }

// Whether this ladder is the reason for a stitch to drop.
fn Ladder.takes(self, swatch: Swatch, id: Size) -> Bool {
  if @earlier is some(earlier) and id >= earlier { return false }
  id >= @target and swatch.fabric.wale(@target).has(id)
}

fn Ladder.stitches_to_drop(self, swatch: Swatch) -> List<Size> {
  require @target < swatch.states.size
  claim result.is_empty()
    == every id in 0..swatch.states.size { not (swatch.can_ladder(id) and @takes(swatch, id)) }

  swatch.fabric.wale(@target).filter(id => swatch.can_ladder(id) and @takes(swatch, id))
}

pub type LastDrop {
  running: List<Ladder> = [],
  pub readonly stitches: List<Size> = [],  // What its ladders have dropped so far.
  wrong: Set<Size> = Set(),                // The crossings that were wrong when it began.
}

// With no drop to remember, there's nothing to cancel.
pub fn LastDrop.new() -> LastDrop { LastDrop {} }

// Whether this drop is all that has happened to the swatch since `before`, and all that's running.
pub spec fn LastDrop.is_all_since(self, before: Swatch, swatch: Swatch, runs: Runs) -> Bool {
  is_only_laddered(before, swatch)
    and identical(@wrong, before.wrong)
    and are_the_fallen(@stitches, before, swatch)
    and @owns(runs, before)
}

// Whether every run is this drop's, and none took over from another.
pub spec fn LastDrop.owns(self, runs: Runs, swatch: Swatch) -> Bool {
  (every it in @running { it.earlier is none }) and every target: Size {
    if runs.has_target(target) {
      target < swatch.states.size and any it in @running { it.target == target }
    }
  }
}

// Ladders to `targets` are about to join `runs`. Returns false unless they have a stitch to drop,
// which makes them a new drop.
pub fn LastDrop.start(edit self, swatch: Swatch, runs: Runs, targets: [Size]) -> Bool {
  claim result == any target in targets { has_stitch_to_drop(swatch, runs, target) }
  claim if not result { identical(self, old self) }
  claim if runs.is_empty()
      and targets.size > 0
      and every target in targets { has_stitch_to_drop(swatch, runs, target) } {
    @is_all_since(swatch, swatch, runs) and every target in targets {
      any it in @running { it.target == target }
    }
  }

  running = targets
    .map(target => Ladder { target, earlier: runs.end_in_wale(swatch, target) })
    .filter(it => not it.stitches_to_drop(swatch).is_empty())
  if running.is_empty() { return false }
  self = LastDrop { running, wrong: swatch.wrong }
  true
}

// What its ladders have still to take.
pub fn LastDrop.stitches_to_drop(self, swatch: Swatch) -> List<Size> {
  @running.flat_map(it => it.stitches_to_drop(swatch))
}

// Whether each of these stitches was in the way of this drop's ladders, and of no earlier one.
pub spec fn LastDrop.accounts_for(self, swatch: Swatch, dropped: [Size]) -> Bool {
  every id in dropped {
    id < swatch.states.size
      and any it in @running { it.earlier is none and is_at_or_over(swatch, id, it.target) }
  }
}

// Keeps up with what all the runs and the hook have just done.
pub fn LastDrop.follow(edit self, swatch: Swatch, runs: Runs, dropped: [Size], hooked: [Size]) {
  claim @stitches.size <= old @stitches.size + dropped.size
  claim every id in @stitches { (old @stitches).has(id) or dropped.has(id) }
  claim if any id in hooked { (old @stitches).has(id) } { identical(self, LastDrop()) }
  claim if hooked.is_empty() and (old self).accounts_for(swatch, dropped) {
    @stitches == old @stitches + dropped
  }

  claim if hooked.is_empty() {
    identical(@wrong, old @wrong) and if (old self).owns(runs, swatch) { @owns(runs, swatch) }
  }

  for id in dropped {
    if @running.any(it => it.takes(swatch, id)) { @stitches.push(id) }
  }

  @running.retain(it => runs.end_in_wale(swatch, it.target) is not none)
  if hooked.any(id => @stitches.has(id)) { self = LastDrop() }
}

pub fn LastDrop.can_cancel(self, swatch: Swatch) -> Bool {
  // A drop that's left to itself can be cancelled, for as long as there's any sign of it.
  claim every before: Swatch {
    every runs: Runs {
      if @is_all_since(before, swatch, runs) {
        result or (@stitches.is_empty() and runs.is_empty())
      }
    }
  }

  rungs = @rungs(swatch)
  if rungs.is_empty() { return not @running.is_empty() }
  rungs.all(id => @has_footing(swatch, id)) and not @have_freed_a_twist(swatch, rungs)
}

// Its stitches, but for those that have been pulled out or knitted since.
fn LastDrop.rungs(self, swatch: Swatch) -> List<Size> {
  @stitches.filter(id => swatch.states[id] == :dropped)
}

// A stretch may have run a ladder further, and left the drop's rung no loop to go through.
fn LastDrop.has_footing(self, swatch: Swatch, rung: Size) -> Bool {
  swatch.fabric.stitches[rung].below is some(below)
    and (swatch.is_knitted(below) or @stitches.has(below))
}

// Taking back rungs that a new twist needed would fix a mistake for nothing.
fn LastDrop.have_freed_a_twist(self, swatch: Swatch, rungs: [Size]) -> Bool {
  claim if identical(@wrong, swatch.wrong) { not result }

  for crossing, crossed in swatch.fabric.crossings {
    if swatch.wrong.has(crossing) == @wrong.has(crossing) { continue }
    for own in crossed.first..crossed.end {
      if swatch.fabric.wale(own).any(id => id >= own and rungs.has(id)) { return true }
    }
  }

  false
}

// Whether just the rungs among `stitches` have been knitted, and each has come off the count.
pub spec fn are_taken_back(stitches: [Size], before: Swatch, after: Swatch) -> Bool {
  is_only_laddered(before, after)
    and after.knitted_or_counted() == before.knitted_or_counted()
    and every id, state in before.states {
      after.states[id] == if state == :dropped and stitches.has(id) { :knitted } else { state }
    }
}

pub fn LastDrop.cancel(edit self, edit swatch: Swatch, edit runs: Runs) {
  require @can_cancel(swatch)
  claim are_taken_back(old @stitches, old swatch, swatch)
  claim 0 <= old swatch.undone - swatch.undone <= old @stitches.size
  claim if (old self).owns(old runs, old swatch) { runs.is_empty() }
  claim every id, state in swatch.states {
    if state != (old swatch).states[id] { not runs.are_in_wale(swatch, id) }
  }

  for at, it in @running {
    invariant if @owns(old runs, swatch) {
      every target: Size {
        if runs.has_target(target) {
          (old runs).has_target(target) and every done in @running[..at] { done.target != target }
        }
      }
    }

    runs.stop_in_wales(swatch, [it.target])
    if it.earlier is some(earlier) { runs.start(swatch, earlier) }
  }

  // A stretch may have set a finished ladder running again, and that run isn't in `running`.
  runs.stop_in_wales(swatch, @rungs(swatch))

  // This goes from the bottom up, and passes over any that have been pulled out since.
  upward = @stitches.sorted()
  for at, id in upward {
    invariant are_taken_back(upward[..at], old swatch, swatch)

    // The loop below it was never dropped, or else has already been knitted again.
    prove if (old swatch).states[id] == :dropped { @has_footing(old swatch, id) }
    prove if swatch.states[id] == :dropped { swatch.is_lowest_rung(id) }
    swatch.undrop(id)
  }

  self = LastDrop()
}

// Taking back all that fell gives the same stitches, the same tally and the same counts.
pub proof fn taking_back_restores(
  stitches: [Size],
  before: Swatch,
  dropped: Swatch,
  after: Swatch,
) {
  require is_only_laddered(before, dropped) and are_the_fallen(stitches, before, dropped)
  require are_taken_back(stitches, dropped, after)
  claim after == before

  prove after.states == before.states
}
