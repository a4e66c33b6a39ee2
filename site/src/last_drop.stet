// What the latest drop has done, so that it can be cancelled.
import ./runs { Runs }
import ./swatch { Swatch, is_only_laddered }

// One of a drop's ladders. If it took over from a run in the same wale, `earlier` is where that one
// would have ended.
data Ladder { target: Size, earlier: Size? }

// Whether this ladder is the reason for a stitch to drop.
fn Ladder.takes(self, swatch: Swatch, id: Size) -> Bool {
  if @earlier is some(earlier) and id >= earlier { return false }
  id >= @target and swatch.fabric.wale(@target).has(id)
}

fn Ladder.has_stitch_to_drop(self, swatch: Swatch) -> Bool {
  swatch.fabric.wale(@target).any(id => swatch.can_ladder(id) and @takes(swatch, id))
}

pub type LastDrop {
  running: List<Ladder> = [],
  pub readonly stitches: List<Size> = [],  // What its ladders have dropped so far.
  wrong: Set<Size> = Set(),                // The crossings that were wrong when it began.
}

// With no drop to remember, there's nothing to cancel.
pub fn LastDrop.new() -> LastDrop { LastDrop {} }

// Ladders to `targets` are about to join `runs`. That's a new drop if it has a stitch to drop.
pub fn LastDrop.start(edit self, swatch: Swatch, runs: Runs, targets: [Size]) {
  running = targets
    .map(target => Ladder { target, earlier: runs.end_in_wale(swatch, target) })
    .filter(it => it.has_stitch_to_drop(swatch))
  if not running.is_empty() { self = LastDrop { running, wrong: swatch.wrong } }
}

// Keeps up with what all the runs and the hook have just done.
pub fn LastDrop.follow(edit self, swatch: Swatch, runs: Runs, dropped: [Size], hooked: [Size]) {
  claim @stitches.size <= old @stitches.size + dropped.size
  claim every id in @stitches { (old @stitches).has(id) or dropped.has(id) }
  claim if any id in hooked { (old @stitches).has(id) } { identical(self, LastDrop()) }

  for id in dropped {
    if @running.any(it => it.takes(swatch, id)) { @stitches.push(id) }
  }

  @running.retain(it => runs.end_in_wale(swatch, it.target) is not none)
  if hooked.any(id => @stitches.has(id)) { self = LastDrop() }
}

pub fn LastDrop.can_cancel(self, swatch: Swatch) -> Bool {
  rungs = @stitches.filter(id => swatch.states[id] == :dropped)
  if rungs.is_empty() { return not @running.is_empty() }
  rungs.all(id => @has_footing(swatch, id)) and not @have_freed_a_twist(swatch, rungs)
}

// A stretch may have run a ladder further, and left the drop's rung no loop to go through.
fn LastDrop.has_footing(self, swatch: Swatch, rung: Size) -> Bool {
  swatch.fabric.stitches[rung].below is some(below)
    and (swatch.is_knitted(below) or @stitches.has(below))
}

// Taking back rungs that a new twist needed would fix a mistake for nothing.
fn LastDrop.have_freed_a_twist(self, swatch: Swatch, rungs: [Size]) -> Bool {
  for crossing, cable in swatch.fabric.cables {
    if swatch.wrong.has(crossing) == @wrong.has(crossing) { continue }
    for own in cable.first..cable.end {
      if swatch.fabric.wale(own).any(id => id >= own and rungs.has(id)) { return true }
    }
  }

  false
}

// Whether just the rungs among `stitches` have been knitted, and each has come off the count.
pub spec fn are_taken_back(stitches: [Size], before: Swatch, after: Swatch) -> Bool {
  is_only_laddered(before, after)
    and after.knitted_or_counted() == before.knitted_or_counted()
    and every id, state in before.states {
      after.states[id] == if state == :dropped and stitches.has(id) { :knitted } else { state }
    }
}

pub fn LastDrop.cancel(edit self, edit swatch: Swatch, edit runs: Runs) {
  require @can_cancel(swatch)
  claim are_taken_back(old @stitches, old swatch, swatch)
  claim 0 <= old swatch.undone - swatch.undone <= old @stitches.size

  for it in @running {
    runs.stop_at(swatch, [it.target])
    if it.earlier is some(earlier) { runs.free(swatch, earlier) }
  }

  // This goes from the bottom up, and passes over any that have been pulled out since.
  upward = @stitches.sorted()
  for at, id in upward {
    invariant are_taken_back(upward[..at], old swatch, swatch)
    invariant 0 <= old swatch.undone - swatch.undone <= at

    // The loop below it was never dropped, or else has already been knitted again.
    prove if (old swatch).states[id] == :dropped { @has_footing(old swatch, id) }
    prove every lower in @stitches {
      if lower < id { upward[..at].has(lower) }
    }

    prove if swatch.states[id] == :dropped { swatch.is_lowest_rung(id) }
    swatch.undrop(id)
  }

  self = LastDrop()
}
