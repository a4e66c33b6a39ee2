// A ladder is a run of dropped stitches in one wale. These functions find their way along it by the
// links between loops, and never by rows and columns.
import ./fabric
import ./swatch { Swatch, is_only_laddered }

// Whether a ladder to `target` would take in the stitch `id`.
pub spec fn is_at_or_over(swatch: Swatch, id: Int, target: Int) -> Bool {
  id >= target and swatch.fabric.in_one_wale(id, target)
}

// Whether a ladder has reached `target`, or else the cast-on, which holds.
pub spec fn is_run_out(swatch: Swatch, target: Size) -> Bool {
  target < swatch.states.size
    and (swatch.states[target] != :knitted
      or swatch.fabric.stitches[target].below is none
        and not (swatch.fabric.above[target] is some(above) and swatch.states[above] == :knitted))
}

// The stitches that have to be dropped to free `target`, in the order in which they'd go. It's
// empty if `target` isn't knitted.
pub fn path_to(swatch: Swatch, target: Size) -> List<Size> {
  require target < swatch.states.size
  claim terminates
  claim result.is_empty() == (swatch.states[target] != :knitted)
  claim every id in result { id < swatch.states.size and swatch.states[id] == :knitted }
  claim if result.size > 0 {
    result.last() == target and swatch.loop_through(result[0]) is none
  }

  // Each loop passes through the next.
  claim every at in 1..result.size { swatch.fabric.stitches[result[at - 1]].below == result[at] }
  claim every id in result { is_at_or_over(swatch, id, target) }

  if not swatch.is_knitted(target) { return [] }
  var path: List<Size> = [target]
  while swatch.loop_through(path[0]) is some(above) {
    decreases swatch.states.size - path[0]

    path.insert(0, above)
  }

  path
}

// Runs a ladder one stitch further toward `target`, and returns the stitch that it dropped. It
// returns none once the ladder has reached `target` or the cast-on.
pub fn run_toward(edit swatch: Swatch, target: Size) -> Size? {
  require target < swatch.states.size
  claim is_only_laddered(old swatch, swatch)
  claim if result is some(id) {
    is_at_or_over(swatch, id, target) and (old swatch).states[id] == :knitted
  }

  claim swatch.undone == old swatch.undone + (if result is none { 0 } else { 1 })
  claim swatch.knitted_or_counted() == (old swatch).knitted_or_counted()
  claim (result is none) == is_run_out(old swatch, target)
  spec next = path_to(old swatch, target).first()
  claim result
    == if next is some(id) and swatch.fabric.stitches[id].below is not none { next } else { none }
  claim every id, state in swatch.states {
    state == if result == id { :dropped } else { (old swatch).states[id] }
  }

  id = try path_to(swatch, target).first()
  if swatch.drop(id) { id } else { none }
}

// A rung with a knitted loop to draw it through, which is just what `Swatch.hook` accepts.
pub spec fn is_foot(swatch: Swatch, id: Size) -> Bool {
  id < swatch.states.size
    and swatch.states[id] == :dropped
    and swatch.fabric.stitches[id].below is some(below)
    and swatch.states[below] == :knitted
}

// Whether there's a rung anywhere in a stitch's wale.
pub spec fn has_ladder(swatch: Swatch, id: Int) -> Bool {
  any rung, state in swatch.states { state == :dropped and swatch.fabric.in_one_wale(rung, id) }
}

// Where each ladder ends, which is where the hook has to start.
pub fn lowest_rungs(swatch: Swatch) -> List<Size> {
  claim every rung in result { is_foot(swatch, rung) }
  claim every id in 0..swatch.states.size {
    if is_foot(swatch, id) { result.has(id) }
  }

  // No ladder is left out, and none is counted twice.
  claim every id, state in swatch.states {
    if state == :dropped {
      any rung in result { rung <= id and swatch.fabric.in_one_wale(rung, id) }
    }
  }

  claim every later in 0..result.size {
    every earlier in 0..later {
      not swatch.fabric.in_one_wale(result[earlier], result[later])
    }
  }

  var rungs = List<Size>()
  for id in 0..swatch.attached {
    if not swatch.is_lowest_rung(id) { continue }
    prove every rung in rungs { not swatch.fabric.in_one_wale(rung, id) } by {
      if swatch.fabric.in_one_wale(rung, id) { foot_is_lowest(swatch, rung, id) }
    }

    rungs.push(id)
  }

  rungs
}

// The rungs of the ladder in a stitch's wale, from the bottom up.
pub fn rungs_with(swatch: Swatch, id: Size) -> List<Size> {
  require id < swatch.states.size
  claim every rung in result { rung < swatch.states.size }
  claim every other, state in swatch.states {
    result.has(other) == (state == :dropped and swatch.fabric.in_one_wale(other, id))
  }

  // The hook accepts the first, and each of the rest goes through the one before.
  claim if result.size > 0 { is_foot(swatch, result[0]) }
  claim every at in 1..result.size { swatch.fabric.stitches[result[at]].below == result[at - 1] }

  rungs = swatch.fabric.wale(id).filter(other => swatch.states[other] == :dropped)
  prove every later in 0..rungs.size {
    every earlier in 0..later { rungs[earlier] < rungs[later] }
  }

  prove every at in 1..rungs.size { swatch.fabric.stitches[rungs[at]].below == rungs[at - 1] } by {
    // The loop below a rung is no lower than the rung before, so it can't be knitted, and is that
    // rung.
    fabric.links_skip_nothing(swatch.fabric, rungs[at - 1], rungs[at])
    if swatch.fabric.stitches[rungs[at]].below is some(below) {
      if swatch.states[below] == :knitted { knitted_all_the_way_down(swatch, rungs[at - 1], below) }
      prove rungs.has(below)
    }
  }

  rungs
}

// The hook can always get started on a ladder, since every one has a lowest rung of its own.
pub proof fn ladder_has_a_foot(swatch: Swatch, id: Size) {
  require id < swatch.states.size and swatch.states[id] == :dropped
  claim any foot in 0..id + 1 {
    is_foot(swatch, foot) and swatch.fabric.in_one_wale(foot, id)
  }

  decreases id

  if swatch.fabric.stitches[id].below is some(below) and swatch.states[below] == :dropped {
    ladder_has_a_foot(swatch, below)
  }
}

// Under a knitted stitch, its whole wale is knitted.
pub proof fn knitted_all_the_way_down(swatch: Swatch, low: Size, high: Size) {
  require low <= high < swatch.states.size and swatch.fabric.in_one_wale(low, high)
  require swatch.states[high] == :knitted
  claim swatch.states[low] == :knitted
  decreases high

  if low < high {
    fabric.links_skip_nothing(swatch.fabric, low, high)
    if swatch.fabric.stitches[high].below is some(below) {
      knitted_all_the_way_down(swatch, low, below)
    }
  }
}

// A foot is its wale's lowest rung, so a wale has just one ladder.
pub proof fn foot_is_lowest(swatch: Swatch, low: Size, foot: Size) {
  require low < foot and is_foot(swatch, foot) and swatch.fabric.in_one_wale(low, foot)
  claim swatch.states[low] == :knitted

  fabric.links_skip_nothing(swatch.fabric, low, foot)
  if swatch.fabric.stitches[foot].below is some(below) {
    knitted_all_the_way_down(swatch, low, below)
  }
}

// No harm is for good: whatever has been dropped, the hook puts it back exactly as it was. Only the
// count of undone stitches remembers.
pub proof fn hook_undoes_drop(swatch: Swatch, id: Size) {
  require id < swatch.states.size and swatch.undone < Int.max_value()

  spec after = drop_and_hook(swatch, id)
  claim after.fabric == swatch.fabric and after.states == swatch.states
  claim after.attached == swatch.attached and after.yarn == swatch.yarn
  claim after.wrong == swatch.wrong
}

fn drop_and_hook(take swatch: Swatch, id: Size) -> Swatch {
  if swatch.drop(id) { _ = swatch.hook(id) }
  swatch
}
