// A ladder is a run of dropped stitches in one wale. These functions find their way along it by the
// links between loops, and never by rows and columns.
import ./swatch { Swatch }

// The stitches that have to be dropped to free `target`, in the order in which they'd go. It's
// empty if `target` isn't knitted.
pub fn path_to(swatch: Swatch, target: Size) -> List<Size> {
  require target < swatch.states.size
  claim result.is_empty() == (swatch.states[target] != :knitted)
  claim every id in result { id < swatch.states.size and swatch.states[id] == :knitted }
  claim if result.size > 0 { result.last() == target and swatch.holder(result[0]) is none }

  // Each loop passes through the next.
  claim every at in 1..result.size { swatch.fabric.stitches[result[at - 1]].below == result[at] }

  if not swatch.is_knitted(target) { return [] }
  var path: List<Size> = [target]
  while swatch.holder(path[0]) is some(above) { path.insert(0, above) }
  path
}

// Runs a ladder one stitch further toward `target`, and returns the stitch that it dropped. It
// returns none once the ladder has reached `target` or the cast-on.
pub fn run_toward(edit swatch: Swatch, target: Size) -> Size? {
  require target < swatch.states.size
  spec next = path_to(old swatch, target).first()
  claim result
    == if next is some(id) and swatch.fabric.stitches[id].below is not none { next } else { none }
  claim every id, state in swatch.states {
    state == if result == id { :dropped } else { (old swatch).states[id] }
  }

  id = try path_to(swatch, target).first()
  if swatch.drop(id) { id } else { none }
}

// Where each ladder ends, which is where the hook has to start.
pub fn lowest_rungs(swatch: Swatch) -> List<Size> {
  var rungs = List<Size>()
  for id in 0..swatch.attached {
    if swatch.is_lowest_rung(id) { rungs.push(id) }
  }

  rungs
}

// The rungs of the ladder in a stitch's wale, from the bottom up.
pub fn rungs_with(swatch: Swatch, id: Size) -> List<Size> {
  swatch.fabric.wale(id).filter(other => swatch.states[other] == :dropped)
}

// The hook can always get started on a ladder, since every one has a lowest rung.
pub proof fn ladder_has_a_foot(swatch: Swatch, id: Size) {
  require id < swatch.states.size and swatch.states[id] == :dropped
  claim any foot in 0..id + 1 { swatch.is_lowest_rung(foot) }
  decreases id

  if swatch.fabric.stitches[id].below is some(below) and swatch.states[below] == :dropped {
    ladder_has_a_foot(swatch, below)
  }
}

// No harm is for good: whatever has been dropped, the hook puts it back exactly as it was.
pub proof fn hook_undoes_drop(swatch: Swatch, id: Size) {
  require id < swatch.states.size
  claim drop_and_hook(swatch, id) == swatch
}

fn drop_and_hook(take swatch: Swatch, id: Size) -> Swatch {
  if swatch.drop(id) { _ = swatch.hook(id) }
  swatch
}
