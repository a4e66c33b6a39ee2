// The drops that still matter: the one that can be cancelled, and any that are fresh.
import ./drop { Drop }
import ./runs { Runs }
import ./swatch { Swatch }

// A drop is in one place or the other, so nothing is left of one that's cancelled.
pub type Drops {
  pub readonly latest: Drop? = none,  // Until it's cancelled, or it's too late for that.
  earlier: List<Drop> = [],           // These can't be cancelled, and are kept only while fresh.
}

pub fn Drops.new() -> Drops { Drops {} }

pub fn Drops.add(edit self, take drop: Drop) {
  @retire_latest()
  @latest = drop
}

fn Drops.retire_latest(edit self) {
  if @latest.take() is some(drop) and drop.is_fresh() { @earlier.push(drop) }
}

// The stitches that the latest drop has put on the count.
pub spec fn Drops.fallen(self) -> [Size] {
  if @latest is some(drop) { drop.fallen } else { [] }
}

// Whether the latest drop, if there is one, is all that has happened to the swatch since `before`,
// and all that's running.
pub spec fn Drops.is_all_since(self, before: Swatch, swatch: Swatch, runs: Runs) -> Bool {
  match @latest {
    some(drop) => drop.is_all_since(before, swatch, runs)
    none => swatch == before and runs.is_empty()
  }
}

// Keeps up with what all the runs and the hook have just done. It's too late to cancel a drop once
// the hook has mended any of it.
pub fn Drops.follow(edit self, swatch: Swatch, runs: Runs, dropped: [Size], hooked: [Size]) {
  claim if any id in hooked { (old self).fallen().has(id) } { @latest is none }

  edit drop = @latest else return
  drop.follow(swatch, runs, dropped)
  if hooked.any(id => drop.fallen.has(id)) { @retire_latest() }
}

pub fn Drops.can_cancel(self, swatch: Swatch) -> Bool {
  @latest is some(drop) and drop.can_cancel(swatch)
}

pub fn Drops.cancel(edit self, edit swatch: Swatch, edit runs: Runs) {
  require @can_cancel(swatch)

  if @latest.take() is some(drop) { drop.cancel(edit swatch, edit runs) }
}

pub fn Drops.tick(edit self) {
  if edit @latest is some(drop) { drop.tick() }
  for edit drop in @earlier { drop.tick() }
  @earlier.retain(drop => drop.is_fresh())
}

pub fn Drops.any_is_fresh(self) -> Bool {
  not @earlier.is_empty() or (@latest is some(drop) and drop.is_fresh())
}

// Whether a tap on this rung is taken for the second half of a double tap.
pub fn Drops.is_fresh_at(self, rung: Size) -> Bool {
  @earlier.any(drop => drop.is_fresh_at(rung)) or (@latest is some(drop) and drop.is_fresh_at(rung))
}
