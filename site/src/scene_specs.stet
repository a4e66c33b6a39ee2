// What the claims in scene.stet mean. None of this is ever run.
import ./handling { Handling }
import ./ladder { has_ladder }
import ./scene { Scene }
import ./swatch { Swatch, is_same_knitting, keeps_twists }

// Whether a ladder has been set running that will take in this stitch.
pub spec fn is_doomed(scene: Scene, id: Int) -> Bool { scene.runs.reach(scene.swatch, id) }

// The part of the count that the latest drop didn't put on.
pub spec fn undone_for_good(scene: Scene) -> Int { scene.swatch.undone - scene.drops.fallen().size }

// Whether the latest drop is all that has happened to the swatch since `before`.
pub spec fn has_only_dropped(scene: Scene, before: Swatch) -> Bool {
  scene.drops.is_all_since(before, scene.swatch, scene.runs)
}

// Whether nothing is stretching the wool, mending it, pulling it or knitting it back.
pub spec fn is_left_alone(scene: Scene, handling: Handling) -> Bool {
  not handling.is_stretching
    and scene.stretch.is_over()
    and handling.hook is none
    and not scene.hook.has_errands()
    and handling.pull is none
    and scene.loose_end.winding == :still
}

pub spec fn drops_only_the_doomed(before: Scene, after: Scene) -> Bool {
  every id, state in after.swatch.states {
    has_dropped = state == :dropped and before.swatch.states[id] == :knitted
    if has_dropped or is_doomed(after, id) { is_doomed(before, id) }
  }
}

// Whether a stitch's wale has a ladder, or one that's about to start.
spec fn is_laddered(scene: Scene, id: Int) -> Bool {
  has_ladder(scene.swatch, id) or scene.runs.are_in_wale(scene.swatch, id)
}

pub spec fn starts_no_ladder(before: Scene, after: Scene) -> Bool {
  every id: Int {
    if is_laddered(after, id) { is_laddered(before, id) }
  }
}

pub spec fn is_knitting_back(scene: Scene, handling: Handling) -> Bool {
  handling.pull is none and scene.loose_end.winding == :back
}

// A pulled stitch comes back, perhaps as a rung, only while the yarn is knitted back.
pub spec fn winds_one_way(before: Scene, after: Scene, handling: Handling) -> Bool {
  if is_knitting_back(before, handling) {
    after.swatch.attached >= before.swatch.attached
  } else {
    after.swatch.attached <= before.swatch.attached and not is_knitting_back(after, handling)
  }
}

// With no hand on the loose end, no more is pulled than was asked for.
pub spec fn pulls_only_as_asked(before: Scene, after: Scene, handling: Handling) -> Bool {
  if handling.pull is none {
    after.loose_end.keeps(after.swatch) >= before.loose_end.keeps(before.swatch)
  }
}

// With no hand on the hook, only the ladders that it was sent to are mended.
pub spec fn mends_only_as_asked(before: Scene, after: Scene, handling: Handling) -> Bool {
  if handling.hook is none {
    every id, state in after.swatch.states {
      is_mended = state == :knitted and before.swatch.states[id] == :dropped
      if is_mended or after.hook.will_mend(after.swatch, id) {
        before.hook.will_mend(before.swatch, id)
      }
    }
  }
}

// However far a drop's ladders run by themselves, cancelling it is still straight away.
pub spec fn only_goes_on_dropping(before: Scene, after: Scene, handling: Handling) -> Bool {
  if is_left_alone(before, handling) {
    is_left_alone(after, handling) and every start: Swatch {
      if has_only_dropped(before, start) { has_only_dropped(after, start) }
    }
  }
}

// What holds of each tick, and of each part of one. `Scene.advance` says what these are for.
pub spec fn keeps_the_rules(before: Scene, after: Scene, handling: Handling) -> Bool {
  is_same_knitting(before.swatch, after.swatch)
    and keeps_twists(before.swatch, after.swatch)
    and winds_one_way(before, after, handling)
    and pulls_only_as_asked(before, after, handling)
    and mends_only_as_asked(before, after, handling)
    and starts_no_ladder(before, after)
    and undone_for_good(after) >= undone_for_good(before)
    and only_goes_on_dropping(before, after, handling)
}
