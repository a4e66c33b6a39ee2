// The crochet hook, which works a ladder back up from its lowest rung.
import ./cloth { Cloth }
import ./ladder { has_ladder, is_foot }
import ./pace { Pace }
import ./swatch { Swatch, is_only_laddered }
import ./vector { Vector, settling }

pub const hook_length = 13.0

const rungs_per_second = 18.0

// A hook in the hand catches a ladder's lowest rung from this far away.
const catching_reach = 1.6

// A ladder is named here by any stitch in its wale, since its lowest rung keeps changing.
pub type Hook {
  pub readonly tip: Vector,
  pub readonly lift: F64 = 0.0,  // From 0 as it lies on the table to 1 in use.
  pub readonly is_held: Bool = false,
  caught: Size? = none,      // The ladder that it's in.
  errands: List<Size> = [],  // The ladders that it will mend by itself, in order.
  pace: Pace = Pace(),
}

pub fn Hook.new(tip: Vector) -> Hook { Hook { tip } }

pub fn Hook.put_down(edit self, place: Vector) { @tip = place }

// Whether it has been sent to this stitch's wale.
pub spec fn Hook.will_mend(self, swatch: Swatch, id: Int) -> Bool {
  any errand in @errands { swatch.fabric.in_one_wale(errand, id) }
}

pub spec fn Hook.has_errand(self, id: Size) -> Bool { @errands.has(id) }

pub fn Hook.send_to(edit self, id: Size) {
  if not @errands.has(id) { @errands.push(id) }
}

pub fn Hook.leave(edit self, wale: [Size]) { @errands.retain(id => not wale.has(id)) }

pub fn Hook.call_back(edit self) { @errands = [] }

pub fn Hook.has_errands(self) -> Bool { not @errands.is_empty() }

pub fn Hook.is_seeking(self) -> Bool { @is_held and @caught is none }

pub fn Hook.is_moving(self, rest: Vector) -> Bool {
  @has_errands() or @lift > 0.01 or @tip.distance_to(rest) > 0.01
}

// Returns the rungs that it made into stitches. A hand takes over from any errands.
pub fn Hook.advance(
  edit self,
  seconds: F64,
  edit swatch: Swatch,
  cloth: Cloth,
  hand: Vector?,
  rest: Vector,
) -> List<Size> {
  claim is_only_laddered(old swatch, swatch) and swatch.undone == old swatch.undone

  // It only mends, and only the ladder that it's in.
  claim every id, state in swatch.states {
    is_in_its_ladder = @caught is some(caught) and swatch.fabric.in_one_wale(id, caught)
    state == (old swatch).states[id] or (state == :knitted and is_in_its_ladder)
  }

  // Left to itself, it forgets no ladder that it was sent to, and takes on no other.
  claim if hand is none {
    every id, state in swatch.states {
      if state == :dropped { @will_mend(swatch, id) == (old self).will_mend(swatch, id) }
    }
  }

  // Nor does it mend any other.
  claim if hand is none {
    every id, state in swatch.states {
      if state != (old swatch).states[id] or @will_mend(swatch, id) {
        (old self).will_mend(swatch, id)
      }
    }
  }

  claim if hand is none and not (old self).has_errands() {
    result.is_empty() and identical(swatch, old swatch) and not @has_errands()
  }

  @choose_ladder(swatch, cloth, hand)
  var hooked = List<Size>()
  for _ in 0..@pace.steps(seconds, @speed()) {
    rung = @next_rung(swatch) else break
    place = cloth.place(rung)

    // By hand it climbs only as high as the hand has, and by itself it first has to get there.
    is_there = if hand is some(at) { at.y < place.y } else { @tip.distance_to(place) < 3.0 }
    if is_there and swatch.hook(rung) { hooked.push(rung) }
  }

  goal = @next_rung(swatch).map(rung => cloth.place(rung)) else hand
  @tip = @tip.toward(goal else rest, settling(seconds, if goal is none { 7.0 } else { 24.0 }))
  @lift += ((if goal is none { 0.0 } else { 1.0 }) - @lift) * settling(seconds, 9.0)
  hooked
}

fn Hook.choose_ladder(edit self, swatch: Swatch, cloth: Cloth, hand: Vector?) {
  was_held = replace(edit @is_held, hand is not none)
  place = hand else {
    @errands.retain(id => not ladder.rungs_with(swatch, id).is_empty())
    @caught = @errands.first()
    return
  }

  @errands = []
  if was_held and @next_rung(swatch) is not none { return }
  @caught = ladder.lowest_rungs(swatch)
    .filter(rung => cloth.place(rung).distance_to(place) < catching_reach)
    .min_by(rung => cloth.place(rung).distance_to(place))
}

fn Hook.next_rung(self, swatch: Swatch) -> Size? {
  claim (result is not none) == (@caught is some(id) and has_ladder(swatch, id))
  claim if result is some(rung) and @caught is some(id) {
    is_foot(swatch, rung) and swatch.fabric.in_one_wale(rung, id)
  }

  ladder.rungs_with(swatch, try @caught).first()
}

// It hurries when there's a lot to do.
fn Hook.speed(self) -> F64 { rungs_per_second * (1.0 + F64(min(@errands.size, 8)) / 4.0) }
