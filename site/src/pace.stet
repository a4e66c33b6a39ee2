// Turns time into whole steps, at any frame rate. `owed` is the part of a step that's built up.
pub type Pace { owed: F64 = 0.0 }

pub fn Pace.new() -> Pace { Pace {} }

// How many steps fall due in this time.
pub fn Pace.steps(edit self, seconds: F64, per_second: F64) -> Int {
  @owed += seconds * per_second
  due = @owed.floor()
  @owed -= due
  due.to_int_clamped(0, 1000)
}
