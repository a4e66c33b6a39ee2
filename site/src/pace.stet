// Turns time into whole steps, at any frame rate. `owed` is the part of a step that's built up.
pub type Pace { owed: F64 = 0.0 }

pub fn Pace.new() -> Pace { Pace {} }

// This one takes each step at the nearest frame, so frames that add up to a whole number of steps
// give just that many, however their times were rounded.
pub fn Pace.nearest() -> Pace { Pace { owed: 0.5 } }

// How many steps fall due in this time.
pub fn Pace.steps(edit self, seconds: F64, per_second: F64) -> Int {
  @owed += seconds * per_second
  due = @owed.floor()
  @owed -= due
  due.to_int_clamped(0, 1000)
}
