// What the hands are doing, which is all that the table is told about them.
import ./cloth { Grip }
import ./loose_end { Pull }
import ./vector { Vector }

// The grips alone don't say whether a hand `is_stretching` the wool, since a ladder moves
// the wool too.
pub data Handling {
  grips: List<Grip> = [],
  is_stretching: Bool = false,
  pull: Pull? = none,
  hook: Vector? = none,
  needle: Vector? = none,
}
