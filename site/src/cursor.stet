// Moves the keyboard's cursor about the swatch. Up and down follow the loops, as a ladder would.
import ./swatch { Swatch }

pub type Direction = up | down | left | right

// With no stitch to start from, it goes to the middle of the top row. At an edge it stays put.
pub fn step(swatch: Swatch, from: Size?, direction: Direction) -> Size? {
  if swatch.attached == 0 { return none }
  id = from else return middle_of_top_row(swatch)
  fabric = swatch.fabric
  yarn_runs_right = fabric.stitches[id].row % 2 == 0
  next = match direction {
    :up => fabric.above[id]
    :down => fabric.stitches[id].below
    :left | :right if yarn_runs_right == (direction == :right) => fabric.next_in_row(id)
    :left | :right => fabric.previous_in_row(id)
  }

  if next is some(other) and other < swatch.attached { other } else { id }
}

fn middle_of_top_row(swatch: Swatch) -> Size {
  last = swatch.attached - 1
  var first = last
  while swatch.fabric.previous_in_row(first) is some(previous) { first = previous }
  (first + last) / 2
}
