import ./helpers { sampler }

test "the cursor starts at the top, follows a cable down, and stops at the edges" {
  swatch = Swatch(sampler())
  var at: Size? = none, visited = List<Size?>()
  for direction in [Direction.left, :up, :down, :down, :left, :right, :down, :down, :right] {
    at = step(swatch, at, direction)
    visited.push(at)
  }

  expect visited == [10, 10, 7, 5, 5, 4, 1, 1, 2]
}

test "the cursor keeps off the stitches that have been pulled" {
  var swatch = Swatch(sampler())
  _ = swatch.pull()
  expect step(swatch, 10, :left) == 10 and step(swatch, 6, :up) == 6
  while swatch.pull() is not none {}
  expect step(swatch, none, :down) is none
}
