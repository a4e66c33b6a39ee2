import ./fabric { Cable, Fabric, Stitch }
import ./swatch { Swatch }

// Three stitches wide, with the left two crossed in row 2. Stitch n has 10 + n mm of yarn, so the
// whole has 186 mm.
//
//     11 10  9
//      |  |  |
//      6  7  8
//       X    |
//      5  4  3
//      |  |  |
//      0  1  2
pub fn sampler() -> Fabric {
  links: [Size?] = [none, none, none, 2, 1, 0, 4, 5, 3, 8, 7, 6]
  var fabric = Fabric()
  for id, below in links {
    row = id / 3
    column = if row % 2 == 0 { id % 3 } else { 2 - id % 3 }
    fabric.add(Stitch { row, column, length: u8(10 + id), below })
  }

  fabric.add_cable(Cable { first: 6, end: 8 })
  fabric
}

// Whether two swatches are alike in all but how many stitches have ever been undone.
pub fn look_alike(one: Swatch, other: Swatch) -> Bool {
  (one.fabric, one.states, one.attached, one.yarn, one.wrong)
    == (other.fabric, other.states, other.attached, other.yarn, other.wrong)
}
