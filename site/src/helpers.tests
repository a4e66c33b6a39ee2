import ./commands { Command }
import ./fabric { Cable, Fabric, Stitch }
import ./scene { Holds, Scene }
import ./swatch { Swatch }

// Three stitches wide, with the left two crossed in row 2. Stitch n has 10 + n mm of yarn, so the
// whole has 186 mm.
//
//     11 10  9
//      |  |  |
//      6  7  8
//       X    |
//      5  4  3
//      |  |  |
//      0  1  2
pub fn sampler() -> Fabric {
  links: [Size?] = [none, none, none, 2, 1, 0, 4, 5, 3, 8, 7, 6]
  var fabric = Fabric()
  for id, below in links {
    row = id / 3
    column = if row % 2 == 0 { id % 3 } else { 2 - id % 3 }
    fabric.add(Stitch { row, column, length: u8(10 + id), below })
  }

  fabric.add_cable(Cable { first: 6, end: 8 })
  fabric
}

// Whether two swatches are alike in all but how many stitches have ever been undone.
pub fn look_alike(one: Swatch, other: Swatch) -> Bool {
  (one.fabric, one.states, one.attached, one.yarn, one.wrong)
    == (other.fabric, other.states, other.attached, other.yarn, other.wrong)
}

pub fn settle(edit scene: Scene) {
  for _ in 0..600 {
    scene.advance(0.1, Holds {})
    if not scene.is_moving() { return }
  }

  panic("the table never came to rest")
}

pub fn press(edit scene: Scene, command: Command, times: Int = 1) {
  expect command.is_possible(scene)
  for _ in 0..times { command.run(edit scene, 0) }
  settle(edit scene)
}

pub fn choose(edit scene: Scene, row: Size, column: Size) -> ignorable Size {
  before = scene.swatch
  Command.choose.run(edit scene, 0, cursor: scene.chart.id_at(row, column))
  settle(edit scene)
  expect scene.swatch == before
  crossing = scene.needle.chosen else panic("there's a crossing there")
  expect scene.chart.crossings[crossing].row == row
  crossing
}

// The millimetres that are knitted, in ladders and on the table.
pub fn tally(scene: Scene) -> (Int, Int, Int) {
  (scene.swatch.yarn.knitted, scene.swatch.yarn.in_ladders, scene.swatch.yarn.in_heap)
}

// The stitches undone, and the crossings that are wrong.
pub fn counts(scene: Scene) -> (Int, Int) { (scene.swatch.undone, scene.swatch.wrong.size) }
