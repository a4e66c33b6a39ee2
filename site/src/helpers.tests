// What the tests share when they play on a table with no page round it. As in the code, rows and
// columns both count from 0.
import ./change { Change }
import ./commands { Command }
import ./fabric { CrossedStitches, Fabric, Stitch }
import ./handling { Handling }
import ./hands { Hands }
import ./scene { Scene }
import ./swatch { Swatch }
import ./vector { Vector }

// Swatch 6's tally while every stitch is knitted.
pub const whole_tally = (28_904, 0, 200)

pub type Finger = Int where 0 <= it < 3

// Three stitches wide, with the left two crossed in row 2. Stitch n has 10 + n mm of yarn, so the
// whole has 186 mm.
//
//     11 10  9
//      |  |  |
//      6  7  8
//       X    |
//      5  4  3
//      |  |  |
//      0  1  2
pub fn sampler() -> Fabric {
  links: [Size?] = [none, none, none, 2, 1, 0, 4, 5, 3, 8, 7, 6]
  var fabric = Fabric()
  for id, below in links {
    row = id / 3
    column = if row % 2 == 0 { id % 3 } else { 2 - id % 3 }
    fabric.add(Stitch { row, column, length: u8(10 + id), below })
  }

  fabric.add_crossing(CrossedStitches { first: 6, end: 8 })
  fabric
}

// Whether two swatches are alike in all but how many stitches have ever been undone.
pub fn look_alike(one: Swatch, other: Swatch) -> Bool {
  (one.fabric, one.states, one.attached, one.yarn, one.wrong)
    == (other.fabric, other.states, other.attached, other.yarn, other.wrong)
}

pub fn lay_out(edit scene: Scene, is_tall: Bool) {
  scene.fit(Vector { x: if is_tall { 400.0 } else { 1600.0 }, y: 800.0 })
  expect scene.layout.is_tall == is_tall
}

// Lets time pass, at 60 frames a second, while the hands stay where they are.
pub fn run_for(edit scene: Scene, hands: Hands, seconds: F64) {
  for _ in 0..(seconds * 60.0).round().to_int_clamped() {
    scene.advance(1.0 / 60.0, hands.handling(scene.layout))
  }
}

// Waits until nothing moves at all.
pub fn settle(edit scene: Scene, frames_a_second: Int = 10) {
  _ = run_while(edit scene, 60, frames_a_second, it => it.is_moving())
}

// Waits only until stitches stop coming and going, which is quicker, and returns what they did.
pub fn finish_jobs(edit scene: Scene, most_seconds: Int = 60) -> ignorable List<Change> {
  run_while(edit scene, most_seconds, 10, it => it.is_busy())
}

fn run_while(
  edit scene: Scene,
  most_seconds: Int,
  frames_a_second: Int,
  goes_on: fn(Scene) -> Bool,
) -> List<Change> {
  var changes = List<Change>()
  for _ in 0..most_seconds * frames_a_second {
    if not goes_on(scene) { break }
    changes.append(scene.advance(1.0 / F64(frames_a_second), Handling {}))
  }

  expect not goes_on(scene)
  changes
}

// Where a stitch lies just now.
pub fn place_of(scene: Scene, row: Size, column: Size) -> Vector {
  scene.cloth.place(scene.chart.id_at(row, column))
}

// A hand taps whatever shows at a place.
pub fn tap(edit scene: Scene, place: Vector) {
  var hands = Hands()
  hands.press(scene, 1, place)
  hands.lift(edit scene, 1)
}

// This needs no hand, so it reaches a stitch even under a cable, as the cursor does.
pub fn touch(edit scene: Scene, row: Size, column: Size) {
  scene.touch(scene.chart.id_at(row, column))
}

pub fn touch_and_settle(edit scene: Scene, row: Size, column: Size) {
  touch(edit scene, row, column)
  settle(edit scene)
}

// Presses a button, and settles.
pub fn press(edit scene: Scene, command: Command, times: Int = 1) {
  expect command.is_possible(scene)
  for _ in 0..times { command.run(edit scene, 0) }
  settle(edit scene)
}

// Puts the needle on the crossing that has this stitch, and returns that crossing.
pub fn choose(edit scene: Scene, row: Size, column: Size) -> ignorable Size {
  before = scene.swatch
  Command.choose.run(edit scene, 0, cursor: scene.chart.id_at(row, column))
  settle(edit scene)
  expect scene.swatch == before
  crossing = scene.needle.chosen else panic("there's a crossing there")
  expect scene.chart.crossings[crossing].row == row
  crossing
}

// The millimetres that are knitted, in ladders and on the table.
pub fn tally(scene: Scene) -> (Int, Int, Int) {
  (scene.swatch.yarn.knitted, scene.swatch.yarn.in_ladders, scene.swatch.yarn.in_heap)
}

// The stitches undone, and the crossings that are wrong.
pub fn counts(scene: Scene) -> (Int, Int) { (scene.swatch.undone, scene.swatch.wrong.size) }

// The column of each rung, from the top down.
pub fn dropped_columns(scene: Scene) -> List<Size> {
  var columns = List<Size>()
  for id, stitch in reverse scene.swatch.fabric.stitches {
    if scene.swatch.states[id] == :dropped { columns.push(stitch.column) }
  }

  columns
}

// Swatch 6 with a ladder of 15 rungs down the left plait, and one of 5 down a purl.
pub fn two_ladders() -> Scene {
  var scene = Scene(6)
  tap(edit scene, place_of(scene, 18, 3))
  tap(edit scene, place_of(scene, 28, 23))
  run_for(edit scene, Hands(), 2.0)
  scene
}
