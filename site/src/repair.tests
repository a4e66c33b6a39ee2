// The ticket's cases. It counts columns from 1, and these count them from 0.
import ./commands { Command }
import ./design { Seed }
import ./helpers { choose, counts, finish_jobs, press, tally, touch_and_settle, whole_tally }
import ./scene { Scene }

fn refuses_to_recross(scene: Scene) -> Bool {
  var tried = copy scene
  Command.recross.run(edit tried, 0)
  tried.recross()
  not Command.recross.is_possible(scene) and tried == scene
}

fn height_at(scene: Scene, row: Size, column: Size) -> F64 {
  scene.shape.spots[scene.chart.id_at(row, column)].height
}

test "cases 1 and 2: a right crossing is made wrong, and ripping back to its last stitch cures it" {
  var scene = Scene(6)
  a = choose(edit scene, 20, 3)
  expect in_front(scene.chart, scene.swatch, a) == :left
  expect in_the_way(scene.swatch, [a]).size == 52 and refuses_to_recross(scene)
  press(edit scene, :drop_cable)
  expect [4, 5, 6, 7, 8, 9].map(column => scene.swatch.is_knitted(scene.chart.id_at(32, column)))
    == [true, false, false, false, false, true]
  expect tally(scene) == (27_608, 1_296, 200) and counts(scene) == (52, 0)
  press(edit scene, :recross)
  expect tally(scene) == (27_608, 1_296, 200) and counts(scene) == (52, 1)
  press(edit scene, :mend)
  expect tally(scene) == whole_tally and counts(scene) == (52, 1)
  expect in_front(scene.chart, scene.swatch, a) == :right and scene.chart == Scene(6).chart
  expect height_at(scene, 20, 3) > 0.5 and height_at(scene, 20, 6) < -0.5

  press(edit scene, :pull_row, times: 12)
  press(edit scene, :pull_stitch, times: 30)
  expect scene.swatch.count_in(a, :knitted) == 1
    and counts(scene) == (490, 1)
    and refuses_to_recross(scene)
  var too_soon = copy scene
  press(edit too_soon, :knit_back)
  expect counts(too_soon) == (490, 1)
  press(edit scene, :pull_stitch)
  expect counts(scene) == (491, 0) and refuses_to_recross(scene)
  press(edit scene, :knit_back)
  expect counts(scene) == (491, 0) and scene.shape == Scene(6).shape
}

test "cases 3 and 4: two crossings share some of their ladders" {
  var scene = Scene(6)
  choose(edit scene, 12, 3)
  press(edit scene, :drop_cable)
  expect tally(scene) == (26_804, 2_100, 200) and counts(scene) == (84, 0)
  a = choose(edit scene, 20, 6)
  expect scene.swatch.count_in(a, :dropped) == 2 and scene.swatch.count_in(a, :knitted) == 2
  expect refuses_to_recross(scene) and in_the_way(scene.swatch, [a]).size == 26
  press(edit scene, :drop_cable)
  expect tally(scene) == (26_156, 2_748, 200) and counts(scene) == (110, 0)
  press(edit scene, :recross)
  b = choose(edit scene, 12, 3)
  press(edit scene, :recross)
  press(edit scene, :show_wrong)
  expect counts(scene) == (110, 2) and scene.needle.chosen == a
  expect in_the_way(Scene(6).swatch, [a, b]).size == 110

  touch_and_settle(edit scene, 20, 3)
  expect refuses_to_recross(scene)
  choose(edit scene, 12, 3)
  press(edit scene, :recross)
  expect counts(scene) == (110, 1) and scene.swatch.wrong.has(a)
}

test "case 5: pulling out a rung adds nothing, and the new twist is knitted back" {
  var scene = Scene(6)
  press(edit scene, :pull_row, times: 5)
  a = choose(edit scene, 20, 3)
  expect counts(scene) == (170, 0) and in_the_way(scene.swatch, [a]).size == 32
  press(edit scene, :drop_cable)
  expect counts(scene) == (202, 0)
  press(edit scene, :pull_row)
  expect counts(scene) == (232, 0)
  press(edit scene, :recross)
  press(edit scene, :knit_back)
  expect tally(scene) == (27_608, 1_296, 200) and counts(scene) == (232, 1)
}

test "case 6: a purl can be crossed in front of two knits, and back again" {
  var scene = Scene(6)
  choose(edit scene, 25, 11)
  press(edit scene, :drop_cable)
  expect tally(scene) == (28_276, 628, 200) and counts(scene) == (24, 0)
  for command in [Command.recross, :mend] { press(edit scene, command) }
  expect counts(scene) == (24, 1) and scene.shape.layers[3].has(scene.chart.id_at(25, 11))
  for command in [Command.drop_cable, :recross, :mend] { press(edit scene, command) }
  expect counts(scene) == (48, 0) and scene.shape == Scene(6).shape
}

test "the crossing that's shown is the highest wrong one, and then the leftmost" {
  chart = Scene(6).chart
  wrong = [(12, 3), (25, 20), (25, 14), (25, 17), (24, 5)].map(
    ((row, column)) => Size(
      chart.crossings.find_where(it => it.row == row and it.column == column) else panic("charted")
    )
  )
  expect highest_wrong(chart, Swatch(chart.knit(), mistakes: wrong)) == wrong[2]
  expect not Command.show_wrong.is_possible(Scene(6))
}

test "a cursor that's on no crossing leaves the needle where it is, and it can be put back" {
  var scene = Scene(6)
  a = choose(edit scene, 20, 3)
  Command.choose.run(edit scene, 0, cursor: scene.chart.id_at(20, 2))
  Command.choose.run(edit scene, 0)
  expect scene.needle.chosen == a
  press(edit scene, :put_back)
  expect [Command.put_back, :drop_cable, :recross].all(command => not command.is_possible(scene))
}

// Unlike `press`, this doesn't wait for the cloth, which keeps a test of many swatches quick.
fn press_while_unfinished(edit scene: Scene, command: Command) {
  expect command.is_possible(scene) and not scene.is_finished()
  command.run(edit scene, 0)
  finish_jobs(edit scene)
}

test "case 7: fixing the three from the top down finishes, with the fewest undone" (seed: Seed) {
  set_time_limit(2m)
  var scene = Scene(seed, has_mistakes: true)
  expect counts(scene) == (0, 3) and tally(scene) == tally(Scene(seed))
  expect scene.swatch.fabric == Scene(seed).swatch.fabric and not Scene(seed).is_finished()
  for _ in 0..3 {
    for command in [Command.show_wrong, :drop_cable, :recross] {
      press_while_unfinished(edit scene, command)
    }
  }

  expect counts(scene) == (scene.fewest, 0)
  press_while_unfinished(edit scene, :mend)
  expect scene.is_finished() and counts(scene) == (scene.fewest, 0)
  expect scene.shape == Scene(seed).shape
}

test "case 8: unravelling it all and knitting it back finishes too" {
  var scene = Scene(6, has_mistakes: true)
  press(edit scene, :unravel)
  expect counts(scene) == (1_122, 0) and not scene.is_finished()
  press(edit scene, :knit_back)
  expect counts(scene) == (1_122, 0) and scene.is_finished()
  expect scene.fewest == Scene(6, has_mistakes: true).fewest
}

type Move = drop(crossing: u8) | recross(crossing: u8) | mend | pull(stitches: u8) | knit_back
type Moves = List<Move> where it.size <= 12

fn free(edit swatch: Swatch, crossing: Size) {
  for id in swatch.fabric.cables[crossing].ids() {
    while ladder.run_toward(edit swatch, id) is not none {}
  }
}

test "however the mistakes come to be fixed, no fewer than the fewest are undone" (
  seed: Seed,
  moves: Moves,
) {
  scene = Scene(seed, has_mistakes: true)
  var swatch = scene.swatch
  for move in moves {
    match move {
      :drop(luck) => free(edit swatch, Int(luck) % swatch.fabric.cables.size)
      :recross(luck) => _ = swatch.recross(Int(luck) % swatch.fabric.cables.size)
      :mend => for id in 0..swatch.attached { _ = swatch.hook(id) }
      :pull(stitches) => for _ in 0..Int(stitches) * 4 { _ = swatch.pull() }
      :knit_back => while swatch.knit_back() is not none {}
    }
  }

  while highest_wrong(scene.chart, swatch) is some(crossing) {
    (undone, to_drop) = (swatch.undone, in_the_way(swatch, [crossing]).size)
    free(edit swatch, crossing)
    expect swatch.undone == undone + to_drop and swatch.recross(crossing)
  }

  expect swatch.undone >= scene.fewest
}
