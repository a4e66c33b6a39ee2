// The loose end: where it can be taken hold of, and how it's pulled out and knitted back.
import test_tabs { BrowserTab, TestColor, css, wait }
import ./design { Seed }
import ./handling { Handling }
import ./hands { Hands }
import ./heap { piece_count }
import ./helpers { lay_out, run_for, tap }
import ./layout { heap_radius }
import ./page_helpers {
  at_stitch, caption_on, celebration, color_at, counts_on, figures, has_wool_at, open_on_phone,
  open_table, point_at, whole_figures,
}
import ./scene { Across, Down, Scene, carry_ring_to, pull_at_once }
import ./spans
import ./things { thing_at }
import ./vector { Vector }

// Where the loose end's parts lie beside the swatch.
const on_ring = Vector { x: 21.0, y: -10.5 }
const on_tag = Vector { x: 22.4, y: -11.1 }
const first_heap = Vector { x: 24.0, y: 5.0 }
const whole_heap = Vector { x: 6.5, y: -2.0 }

// --- Taking hold of it ---

type Percent = Int where 0 <= it <= 100

test "all the loose yarn can be taken hold of, wherever it doesn't lie on the swatch" (
  seed: Seed,
  pulled: Percent,
  is_tall: Bool,
) {
  var scene = Scene(seed)
  lay_out(edit scene, is_tall)
  pull_at_once(edit scene, scene.swatch.states.size * pulled / 100)

  var places = spans.from_swatch(scene) + spans.to_heap(scene)
  for piece in 0..piece_count(scene.swatch.pulled_count()) {
    places.push(scene.heap_middle() + scene.heap.piece(piece)[0])
  }

  for place in places {
    if scene.stitch_at(place) is none { expect thing_at(scene, place) == :loose_end }
  }
}

// How far a place is from the tag, the ring and all the loose yarn, as `paint/` draws them.
fn distance_to_loose_end(scene: Scene, place: Vector) -> F64 {
  from_ring = place - scene.loose_end.ring
  along_tag = Vector.at_angle(-0.3)
  nearest_on_tag = along_tag * from_ring.dot(along_tag).clamp(0.9, 6.0)
  var nearest = min(from_ring.length() - 1.0, from_ring.distance_to(nearest_on_tag))
  for point in spans.from_swatch(scene) + spans.to_heap(scene) {
    nearest = min(nearest, point.distance_to(place))
  }

  from_heap = place - scene.heap_middle()
  for piece in 0..piece_count(scene.swatch.pulled_count()) {
    for point in scene.heap.piece(piece) { nearest = min(nearest, point.distance_to(from_heap)) }
  }

  nearest
}

// A hand may have carried the ring off, and let go of it just before the touch.
test "no touch that starts over three stitches from the tag, the ring and the loose yarn pulls" (
  seed: Seed,
  pulled: Percent,
  is_tall: Bool,
  carried_to: (Across, Down)?,
) {
  set_time_limit(2m)
  var scene = Scene(seed)
  lay_out(edit scene, is_tall)
  pull_at_once(edit scene, scene.swatch.states.size * pulled / 100)
  if carried_to is some((x, y)) { carry_ring_to(edit scene, Vector { x: F64(x), y: F64(y) }) }

  for x in -22..=36 by 2 {
    for y in -30..=18 by 2 {
      place = Vector { x: F64(x), y: F64(y) }
      var tap = Hands()
      tap.press(scene, 1, place)
      if tap.is_empty() or distance_to_loose_end(scene, place) <= 3.0 { continue }
      var swipe = copy tap, tapped = copy scene
      swipe.move(1, place - Vector { y: 6.0 })
      tap.lift(edit tapped, 1)
      expect swipe.handling(scene.layout).pull is none and tapped.loose_end == scene.loose_end
    }
  }
}

test "the red tag is where the guide says, and goes with the hand" with test_tabs {
  tab = open_table()
  tag = TestColor { r: 194, g: 69, b: 45, a: 255 }
  lower = on_tag + Vector { y: 5.0 }
  expect color_at(tab, on_tag) == tag
  point_at(tab, on_tag)
  tab.pointer_down()
  point_at(tab, lower)
  wait(500ms)
  expect color_at(tab, lower) == tag and color_at(tab, on_tag) != tag
}

// With three rows gone, the yarn runs from the swatch's top left corner across the bare table.
test "the loose end can be pulled by the yarn that leaves the swatch" with test_tabs {
  tab = open_table()
  for _ in 0..3 { tab.click("Pull a row") }
  wait(5s)
  before = figures(tab)
  above_swatch = List.filled_by(15, step => Vector { y: -13.5 + 0.15 * F64(step) })
  on_yarn = above_swatch.first_where(it => has_wool_at(tab, it)) else panic("it's painted there")
  point_at(tab, on_yarn)
  expect caption_on(tab).starts_with("Drag it away.")
  tab.pointer_down()
  point_at(tab, on_yarn + Vector { x: 9.0 })
  wait(500ms)
  expect figures(tab)[2] != before[2]
}

// This is measured from the window's top left corner.
fn on_canvas(tab: BrowserTab, x: F64, y: F64) -> Vector {
  box = tab.bounding_box(css("canvas"))
  Vector { x: x - box.x, y: y - box.y }
}

test "on a phone, a tap or a swipe on the bare table pulls nothing, and a tap on the tail pulls one"
    with test_tabs {
  tab = open_on_phone()
  (wood, tail) = (on_canvas(tab, 160.0, 60.0), on_canvas(tab, 160.0, 101.0))
  tab.finger_down(css("canvas"), wood.x, wood.y)
  tab.finger_up()
  (from, to) = (on_canvas(tab, 140.0, 60.0), on_canvas(tab, 140.0, 10.0))
  tab.finger_down(css("canvas"), from.x, from.y)
  tab.finger_move(css("canvas"), to.x, to.y)
  wait(500ms)
  tab.finger_up()
  wait(500ms)
  expect counts_on(tab) == ["0", "0"] and figures(tab) == whole_figures

  tab.finger_down(css("canvas"), tail.x, tail.y)
  tab.finger_up()
  wait(500ms)
  expect counts_on(tab) == ["0", "1"]
    and figures(tab) == ["28,880 mm", "0 mm", "224 mm", "29,104 mm"]
}

// --- Pulling by hand ---

test "a tap on the ring pulls one stitch, and a second tap pulls another" {
  var scene = Scene(6)
  for _ in 0..2 { tap(edit scene, scene.layout.ring) }
  run_for(edit scene, Hands(), 1.0)
  expect scene.swatch.attached == 34 * 33 - 2
  expect scene.swatch.yarn.in_heap == 200 + 24 + 26
}

fn pulled_in_a_second(distance: F64) -> Int {
  var scene = Scene(6), hands = Hands()
  hands.press(scene, 1, scene.layout.ring)
  hands.move(1, scene.layout.ring + Vector { x: distance })
  run_for(edit scene, hands, 1.0)
  34 * 33 - scene.swatch.attached
}

test "the further the end is pulled, the faster the stitches go" {
  expect [0.8, 3.0, 9.0].map(pulled_in_a_second) == [0, 6, 60]
}

test "taking hold of the end stops the knitting, and letting go stops the pulling" {
  var scene = Scene(6), hands = Hands()
  scene.wind(:out(900))
  run_for(edit scene, hands, 6.0)
  scene.wind(:back)
  hands.press(scene, 1, scene.layout.heap)
  hands.move(1, scene.layout.heap + Vector { x: 3.0 })
  run_for(edit scene, hands, 1.0)
  hands.lift(edit scene, 1)
  left = scene.swatch.attached
  run_for(edit scene, hands, 3.0)
  expect left < 900 and scene.swatch.attached == left and not scene.is_moving()
}

test "dragging the ring pulls stitches until it's let go" with test_tabs {
  tab = open_table()
  point_at(tab, on_ring)
  tab.pointer_down()
  point_at(tab, on_ring + Vector { x: 9.0 })
  wait(2s)
  tab.pointer_up()
  expect not has_wool_at(tab, at_stitch(31, 0)) and has_wool_at(tab, at_stitch(24, 0))
  pulled = figures(tab)
  wait(1s)
  expect figures(tab) == pulled and pulled[0] != "28,904 mm" and pulled[3] == "29,104 mm"
}

// --- The buttons ---

test "asking for a row twice pulls two, and finishes one that was begun" {
  var scene = Scene(6)
  scene.pull_stitch()
  scene.pull_row()
  scene.pull_row()
  run_for(edit scene, Hands(), 3.0)
  expect scene.swatch.attached == 34 * 31
}

test "a row can be pulled and knitted back" with test_tabs {
  tab = open_table()
  expect tab.is_disabled("Knit it back")
  tab.click("Pull a row")
  wait(2s)
  expect figures(tab) == ["28,064 mm", "0 mm", "1,040 mm", "29,104 mm"]
  tab.click("Knit it back")
  wait(1s)
  expect figures(tab) == whole_figures
  expect tab.is_disabled("Knit it back")
}

test "knitting back can be stopped part way, and then finished" with test_tabs {
  set_time_limit(2m)
  tab = open_table()
  for _ in 0..10 { tab.click("Pull a row") }
  wait(9s)
  pulled: List<Text> = ["20,240 mm", "0 mm", "8,864 mm", "29,104 mm"]
  expect counts_on(tab) == ["0", "340"] and figures(tab) == pulled
  tab.click("Knit it back")
  wait(1s)
  tab.click("Stop knitting")
  stopped = figures(tab)
  expect stopped != pulled and stopped != whole_figures
  wait(2s)
  expect figures(tab) == stopped

  tab.click("Knit it back")
  wait(4s)
  expect counts_on(tab) == ["0", "340"] and figures(tab) == whole_figures
}

test "unravelling can be stopped, goes on to the last stitch, and can all be knitted back"
    with test_tabs {
  set_time_limit(2m)
  tab = open_table()
  tab.click("Unravel it all")
  wait(1s)
  tab.click("Stop pulling")
  stopped = figures(tab)
  wait(1s)
  expect figures(tab) == stopped
  tab.click("Unravel it all")
  wait(15s)
  expect figures(tab) == ["0 mm", "0 mm", "29,104 mm", "29,104 mm"]
  expect not has_wool_at(tab, at_stitch(16, 8)) and wool_around(tab, whole_heap) == 9
  expect caption_on(tab) == "Nothing left but 29.1 metres of very kinked wool."
  expect tab.is_disabled("Unravel it all") and tab.is_disabled("Pull a row")

  tab.click("Knit it back")
  wait(13s)
  expect figures(tab) == whole_figures
  expect has_wool_at(tab, at_stitch(16, 8)) and wool_around(tab, first_heap) < 4
  expect counts_on(tab) == ["0", "1,122"] and celebration(tab).is_empty()
}

// How many of nine points round a place have wool on them.
fn wool_around(tab: BrowserTab, place: Vector) -> Int {
  steps = [-2.0, 0.0, 2.0]
  steps.sum(x => steps.count(y => has_wool_at(tab, place + Vector { x, y })))
}

test "asking for a row or a stitch doesn't cut an unravelling short" with test_tabs {
  set_time_limit(2m)
  tab = open_table()
  tab.click("Unravel it all")
  wait(500ms)
  expect tab.is_disabled("Pull a row")
  for key in ["r", "p"] { tab.press(key) }
  wait(16s)
  expect counts_on(tab) == ["0", "1,122"]
  expect figures(tab) == ["0 mm", "0 mm", "29,104 mm", "29,104 mm"]
}

// --- The heap ---

test "the heap never lies on what's left of the swatch" {
  var scene = Scene(each(2, 4, 11))
  lay_out(edit scene, each(true, false))
  scene.wind(:out(0))
  while scene.swatch.attached > 0 {
    scene.advance(0.1, Handling {})
    for spot in scene.shape.spots[..scene.swatch.attached] {
      expect spot.place.distance_to(scene.heap_middle()) > heap_radius + 1.0
    }
  }
}
