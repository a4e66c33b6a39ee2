// How the cable needle comes to choose a crossing. chart_sheet.tests has choosing on the chart.
import test_tabs { BrowserTab, TestColor, css, wait }
import ./commands { Command }
import ./design { Seed }
import ./handling { Handling }
import ./hands { Hands }
import ./helpers { choose, lay_out, place_of, press, tap }
import ./page_helpers {
  caption_on, chart_pixel, color_at, counts_on, finger_down, finger_move, is_on_chart_at, on_needle,
  open_on_phone, open_table, plait_crossing, point_at,
}
import ./scene { Scene }
import ./swatch { State }
import ./things { thing_at }

test "the needle finds a crossing from its middle, and from each of its stitches" (seed: Seed) {
  scene = Scene(seed)
  for crossing, crossed in scene.swatch.fabric.crossings {
    middle = outline_of(scene.swatch.fabric, scene.cloth, crossing).middle
    for place in [middle] + crossed.ids().map(id => scene.cloth.place(id)) {
      expect crossing_near(scene.swatch, scene.cloth, place) == crossing
    }
  }
}

test "the needle lies in view, and can be taken from either end" (seed: Seed, is_tall: Bool) {
  var scene = Scene(seed)
  lay_out(edit scene, is_tall)
  for x in [-needle_reach, needle_reach] {
    place = scene.needle.place + Vector { x }
    expect thing_at(scene, place) == :needle and place.x > scene.layout.top_left.x
  }
}

// Takes the needle from where it lies to a place, and leaves the hand on it.
fn carry(edit scene: Scene, to: Vector) -> Hands {
  var hand = Hands()
  hand.press(scene, 1, scene.needle.place)
  hand.move(1, to)
  scene.advance(0.5, hand.handling(scene.layout))
  expect scene.needle.place.distance_to(to) < 0.1
  hand
}

fn drag_to(edit scene: Scene, place: Vector) {
  var hand = carry(edit scene, place)
  hand.lift(edit scene, 1)
  scene.advance(2.0, Handling {})
  expect not scene.is_moving()
}

fn chosen_row(scene: Scene) -> Size? {
  scene.needle.chosen.map(crossing => scene.chart.crossings[crossing].row)
}

test "the needle is dragged to a crossing, on to another and back, and changes no stitch" {
  var scene = Scene(6)
  for row in [20, 12] {
    drag_to(edit scene, place_of(scene, row, 4))
    expect chosen_row(scene) == row
      and scene.needle.place.distance_to(place_of(scene, row, 4)) < 3.0
  }

  // A drag that's interrupted chooses nothing new.
  var hand = carry(edit scene, place_of(scene, 4, 4))
  hand.interrupt(1)
  hand.lift(edit scene, 1)
  scene.advance(2.0, Handling {})
  expect chosen_row(scene) == 12

  drag_to(edit scene, Vector { x: -18.0 })
  expect chosen_row(scene) is none and scene.needle.place.distance_to(scene.layout.needle) < 0.01
  expect scene.swatch == Scene(6).swatch
}

test "a tap goes through the needle, to drop or mend the stitch under it" {
  var scene = Scene(6)
  drag_to(edit scene, place_of(scene, 20, 4))
  id = scene.stitch_at(scene.needle.place) else panic("the needle lies on the wool")
  for state in [State.dropped, :knitted] {
    expect scene.needle.is_near(scene.cloth.place(id), 0.8)
    tap(edit scene, scene.cloth.place(id))
    scene.advance(3.0, Handling {})
    expect scene.swatch.states[id] == state and chosen_row(scene) == 20
  }
}

test "a crossing that's pulled right out isn't there for the needle" {
  var scene = Scene(6)
  scene.wind(:out(34 * 26))
  for _ in 0..4 { scene.advance(3.0, Handling {}) }
  drag_to(edit scene, place_of(scene, 28, 4))
  expect chosen_row(scene) is none
}

test "a cursor that's on no crossing leaves the needle where it is, and it can be put back" {
  var scene = Scene(6)
  a = choose(edit scene, 20, 3)
  Command.choose.run(edit scene, 0, cursor: scene.chart.id_at(20, 2))
  Command.choose.run(edit scene, 0)
  expect scene.needle.chosen == a
  press(edit scene, :put_back)
  expect [Command.put_back, :drop_crossing, :recross].all(command => not command.is_possible(scene))
}

// --- On the page ---

// The straight part of the needle, left of its dip, while it lies below the swatch.
const on_needle_arm = Vector { x: -12.5, y: 15.05 }

fn is_purple(color: TestColor) -> Bool { color.a == 255 and color.b > color.g + 60 }

// Whether there's anything purple across the top of the left plait's crossing in row 20.
fn is_outlined(tab: BrowserTab) -> Bool {
  places = List.filled_by(8, step => plait_crossing + Vector { y: -2.0 + 0.1 * F64(step) })
  places.any(place => is_purple(color_at(tab, place)))
}

test "the needle is dragged to a crossing, which is outlined on the swatch and the chart"
    with test_tabs {
  tab = open_table()
  tab.resize(1280, 800)
  wait(200ms)
  expect is_purple(color_at(tab, on_needle_arm)) and not is_outlined(tab)
  point_at(tab, on_needle_arm)
  tab.pointer_down()
  point_at(tab, plait_crossing)
  wait(300ms)
  expect caption_on(tab) == "Let go to choose this crossing, in row 20."
  tab.pointer_up()
  wait(1s)
  expect caption_on(tab) == "Row 20, left group in front. 52 stitches must drop to free it."
  expect is_outlined(tab) and is_on_chart_at(tab, ".chosen", 20, 3, right: 1.5)
  expect color_at(tab, on_needle_arm).a == 0 and counts_on(tab) == ["0", "0"]
  tab.click("Put needle back")
  wait(1s)
  expect is_purple(color_at(tab, on_needle_arm)) and not is_outlined(tab)
}

test "on a phone a finger drags the needle to a crossing, or taps one on the chart" with test_tabs {
  tab = open_on_phone()
  finger_down(tab, on_needle)
  finger_move(tab, plait_crossing)
  tab.finger_up()
  expect caption_on(tab).starts_with("Row 20, left group in front.")
  cell = chart_pixel(tab, 13, 4)
  tab.finger_down(css(".sheet"), cell.x, cell.y)
  tab.finger_up()
  wait(500ms)
  expect caption_on(tab) == "Row 12, left group in front. 84 stitches must drop to free it."
}
