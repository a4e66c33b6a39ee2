import test_tabs { BrowserTab, TestColor, becomes_true, css, wait }
import ./page_helpers {
  at_stitch, caption_on, celebration, chart_pixel, charted_twists, click_at, click_on_chart,
  color_at, counts_on, figures, finger_down, finger_move, is_on_chart_at, needle_message, on_needle,
  open_on_phone, open_table, plait_crossing, point_at, whole_figures,
}
import ./vector { Vector }

with test_tabs

// The straight part of the needle, left of its dip, while it lies below the swatch.
const on_needle_arm = Vector { x: -12.5, y: 15.05 }

test "nothing that someone does at random breaks the page" {
  set_time_limit(2m)
  open_table().run_random_steps(30)
}

fn is_purple(color: TestColor) -> Bool { color.a == 255 and color.b > color.g + 60 }

// Whether there's anything purple across the top of the left plait's crossing in row 20.
fn is_outlined(tab: BrowserTab) -> Bool {
  places = List.filled_by(8, step => plait_crossing + Vector { y: -2.0 + 0.1 * F64(step) })
  places.any(place => is_purple(color_at(tab, place)))
}

test "the needle is dragged to a crossing, which is outlined on the swatch and the chart" {
  tab = open_table()
  tab.resize(1280, 800)
  wait(200ms)
  expect is_purple(color_at(tab, on_needle_arm)) and not is_outlined(tab)
  point_at(tab, on_needle_arm)
  tab.pointer_down()
  point_at(tab, plait_crossing)
  wait(300ms)
  expect caption_on(tab) == "Let go to choose this crossing, in row 20."
  tab.pointer_up()
  wait(1s)
  expect caption_on(tab) == "Row 20, left group in front. 52 stitches must drop to free it."
  expect is_outlined(tab) and is_on_chart_at(tab, ".chosen", 20, 3, right: 1.5)
  expect color_at(tab, on_needle_arm).a == 0 and counts_on(tab) == ["0", "0"]
  tab.click("Put needle back")
  wait(1s)
  expect is_purple(color_at(tab, on_needle_arm)) and not is_outlined(tab)
}

test "on a phone a finger drags the needle to a crossing, or taps one on the chart" {
  tab = open_on_phone()
  finger_down(tab, on_needle)
  finger_move(tab, plait_crossing)
  tab.finger_up()
  expect caption_on(tab).starts_with("Row 20, left group in front.")
  cell = chart_pixel(tab, 13, 4)
  tab.finger_down(css(".sheet"), cell.x, cell.y)
  tab.finger_up()
  wait(500ms)
  expect caption_on(tab) == "Row 12, left group in front. 84 stitches must drop to free it."
}

// At a crossing's middle, only its front group shows.
test "crossing again is seen to swap the groups, and leaves the yarn and the chart alone" {
  set_time_limit(2m)
  tab = open_table()
  (left, right) =
    (TestColor { r: 184, g: 73, b: 47, a: 255 }, TestColor { r: 44, g: 88, b: 112, a: 255 })
  click_on_chart(tab, 20, 3)
  expect tab.is_disabled("Cross it again")
  tab.click("Drop this cable")
  wait(2s)
  expect figures(tab) == ["27,608 mm", "1,296 mm", "200 mm", "29,104 mm"]
  expect counts_on(tab) == ["0", "52"] and shows_near_crossing(tab, left)
  expect not shows_near_crossing(tab, right)

  tab.click("Cross it again")
  wait(1s)
  expect figures(tab) == ["27,608 mm", "1,296 mm", "200 mm", "29,104 mm"]
  expect counts_on(tab) == ["1", "52"] and shows_near_crossing(tab, right)
  expect not shows_near_crossing(tab, left)

  tab.click("Mend ladders")
  wait(4s)
  expect figures(tab) == whole_figures
  expect counts_on(tab) == ["1", "52"] and not shows_near_crossing(tab, right)
  expect needle_message(tab).starts_with("Row 20, right group") and charted_twists(tab) == (29, 24)
}

// The ladders push the crossing a little to one side.
fn shows_near_crossing(tab: BrowserTab, color: TestColor) -> Bool {
  [-1.0, -0.5, 0.0, 0.5].any(x => color_at(tab, plait_crossing + Vector { x }) == color)
}

test "fixing the three mistakes is celebrated once it's all mended, and it can still be played with" {
  set_time_limit(2m)
  tab = open_table("/?swatch=6&mistakes=on")
  for _ in 0..3 {
    for label in ["Show me one", "Drop this cable"] { tab.click(label) }
    wait(1.5s)
    tab.click("Cross it again")
  }

  expect counts_on(tab) == ["0", "176"] and celebration(tab).is_empty()
  expect tab.is_disabled("Show me one")
  tab.click("Mend ladders")
  expect becomes_true(10s, () => tab.is_visible("Every cable is right!"))
  expect celebration(tab) == ["176 stitches undone. Fewest possible: 176."]

  click_at(tab, at_stitch(30, 1))
  wait(500ms)
  expect celebration(tab).is_empty()
  tab.press("m")
  wait(1.5s)
  expect celebration(tab) == ["179 stitches undone. Fewest possible: 176."]
  tab.click("Another swatch")
  expect tab.value("Swatch number") != "6" and tab.address().ends_with("&mistakes=on")
  expect counts_on(tab) == ["3", "0"] and celebration(tab).is_empty()
}

test "ripping it all back finishes too, and a phone shows that however it's scrolled" {
  set_time_limit(2m)
  tab = open_on_phone(address: "/?swatch=6&mistakes=on")
  tab.click("Unravel it all")
  wait(16s)
  expect counts_on(tab) == ["0", "1,122"] and celebration(tab).is_empty()
  tab.click("Knit it back")
  wait(13s)
  expect celebration(tab) == ["1,122 stitches undone. Fewest possible: 176."]
  expect tab.bounding_box(css("h1")).y < 0.0 and tab.bounding_box(css(".note")).y >= 0.0
}

// The colours of a patch of wool, three points by three.
fn patch_at(tab: BrowserTab, place: Vector) -> List<TestColor> {
  steps = [-0.5, 0.0, 0.5]
  steps.flat_map(x => steps.map(y => color_at(tab, place + Vector { x, y })))
}

// Swatch 6 has a mistake in the middle of row 23, and none in the middle of row 15 or in the
// plaits.
test "a mistake is painted differently, and the crossings that are right aren't" {
  tab = open_table()
  (mistake, right_one) = (Vector { y: -4.9 }, Vector { y: 1.1 })
  places = [mistake, right_one, plait_crossing]
  charted = places.map(place => patch_at(tab, place))
  tab.click("Knit it with mistakes")
  wait(300ms)
  for at, place in places {
    expect (patch_at(tab, place) != charted[at]) == (place == mistake)
  }
}
