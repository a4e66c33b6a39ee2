import test_tabs { BrowserTab, TestColor, becomes_true, css, wait }
import ./page_helpers {
  at_stitch, camera, caption_on, celebration, chart_pixel, charted_twists, click_at, click_on_chart,
  color_at, counts_on, figures, finger_down, finger_move, has_wool_at, is_on_chart_at,
  needle_message, on_hook, on_needle, open_on_phone, open_table, past_left_edge, plait_crossing,
  point_at, point_on_chart, swatch_middle, whole_figures,
}
import ./vector { Vector }

with test_tabs

// The straight part of the needle, left of its dip, while it lies below the swatch.
const on_needle_arm = Vector { x: -12.5, y: 15.05 }

test "a new swatch is all knitted but for its tail" {
  tab = open_table()
  expect has_wool_at(tab, swatch_middle) and not has_wool_at(tab, past_left_edge)
  expect figures(tab) == whole_figures
}

// The left plait's outer stitch in row 17 crosses in rows 20 and 24, and goes straight on in 28.
test "pointing at a stitch traces its ladder through the cable, and says what would drop" {
  tab = open_table()
  (on_its_way, straight_up) = (at_stitch(31, 7, down: 0.4), at_stitch(31, 3, down: 0.4))
  point_at(tab, at_stitch(17, 3))
  wait(200ms)
  expect caption_on(tab)
    == "A knit in row 17. A ladder to here drops 16 stitches, through 2 crossings."
  expect color_at(tab, on_its_way).g < 110 and color_at(tab, straight_up).g > 110

  point_at(tab, on_hook)
  expect caption_on(tab) == "There’s no ladder to mend. Drop a stitch first."
  tab.hover("Pull a row")
  wait(200ms)
  expect caption_on(tab).starts_with("Drag the swatch") and color_at(tab, on_its_way).g > 110
}

test "sound is on until it's switched off, which is remembered" {
  tab = open_table()
  expect tab.is_checked("Sound")
  tab.click("Sound")
  tab.reload()
  expect not tab.is_checked("Sound")
}

test "the swatch shows in a window of 1280 by 1024 that's zoomed to 400%" {
  tab = open_table()
  tab.resize(320, 256, pixel_ratio: 4.0)
  wait(200ms)
  expect tab.bounding_box(css("canvas")).width > 0.0 and has_wool_at(tab, swatch_middle)
}

test "in a window of any shape, a stitch is at least 4 pixels wide and nothing sticks out" {
  set_time_limit(2m)
  tab = open_table()
  for width in [320, 400, 480, 545, 600, 833, 1280] {
    for height in [256, 400, 900] {
      tab.resize(width, height)
      expect camera(tab).scale >= 4.0 and not tab.overflows_horizontally(css("html"))
    }
  }
}

test "nothing that someone does at random breaks the page" {
  set_time_limit(2m)
  open_table().run_random_steps(30)
}

test "the bar is divided as the figures are" {
  tab = open_table()
  click_at(tab, at_stitch(16, 1))
  wait(1s)
  tab.click("Pull a row")
  wait(1.5s)
  expect figures(tab) == ["27,648 mm", "416 mm", "1,040 mm", "29,104 mm"]
  whole = tab.bounding_box(css(".bar")).width
  for (part, length) in [(".knitted", 27648.0), (".in-ladders", 416.0), (".in-heap", 1040.0)] {
    expect tab.bounding_box(css(".bar {part}")).width.is_near(whole * length / 29104.0, 0.1)
  }
}

test "the chart has every crossing, the row numbers and a key, and never the mistakes" {
  tab = open_table(each("/?swatch=6", "/?swatch=6&mistakes=on"))
  expect charted_twists(tab) == (29, 24) and tab.count(css(".sheet .behind.purl")) == 28
  expect tab.texts(css(".sheet text")) == List.filled_by(33, row => "{row}")
  expect tab.texts(css("figcaption span")) == ["Knit", "Purl", "Left in front", "Right in front"]
}

test "the chart marks the stitch under the pointer or the cursor" {
  tab = open_table()
  expect tab.count(css(".marked")) == 0
  point_at(tab, at_stitch(17, 3))
  expect is_on_chart_at(tab, ".marked", 17, 3)
  point_on_chart(tab, 5, 32)
  expect is_on_chart_at(tab, ".marked", 5, 32) and caption_on(tab).starts_with("A purl in row 5.")
  tab.hover(css("h1"))
  expect tab.count(css(".marked")) == 0
  for key in ["down", "down", "right"] { tab.press_in(css("canvas"), key) }
  expect is_on_chart_at(tab, ".marked", 31, 17)

  tab.press("r")
  wait(2s)
  point_on_chart(tab, 32, 0)
  expect is_on_chart_at(tab, ".marked", 32, 0)
}

test "a click on the chart chooses a crossing, and changes no stitch" {
  tab = open_table()
  click_on_chart(tab, 20, 6)
  wait(500ms)
  expect needle_message(tab).starts_with("Row 20, left group in front. 52 stitches must drop")
  expect is_on_chart_at(tab, ".chosen", 20, 3, right: 1.5) and counts_on(tab) == ["0", "0"]
  tab.click("Put needle back")
  expect tab.count(css(".chosen")) == 0
}

test "the swatch and the whole chart are on the first screen, of a phone either way up too" {
  set_time_limit(2m)
  tab = open_table()
  for (width, height) in [
    (320, 568), (360, 640), (390, 750), (568, 320), (740, 360), (768, 1024), (1024, 700),
    (1280, 600), (1920, 1080),
  ] {
    tab.resize(width, height)
    (table, chart) = (tab.bounding_box(css("canvas")), tab.bounding_box(css(".chart")))
    for box in [table, chart] {
      expect box.x >= 0.0 and box.x + box.width <= F64(width)
      expect box.y >= 0.0 and box.y + box.height <= F64(height)
    }

    expect tab.bounding_box(css(".sheet")).width > 290.0 and camera(tab).scale > 5.9
  }
}

fn is_purple(color: TestColor) -> Bool { color.a == 255 and color.b > color.g + 60 }

// Whether there's anything purple across the top of the left plait's crossing in row 20.
fn is_outlined(tab: BrowserTab) -> Bool {
  places = List.filled_by(8, step => plait_crossing + Vector { y: -2.0 + 0.1 * F64(step) })
  places.any(place => is_purple(color_at(tab, place)))
}

test "the needle is dragged to a crossing, which is outlined on the swatch and the chart" {
  tab = open_table()
  tab.resize(1280, 800)
  wait(200ms)
  expect is_purple(color_at(tab, on_needle_arm)) and not is_outlined(tab)
  point_at(tab, on_needle_arm)
  tab.pointer_down()
  point_at(tab, plait_crossing)
  wait(300ms)
  expect caption_on(tab) == "Let go to choose this crossing, in row 20."
  tab.pointer_up()
  wait(1s)
  expect caption_on(tab) == "Row 20, left group in front. 52 stitches must drop to free it."
  expect is_outlined(tab) and is_on_chart_at(tab, ".chosen", 20, 3, right: 1.5)
  expect color_at(tab, on_needle_arm).a == 0 and counts_on(tab) == ["0", "0"]
  tab.click("Put needle back")
  wait(1s)
  expect is_purple(color_at(tab, on_needle_arm)) and not is_outlined(tab)
}

test "on a phone a finger drags the needle to a crossing, or taps one on the chart" {
  tab = open_on_phone()
  finger_down(tab, on_needle)
  finger_move(tab, plait_crossing)
  tab.finger_up()
  expect caption_on(tab).starts_with("Row 20, left group in front.")
  cell = chart_pixel(tab, 13, 4)
  tab.finger_down(css(".sheet"), cell.x, cell.y)
  tab.finger_up()
  wait(500ms)
  expect caption_on(tab) == "Row 12, left group in front. 84 stitches must drop to free it."
}

// At a crossing's middle, only its front group shows.
test "crossing again is seen to swap the groups, and leaves the yarn and the chart alone" {
  set_time_limit(2m)
  tab = open_table()
  (left, right) =
    (TestColor { r: 184, g: 73, b: 47, a: 255 }, TestColor { r: 44, g: 88, b: 112, a: 255 })
  click_on_chart(tab, 20, 3)
  expect tab.is_disabled("Cross it again")
  tab.click("Drop this cable")
  wait(2s)
  expect figures(tab) == ["27,608 mm", "1,296 mm", "200 mm", "29,104 mm"]
  expect counts_on(tab) == ["0", "52"] and shows_near_crossing(tab, left)
  expect not shows_near_crossing(tab, right)

  tab.click("Cross it again")
  wait(1s)
  expect figures(tab) == ["27,608 mm", "1,296 mm", "200 mm", "29,104 mm"]
  expect counts_on(tab) == ["1", "52"] and shows_near_crossing(tab, right)
  expect not shows_near_crossing(tab, left)

  tab.click("Mend ladders")
  wait(4s)
  expect figures(tab) == whole_figures
  expect counts_on(tab) == ["1", "52"] and not shows_near_crossing(tab, right)
  expect needle_message(tab).starts_with("Row 20, right group") and charted_twists(tab) == (29, 24)
}

// The ladders push the crossing a little to one side.
fn shows_near_crossing(tab: BrowserTab, color: TestColor) -> Bool {
  [-1.0, -0.5, 0.0, 0.5].any(x => color_at(tab, plait_crossing + Vector { x }) == color)
}

test "fixing the three mistakes is celebrated once it's all mended, and it can still be played with" {
  set_time_limit(2m)
  tab = open_table("/?swatch=6&mistakes=on")
  for _ in 0..3 {
    for label in ["Show me one", "Drop this cable"] { tab.click(label) }
    wait(1.5s)
    tab.click("Cross it again")
  }

  expect counts_on(tab) == ["0", "176"] and celebration(tab).is_empty()
  expect tab.is_disabled("Show me one")
  tab.click("Mend ladders")
  expect becomes_true(10s, () => tab.is_visible("Every cable is right!"))
  expect celebration(tab) == ["176 stitches undone. Fewest possible: 176."]

  click_at(tab, at_stitch(30, 1))
  wait(500ms)
  expect celebration(tab).is_empty()
  tab.press("m")
  wait(1.5s)
  expect celebration(tab) == ["179 stitches undone. Fewest possible: 176."]
  tab.click("Another swatch")
  expect tab.value("Swatch number") != "6" and tab.address().ends_with("&mistakes=on")
  expect counts_on(tab) == ["3", "0"] and celebration(tab).is_empty()
}

test "ripping it all back finishes too, and a phone shows that however it's scrolled" {
  set_time_limit(2m)
  tab = open_on_phone(address: "/?swatch=6&mistakes=on")
  tab.click("Unravel it all")
  wait(16s)
  expect counts_on(tab) == ["0", "1,122"] and celebration(tab).is_empty()
  tab.click("Knit it back")
  wait(13s)
  expect celebration(tab) == ["1,122 stitches undone. Fewest possible: 176."]
  expect tab.bounding_box(css("h1")).y < 0.0 and tab.bounding_box(css(".note")).y >= 0.0
}

test "the chart marks the stitch under a finger, or under the needle that it's dragging" {
  tab = open_on_phone()
  finger_down(tab, at_stitch(17, 3))
  expect is_on_chart_at(tab, ".marked", 17, 3)
  tab.cancel_touch()
  finger_down(tab, on_needle)
  expect tab.count(css(".marked")) == 0
  finger_move(tab, at_stitch(16, 1))
  expect is_on_chart_at(tab, ".marked", 16, 1)
}

// The colours of a patch of wool, three points by three.
fn patch_at(tab: BrowserTab, place: Vector) -> List<TestColor> {
  steps = [-0.5, 0.0, 0.5]
  steps.flat_map(x => steps.map(y => color_at(tab, place + Vector { x, y })))
}

// Swatch 6 has a mistake in the middle of row 23, and none in the middle of row 15 or in the
// plaits.
test "a mistake is painted differently, and the crossings that are right aren't" {
  tab = open_table()
  (mistake, right_one) = (Vector { y: -4.9 }, Vector { y: 1.1 })
  places = [mistake, right_one, plait_crossing]
  charted = places.map(place => patch_at(tab, place))
  tab.click("Knit it with mistakes")
  wait(300ms)
  for at, place in places {
    expect (patch_at(tab, place) != charted[at]) == (place == mistake)
  }
}

// Whether all the table is on the screen, with all of a button below it.
fn shows_table_and(tab: BrowserTab, label: Str, height: Int) -> Bool {
  (table, button) = (tab.bounding_box(css("canvas")), tab.bounding_box(label))
  table.y >= 0.0 and table.y + table.height <= button.y and button.y + button.height <= F64(height)
}

fn scroll_just_to(tab: BrowserTab, label: Str, height: Int) {
  button = tab.bounding_box(label)
  tab.scroll_by(css("canvas"), 0.0, (button.y + button.height - F64(height)).ceil())
}

test "on an upright screen, the whole swatch shows while any of its buttons is pressed" {
  set_time_limit(4m)
  (width, height) = each((320, 568), (360, 740), (390, 664), (820, 1100))
  tab = open_on_phone(address: "/?swatch=6&mistakes=on")
  tab.resize(width, height)
  for label in [
    "Show me one", "Drop this cable", "Cancel last drop", "Drop this cable", "Cross it again",
    "Put needle back", "Drop a stitch", "Mend ladders", "Stretch it", "Pull a row", "Knit it back",
    "Unravel it all", "New swatch",
  ] {
    scroll_just_to(tab, label, height)
    expect shows_table_and(tab, label, height)
    tab.tap(label)
    wait(1s)
    expect tab.bounding_box(css("canvas")).y >= 0.0
  }
}

test "on a phone, the focus doesn't go under the table" {
  tab = open_on_phone()
  scroll_just_to(tab, "Keys", 740)
  tab.focus("Swatch number")
  for label in ["Unravel it all", "Drop a stitch", "Pull a row"] {
    tab.press("shift+tab")
    expect tab.is_focused(label) and shows_table_and(tab, label, 740)
  }
}
