// How the table, the chart and the buttons fit windows of every shape.
import test_tabs { BrowserTab, css, wait }
import ./helpers { choose, lay_out, press }
import ./page_helpers { camera, has_wool_at, open_on_phone, open_table, swatch_middle }
import ./scene { Scene }

test "in a window of any shape, a stitch is at least 4 pixels wide and nothing sticks out"
    with test_tabs {
  set_time_limit(2m)
  tab = open_table()
  for width in [320, 400, 480, 545, 600, 833, 1280] {
    for height in [256, 400, 900] {
      tab.resize(width, height)
      expect camera(tab).scale >= 4.0 and not tab.overflows_horizontally(css("html"))
    }
  }
}

test "the swatch shows in a window of 1280 by 1024 that's zoomed to 400%" with test_tabs {
  tab = open_table()
  tab.resize(320, 256, pixel_ratio: 4.0)
  wait(200ms)
  expect tab.bounding_box(css("canvas")).width > 0.0 and has_wool_at(tab, swatch_middle)
}

test "the swatch and the whole chart are on the first screen, of a phone either way up too"
    with test_tabs {
  set_time_limit(2m)
  tab = open_table()
  for (width, height) in [
    (320, 568), (360, 640), (390, 750), (568, 320), (740, 360), (768, 1024), (1024, 700),
    (1280, 600), (1920, 1080),
  ] {
    tab.resize(width, height)
    (table, chart) = (tab.bounding_box(css("canvas")), tab.bounding_box(css(".chart")))
    for box in [table, chart] {
      expect box.x >= 0.0 and box.x + box.width <= F64(width)
      expect box.y >= 0.0 and box.y + box.height <= F64(height)
    }

    expect tab.bounding_box(css(".sheet")).width > 290.0 and camera(tab).scale > 5.9
  }
}

test "a dropped cable doesn't spread the swatch out of view, however the table is laid out" {
  var scene = Scene(6)
  lay_out(edit scene, each(true, false))
  choose(edit scene, each(4, 20), each(3, 27))
  press(edit scene, :drop_crossing)
  for id in 0..scene.swatch.attached {
    expect scene.layout.top_left.x + 0.5
      < scene.cloth.place(id).x
      < scene.layout.bottom_right.x - 0.5
  }
}

// --- On an upright screen, the rest scrolls under the table ---

// Whether all the table is on the screen, with all of a button below it.
fn shows_table_and(tab: BrowserTab, label: Str, height: Int) -> Bool {
  (table, button) = (tab.bounding_box(css("canvas")), tab.bounding_box(label))
  table.y >= 0.0 and table.y + table.height <= button.y and button.y + button.height <= F64(height)
}

fn scroll_just_to(tab: BrowserTab, label: Str, height: Int) {
  button = tab.bounding_box(label)
  tab.scroll_by(css("canvas"), 0.0, (button.y + button.height - F64(height)).ceil())
}

test "on an upright screen, the whole swatch shows while any of its buttons is pressed"
    with test_tabs {
  set_time_limit(4m)
  (width, height) = each((320, 568), (360, 740), (390, 664), (820, 1100))
  tab = open_on_phone(address: "/?swatch=6&mistakes=on")
  tab.resize(width, height)
  for label in [
    "Show me one", "Drop this cable", "Cancel last drop", "Drop this cable", "Cross it again",
    "Put needle back", "Drop a stitch", "Mend ladders", "Stretch it", "Pull a row", "Knit it back",
    "Unravel it all", "New swatch",
  ] {
    scroll_just_to(tab, label, height)
    expect shows_table_and(tab, label, height)
    tab.tap(label)
    wait(1s)
    expect tab.bounding_box(css("canvas")).y >= 0.0
  }
}

test "on a phone, the focus doesn't go under the table" with test_tabs {
  tab = open_on_phone()
  scroll_just_to(tab, "Keys", 740)
  tab.focus("Swatch number")
  for label in ["Unravel it all", "Drop a stitch", "Pull a row"] {
    tab.press("shift+tab")
    expect tab.is_focused(label) and shows_table_and(tab, label, 740)
  }
}
