// What the tests share when they drive the page itself.
import test_tabs { BrowserTab, TestColor, css, open_blank_tab, open_tab, wait }
import ./layout { Camera, Layout }
import ./vector { Vector }

// Swatch 6's layout, worked out by hand. Places are in stitch widths from the swatch's middle.
const cast_on = "kppkkkkkkpppkkkkppkkkkpppkkkkkkppk"
const swatch_size = Vector { x: 22.0 + 12.0 * 0.82, y: 32.0 * 0.76 }

pub const swatch_middle = Vector {}

// The bare table beside row 16.
pub const past_left_edge = Vector { x: -17.5 }
pub const past_right_edge = Vector { x: 18.0 }

// The middle of the left plait's crossing in row 20.
pub const plait_crossing = Vector { x: -11.3, y: -2.7 }

// The needle's middle, and the hook's handle, while they lie below the swatch.
pub const on_needle = Vector { x: -10.8, y: 15.0 }
pub const on_hook = Vector { x: 2.0, y: 15.4 }

// Where a stitch rests if no cable draws it aside, or a place just by that. As in the code, rows
// and columns both count from 0.
pub fn at_stitch(row: Size, column: Size, right: F64 = 0.0, down: F64 = 0.0) -> Vector {
  widths = cast_on.bytes.map(letter => if letter == 'k' { 1.0 } else { 0.82 })
  x = widths[..column].sum() + (widths[column] - swatch_size.x) / 2.0
  Vector { x: x + right, y: F64(16 - row) * 0.76 + down }
}

// The page opens on swatch 6, which is 34 stitches wide and 33 rows tall. Its yarn, in mm, is:
//
//     the cast-on                        34 × 32                     1,088
//     32 rows of 22 knits and 12 purls   32 × (22 × 24 + 12 × 26)   26,880
//     25 crossings of two over two       25 × 8 columns × 3            600
//     28 crossings of two over one       28 × 4 columns × 3            336
//                                                                   28,904
pub const whole_figures: List<Text> = ["28,904 mm", "0 mm", "200 mm", "29,104 mm"]

// Few frames keep these tests quick, and frame_rate.tests shows that the rate changes nothing.
pub fn open_table(address: Str = "/", frames_a_second: Int = 10) -> BrowserTab {
  tab = open_tab(address)
  tab.set_frame_rate(frames_a_second)
  tab.resize(900, 480)
  wait(300ms)
  tab
}

pub fn open_on_phone(address: Str = "/") -> BrowserTab {
  tab = open_blank_tab()
  tab.add_touch_screen()
  tab.resize(360, 740)
  tab.visit(address)
  tab.set_frame_rate(10)
  wait(300ms)
  tab
}

pub fn camera(tab: BrowserTab) -> Camera {
  box = tab.bounding_box(css("canvas"))
  size = Vector { x: box.width, y: box.height }
  Layout.best(swatch_size, size).camera(size)
}

pub fn point_at(tab: BrowserTab, place: Vector) {
  pixel = camera(tab).pixel_at(place)
  tab.point_at(css("canvas"), pixel.x, pixel.y)
}

pub fn click_at(tab: BrowserTab, place: Vector) {
  point_at(tab, place)
  tab.pointer_down()
  tab.pointer_up()
}

pub fn finger_down(tab: BrowserTab, place: Vector, finger: Int = 1) {
  pixel = camera(tab).pixel_at(place)
  tab.finger_down(css("canvas"), pixel.x, pixel.y, finger: finger)
}

pub fn finger_move(tab: BrowserTab, place: Vector, finger: Int = 1) {
  pixel = camera(tab).pixel_at(place)
  tab.finger_move(css("canvas"), pixel.x, pixel.y, finger: finger)
}

pub fn color_at(tab: BrowserTab, place: Vector) -> TestColor {
  pixel = camera(tab).pixel_at(place)
  tab.color_at(css("canvas"), pixel.x, pixel.y)
}

pub fn has_wool_at(tab: BrowserTab, place: Vector) -> Bool {
  color = color_at(tab, place)
  color.a > 200 and color.r > color.b
}

// Whether the table shows through anywhere down one row's height from a place.
pub fn has_gap_at(tab: BrowserTab, place: Vector) -> Bool {
  [0.0, 0.15, 0.3, 0.45, 0.6].any(step => color_at(tab, place + Vector { y: step }).a < 128)
}

pub fn caption_on(tab: BrowserTab) -> Text { tab.texts(css(".table-top p")).join("") }

// The lengths that are knitted, in ladders, on the table, and in all.
pub fn figures(tab: BrowserTab) -> List<Text> { tab.texts(css(".tally dd")) }

// The crossings that are wrong, and the stitches undone.
pub fn counts_on(tab: BrowserTab) -> List<Text> { tab.texts(css(".workbench dd")) }

pub fn needle_message(tab: BrowserTab) -> Text { tab.texts(css(".workbench p")).join("") }

pub fn celebration(tab: BrowserTab) -> List<Text> { tab.texts(css(".finish span")) }

// The pixel in the middle of one of swatch 6's cells. The sheet is 376 by 252, with margins of 18
// and 5.
pub fn chart_pixel(tab: BrowserTab, row: Int, column: Int) -> Vector {
  scale = tab.bounding_box(css(".sheet")).width / 376.0
  Vector { x: 23.0 + 10.0 * F64(column), y: 5.0 + (32.5 - F64(row)) * 242.0 / 33.0 } * scale
}

pub fn point_on_chart(tab: BrowserTab, row: Int, column: Int) {
  pixel = chart_pixel(tab, row, column)
  tab.point_at(css(".sheet"), pixel.x, pixel.y)
}

pub fn click_on_chart(tab: BrowserTab, row: Int, column: Int) {
  point_on_chart(tab, row, column)
  tab.pointer_down()
  tab.pointer_up()
}

// Whether a mark's middle is `right` columns past the middle of this cell.
pub fn is_on_chart_at(tab: BrowserTab, mark: Str, row: Int, column: Int, right: F64 = 0.0) -> Bool {
  (sheet, box) = (tab.bounding_box(css(".sheet")), tab.bounding_box(css(".sheet {mark}")))
  middle = Vector { x: box.x - sheet.x + box.width / 2.0, y: box.y - sheet.y + box.height / 2.0 }
  middle.distance_to(chart_pixel(tab, row, column) + Vector { x: right * sheet.width / 37.6 }) < 1.0
}

// How many crossings the chart shows with the left group in front, and with the right.
pub fn charted_twists(tab: BrowserTab) -> (Int, Int) {
  (tab.count(css(".sheet .from-left")), tab.count(css(".sheet .from-right")))
}
