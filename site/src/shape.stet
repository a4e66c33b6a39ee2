// Where each stitch lies when nothing is pulling on it. A chart has a cable jump sideways in one
// row, but wool spreads that over several, and humps up where it crosses.
import ./fabric { Fabric, Stitch }
import ./vector { Vector, eased }

pub const row_height = 0.76

const purl_width = 0.82

// `height` is how far the stitch stands out, from -1 for one that's buried to 1 for a cable's top.
pub data Spot { place: Vector, height: F64 }

// The swatch's middle is at the origin. `layers` has the stitches from the back to the front.
pub data Shape { spots: List<Spot>, size: Vector, layers: List<List<Size>> }

// A wale's move to one side, which is half done just below `row`. `offset` is how far the wale is
// from the middle of the group that it moves with.
data Swerve { row: Size, shift: F64, offset: F64, is_over: Bool }

// How far through the swerve a row is, from 0 to 1. A wider one takes more rows.
fn Swerve.progress(self, row: Size) -> F64 {
  0.5 + (F64(row - @row) + 0.5) / (2.4 + 1.3 * @shift.abs())
}

// This rises from 0 to 1 in the middle of the swerve, and falls again.
fn Swerve.hump(self, row: Size) -> F64 { eased(1.0 - (@progress(row) - 0.5).abs() * 2.0) }

fn Swerve.height(self, row: Size) -> F64 {
  if @is_over { @hump(row) } else { -@hump(row) }
}

// A group leans as it goes, which keeps it plump.
fn Swerve.movement(self, row: Size) -> Vector {
  lean = @offset * @shift.clamp(-2.0, 2.0) * 0.3 * @hump(row)
  Vector { x: @shift * eased(@progress(row)), y: lean }
}

fn width_of(stitch: Stitch) -> F64 {
  if stitch.face == :knit { 1.0 } else { purl_width }
}

// The crossings that are `wrong` have the other group in front. That changes no stitch's place.
pub fn Shape.new(fabric: Fabric, wrong: Set<Size> = Set()) -> Shape {
  cast_on = fabric.stitches.filter(stitch => stitch.row == 0)
  top_row = fabric.stitches.last()?.row else 0
  size = Vector { x: cast_on.sum(width_of), y: F64(top_row) * row_height }
  charted = charted_xs(fabric, size.x)

  var spots = List.filled(fabric.size(), Spot { place: Vector {}, height: 0.0 })
  var layers = List.filled(4, List<Size>())
  for foot in 0..cast_on.size {
    wale = fabric.wale(foot)
    swerves = swerves_in(fabric, wrong, wale, charted)
    for row, id in wale {
      var place = Vector { x: charted[foot], y: size.y / 2.0 - F64(row) * row_height }
      for swerve in swerves { place += swerve.movement(row) }
      spots[id] = Spot { place, height: swerves.sum(it => it.height(row)).clamp(-1.0, 1.0) }
      nearest = swerves.min_by(swerve => (2 * swerve.row - 1 - 2 * row).abs())
      layers[layer_of(fabric.stitches[id], nearest)].push(id)
    }
  }

  for edit layer in layers { layer.sort_by(id => -id) }
  Shape { spots, size, layers }
}

// The purls are at the back, then the knits whose nearest crossing goes under, and then the rest.
// A purl that's been crossed over them comes last of all.
fn layer_of(stitch: Stitch, nearest: Swerve?) -> Size {
  match stitch.face {
    :knit => if nearest?.is_over else true { 2 } else { 1 }
    :purl => if nearest is some(swerve) and swerve.height(stitch.row) > 0.0 { 3 } else { 0 }
  }
}

// Each stitch's x if its row were laid out straight.
fn charted_xs(fabric: Fabric, width: F64) -> List<F64> {
  var xs = List<F64>(), along = 0.0
  for id, stitch in fabric.stitches {
    if fabric.previous_in_row(id) is none { along = 0.0 }
    x = along + (width_of(stitch) - width) / 2.0
    xs.push(if stitch.row % 2 == 0 { x } else { -x })
    along += width_of(stitch)
  }

  xs
}

fn swerves_in(fabric: Fabric, wrong: Set<Size>, wale: [Size], charted: [F64]) -> List<Swerve> {
  var swerves = List<Swerve>()
  for row in 1..wale.size {
    lane = fabric.stitches[wale[row]].lane
    if lane == :straight { continue }
    shift = charted[wale[row]] - charted[wale[row - 1]]
    offset = charted[wale[row]] - middle_of_group(fabric, wale[row], charted)
    is_wrong = fabric.crossing_of(wale[row]) is some(crossing) and wrong.has(crossing)
    swerves.push(Swerve { row, shift, offset, is_over: (lane == :over) != is_wrong })
  }

  swerves
}

// A group is the stitches side by side that cross the same way.
fn middle_of_group(fabric: Fabric, id: Size, charted: [F64]) -> F64 {
  var first = id, last = id
  while first > 0 and cross_together(fabric, first - 1, id) { first -= 1 }
  while last + 1 < fabric.size() and cross_together(fabric, last + 1, id) { last += 1 }
  (charted[first] + charted[last]) / 2.0
}

fn cross_together(fabric: Fabric, one: Size, other: Size) -> Bool {
  columns_crossed(fabric, one) == columns_crossed(fabric, other)
}

fn columns_crossed(fabric: Fabric, id: Size) -> Int {
  stitch = fabric.stitches[id]
  stitch.column - fabric.stitches[stitch.below else id].column
}
