// Where things go on the printed chart. It knows the design, and nothing about the swatch.
import ./chart { Chart, Crossing, Side }
import ./fabric { Face }
import ./vector { Vector }

// Every design is printed on a sheet of this size, with room at the sides for the row numbers.
pub const sheet_size = Vector { x: 376.0, y: 252.0 }
const margin = Vector { x: 18.0, y: 5.0 }

// A row is thinner than a finger, so a tap chooses a crossing from this far away.
const tap_reach = 11.0

pub data Area { corner: Vector, size: Vector }

pub fn Area.middle(self) -> Vector { @corner + @size / 2.0 }

fn Area.distance_to(self, point: Vector) -> F64 {
  far = @corner + @size
  point.distance_to(Vector {
    x: point.x.clamp(@corner.x, far.x),
    y: point.y.clamp(@corner.y, far.y),
  })
}

// A group's way across an area, as an SVG path. It starts on the side `from` at the bottom, and
// takes up this share of the width.
pub fn Area.band(self, from: Side, share: F64) -> Text {
  (width, slant) = (@size.x * share, @size.x * (1.0 - share))
  (foot, shift) = if from == :left { (@corner.x, slant) } else { (@corner.x + slant, -slant) }
  "M{foot} {@corner.y + @size.y}h{width}l{shift} {-@size.y}h{-width}z"
}

pub fn Area.path(self) -> Text { "M{@corner.x} {@corner.y}h{@size.x}v{@size.y}h{-@size.x}z" }

// A crossing as it's printed. `share` is the front group's part of its width.
pub data Symbol { area: Area, in_front: Side, share: F64, behind: Face }

pub type Grid { pub readonly chart: Chart, faces: List<Face>, cell_size: Vector }

pub fn Grid.new(chart: Chart) -> Grid {
  room = sheet_size - margin * 2.0
  cell_size = Vector { x: room.x / F64(chart.width()), y: room.y / F64(chart.rows) }
  Grid { chart, faces: chart.knit().stitches.map(stitch => stitch.face), cell_size }
}

// The cast-on is at the bottom.
pub fn Grid.cells(self, row: Size, column: Size, count: Int = 1) -> Area {
  (across, down) = (F64(column), F64(@chart.rows - 1 - row))
  corner = margin + Vector { x: across * @cell_size.x, y: down * @cell_size.y }
  Area { corner, size: Vector { x: F64(count) * @cell_size.x, y: @cell_size.y } }
}

pub fn Grid.whole(self) -> Area { Area { corner: margin, size: sheet_size - margin * 2.0 } }

// The row and the column at a point.
pub fn Grid.cell_at(self, point: Vector) -> (Size, Size)? {
  column = try ((point.x - margin.x) / @cell_size.x).floor().to_int()
  down = try ((point.y - margin.y) / @cell_size.y).floor().to_int()
  if not (0 <= column < @chart.width() and 0 <= down < @chart.rows) { return none }
  (Size(@chart.rows - 1 - down), Size(column))
}

pub fn Grid.area_of(self, crossing: Crossing) -> Area {
  @cells(crossing.row, crossing.column, count: crossing.left + crossing.right)
}

pub fn Grid.crossing_near(self, point: Vector) -> Size? {
  distances = @chart.crossings.map(crossing => @area_of(crossing).distance_to(point))
  distances.find(try distances.filter(distance => distance < tap_reach).min())
}

pub fn Grid.symbol(self, crossing: Crossing) -> Symbol {
  width = crossing.left + crossing.right

  // By the crossing's own row, each group has reached the other side.
  (front, back_column) = match crossing.in_front {
    :left => (crossing.left, crossing.column)
    :right => (crossing.right, crossing.column + width - 1)
  }

  Symbol {
    area: @area_of(crossing),
    in_front: crossing.in_front,
    share: F64(front) / F64(width),
    behind: @faces[@chart.id_at(crossing.row, back_column)],
  }
}

pub fn Grid.purls(self) -> List<Area> {
  var purls = List<Area>()
  for row in 0..@chart.rows {
    for column in 0..@chart.width() {
      if @faces[@chart.id_at(row, column)] == :purl { purls.push(@cells(row, column)) }
    }
  }

  purls
}

// The lines between the cells, as an SVG path.
pub fn Grid.lines(self) -> Text {
  size = @whole().size
  var path = ""
  for row in 0..=@chart.rows {
    path += "M{margin.x} {margin.y + F64(row) * @cell_size.y}h{size.x}"
  }

  for column in 0..=@chart.width() {
    path += "M{margin.x + F64(column) * @cell_size.x} {margin.y}v{size.y}"
  }

  path
}

// A row's number stands at the end where it starts.
pub fn Grid.number_place(self, row: Size) -> Vector {
  x = if row % 2 == 0 { margin.x / 2.0 } else { sheet_size.x - margin.x / 2.0 }
  Vector { x, y: @cells(row, 0).middle().y }
}
