// A knitting chart, and how to knit one.
import ./fabric { Fabric, Face, Lane, Stitch }

// The yarn in a stitch, in millimetres. One that crosses in a cable needs more to reach.
const cast_on_length = 32
const knit_length = 24
const purl_length = 26
const length_per_column_crossed = 3

pub type Side = left | right
pub type GroupSize = Int where 1 <= it <= 4

// Two groups of stitches that swap places. In the row below, the first `left` stitches from
// `column` are one group, and the next `right` are the other.
pub data Crossing { row: Size, column: Size, left: GroupSize, right: GroupSize, in_front: Side }

pub fn Crossing.covers(self, column: Int) -> Bool { @column <= column < @column + @left + @right }

// The column in the row below that the stitch in `column` is knitted from.
fn Crossing.source(self, column: Int) -> Int {
  require @covers(column)

  if column < @column + @right { column + @left } else { column - @right }
}

fn Crossing.lane(self, column: Int) -> Lane {
  group: Side = if column < @column + @right { :right } else { :left }
  if group == @in_front { :over } else { :under }
}

// A crossing loses no loop and uses none twice. The groups trade sides, and each keeps its order.
pub proof fn groups_swap(crossing: Crossing) {
  claim every at in 0..crossing.right {
    crossing.source(crossing.column + at) == crossing.column + crossing.left + at
  }

  claim every at in 0..crossing.left {
    crossing.source(crossing.column + crossing.right + at) == crossing.column + at
  }
}

// The same crossing as a mirror shows it, in a panel that's `width` stitches wide.
pub fn Crossing.mirrored(self, width: Size) -> Crossing {
  Crossing {
    row: @row,
    column: width - @column - @left - @right,
    left: @right,
    right: @left,
    in_front: if @in_front == :left { :right } else { :left },
  }
}

// `faces` is the cast-on row. A wale keeps its face wherever the cables take it.
pub data Chart { faces: List<Face>, rows: Size, crossings: List<Crossing> }

pub fn Chart.width(self) -> Size { @faces.size }

// The work is turned after each row, so the yarn runs right in even rows and left in odd ones.
// Turning twice changes nothing, so this also gives a column's place along its row.
fn Chart.column_at(self, row: Size, place: Size) -> Size {
  if row % 2 == 0 { place } else { @width() - 1 - place }
}

pub fn Chart.id_at(self, row: Size, column: Size) -> Size {
  row * @width() + @column_at(row, column)
}

pub fn Chart.knit(self) -> Fabric {
  var fabric = Fabric()
  for column, face in @faces {
    fabric.add(Stitch { row: 0, column, length: cast_on_length, face })
  }

  for row in 1..@rows {
    for place in 0..@width() {
      fabric.add(@next_stitch(fabric, row, @column_at(row, place)))
    }
  }

  fabric
}

fn Chart.next_stitch(self, fabric: Fabric, row: Size, column: Size) -> Stitch {
  crossing = @crossings.first_where(it => it.row == row and it.covers(column))
  source = crossing?.source(column) else column
  below = @id_at(row - 1, source)
  face = fabric.stitches[below].face
  reach = (source - column).abs() * length_per_column_crossed
  length = u8(reach + if face == :knit { knit_length } else { purl_length })
  Stitch { row, column, length, below, face, lane: crossing?.lane(column) else :straight }
}
