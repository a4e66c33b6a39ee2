// A knitting chart, and how to knit one.
import ./fabric { CrossedStitches, Fabric, Face, Lane, Stitch }

// The yarn in a stitch, in millimetres. One that crosses in a cable needs more to reach.
const cast_on_length = 32
const knit_length = 24
const purl_length = 26
const length_per_column_crossed = 3

pub type Side = left | right
pub type GroupSize = Int where 1 <= it <= 4

pub fn Side.opposite(self) -> Side {
  if self == :left { :right } else { :left }
}

// Two groups of stitches that swap places. In the row below, the first `left` stitches from
// `column` are one group, and the next `right` are the other.
pub data Crossing { row: Size, column: Size, left: GroupSize, right: GroupSize, in_front: Side }

fn Crossing.end(self) -> Int { @column + @left + @right }

pub fn Crossing.covers(self, column: Int) -> Bool { @column <= column < @end() }

// Whether it comes first, reading down from the top and from left to right.
pub fn Crossing.is_before(self, other: Crossing) -> Bool {
  (-@row, @column) < (-other.row, other.column)
}

fn Crossing.overlaps(self, other: Crossing) -> Bool {
  @row == other.row and @column < other.end() and other.column < @end()
}

// The column in the row below that the stitch in `column` is knitted from.
fn Crossing.source(self, column: Int) -> Int {
  require @covers(column)

  if column < @column + @right { column + @left } else { column - @right }
}

fn Crossing.lane(self, column: Int) -> Lane {
  group: Side = if column < @column + @right { :right } else { :left }
  if group == @in_front { :over } else { :under }
}

// A crossing loses no loop and uses none twice. The groups trade sides, and each keeps its order.
pub proof fn groups_swap(crossing: Crossing) {
  claim every at in 0..crossing.right {
    crossing.source(crossing.column + at) == crossing.column + crossing.left + at
  }

  claim every at in 0..crossing.left {
    crossing.source(crossing.column + crossing.right + at) == crossing.column + at
  }
}

// The same crossing as a mirror shows it, in a panel that's `width` stitches wide.
pub fn Crossing.mirrored(self, width: Size) -> Crossing {
  Crossing {
    row: @row,
    column: width - @column - @left - @right,
    left: @right,
    right: @left,
    in_front: @in_front.opposite(),
  }
}

// `faces` is the cast-on row. A wale keeps its face wherever the cables take it.
pub data Chart { faces: List<Face>, rows: Size, crossings: List<Crossing> }

pub fn Chart.width(self) -> Size { @faces.size }

// The work is turned after each row, so the yarn runs right in even rows and left in odd ones.
// Turning twice changes nothing, so this also gives a column's place along its row.
fn Chart.column_at(self, row: Size, place: Size) -> Size {
  if row % 2 == 0 { place } else { @width() - 1 - place }
}

pub fn Chart.id_at(self, row: Size, column: Size) -> Size {
  row * @width() + @column_at(row, column)
}

// It has a cast-on, and its crossings lie above that, within its edges and clear of each other.
pub fn Chart.can_be_knitted(self) -> Bool {
  if @rows == 0 { return false }
  for at, crossing in @crossings {
    if not (0 < crossing.row < @rows) or crossing.end() > @width() { return false }
    if @crossings[..at].any(other => other.overlaps(crossing)) { return false }
  }

  true
}

// These three specs say what a chart means, and share nothing with the code that knits it.
spec fn Chart.place_on_yarn(self, row: Int, column: Int) -> Int {
  row * @faces.size + if row % 2 == 0 { column } else { @faces.size - 1 - column }
}

// Whether a stitch is knitted from the right column of the row below, and lies on the right side.
// A crossing takes its left group to the right, and its right group to the left.
spec fn Chart.is_followed(self, stitch: Stitch, from: Int) -> Bool {
  is_crossed = any crossing in @crossings {
    crossing.row == stitch.row
      and 0 <= stitch.column - crossing.column < crossing.left + crossing.right
  }

  if not is_crossed { return from == stitch.column and stitch.lane == :straight }
  every crossing in @crossings {
    at = stitch.column - crossing.column
    if crossing.row == stitch.row and 0 <= at < crossing.left + crossing.right {
      is_from_left = 0 <= from - crossing.column < crossing.left
      is_from_right = 0 <= from - crossing.column - crossing.left < crossing.right
      moved = stitch.column - from
      (is_from_left and moved == crossing.right or is_from_right and moved == -crossing.left)
        and stitch.lane == if is_from_left == (crossing.in_front == :left) { :over } else { :under }
    }
  }
}

// Whether the stitch at `id` is where the chart puts it, and goes through the loop that it names.
spec fn Chart.names(self, stitches: [Stitch], id: Int) -> Bool {
  stitch = stitches[id]
  stitch.row < @rows
    and stitch.column < @faces.size
    and id == @place_on_yarn(stitch.row, stitch.column)
    and match stitch.below {
      none => stitch.row == 0 and stitch.face == @faces[stitch.column]
      some(below) => below < id
        and stitches[below].row == stitch.row - 1
        and stitch.face == stitches[below].face
        and @is_followed(stitch, stitches[below].column)
    }
}

pub fn Chart.knit(self) -> Fabric {
  require @can_be_knitted()
  claim result.stitches.size == @rows * @faces.size
  claim every id in 0..result.stitches.size { @names(result.stitches, id) }

  // Each crossing has just the stitches that the chart draws in it.
  claim result.crossings.size == @crossings.size
  claim every at, crossing in @crossings {
    every id, stitch in result.stitches {
      result.crossings[at].has(id)
        == (stitch.row == crossing.row
          and 0 <= stitch.column - crossing.column < crossing.left + crossing.right)
    }
  }

  var fabric = Fabric()
  for column, face in @faces {
    fabric.add(Stitch { row: 0, column, length: cast_on_length, face })
  }

  for row in 1..@rows {
    invariant fabric.stitches.size == row * @faces.size
    invariant every id in 0..fabric.stitches.size { @names(fabric.stitches, id) }

    for place in 0..@width() {
      invariant fabric.stitches.size == row * @faces.size + place
      invariant every id in 0..fabric.stitches.size { @names(fabric.stitches, id) }

      fabric.add(@next_stitch(fabric, row, @column_at(row, place)))
    }
  }

  for crossing in @crossings { fabric.add_crossing(@stitches_of(crossing)) }
  fabric
}

fn Chart.stitches_of(self, crossing: Crossing) -> CrossedStitches {
  (one, other) = (@id_at(crossing.row, crossing.column), @id_at(crossing.row, crossing.end() - 1))
  CrossedStitches { first: min(one, other), end: max(one, other) + 1 }
}

fn Chart.next_stitch(self, fabric: Fabric, row: Size, column: Size) -> Stitch {
  crossing = @crossings.first_where(it => it.row == row and it.covers(column))
  source = crossing?.source(column) else column
  below = @id_at(row - 1, source)
  face = fabric.stitches[below].face
  reach = (source - column).abs() * length_per_column_crossed
  length = u8(reach + if face == :knit { knit_length } else { purl_length })
  Stitch { row, column, length, below, face, lane: crossing?.lane(column) else :straight }
}
