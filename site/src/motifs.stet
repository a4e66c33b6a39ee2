// The cables of an Aran sweater.
import ./chart { Chart, Crossing, GroupSize, Side }
import ./fabric { Face }

// `cast_on` has a k for each knit and a p for each purl. The crossings come round every `repeat`
// rows.
pub table Motif   | title: Str        | cast_on: Str   | repeat: Int {
  rope            | "rope"            | "kkkk"         | 6
  hawser          | "hawser"          | "kkkkkk"       | 8
  wave            | "wave"            | "kkkk"         | 12
  plait           | "plait"           | "kkkkkk"       | 8
  horseshoe       | "horseshoe"       | "kkkkkkkk"     | 6
  honeycomb       | "honeycomb"       | "kkkkkkkk"     | 10
  hugs_and_kisses | "hugs and kisses" | "kkkkkkkk"     | 20
  diamond         | "diamond"         | "pppkkkkppp"   | 14
  net             | "fishing net"     | "pkkkkppkkkkp" | 8
}

// The crossings in one repeat.
fn Motif.crossings(self) -> List<Crossing> {
  match self {
    :rope => [cross(2, 0, :left)]
    :hawser => [cross(2, 0, :left, left: 3, right: 3)]
    :wave => [cross(2, 0, :left), cross(8, 0, :right)]
    :plait => [cross(2, 0, :left), cross(6, 2, :right)]
    :horseshoe => @with_mirror([cross(2, 0, :right)])
    :honeycomb => @with_mirror([cross(2, 0, :right), cross(7, 0, :left)])
    :hugs_and_kisses => @with_mirror([
      cross(2, 0, :right), cross(7, 0, :left), cross(12, 0, :left), cross(17, 0, :right),
    ])
    :diamond => [cross(2, 3, :left)]
      + @with_mirror([go_left(4, 3), go_left(6, 2), go_left(8, 1)])
      + @with_mirror([go_right(10, 0), go_right(12, 1), go_right(14, 2)])
    :net => [cross(1, 1, :left), cross(1, 7, :left), cross(5, 4, :right)]
      + @with_mirror([go_left(3, 1), go_right(3, 3), go_right(7, 0), go_left(7, 4)])
  }
}

fn cross(
  row: Size,
  column: Size,
  in_front: Side,
  left: GroupSize = 2,
  right: GroupSize = 2,
) -> Crossing {
  Crossing { row, column, left, right, in_front }
}

// In these two, the pair of knits at `column` travels over the purl beside it.
fn go_left(row: Size, column: Size) -> Crossing { cross(row, column - 1, :right, left: 1) }
fn go_right(row: Size, column: Size) -> Crossing { cross(row, column, :left, right: 1) }

fn Motif.with_mirror(self, half: [Crossing]) -> List<Crossing> {
  half.flat_map(crossing => [crossing, crossing.mirrored(@cast_on.size)])
}

// A panel of this motif alone. The rows at each end are left plain, so that the edges lie straight.
pub fn Motif.chart(self, rows: Size, rise: Size = 0) -> Chart {
  var crossings = List<Crossing>()
  for crossing in @crossings() {
    var row = crossing.row + rise + 2
    while row < rows - 2 {
      crossings.push(Crossing { ..crossing, row })
      row += @repeat
    }
  }

  Chart { faces: faces_of(@cast_on), rows, crossings }
}

pub fn faces_of(letters: Str) -> List<Face> {
  letters.bytes.map(letter => if letter == 'k' { Face.knit } else { Face.purl })
}
