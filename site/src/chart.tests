import ./motifs { faces_of }

// Two knits travel right over a purl in row 1, and come back in row 3.
const zigzag = Chart {
  faces: faces_of("kkpp"),
  rows: 4,
  crossings: [
    Crossing { row: 1, column: 0, left: 2, right: 1, in_front: :left },
    Crossing { row: 3, column: 0, left: 1, right: 2, in_front: :right },
  ],
}

fn columns_of_wale(fabric: Fabric, id: Size) -> List<Size> {
  fabric.wale(id).map(other => fabric.stitches[other].column)
}

test "the yarn runs back and forth" {
  expect zigzag.knit().stitches[..8].map(stitch => stitch.column) == [0, 1, 2, 3, 3, 2, 1, 0]
}

test "a crossing swaps its groups and leaves the rest" {
  fabric = zigzag.knit()
  expect columns_of_wale(fabric, 0) == [0, 1, 1, 0]
  expect columns_of_wale(fabric, 1) == [1, 2, 2, 1]
  expect columns_of_wale(fabric, 2) == [2, 0, 0, 2]
  expect columns_of_wale(fabric, 3) == [3, 3, 3, 3]
}

test "a crossed stitch keeps its face, takes its lane, and needs more yarn" {
  second_row = zigzag.knit().stitches[4..8].reversed()
  expect second_row.map(stitch => stitch.face) == faces_of("pkkp")
  expect second_row.map(stitch => stitch.lane) == [:under, :over, :over, :straight]
  expect second_row.map(stitch => stitch.length) == [32, 27, 27, 26]
}

test "a mirror reverses a crossing" {
  expect zigzag.crossings[0].mirrored(4)
    == Crossing { row: 1, column: 1, left: 1, right: 2, in_front: :right }
}

test "a chart can't be knitted if a crossing is in the cast-on, sticks out or overlaps another" {
  pair = Crossing { row: 1, column: 0, left: 1, right: 1, in_front: :left }
  for (row, column, can_be_knitted) in [
    (1, 2, true), (3, 1, true), (1, 1, false), (2, 3, false), (0, 2, false), (4, 2, false),
  ] {
    chart = Chart { ..zigzag, crossings: [pair, Crossing { ..pair, row, column }] }
    expect chart.can_be_knitted() == can_be_knitted
  }

  expect not Chart { faces: zigzag.faces, rows: 0, crossings: [] }.can_be_knitted()
}

test "a crossing's stitches are found whichever way its row runs" {
  even = Crossing { row: 2, column: 0, left: 1, right: 2, in_front: :right }
  chart = Chart { ..zigzag, crossings: [zigzag.crossings[0], even] }
  expect chart.knit().crossings.map(crossed => crossed.ids()) == [[5, 6, 7], [8, 9, 10]]
}
