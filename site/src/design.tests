fn every_design() -> List<Design> {
  var designs = List<Design>()
  for side in side_motifs {
    for centre in centre_motifs {
      for rise in 0..3 {
        for is_flipped in [false, true] { designs.push(Design { side, centre, is_flipped, rise }) }
      }
    }
  }

  designs
}

test "in every design, each loop is held by one in the next row, and no purl crosses in front" {
  for design in every_design() {
    fabric = design.chart().knit()
    for id, stitch in fabric.stitches {
      row_above = fabric.above[id].map(above => fabric.stitches[above].row)
      expect row_above == if stitch.row == rows - 1 { none } else { some(stitch.row + 1) }
      expect not (stitch.face == :purl and stitch.lane == :over)
    }
  }
}

// A plain model of knitting. The needle holds a loop for each column, and a crossing slips one
// group of them past the other.
test "in every design, each stitch goes through the loop that the chart brings to it" {
  for design in every_design() {
    chart = design.chart()
    stitches = chart.knit().stitches
    var needle: List<Size?> = List.filled(chart.faces.size, none)
    var id = 0
    for row in 0..chart.rows {
      for crossing in chart.crossings.filter(it => it.row == row) {
        (start, middle) = (crossing.column, crossing.column + crossing.left)
        end = middle + crossing.right
        needle = needle[..start] + needle[middle..end] + needle[start..middle] + needle[end..]
      }

      for along in 0..needle.size {
        column = if row % 2 == 0 { along } else { needle.size - 1 - along }
        expect (stitches[id].row, stitches[id].column) == (row, column)
        expect stitches[id].below == needle[column]
        needle[column] = id
        id += 1
      }
    }

    expect id == stitches.size
  }
}

// People keep a swatch by its number. The fingerprint is of the cables as they were first
// published.
test "a number always gives the same cables" {
  expect Design(6) == Design { side: :plait, centre: :net, is_flipped: false, rise: 0 }
  var fingerprint = 0
  for seed in 1..=last_seed {
    for crossing in Design(seed).chart().crossings {
      side = Int(crossing.in_front)
      for part in [crossing.row, crossing.column, crossing.left, crossing.right, side] {
        fingerprint = (fingerprint * 101 + part) % 1_000_000_007
      }
    }
  }

  expect fingerprint == 697_740_260
}

test "every design is the same on both sides" {
  for design in every_design() {
    chart = design.chart()
    for crossing in chart.crossings {
      if crossing.column < 3 + design.side.cast_on.size {
        expect chart.crossings.has(crossing.mirrored(chart.width()))
      }
    }
  }
}

test "the seeds reach every design" {
  var seen = Set<Design>()
  for seed in 1..=last_seed { seen.add(Design(seed)) }
  expect seen.size == every_design().size
}
