fn every_design() -> List<Design> {
  var designs = List<Design>()
  for side in side_motifs {
    for centre in centre_motifs {
      for rise in 0..3 {
        for is_flipped in [false, true] { designs.push(Design { side, centre, is_flipped, rise }) }
      }
    }
  }

  designs
}

test "in every design, each loop is held by one in the next row, and no purl crosses in front" {
  for design in every_design() {
    fabric = design.chart().knit()
    for id, stitch in fabric.stitches {
      row_above = fabric.above[id].map(above => fabric.stitches[above].row)
      expect row_above == if stitch.row == rows - 1 { none } else { some(stitch.row + 1) }
      expect not (stitch.face == :purl and stitch.lane == :over)
    }
  }
}

test "every design is the same on both sides" {
  for design in every_design() {
    chart = design.chart()
    for crossing in chart.crossings {
      if crossing.column < 3 + design.side.cast_on.size {
        expect chart.crossings.has(crossing.mirrored(chart.width()))
      }
    }
  }
}

test "the seeds reach every design" {
  var seen = Set<Design>()
  for seed in 1..=last_seed { seen.add(Design(seed)) }
  expect seen.size == every_design().size
}
