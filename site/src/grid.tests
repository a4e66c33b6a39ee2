import ./design { Design, Seed }

test "a point in a cell is in that cell, and on a crossing it chooses that crossing" (seed: Seed) {
  grid = Grid(Design(seed).chart())
  for at, crossing in grid.chart.crossings {
    for column in crossing.column..crossing.column + crossing.left + crossing.right {
      point = grid.cells(crossing.row, column).middle()
      expect grid.cell_at(point) == (crossing.row, column) and grid.crossing_near(point) == at
    }
  }
}

test "the cast-on is at the bottom, and the margins have no cells" {
  grid = Grid(Design(6).chart())
  expect grid.cell_at(Vector { x: 19.0, y: 246.0 }) == (0, 0)
  expect grid.cell_at(Vector { x: 357.0, y: 6.0 }) == (32, 33)
  for (x, y) in [(17.0, 100.0), (359.0, 100.0), (100.0, 4.0), (100.0, 248.0)] {
    expect grid.cell_at(Vector { x, y }) is none
  }
}

test "a tap that misses a crossing by a row chooses it, and one far from any doesn't" {
  grid = Grid(Design(6).chart())
  found = grid.crossing_near(grid.cells(21, 3).middle()) else panic("it's near row 20's")
  expect (grid.chart.crossings[found].row, grid.chart.crossings[found].column) == (20, 3)
  expect grid.crossing_near(grid.cells(0, 0).middle()) is none
}

test "a band leans away from the side that it starts on" {
  area = Area { corner: Vector { x: 10.0, y: 20.0 }, size: Vector { x: 40.0, y: 8.0 } }
  expect area.band(:left, 0.75) == "M10 28h30l10 -8h-30z"
  expect area.band(:right, 0.25) == "M40 28h10l-30 -8h-10z"
}

test "a crossing's symbol has the front group's side and width, and the face behind" {
  grid = Grid(Design(6).chart())
  for (row, column, in_front, share, behind) in [
    (20, 3, Side.left, 0.5, Face.knit),
    (24, 5, :right, 0.5, :knit),
    (25, 11, :left, 2.0 / 3.0, :purl),
    (25, 20, :right, 2.0 / 3.0, :purl),
  ] {
    crossing = grid.chart.crossings.first_where(it => it.row == row and it.column == column)
    symbol = grid.symbol(crossing else panic("it's charted"))
    expect (symbol.in_front, symbol.share, symbol.behind) == (in_front, share, behind)
  }

  expect grid.purls().size == 12 * 33
}
