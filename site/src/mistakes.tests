import ./design { Design, last_seed }

// People keep a swatch by its address. The fingerprint is of the mistakes as first published.
test "every number has three mistakes of knits over knits, in three rows, and always the same" {
  set_time_limit(2m)
  var fabrics = Map<Design, Fabric>(), fingerprint = 0
  for seed in 1..=last_seed {
    chart = Design(seed).chart()
    if not fabrics.has(Design(seed)) { fabrics[Design(seed)] = chart.knit() }
    crossings = mistakes_in(fabrics[Design(seed)], seed).map(at => chart.crossings[at])
    expect crossings.size == 3 and Set.of(crossings.map(crossing => crossing.row)).size == 3
    for crossing in crossings {
      // In these designs a purl only ever crosses alone.
      expect crossing.left > 1 and crossing.right > 1
      fingerprint = ((fingerprint * 101 + crossing.row) * 101 + crossing.column) % 1_000_000_007
    }
  }

  expect fingerprint == 924_122_799
}
