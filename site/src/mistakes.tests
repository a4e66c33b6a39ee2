import test_tabs { BrowserTab, TestColor, wait }
import ./design { Design, last_seed }
import ./page_helpers { color_at, open_table, plait_crossing }
import ./vector { Vector }

// People keep a swatch by its address. The fingerprint is of the mistakes as first published.
test "every number has three mistakes of knits over knits, in three rows, and always the same" {
  set_time_limit(2m)
  var fabrics = Map<Design, Fabric>(), fingerprint = 0
  for seed in 1..=last_seed {
    chart = Design(seed).chart()
    if not fabrics.has(Design(seed)) { fabrics[Design(seed)] = chart.knit() }
    crossings = mistakes_in(fabrics[Design(seed)], seed).map(at => chart.crossings[at])
    expect crossings.size == 3 and Set.of(crossings.map(crossing => crossing.row)).size == 3
    for crossing in crossings {
      // In these designs a purl only ever crosses alone.
      expect crossing.left > 1 and crossing.right > 1
      fingerprint = ((fingerprint * 101 + crossing.row) * 101 + crossing.column) % 1_000_000_007
    }
  }

  expect fingerprint == 924_122_799
}

// The colours of a patch of wool, three points by three.
fn patch_at(tab: BrowserTab, place: Vector) -> List<TestColor> {
  steps = [-0.5, 0.0, 0.5]
  steps.flat_map(x => steps.map(y => color_at(tab, place + Vector { x, y })))
}

// Swatch 6 has a mistake in the middle of row 23, and none in the middle of row 15 or in the
// plaits.
test "a mistake is painted differently, and the crossings that are right aren't" with test_tabs {
  tab = open_table()
  (mistake, right_one) = (Vector { y: -4.9 }, Vector { y: 1.1 })
  places = [mistake, right_one, plait_crossing]
  charted = places.map(place => patch_at(tab, place))
  tab.click("Knit it with mistakes")
  wait(300ms)
  for at, place in places {
    expect (patch_at(tab, place) != charted[at]) == (place == mistake)
  }
}
