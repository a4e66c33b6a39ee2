// What a knitter has to know to put a crossing right.
import ./chart { Chart, Side }
import ./ladder { is_at_or_over }
import ./swatch { Swatch }

// The group that's in front on the swatch, which may not be the chart's.
pub fn in_front(chart: Chart, swatch: Swatch, crossing: Size) -> Side {
  claim (result != chart.crossings[crossing].in_front) == swatch.wrong.has(crossing)

  charted = chart.crossings[crossing].in_front
  if swatch.wrong.has(crossing) { charted.opposite() } else { charted }
}

// Of the highest wrong crossings, this is the one furthest left.
pub fn highest_wrong(chart: Chart, swatch: Swatch) -> Size? {
  require chart.crossings.size == swatch.fabric.crossings.size
  claim (result is none) == swatch.wrong.is_empty()
  claim if result is some(found) {
    best = chart.crossings[found]
    swatch.wrong.has(found) and every crossing in swatch.wrong {
      other = chart.crossings[crossing]
      other.row < best.row or (other.row == best.row and other.column >= best.column)
    }
  }

  var found: Size? = none
  for crossing in swatch.wrong {
    if found is some(best) and not chart.crossings[crossing].is_before(chart.crossings[best]) {
      continue
    }

    found = crossing
  }

  found
}

// Whether a stitch is one of a crossing's own, or is linked above one.
pub spec fn hangs_on(swatch: Swatch, id: Int, crossing: Size) -> Bool {
  crossed = swatch.fabric.crossings[crossing]
  any own in crossed.first..crossed.end { is_at_or_over(swatch, id, own) }
}

// The stitches that must drop to free all these crossings. One that's over two is there once.
pub fn in_the_way(swatch: Swatch, crossings: [Size]) -> Set<Size> {
  require every crossing in crossings { crossing < swatch.fabric.crossings.size }
  claim every id in result { id < swatch.states.size }
  claim every id, state in swatch.states {
    result.has(id)
      == (state == :knitted and any crossing in crossings { hangs_on(swatch, id, crossing) })
  }

  var found = Set<Size>()
  for at, crossing in crossings {
    invariant every id, state in swatch.states {
      found.has(id)
        == (state == :knitted and any done in crossings[..at] { hangs_on(swatch, id, done) })
    }

    found.add_all(knitted_over(swatch, crossing))
  }

  found
}

fn knitted_over(swatch: Swatch, crossing: Size) -> Set<Size> {
  require crossing < swatch.fabric.crossings.size
  claim every id in result { id < swatch.states.size }
  claim every id, state in swatch.states {
    result.has(id) == (state == :knitted and hangs_on(swatch, id, crossing))
  }

  crossed = swatch.fabric.crossings[crossing]
  var found = Set<Size>()
  for own in crossed.first..crossed.end {
    invariant every id, state in swatch.states {
      found.has(id)
        == (state == :knitted
          and any done in crossed.first..own { is_at_or_over(swatch, id, done) })
    }

    found.extend(swatch.fabric.wale(own).filter(id => id >= own and swatch.is_knitted(id)))
  }

  found
}

// There's no short cut. While a stitch that hangs on a crossing is knitted, so is one of the
// crossing's own, and its twist can't change.
pub proof fn all_in_the_way_must_go(swatch: Swatch, crossing: Size, id: Size) {
  require crossing < swatch.fabric.crossings.size and id < swatch.states.size
  require swatch.states[id] == :knitted and hangs_on(swatch, id, crossing)

  spec crossed = swatch.fabric.crossings[crossing]
  claim any own in crossed.first..crossed.end { swatch.states[own] == :knitted }

  prove every own in crossed.first..crossed.end {
    if is_at_or_over(swatch, id, own) { swatch.states[own] == :knitted }
  } by {
    if is_at_or_over(swatch, id, own) { ladder.knitted_all_the_way_down(swatch, own, id) }
  }
}
