// How a piece of knitting is put together: which loop goes through which. This never changes once
// it's knitted. What has come undone since, or is twisted the wrong way, is swatch.stet's business.

// The side of a loop that faces the knitter. A knit shows a V, and a purl shows a bump.
pub type Face = knit | purl

// Where the chart has a stitch lie as it crosses others in a cable.
pub type Lane = straight | over | under

pub data Stitch {
  row: Size,  // Row 0 is the cast-on, at the bottom.
  column: Size,
  length: u8,           // The yarn in it, in millimetres.
  below: Size? = none,  // The stitch that this loop passes through. A cast-on stitch has none.
  face: Face = :knit,
  lane: Lane = :straight,
}

// The stitches of one crossing, which lie side by side along the yarn. A cable has many crossings.
pub data CrossedStitches { first: Size, end: Size } where first < end

pub fn CrossedStitches.has(self, id: Size) -> Bool { @first <= id < @end }

pub fn CrossedStitches.ids(self) -> List<Size> {
  claim every id: Size { result.has(id) == @has(id) }

  ids = List.filled_by(@end - @first, at => Size(@first + at))
  prove every id in @first..@end { ids[id - @first] == id }
  ids
}

// A stitch is known by its place along the yarn, counting from the first that was cast on. A
// crossing is known by its place in `crossings`, which is also its place in the chart's list.
pub type Fabric {
  pub readonly stitches: List<Stitch> = [],
  pub readonly above: List<Size?> = [],  // For each stitch, the one that passes through it.
  pub readonly crossings: List<CrossedStitches> = [],
}
  claim @above.size == @stitches.size
  claim every crossed in @crossings { crossed.end <= @stitches.size }
  // No crossing is in the cast-on.
  claim every crossed in @crossings {
    every id in crossed.first..crossed.end { @stitches[id].below is not none }
  }
  // A loop passes through an older one, and both ends of that link agree.
  claim every id, stitch in @stitches {
    if stitch.below is some(below) { below < id and @above[below] == some(id) }
  }
  claim every id, link in @above {
    if link is some(above) {
      id < above < @stitches.size and @stitches[above].below == some(id)
    }
  }

pub fn Fabric.new() -> Fabric { Fabric {} }

pub fn Fabric.size(self) -> Size { @stitches.size }

// Knits one more stitch, through a loop that has nothing through it yet.
pub fn Fabric.add(edit self, stitch: Stitch) {
  require if stitch.below is some(below) { below < @above.size and @above[below] is none }
  claim @stitches == old @stitches + [stitch]

  if stitch.below is some(below) { @above[below] = @stitches.size }
  @stitches.push(stitch)
  @above.push(none)
}

pub fn Fabric.add_crossing(edit self, crossed: CrossedStitches) {
  require crossed.end <= @stitches.size
  require every id in crossed.first..crossed.end { @stitches[id].below is not none }

  @crossings.push(crossed)
}

pub fn Fabric.crossing_of(self, id: Size) -> Size? {
  @crossings.find_where(crossed => crossed.has(id))
}

// A stitch's neighbours along the yarn, unless the row turns there.
pub fn Fabric.previous_in_row(self, id: Size) -> Size? {
  if id > 0 and @stitches[id - 1].row == @stitches[id].row { id - 1 } else { none }
}

pub fn Fabric.next_in_row(self, id: Size) -> Size? {
  if id + 1 < @size() and @stitches[id + 1].row == @stitches[id].row { id + 1 } else { none }
}

pub fn Fabric.is_at_edge(self, id: Size) -> Bool {
  @previous_in_row(id) is none or @next_in_row(id) is none
}

// The cast-on stitch that a stitch's links lead down to.
pub spec fn Fabric.cast_on_under(self, id: Int) -> Int {
  claim result <= id
  decreases id

  if 0 <= id < @stitches.size and @stitches[id].below is some(below) {
    @cast_on_under(below)
  } else {
    id
  }
}

// Whether links join two stitches, however many crossings they go through on the way.
pub spec fn Fabric.in_one_wale(self, one: Int, other: Int) -> Bool {
  @cast_on_under(one) == @cast_on_under(other)
}

// A wale never forks, so going down its links misses none of its stitches.
pub proof fn links_skip_nothing(fabric: Fabric, low: Size, high: Size) {
  require low < high < fabric.stitches.size and fabric.in_one_wale(low, high)
  claim fabric.stitches[high].below is some(below) and low <= below
  decreases low + high

  if fabric.stitches[high].below is some(below) and below < low {
    links_skip_nothing(fabric, below, low)
    if fabric.stitches[low].below is some(between) { links_skip_nothing(fabric, between, high) }
  }
}

// The whole column of loops that a stitch belongs to, from the cast-on up. Knitters call it a wale.
pub fn Fabric.wale(self, id: Size) -> List<Size> {
  require id < @stitches.size
  claim terminates
  claim every other in result { other < @stitches.size }
  claim every other in 0..@stitches.size { result.has(other) == @in_one_wale(other, id) }
  claim result.size > 0 and @stitches[result[0]].below is none
  claim every at in 1..result.size { @stitches[result[at]].below == result[at - 1] }
  claim every later in 0..result.size {
    every earlier in 0..later { result[earlier] < result[later] }
  }

  var foot = id
  while @stitches[foot].below is some(below) {
    invariant foot < @stitches.size and @in_one_wale(foot, id)

    foot = below
  }

  var wale: List<Size> = [foot]
  while @above[wale[wale.size - 1]] is some(above) {
    decreases @stitches.size - wale[wale.size - 1]

    wale.push(above)
  }

  prove every other in 0..@stitches.size {
    if @in_one_wale(other, id) { wale.has(other) }
  } by {
    chain_has_its_wale(self, wale, other)
  }

  wale
}

// A chain of links from the cast-on to a free loop has every stitch of its wale.
proof fn chain_has_its_wale(fabric: Fabric, chain: [Size], id: Size) {
  require chain.size > 0 and every other in chain { other < fabric.stitches.size }
  require every at in 1..chain.size { fabric.stitches[chain[at]].below == chain[at - 1] }
  require fabric.above[chain[chain.size - 1]] is none
  require id < fabric.stitches.size and fabric.cast_on_under(id) == chain[0]
  claim chain.has(id)
  decreases id

  if fabric.stitches[id].below is some(below) { chain_has_its_wale(fabric, chain, below) }
}
