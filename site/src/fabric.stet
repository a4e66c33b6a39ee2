// How a piece of knitting is put together: which loop goes through which. This never changes once
// it's knitted. What has come undone since is swatch.stet's business.

// The side of a loop that faces the knitter. A knit shows a V, and a purl shows a bump.
pub type Face = knit | purl

// Where a stitch lies as it crosses others in a cable.
pub type Lane = straight | over | under

pub data Stitch {
  row: Size,  // Row 0 is the cast-on, at the bottom.
  column: Size,
  length: u8,           // The yarn in it, in millimetres.
  below: Size? = none,  // The stitch that this loop passes through. A cast-on stitch has none.
  face: Face = :knit,
  lane: Lane = :straight,
}

// A stitch is known by its place along the yarn, counting from the first that was cast on.
pub type Fabric {
  pub readonly stitches: List<Stitch> = [],
  pub readonly above: List<Size?> = [],  // For each stitch, the one that passes through it.
}
  claim @above.size == @stitches.size
  // A loop passes through an older one, and both ends of that link agree.
  claim every id, stitch in @stitches {
    if stitch.below is some(below) { below < id and @above[below] == some(id) }
  }
  claim every id, link in @above {
    if link is some(above) {
      id < above < @stitches.size and @stitches[above].below == some(id)
    }
  }

pub fn Fabric.new() -> Fabric { Fabric {} }

pub fn Fabric.size(self) -> Size { @stitches.size }

// Knits one more stitch, through a loop that has nothing through it yet.
pub fn Fabric.add(edit self, stitch: Stitch) {
  require if stitch.below is some(below) { below < @above.size and @above[below] is none }
  claim @stitches == old @stitches + [stitch]

  if stitch.below is some(below) { @above[below] = @stitches.size }
  @stitches.push(stitch)
  @above.push(none)
}

// A stitch's neighbours along the yarn, unless the row turns there.
pub fn Fabric.previous_in_row(self, id: Size) -> Size? {
  if id > 0 and @stitches[id - 1].row == @stitches[id].row { id - 1 } else { none }
}

pub fn Fabric.next_in_row(self, id: Size) -> Size? {
  if id + 1 < @size() and @stitches[id + 1].row == @stitches[id].row { id + 1 } else { none }
}

pub fn Fabric.is_at_edge(self, id: Size) -> Bool {
  @previous_in_row(id) is none or @next_in_row(id) is none
}

// The whole column of loops that a stitch belongs to, from the cast-on up. Knitters call it a wale.
pub fn Fabric.wale(self, id: Size) -> List<Size> {
  var foot = id
  while @stitches[foot].below is some(below) { foot = below }

  var wale: List<Size> = [foot]
  while @above[wale[wale.size - 1]] is some(above) { wale.push(above) }
  wale
}
