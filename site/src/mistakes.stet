// Which crossings a swatch gets wrong when it's knitted with mistakes.
import random
import ./design { Seed }
import ./fabric { CrossedStitches, Fabric }

const mistake_count = 3

// They're knits over knits, and no two are in one row. A number always gives the same ones.
pub fn mistakes_in(fabric: Fabric, seed: Seed) -> List<Size> {
  claim result.size <= 3
  claim every crossing in result {
    crossing < fabric.crossings.size
      and every id in fabric.crossings[crossing].first..fabric.crossings[crossing].end {
        fabric.stitches[id].face == :knit
      }
  }

  claim every later in 0..result.size {
    every earlier in 0..later {
      fabric.stitches[fabric.crossings[result[earlier]].first].row
        != fabric.stitches[fabric.crossings[result[later]].first].row
    }
  }

  // These numbers aren't the ones that chose the design, so one design has many sets of mistakes.
  var rng = random.stream(seed, 1)
  var crossings = List.filled_by(fabric.crossings.size, at => Size(at))
  rng.shuffle(edit crossings)

  var mistakes = List<Size>()
  for crossing in crossings {
    if mistakes.size == mistake_count { break }
    crossed = fabric.crossings[crossing]
    shares_a_row =
      mistakes.any(other => row_of(fabric, fabric.crossings[other]) == row_of(fabric, crossed))
    if is_all_knits(fabric, crossed) and not shares_a_row { mistakes.push(crossing) }
  }

  mistakes
}

fn row_of(fabric: Fabric, crossed: CrossedStitches) -> Size { fabric.stitches[crossed.first].row }

fn is_all_knits(fabric: Fabric, crossed: CrossedStitches) -> Bool {
  fabric.stitches[crossed.first..crossed.end].all(stitch => stitch.face == :knit)
}
