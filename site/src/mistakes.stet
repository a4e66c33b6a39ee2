// Which crossings a swatch gets wrong when it's knitted with mistakes.
import random
import ./design { Seed }
import ./fabric { Cable, Fabric }

const mistake_count = 3

// They're knits over knits, and no two are in one row. A number always gives the same ones.
pub fn mistakes_in(fabric: Fabric, seed: Seed) -> List<Size> {
  claim result.size <= 3
  claim every crossing in result {
    crossing < fabric.cables.size
      and every id in fabric.cables[crossing].first..fabric.cables[crossing].end {
        fabric.stitches[id].face == :knit
      }
  }

  claim every later in 0..result.size {
    every earlier in 0..later {
      fabric.stitches[fabric.cables[result[earlier]].first].row
        != fabric.stitches[fabric.cables[result[later]].first].row
    }
  }

  // These numbers aren't the ones that chose the design, so one design has many sets of mistakes.
  var rng = random.stream(seed, 1)
  var crossings = List.filled_by(fabric.cables.size, at => Size(at))
  rng.shuffle(edit crossings)

  var mistakes = List<Size>()
  for crossing in crossings {
    if mistakes.size == mistake_count { break }
    cable = fabric.cables[crossing]
    shares_a_row =
      mistakes.any(other => row_of(fabric, fabric.cables[other]) == row_of(fabric, cable))
    if is_all_knits(fabric, cable) and not shares_a_row { mistakes.push(crossing) }
  }

  mistakes
}

fn row_of(fabric: Fabric, cable: Cable) -> Size { fabric.stitches[cable.first].row }

fn is_all_knits(fabric: Fabric, cable: Cable) -> Bool {
  fabric.stitches[cable.first..cable.end].all(stitch => stitch.face == :knit)
}
