// A seed chooses a swatch's design: one motif down the middle, and another on both sides of it.
import random
import ./chart { Chart, Crossing }
import ./motifs { Motif, faces_of }

// An odd number leaves the loose end at the top right.
const rows = 33

const side_motifs: List<Motif> = [:rope, :hawser, :wave, :plait]
const centre_motifs: List<Motif> = [:horseshoe, :honeycomb, :hugs_and_kisses, :diamond, :net]

pub const last_seed = 9999

pub type Seed = Int where 1 <= it <= last_seed

// A design that's `flipped` twists the other way, and `rise` starts its sides later in the repeat.
pub data Design { side: Motif, centre: Motif, is_flipped: Bool, rise: Size }

pub fn Design.new(seed: Seed) -> Design {
  var rng = random.new(seed)
  Design {
    side: side_motifs[rng.below(side_motifs.size)],
    centre: centre_motifs[rng.below(centre_motifs.size)],
    is_flipped: rng.chance(0.5),
    rise: rng.below(3),
  }
}

pub fn Design.title(self) -> Text { "{@centre.title} with {@side.title} cables" }

pub fn Design.chart(self) -> Chart {
  side = turned(@side.chart(rows, rise: @rise), @is_flipped)
  centre = turned(@centre.chart(rows), @is_flipped)
  joined([plain("kpp"), side, plain("pp"), centre, plain("pp"), turned(side, true), plain("ppk")])
}

fn plain(letters: Str) -> Chart { Chart { faces: faces_of(letters), rows, crossings: [] } }

fn turned(panel: Chart, is_mirrored: Bool) -> Chart {
  if not is_mirrored { return panel }
  crossings = panel.crossings.map(crossing => crossing.mirrored(panel.width()))
  Chart { faces: panel.faces.reversed(), rows: panel.rows, crossings }
}

fn joined(panels: [Chart]) -> Chart {
  var whole = plain("")
  for panel in panels {
    for crossing in panel.crossings {
      whole.crossings.push(Crossing { ..crossing, column: whole.width() + crossing.column })
    }

    whole.faces.extend(panel.faces)
  }

  whole
}
