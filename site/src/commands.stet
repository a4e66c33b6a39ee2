// What the buttons and the keys can ask for.
import ./repair
import ./scene { Scene }

// The long jobs have a second label, since asking again stops them. A key that's held down asks
// again only if it `repeats`, or it would start and stop a job, or twist a cable to and fro.
pub table Command | label: Str                          | stop_label: Str | key: Literal | repeats: Bool {
  stretch         | "Stretch it"                        | ""              | "s"          | true
  drop            | "Drop a stitch"                     | ""              | "d"          | true
  cancel_drop     | "Cancel last drop"                  | ""              | "z"          | false
  pull_stitch     | "Pull a stitch"                     | ""              | "p"          | true
  pull_row        | "Pull a row"                        | ""              | "r"          | true
  mend            | "Mend ladders"                      | "Stop mending"  | "m"          | false
  unravel         | "Unravel it all"                    | "Stop pulling"  | "u"          | false
  knit_back       | "Knit it back"                      | "Stop knitting" | "k"          | false
  choose          | "Choose the crossing at the cursor" | ""              | "c"          | false
  show_wrong      | "Show me one"                       | ""              | "w"          | false
  drop_crossing   | "Drop this cable"                   | ""              | "l"          | false
  recross         | "Cross it again"                    | ""              | "x"          | false
  put_back        | "Put needle back"                   | ""              | "b"          | false
}

pub fn Command.is_running(self, scene: Scene) -> Bool {
  match self {
    :mend => scene.hook.has_errands()
    :unravel => scene.loose_end.winding == :out(0)
    :knit_back => scene.loose_end.winding == :back
    else => false
  }
}

pub fn Command.is_possible(self, scene: Scene) -> Bool {
  swatch = scene.swatch
  match self {
    :stretch | :unravel => swatch.attached > 0
    :drop => any_can_drop(scene)
    :cancel_drop => scene.can_cancel_drop()
    :pull_stitch | :pull_row => swatch.attached > 0 and not Command.unravel.is_running(scene)
    :mend => swatch.yarn.in_ladders > 0
    :knit_back => swatch.pulled_count() > 0
    :choose => true
    :show_wrong => not swatch.wrong.is_empty()
    :drop_crossing =>
      scene.needle.chosen is some(crossing) and swatch.count_in(crossing, :knitted) > 0
    :recross => scene.needle.chosen is some(crossing) and swatch.can_recross(crossing)
    :put_back => scene.needle.chosen is not none
  }
}

// `luck` is any number that isn't negative, and chooses the stitch to drop. `cursor` is the stitch
// that the pointer or the keyboard is on.
pub fn Command.run(self, edit scene: Scene, luck: Size, cursor: Size? = none) {
  claim if self is not :recross | :cancel_drop { identical(scene.swatch, old scene.swatch) }
  claim if self != :recross { identical(scene.swatch.wrong, old scene.swatch.wrong) }

  if not @is_possible(scene) { return }
  is_running = @is_running(scene)
  match self {
    :stretch => scene.start_stretch()
    :drop => scene.touch(stitch_to_drop(scene, luck))
    :cancel_drop => scene.cancel_drop()
    :pull_stitch => scene.pull_stitch()
    :pull_row => scene.pull_row()
    :mend => if is_running { scene.stop_mending() } else { scene.mend_all() }
    :unravel => scene.wind(if is_running { :still } else { :out(0) })
    :knit_back => scene.wind(if is_running { :still } else { :back })
    :choose => if cursor is some(id) and scene.swatch.fabric.crossing_of(id) is some(crossing) {
      scene.choose(crossing)
    }
    :show_wrong => scene.choose(repair.highest_wrong(scene.chart, scene.swatch))
    :drop_crossing => scene.drop_crossing()
    :recross => scene.recross()
    :put_back => scene.choose(none)
  }
}

fn any_can_drop(scene: Scene) -> Bool {
  for id in 0..scene.swatch.attached {
    if scene.swatch.can_ladder(id) { return true }
  }

  false
}

// The best ladders start from a cable's top, well down the swatch.
fn stitch_to_drop(scene: Scene, luck: Size) -> Size {
  all = List
    .filled_by(scene.swatch.attached, id => Size(id))
    .filter(id => scene.swatch.can_ladder(id))
  best = all.filter(id => id < scene.swatch.attached / 2 and scene.shape.spots[id].height > 0.5)
  choices = if best.is_empty() { all } else { best }
  choices[luck % choices.size]
}
