// What the buttons and the keys can ask for.
import ./scene { Scene }

// The long jobs have a second label, since asking again stops them.
pub table Command | label: Str       | stop_label: Str | key: Literal {
  stretch         | "Stretch it"     | ""              | "s"
  drop            | "Drop a stitch"  | ""              | "d"
  pull_stitch     | "Pull a stitch"  | ""              | "p"
  pull_row        | "Pull a row"     | ""              | "r"
  mend            | "Mend ladders"   | "Stop mending"  | "m"
  unravel         | "Unravel it all" | "Stop pulling"  | "u"
  knit_back       | "Knit it back"   | "Stop knitting" | "k"
}

pub fn Command.is_running(self, scene: Scene) -> Bool {
  match self {
    :mend => scene.hook.has_errands()
    :unravel => scene.loose_end.winding == :out(0)
    :knit_back => scene.loose_end.winding == :back
    else => false
  }
}

pub fn Command.is_possible(self, scene: Scene) -> Bool {
  swatch = scene.swatch
  match self {
    :stretch | :unravel => swatch.attached > 0
    :drop => any_can_drop(scene)
    :pull_stitch | :pull_row => swatch.attached > 0 and not Command.unravel.is_running(scene)
    :mend => swatch.yarn.in_ladders > 0
    :knit_back => swatch.pulled_count() > 0
  }
}

// `luck` is any number that isn't negative, and chooses the stitch to drop.
pub fn Command.run(self, edit scene: Scene, luck: Size) {
  if not @is_possible(scene) { return }
  is_running = @is_running(scene)
  match self {
    :stretch => scene.stretch()
    :drop => scene.touch(stitch_to_drop(scene, luck))
    :pull_stitch => scene.pull_stitch()
    :pull_row => scene.pull_row()
    :mend => if is_running { scene.stop_mending() } else { scene.mend_all() }
    :unravel => scene.wind(if is_running { :still } else { :out(0) })
    :knit_back => scene.wind(if is_running { :still } else { :back })
  }
}

fn can_drop(scene: Scene, id: Size) -> Bool {
  scene.swatch.is_knitted(id) and scene.swatch.fabric.stitches[id].below is not none
}

fn any_can_drop(scene: Scene) -> Bool {
  for id in 0..scene.swatch.attached {
    if can_drop(scene, id) { return true }
  }

  false
}

// The best ladders start from a cable's top, well down the swatch.
fn stitch_to_drop(scene: Scene, luck: Size) -> Size {
  all = List.filled_by(scene.swatch.attached, id => Size(id)).filter(id => can_drop(scene, id))
  best = all.filter(id => id < scene.swatch.attached / 2 and scene.shape.spots[id].height > 0.5)
  choices = if best.is_empty() { all } else { best }
  choices[luck % choices.size]
}
