// The line under the swatch, which says what has happened or what can be done next.
import ./ladder
import ./needle
import ./repair
import ./scene { Scene }
import ./swatch { Swatch }
import ./things { Thing }

// `aim` is what the pointer or the keyboard is on.
pub fn caption(scene: Scene, aim: Thing?) -> Text {
  swatch = scene.swatch
  if swatch.attached == 0 {
    metres = F64(swatch.total_length()) / 1000.0
    return "Nothing left but {metres.to_fixed(1)} metres of very kinked wool."
  }

  if (scene.hook.is_held or aim == :hook) and swatch.yarn.in_ladders == 0 {
    return "There’s no ladder to mend. Drop a stitch first."
  }

  if scene.hook.is_seeking() { return "Catch the ringed loop at the foot of a ladder." }
  if scene.hook.is_held { return "Got it. Now draw the hook up." }
  if scene.needle.hand is some(place) {
    crossing = needle.crossing_near(swatch, scene.cloth, place)
      else return "Take the needle to a crossing, or let go to put it back."

    return "Let go to choose this crossing, in row {scene.chart.crossings[crossing].row}."
  }

  match aim {
    some(:stitch(id)) => about_stitch(swatch, id)
    some(:hook) => "Drag the hook to the foot of a ladder, or click it to mend them all."
    some(:loose_end) => "Drag it away. The further you go, the faster the stitches pop."
    some(:needle) => "Drag the cable needle to a crossing that you’d like to cross again."
    none if scene.is_finished() => "It matches the chart. You can still pull it to pieces."
    none => scene.needle.chosen.map(it => about_crossing(scene, it)) else about_swatch(swatch)
  }
}

fn about_stitch(swatch: Swatch, id: Size) -> Text {
  stitches = swatch.fabric.stitches
  stitch = stitches[id]
  if not swatch.is_knitted(id) {
    rungs = ladder.rungs_with(swatch, id).size.with_noun("rung", "rungs")
    return "A ladder of {rungs}. The hook can work it back up."
  }

  // The cast-on never drops, so it isn't counted.
  path = ladder.path_to(swatch, id).filter(other => stitches[other].below is not none)
  if path.is_empty() {
    return "The cast-on holds. Only pulling the end will undo it."
  }

  name = if stitch.row == 0 { "The cast-on" } else { "A {stitch.face.name} in row {stitch.row}" }
  crossings = path.count(other => stitches[other].lane != :straight)
  through = if crossings == 0 {
    ""
  } else {
    ", through {crossings.with_noun("crossing", "crossings")}"
  }

  "{name}. A ladder to here drops {stitch_count(path.size)}{through}."
}

fn about_swatch(swatch: Swatch) -> Text {
  feet = ladder.lowest_rungs(swatch)
  if not feet.is_empty() {
    dropped = stitch_count(swatch.states.count(state => state == :dropped))
    can_run = feet.any(foot => swatch.fabric.stitches[foot].row > 1)
    advice = if can_run { "Stretch a ladder to make it run." } else { "The cast-on holds." }
    return "{dropped} dropped, in {feet.size.with_noun("ladder", "ladders")}. {advice}"
  }

  if swatch.pulled_count() == 0 {
    return "Drag the swatch to stretch it, tap a stitch to drop it, or pull the red tag."
  }

  "{stitch_count(swatch.pulled_count())} pulled out, and {swatch.attached.with_commas()} to go."
}

// What the needle is on, and what stands in the way of crossing that again.
pub fn about_needle(scene: Scene) -> Text {
  crossing = scene.needle.chosen
    else return "Drag the cable needle to a crossing, tap one on the chart, "
      + "or press C with the cursor on one."

  swatch = scene.swatch
  knitted = swatch.count_in(crossing, :knitted)
  advice = if knitted > 0 {
    "It can’t be crossed again while {knitted} of its stitches {if knitted == 1 { "is" } else { "are" }} knitted."
  } else if swatch.can_recross(crossing) {
    "You can cross it again, or hook it up as it lies."
  } else {
    "With no rung to cross, it will come back as charted."
  }

  "{about_crossing(scene, crossing)} {advice}"
}

fn about_crossing(scene: Scene, crossing: Size) -> Text {
  swatch = scene.swatch
  row = scene.chart.crossings[crossing].row
  front = repair.in_front(scene.chart, swatch, crossing)
  to_drop = repair.in_the_way(swatch, [crossing]).size
  state = if to_drop > 0 {
    "{stitch_count(to_drop)} must drop to free it."
  } else if swatch.can_recross(crossing) {
    "It’s free, with 0 stitches to drop."
  } else {
    "It’s pulled right out."
  }

  "Row {row}, {front.name} group in front. {state}"
}

fn stitch_count(count: Int) -> Text { count.with_noun("stitch", "stitches") }
