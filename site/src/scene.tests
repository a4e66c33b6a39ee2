// Random sessions on the whole table, checked against a plain model. Other subjects' tests borrow
// the sessions.
import ./commands { Command }
import ./hands { Hands }
import ./helpers { Finger, lay_out, look_alike, settle }
import ./swatch { State }

// A place on the table or near it, in stitch widths.
pub type Across = Int where -22 <= it <= 32
pub type Down = Int where -20 <= it <= 18

pub type Step =
  | press(Finger, Across, Down)
  | drag(Finger, Across, Down)
  | lift(Finger)
  | tap(Across, Down)
  | take_hook(Finger)
  | take_ring(Finger)
  | take_needle(Finger)
  | drop_crossing(luck: u8)
  | recross
  | cancel_drop
  | run(Command, luck: u16)
  | turn_screen(is_tall: Bool)

// Every step runs the springs for a while, so a longer session would make the test slow.
type Session = List<Step> where it.size <= 24
pub type ShortSession = List<Step> where it.size <= 10

// How many frames each tenth of a second has, so from 10 to 400 a second.
pub type Frames = Int where 1 <= it <= 40

pub fn take_step(edit scene: Scene, edit hands: Hands, step: Step) {
  match step {
    :press(finger, x, y) => hands.press(scene, finger, Vector { x: F64(x), y: F64(y) })
    :drag(finger, x, y) => hands.move(finger, Vector { x: F64(x), y: F64(y) })
    :lift(finger) => hands.lift(edit scene, finger)
    :tap(x, y) => {
      hands.press(scene, 9, Vector { x: F64(x), y: F64(y) })
      hands.lift(edit scene, 9)
    }
    :take_hook(finger) => hands.press(scene, finger, scene.layout.hook)
    :take_ring(finger) => hands.press(scene, finger, scene.loose_end.ring)
    :take_needle(finger) => hands.press(scene, finger, scene.needle.place)
    // The top crossings come free within a step or two, so later steps can cross them again.
    :drop_crossing(luck) => {
      from_top = scene.swatch.fabric.crossings.sorted_by(crossed => -crossed.first)
      scene.choose(scene.swatch.fabric.crossings.find(from_top[Int(luck) % 6]))
      scene.drop_crossing()
    }
    :recross => Command.recross.run(edit scene, 0)
    :cancel_drop => Command.cancel_drop.run(edit scene, 0)
    :run(command, luck) => command.run(edit scene, luck)
    :turn_screen(is_tall) => lay_out(edit scene, is_tall)
  }
}

// These four reach inside a scene, which only this file may do.
pub fn pull_at_once(edit scene: Scene, stitches: Int) {
  for _ in 0..stitches { _ = scene.swatch.pull() }
}

pub fn carry_ring_to(edit scene: Scene, place: Vector) { scene.loose_end.put_down(place) }

pub fn stop_all_but_ladders(edit scene: Scene) {
  scene.stop_mending()
  scene.wind(:still)
  scene.stretch = Stretch()
}

// Frames of different lengths leave different parts of a tick over, which nobody can see.
pub fn without_clock(scene: Scene) -> Scene { Scene { ..scene, clock: Pace() } }

// The latest drop has still to take the stitches `ahead`, and has counted those that have `fallen`.
data Model {
  states: List<State>,
  wrong: Set<Size>,
  undone: Int = 0,
  ahead: List<Size> = [],
  fallen: List<Size> = [],
}

// Replays changes on a plain list of states, and checks each against the brief's rule.
fn replay(edit model: Model, chart: Chart, swatch: Swatch, changes: [Change]) {
  edit states = model.states
  stitches = swatch.fabric.stitches
  for change in changes {
    for other, stitch in stitches {
      if stitch.below == change.id { expect states[other] != :knitted }
    }

    if states[change.id] == :knitted { model.undone += 1 }
    if change.kind == :dropped and model.ahead.has(change.id) { model.fallen.push(change.id) }
    if change.kind == :hooked {
      model.ahead.retain(id => not swatch.fabric.wale(change.id).has(id))
      if model.fallen.has(change.id) { (model.ahead, model.fallen) = ([], []) }
    }

    has_footing = stitches[change.id].below.map(below => states[below] == :knitted) else true
    states[change.id] = match change.kind {
      :dropped => :dropped
      :pulled => :pulled
      :hooked | :knitted_back => if has_footing { :knitted } else { :dropped }
    }

    if change.kind == :pulled {
      model.wrong.retain(crossing => states_of(states, chart, crossing).any(it => it != :pulled))
    }
  }

  expect states == swatch.states and model.undone == swatch.undone and model.wrong == swatch.wrong
}

fn states_of(states: [State], chart: Chart, at: Size) -> List<State> {
  crossing = chart.crossings[at]
  List.filled_by(
    crossing.left + crossing.right,
    step => states[chart.id_at(crossing.row, crossing.column + step)],
  )
}

fn recross(edit model: Model, chart: Chart, crossing: Size) {
  states = states_of(model.states, chart, crossing)
  if states.has(:knitted) or not states.has(:dropped) { return }
  if not model.wrong.swap_remove(crossing) { model.wrong.add(crossing) }
}

// The stitches that the running ladders would drop, if every stitch were knitted.
fn doomed(scene: Scene) -> List<Size> {
  var runs = copy scene.runs, swatch = Swatch(scene.swatch.fabric)
  runs.advance(2.0, edit swatch)
}

fn cancel_drop(edit model: Model) {
  expect model.ahead.size + model.fallen.size > 0
  for id in model.fallen {
    if model.states[id] != :dropped { continue }
    model.states[id] = :knitted
    model.undone -= 1
  }

  (model.ahead, model.fallen) = ([], [])
}

test "whatever three hands and the buttons do at once, the rules hold and it can all be put right" (
  seed: Seed,
  has_mistakes: Bool,
  steps: Session,
  frames: Frames,
) {
  set_time_limit(2m)
  var scene = Scene(seed, has_mistakes: has_mistakes), hands = Hands()
  whole = scene.swatch
  var model = Model { states: whole.states, wrong: whole.wrong }
  for step in steps {
    if step is :recross | :run(:recross, _) and scene.needle.chosen is some(crossing) {
      recross(edit model, scene.chart, crossing)
    }

    if step is :cancel_drop | :run(:cancel_drop, _) and scene.can_cancel_drop() {
      cancel_drop(edit model)
    }

    already_doomed = doomed(scene)
    take_step(edit scene, edit hands, step)
    ahead = doomed(scene).filter(id => not already_doomed.has(id))
    if ahead.any(id => model.states[id] == :knitted) { (model.ahead, model.fallen) = (ahead, []) }
    for _ in 0..3 * frames {
      changes = scene.advance(0.1 / F64(frames), hands.handling(scene.layout))
      replay(edit model, scene.chart, scene.swatch, changes)
      expect scene.swatch.yarn.knitted + scene.swatch.yarn.loose() == whole.total_length()
    }
  }

  scene.wind(:back)
  settle(edit scene)
  scene.mend_all()
  settle(edit scene)
  var still_wrong = List<Size>()
  for crossing in model.wrong { still_wrong.push(crossing) }
  expect look_alike(scene.swatch, Swatch(whole.fabric, mistakes: still_wrong))
  expect scene.is_finished() == (has_mistakes and still_wrong.is_empty())
}
