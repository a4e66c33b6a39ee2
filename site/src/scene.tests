import ./commands { Command }
import ./hands { Hands, thing_at }
import ./heap { piece_count }
import ./helpers { Finger, lay_out, look_alike, settle, touch_and_settle }
import ./layout { heap_radius }
import ./spans
import ./swatch { State }

// A place on the table or near it, in stitch widths.
type Across = Int where -22 <= it <= 32
type Down = Int where -20 <= it <= 18

pub type Step =
  | press(Finger, Across, Down)
  | drag(Finger, Across, Down)
  | lift(Finger)
  | tap(Across, Down)
  | take_hook(Finger)
  | take_ring(Finger)
  | take_needle(Finger)
  | drop_cable(luck: u8)
  | recross
  | cancel_drop
  | run(Command, luck: u16)
  | turn_screen(is_tall: Bool)

// Every step runs the springs for a while, so a longer session would make the test slow.
type Session = List<Step> where it.size <= 24
pub type ShortSession = List<Step> where it.size <= 10

// How many frames each tenth of a second has, so from 10 to 400 a second.
pub type Frames = Int where 1 <= it <= 40

pub fn take_step(edit scene: Scene, edit hands: Hands, step: Step) {
  match step {
    :press(finger, x, y) => hands.press(scene, finger, Vector { x: F64(x), y: F64(y) })
    :drag(finger, x, y) => hands.move(finger, Vector { x: F64(x), y: F64(y) })
    :lift(finger) => hands.lift(edit scene, finger)
    :tap(x, y) => {
      hands.press(scene, 9, Vector { x: F64(x), y: F64(y) })
      hands.lift(edit scene, 9)
    }
    :take_hook(finger) => hands.press(scene, finger, scene.layout.hook)
    :take_ring(finger) => hands.press(scene, finger, scene.loose_end.ring)
    :take_needle(finger) => hands.press(scene, finger, scene.needle.place)
    // The top crossings come free within a step or two, so later steps can cross them again.
    :drop_cable(luck) => {
      cables = scene.swatch.fabric.cables.sorted_by(cable => -cable.first)
      scene.choose(scene.swatch.fabric.cables.find(cables[Int(luck) % 6]))
      scene.drop_cable()
    }
    :recross => Command.recross.run(edit scene, 0)
    :cancel_drop => Command.cancel_drop.run(edit scene, 0)
    :run(command, luck) => command.run(edit scene, luck)
    :turn_screen(is_tall) => lay_out(edit scene, is_tall)
  }
}

// No button can end a stretch early, so this reaches inside the scene.
pub fn stop_all_but_ladders(edit scene: Scene) {
  scene.stop_mending()
  scene.wind(:still)
  scene.stretch_left = 0.0
}

// Frames of different lengths leave different parts of a tick over, which nobody can see.
pub fn without_clock(scene: Scene) -> Scene { Scene { ..scene, clock: Pace() } }

// The latest drop has still to take the stitches `ahead`, and has counted those that have `fallen`.
data Model {
  states: List<State>,
  wrong: Set<Size>,
  undone: Int = 0,
  ahead: List<Size> = [],
  fallen: List<Size> = [],
}

// Replays changes on a plain list of states, and checks each against the brief's rule.
fn replay(edit model: Model, chart: Chart, swatch: Swatch, changes: [Change]) {
  edit states = model.states
  stitches = swatch.fabric.stitches
  for change in changes {
    for other, stitch in stitches {
      if stitch.below == change.id { expect states[other] != :knitted }
    }

    if states[change.id] == :knitted { model.undone += 1 }
    if change.kind == :dropped and model.ahead.has(change.id) { model.fallen.push(change.id) }
    if change.kind == :hooked {
      model.ahead.retain(id => not swatch.fabric.wale(change.id).has(id))
      if model.fallen.has(change.id) { (model.ahead, model.fallen) = ([], []) }
    }

    has_footing = stitches[change.id].below.map(below => states[below] == :knitted) else true
    states[change.id] = match change.kind {
      :dropped => :dropped
      :pulled => :pulled
      :hooked | :knitted_back => if has_footing { :knitted } else { :dropped }
    }

    if change.kind == :pulled {
      model.wrong.retain(crossing => states_of(states, chart, crossing).any(it => it != :pulled))
    }
  }

  expect states == swatch.states and model.undone == swatch.undone and model.wrong == swatch.wrong
}

fn states_of(states: [State], chart: Chart, at: Size) -> List<State> {
  crossing = chart.crossings[at]
  List.filled_by(
    crossing.left + crossing.right,
    step => states[chart.id_at(crossing.row, crossing.column + step)],
  )
}

fn recross(edit model: Model, chart: Chart, crossing: Size) {
  states = states_of(model.states, chart, crossing)
  if states.has(:knitted) or not states.has(:dropped) { return }
  if not model.wrong.swap_remove(crossing) { model.wrong.add(crossing) }
}

// The stitches that the running ladders would drop, if every stitch were knitted.
fn doomed(scene: Scene) -> List<Size> {
  var runs = copy scene.runs, swatch = Swatch(scene.swatch.fabric)
  runs.advance(2.0, edit swatch)
}

fn cancel_drop(edit model: Model) {
  expect model.ahead.size + model.fallen.size > 0
  for id in model.fallen {
    if model.states[id] != :dropped { continue }
    model.states[id] = :knitted
    model.undone -= 1
  }

  (model.ahead, model.fallen) = ([], [])
}

test "whatever three hands and the buttons do at once, the rules hold and it can all be put right" (
  seed: Seed,
  has_mistakes: Bool,
  steps: Session,
  frames: Frames,
) {
  set_time_limit(2m)
  var scene = Scene(seed, has_mistakes: has_mistakes), hands = Hands()
  whole = scene.swatch
  var model = Model { states: whole.states, wrong: whole.wrong }
  for step in steps {
    if step is :recross | :run(:recross, _) and scene.needle.chosen is some(crossing) {
      recross(edit model, scene.chart, crossing)
    }

    if step is :cancel_drop | :run(:cancel_drop, _) and scene.can_cancel_drop() {
      cancel_drop(edit model)
    }

    already_doomed = doomed(scene)
    take_step(edit scene, edit hands, step)
    ahead = doomed(scene).filter(id => not already_doomed.has(id))
    if ahead.any(id => model.states[id] == :knitted) { (model.ahead, model.fallen) = (ahead, []) }
    for _ in 0..3 * frames {
      changes = scene.advance(0.1 / F64(frames), hands.holds(scene.layout))
      replay(edit model, scene.chart, scene.swatch, changes)
      expect scene.swatch.yarn.knitted + scene.swatch.yarn.loose() == whole.total_length()
    }
  }

  scene.wind(:back)
  settle(edit scene)
  scene.mend_all()
  settle(edit scene)
  var still_wrong = List<Size>()
  for crossing in model.wrong { still_wrong.push(crossing) }
  expect look_alike(scene.swatch, Swatch(whole.fabric, mistakes: still_wrong))
  expect scene.is_finished() == (has_mistakes and still_wrong.is_empty())
}

test "the hook catches a ladder that's still running" {
  var scene = Scene(1)
  scene.touch(40)
  scene.advance(0.1, Holds {})
  scene.mend_all()
  settle(edit scene)
  expect scene.swatch.yarn.in_ladders == 0
}

test "dropping a stitch under the hook calls it off that ladder" {
  var scene = Scene(6)
  touch_and_settle(edit scene, 10, 1)
  scene.mend_all()
  for _ in 0..5 { scene.advance(0.1, Holds {}) }
  touch_and_settle(edit scene, 3, 1)
  expect scene.swatch.yarn.in_ladders == 30 * 26
}

test "the heap never lies on what's left of the swatch" {
  var scene = Scene(each(2, 4, 11))
  lay_out(edit scene, each(true, false))
  scene.wind(:out(0))
  while scene.swatch.attached > 0 {
    scene.advance(0.1, Holds {})
    for spot in scene.shape.spots[..scene.swatch.attached] {
      expect spot.place.distance_to(scene.heap_middle()) > heap_radius + 1.0
    }
  }
}

type Percent = Int where 0 <= it <= 100

test "all the loose yarn can be taken hold of, wherever it doesn't lie on the swatch" (
  seed: Seed,
  pulled: Percent,
  is_tall: Bool,
) {
  var scene = Scene(seed)
  lay_out(edit scene, is_tall)
  for _ in 0..scene.swatch.states.size * pulled / 100 { _ = scene.swatch.pull() }

  var places = spans.from_swatch(scene) + spans.to_heap(scene)
  for piece in 0..piece_count(scene.swatch.pulled_count()) {
    places.push(scene.heap_middle() + scene.heap.piece(piece)[0])
  }

  for place in places {
    if scene.stitch_at(place) is none { expect thing_at(scene, place) == :loose_end }
  }
}

// How far a place is from the tag, the ring and all the loose yarn, as `paint/` draws them.
fn distance_to_loose_end(scene: Scene, place: Vector) -> F64 {
  from_ring = place - scene.loose_end.ring
  along_tag = Vector.at_angle(-0.3)
  on_tag = along_tag * from_ring.dot(along_tag).clamp(0.9, 6.0)
  var nearest = min(from_ring.length() - 1.0, from_ring.distance_to(on_tag))
  for point in spans.from_swatch(scene) + spans.to_heap(scene) {
    nearest = min(nearest, point.distance_to(place))
  }

  from_heap = place - scene.heap_middle()
  for piece in 0..piece_count(scene.swatch.pulled_count()) {
    for point in scene.heap.piece(piece) { nearest = min(nearest, point.distance_to(from_heap)) }
  }

  nearest
}

// A hand may have carried the ring off, and let go of it just before the touch.
test "no touch that starts over three stitches from the tag, the ring and the loose yarn pulls" (
  seed: Seed,
  pulled: Percent,
  is_tall: Bool,
  carried_to: (Across, Down)?,
) {
  set_time_limit(2m)
  var scene = Scene(seed)
  lay_out(edit scene, is_tall)
  for _ in 0..scene.swatch.states.size * pulled / 100 { _ = scene.swatch.pull() }
  if carried_to is some((x, y)) { scene.loose_end.put_down(Vector { x: F64(x), y: F64(y) }) }

  for x in -22..=36 by 2 {
    for y in -30..=18 by 2 {
      place = Vector { x: F64(x), y: F64(y) }
      var tap = Hands()
      tap.press(scene, 1, place)
      if tap.is_empty() or distance_to_loose_end(scene, place) <= 3.0 { continue }
      var swipe = copy tap, tapped = copy scene
      swipe.move(1, place - Vector { y: 6.0 })
      tap.lift(edit tapped, 1)
      expect swipe.holds(scene.layout).pull is none and tapped.loose_end == scene.loose_end
    }
  }
}
