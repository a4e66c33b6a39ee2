// Everything on the table, and how it moves. It knows nothing about the browser.
import ./change { Change }
import ./chart { Chart }
import ./cloth { Cloth }
import ./design { Design, Seed }
import ./drop { Drop, are_taken_back, taking_back_restores }
import ./drops { Drops }
import ./handling { Handling }
import ./heap { Heap }
import ./hook { Hook }
import ./ladder { is_at_or_over }
import ./layout { Layout }
import ./loose_end { LooseEnd, Winding }
import ./mistakes { mistakes_in }
import ./needle { Needle }
import ./pace { Pace }
import ./pop { Pop, tick_pops }
import ./repair
import ./rest { Rest, is_stirring }
import ./runs { Runs, has_stitch_to_drop }
import ./scene_specs {
  drops_only_the_doomed, has_only_dropped, is_doomed, is_knitting_back, is_left_alone,
  keeps_the_rules, mends_only_as_asked, only_goes_on_dropping, pulls_only_as_asked,
  starts_no_ladder, undone_for_good, winds_one_way,
}
import ./shape { Shape }
import ./stretch { Stretch }
import ./swatch { Swatch, is_open, is_same_knitting, keeps_twists }
import ./ticks { tick_seconds }
import ./unheld { Unheld }
import ./vector { Vector, eased }

// How near a stitch's middle counts as being on it.
const stitch_reach = 1.1

pub type Scene {
  pub readonly seed: Seed,
  pub readonly has_mistakes: Bool,  // Whether it was knitted with some, even if they're now fixed.
  pub readonly fewest: Size,  // No way of fixing those mistakes undoes fewer stitches than this.
  pub readonly chart: Chart,
  pub readonly swatch: Swatch,
  pub readonly shape: Shape,
  pub readonly cloth: Cloth,
  pub readonly layout: Layout,
  pub readonly loose_end: LooseEnd,
  pub readonly hook: Hook,
  pub readonly needle: Needle,
  pub readonly heap: Heap,
  pub readonly pops: List<Pop> = [],
  pub readonly runs: Runs = Runs(),
  pub readonly drops: Drops = Drops(),
  pub readonly stretch: Stretch = Stretch(),
  unheld: Unheld = Unheld(),
  clock: Pace = Pace.nearest(),
  rest: Rest = Rest(),
}
  // Whatever is done to it, the swatch has the links and the yarn that its number's chart gave it.
  claim identical(@swatch.fabric, Design(@seed).chart().knit())
  claim identical(@chart, Design(@seed).chart())
  // The shape that's painted has the twists that the swatch has now.
  claim identical(@shape, Shape(@swatch.fabric, wrong: @swatch.wrong))
  claim if @needle.chosen is some(crossing) { crossing < @swatch.fabric.crossings.size }

pub fn Scene.new(seed: Seed, has_mistakes: Bool = false) -> Scene {
  claim result.swatch.undone == 0 and result.swatch.states.all(state => state == :knitted)
  claim if not has_mistakes { result.swatch.wrong.is_empty() }
  claim not result.can_cancel_drop()

  chart = Design(seed).chart()
  fabric = chart.knit()
  mistakes = if has_mistakes { mistakes_in(fabric, seed) } else { [] }
  swatch = Swatch(fabric, mistakes: mistakes)
  shape = Shape(fabric, wrong: swatch.wrong)
  cloth = Cloth(fabric, shape)
  layout = Layout(shape.size, is_tall: false)
  heap = Heap(fabric, seed)
  Scene {
    seed,
    has_mistakes,
    fewest: repair.in_the_way(swatch, mistakes).size,
    chart,
    swatch,
    shape,
    cloth,
    layout,
    heap,
    loose_end: LooseEnd(layout.ring),
    hook: Hook(layout.hook),
    needle: Needle(layout.needle),
  }
}

// --- Time passing ---

// Returns what happened to stitches, in order. Time passes in ticks of one length, and not at all
// on a table at rest, so the frame rate decides how often it's seen and never what happens.
pub fn Scene.advance(edit self, seconds: F64, handling: Handling) -> ignorable List<Change> {
  claim terminates
  claim is_same_knitting(old @swatch, @swatch)
  claim pulls_only_as_asked(old self, self, handling)
    and mends_only_as_asked(old self, self, handling)

  // No frame changes a twist, but by pulling its crossing right out.
  claim keeps_twists(old @swatch, @swatch)

  // A drop is credited with no more than the frame has put on the count.
  claim undone_for_good(self) >= undone_for_good(old self)
  claim only_goes_on_dropping(old self, self, handling)

  // However hard it's stretched, a wale that was sound stays sound.
  claim starts_no_ladder(old self, self)

  // Unless the wool is stretched, no stitch drops but on the way to one that was chosen.
  spec is_left_slack = not handling.is_stretching and old @stretch.is_over()
  claim if is_left_slack { drops_only_the_doomed(old self, self) and @stretch.is_over() }

  var changes = List<Change>()
  for _ in 0..@clock.steps(seconds, 1.0 / tick_seconds) {
    invariant if is_left_slack { @stretch.is_over() and drops_only_the_doomed(old self, self) }
    invariant if is_knitting_back(self, handling) { @swatch.attached >= old @swatch.attached }

    if handling == Handling {} and not @is_moving() { break }
    changes.append(@tick(handling))
  }

  changes
}

fn Scene.tick(edit self, handling: Handling) -> List<Change> {
  claim keeps_the_rules(old self, self, handling)
  claim if not handling.is_stretching and old @stretch.is_over() {
    @stretch.is_over() and drops_only_the_doomed(old self, self)
  }

  // A stretch may set ladders running.
  @stretch.tick()
  grips = handling.grips + @stretch.grips(@swatch)
  @unheld.keep_while_gripped(@cloth, grips)
  if @unheld.cloth is some(unheld) and (handling.is_stretching or @stretch.is_firm()) {
    @runs.give_way(@swatch, @cloth, unheld)
  }

  prove starts_no_ladder(old self, self)  // This step keeps the proof quick.

  // Stitches come and go.
  changes = @work_ladders(handling) + @work_loose_end(handling)
  @drops.tick()
  tick_pops(edit @pops, changes, @cloth)

  // The wool and the needle move.
  tugs = @loose_end.tugs(@swatch, @cloth)
  @cloth.tick(@swatch, changes, grips + tugs)
  @unheld.tick(@swatch, changes, tugs)
  @needle.advance(tick_seconds, @swatch.fabric, @cloth, handling.needle, @layout.needle)

  is_calm = handling == Handling {} and not is_stirring(self)
  @rest.tick(is_calm)
  changes
}

// The ladders run, and the hook mends.
fn Scene.work_ladders(edit self, handling: Handling) -> List<Change> {
  // The first five are `keeps_the_rules`, which is too slow to prove here all at once.
  claim is_same_knitting(old @swatch, @swatch) and winds_one_way(old self, self, handling)
  claim pulls_only_as_asked(old self, self, handling) and starts_no_ladder(old self, self)
  claim mends_only_as_asked(old self, self, handling) and keeps_twists(old @swatch, @swatch)
  claim undone_for_good(self) >= undone_for_good(old self)
  claim only_goes_on_dropping(old self, self, handling)
  claim drops_only_the_doomed(old self, self)

  dropped = @runs.advance(tick_seconds, edit @swatch)
  hooked = @hook.advance(tick_seconds, edit @swatch, @cloth, handling.hook, @layout.hook)

  // The hook catches a ladder that's still running, or the two could undo each other for ever.
  @runs.stop_in_wales(@swatch, hooked)
  @drops.follow(@swatch, @runs, dropped, hooked)

  // If the latest drop was all that had happened, then all that just fell is its own too.
  prove every start: Swatch {
    if is_left_alone(old self, handling) and has_only_dropped(old self, start) {
      @drops.is_all_since(start, @swatch, @runs)
    }
  } by {
    if is_left_alone(old self, handling) and has_only_dropped(old self, start) {
      prove every id in dropped { is_doomed(old self, id) }
      if old @drops.latest is some(drop) {
        prove drop.accounts_for(old @swatch, dropped)
        prove drop.accounts_for(@swatch, dropped) and hooked.is_empty()
        runs.falls_add_up(drop.fallen, dropped, start, old @swatch, @swatch)
      } else {
        prove dropped.is_empty() and hooked.is_empty() and @runs.is_empty()
        prove @swatch.states == start.states
      }
    }
  }

  dropped.map(id => Change(:dropped, @swatch.fabric, id))
    + hooked.map(id => Change(:hooked, @swatch.fabric, id))
}

// The yarn is pulled out or knitted back.
fn Scene.work_loose_end(edit self, handling: Handling) -> List<Change> {
  claim keeps_the_rules(old self, self, handling)
  claim drops_only_the_doomed(old self, self)

  wrong_count = @swatch.wrong.size
  wound = @loose_end.advance(tick_seconds, edit @swatch, handling.pull, @layout.ring)

  // Here a twist changes only when a wrong crossing is pulled right out, and none can turn wrong.
  // So while as many are wrong, they're the same ones, as `LooseEnd.advance` claims.
  if @swatch.wrong.size < wrong_count { @shape = Shape(@swatch.fabric, wrong: @swatch.wrong) }
  wound.map(id => {
    Change(if id < @swatch.attached { :knitted_back } else { :pulled }, @swatch.fabric, id)
  })
}

// --- What the hands, the buttons and the window can ask for ---

// Lays the table out for a canvas of this size.
pub fn Scene.fit(edit self, canvas_size: Vector) {
  claim identical(@swatch, old @swatch)

  layout = Layout.best(@shape.size, canvas_size)
  if layout == @layout { return }
  @layout = layout
  @heap = Heap(@swatch.fabric, @seed, is_turned: layout.is_tall)
  @loose_end.put_down(layout.ring)
  @hook.put_down(layout.hook)
  @needle.put_down(layout.needle)
}

// A knitted stitch is dropped, after all those above it that hold it. A rung calls the hook,
// unless its drop has only just been made.
pub fn Scene.touch(edit self, id: Size) {
  claim identical(@swatch, old @swatch)
  claim if @swatch.states[id] == :dropped {
    if old @drops.is_fresh_at(id) {
      identical(self, old self)
    } else {
      @hook.will_mend(@swatch, id)
    }
  }

  spec is_a_drop = (old @swatch).is_knitted(id) and has_stitch_to_drop(old @swatch, old @runs, id)
  claim if old @runs.is_empty() and is_a_drop { has_only_dropped(self, old @swatch) }

  // With nothing to drop, it leaves no trace that could matter later.
  claim if @swatch.is_knitted(id) and not is_a_drop { identical(self, old self) }
  claim every other in 0..@swatch.states.size {
    is_in_the_way = is_a_drop and is_at_or_over(@swatch, other, id)
    is_doomed(self, other) == (is_doomed(old self, other) or is_in_the_way)
  }

  match @swatch.states[id] {
    :knitted => @drop([id])
    :dropped => if not @drops.is_fresh_at(id) { @hook.send_to(id) }
    :pulled => {}
  }
}

// Sets a ladder running to each of these knitted stitches, as one drop, if it has any to drop.
fn Scene.drop(edit self, targets: [Size]) {
  claim if old @runs.is_empty()
      and targets.size > 0
      and every id in targets { has_stitch_to_drop(@swatch, old @runs, id) } {
    has_only_dropped(self, old @swatch)
  }

  claim identical(@drops, old @drops) or undone_for_good(self) == @swatch.undone
  spec is_a_drop = any id in targets { has_stitch_to_drop(old @swatch, old @runs, id) }
  claim if not is_a_drop { identical(self, old self) }
  claim every other in 0..@swatch.states.size {
    is_in_the_way = is_a_drop and any id in targets { is_at_or_over(@swatch, other, id) }
    is_doomed(self, other) == (is_doomed(old self, other) or is_in_the_way)
  }

  drop = Drop.plan(@swatch, @runs, targets) else return
  @drops.add(drop)
  for id in targets {
    @hook.leave(@swatch.fabric.wale(id))
    @runs.start(@swatch, id)
  }
}

pub fn Scene.cancel_drop(edit self) {
  claim if (old self).can_cancel_drop() {
    are_taken_back((old @drops).fallen(), old @swatch, @swatch)
  } else {
    identical(self, old self)
  }

  claim not @can_cancel_drop() and identical(@needle, old @needle)

  // It never undoes a stitch, and never takes more off the count than the drop put on.
  claim every id, state in @swatch.states { state == :knitted or state == (old @swatch).states[id] }
  claim undone_for_good(old self) <= @swatch.undone <= old @swatch.undone

  // It lasts. Nothing is left running in a wale where it has knitted a stitch, so by the claims of
  // `advance`, no frame drops that stitch unless it stretches a ladder that's still there.
  claim every id, state in @swatch.states {
    if state != (old @swatch).states[id] { not @runs.are_in_wale(@swatch, id) }
  }

  // Straight away, it leaves everything just as it was before the drop.
  claim every before: Swatch {
    if has_only_dropped(old self, before) { @swatch == before and @runs.is_empty() }
  }

  if @can_cancel_drop() {
    @drops.cancel(edit @swatch, edit @runs)

    // The wool may have come to rest round the ladder, and now has to close up.
    @rest.disturb()
  }

  prove every before: Swatch {
    if has_only_dropped(old self, before) { @swatch == before and @runs.is_empty() }
  } by {
    if has_only_dropped(old self, before) {
      taking_back_restores((old @drops).fallen(), before, old @swatch, @swatch)
    }
  }
}

pub fn Scene.mend_all(edit self) {
  claim identical(@swatch, old @swatch)
  claim every id, state in @swatch.states {
    if state == :dropped { @hook.will_mend(@swatch, id) }
  }

  rungs = ladder.lowest_rungs(@swatch).sorted_by(id => @cloth.place(id).x)
  for at, rung in rungs {
    invariant every sent in rungs[..at] { @hook.has_errand(sent) }

    @hook.send_to(rung)
  }
}

// Moves the needle to a crossing, or with none puts it back.
pub fn Scene.choose(edit self, crossing: Size?) {
  require if crossing is some(it) { it < @swatch.fabric.crossings.size }
  claim @needle.chosen == crossing and identical(self, Scene { ..old self, needle: @needle })

  @needle.choose(crossing)
}

// "Drop this cable" drops each knitted stitch of the chosen crossing.
pub fn Scene.drop_crossing(edit self) {
  claim identical(@swatch, old @swatch)
  claim every other in 0..@swatch.states.size {
    is_in_the_way = old @needle.chosen is some(crossing)
      and any id in @swatch.fabric.crossings[crossing].first..@swatch.fabric.crossings[crossing].end {
        @swatch.states[id] == :knitted and is_at_or_over(@swatch, other, id)
      }

    is_doomed(self, other) == (is_doomed(old self, other) or is_in_the_way)
  }

  claim if old @runs.is_empty() and not @runs.is_empty() { has_only_dropped(self, old @swatch) }

  crossed = @swatch.fabric.crossings[@needle.chosen else return]
  prove every id in crossed.first..crossed.end {
    if @swatch.is_knitted(id) and @runs.is_empty() { has_stitch_to_drop(@swatch, @runs, id) }
  }

  // So if this turns out to be no drop, they were all going to drop anyway.
  prove every id in crossed.first..crossed.end {
    if @swatch.is_knitted(id) and not has_stitch_to_drop(@swatch, @runs, id) {
      every other in 0..@swatch.states.size {
        if is_at_or_over(@swatch, other, id) { is_doomed(self, other) }
      }
    }
  }

  @drop(crossed.ids().filter(id => @swatch.is_knitted(id)))
}

// Swaps which of the chosen crossing's groups is in front, if it's open.
pub fn Scene.recross(edit self) {
  claim is_same_knitting(old @swatch, @swatch) and @swatch.states == old @swatch.states
  claim every crossing in 0..@swatch.fabric.crossings.size {
    (@swatch.wrong.has(crossing) != (old @swatch).wrong.has(crossing))
      == (old @needle.chosen == crossing and is_open(old @swatch, crossing))
  }

  if not @swatch.recross(@needle.chosen else return) { return }
  @shape = Shape(@swatch.fabric, wrong: @swatch.wrong)
  @needle.start_swing()
}

pub fn Scene.start_stretch(edit self) { @stretch.start() }

pub fn Scene.stop_mending(edit self) { @hook.call_back() }

pub fn Scene.pull_stitch(edit self) { @loose_end.pull_more(@swatch, 1) }
pub fn Scene.pull_row(edit self) { @loose_end.pull_row(@swatch) }
pub fn Scene.wind(edit self, winding: Winding) { @loose_end.wind(winding) }

// --- How things stand ---

// The heap is dragged into the room that the last rows leave.
pub fn Scene.heap_middle(self) -> Vector {
  share = F64(@swatch.pulled_count()) / F64(@swatch.states.size)
  @layout.heap.toward(@layout.whole_heap, eased((share - 0.8) / 0.2))
}

// The stitch or rung that shows at a place. Where cables cross, that's the one on top.
pub fn Scene.stitch_at(self, place: Vector) -> Size? {
  var found: Size? = none, best = F64.infinity()
  for id in 0..@swatch.attached {
    distance = @cloth.place(id).distance_to(place)
    score = distance - 0.35 * @shape.spots[id].height
    if distance < stitch_reach and score < best { (found, best) = (id, score) }
  }

  found
}

pub fn Scene.can_cancel_drop(self) -> Bool { @drops.can_cancel(@swatch) }

pub fn Scene.is_finished(self) -> Bool {
  claim result
    == (@has_mistakes
      and @swatch.wrong.size == 0
      and every state in @swatch.states { state == :knitted })

  @has_mistakes and @swatch.wrong.is_empty() and @swatch.states.all(state => state == :knitted)
}

// Whether stitches are coming and going.
pub fn Scene.is_busy(self) -> Bool {
  not @runs.is_empty() or @hook.has_errands() or @loose_end.tension > 0.5
}

pub fn Scene.is_moving(self) -> Bool { not @rest.has_come() or is_stirring(self) }
