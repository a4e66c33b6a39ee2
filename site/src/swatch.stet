// The rules of undoing knitting. Nothing outside this file can change a stitch or a twist.
import ./fabric { Fabric }

// The end that hangs from the last stitch before anything is pulled, in millimetres.
pub const tail_length = 200

// A dropped stitch is a rung of a ladder, and a pulled one is a kink in the heap.
pub type State = knitted | dropped | pulled

// Where the yarn is, in whole millimetres.
pub data Yarn { knitted: Int, in_ladders: Int, in_heap: Int }

pub fn Yarn.loose(self) -> Int { @in_ladders + @in_heap }

pub type Swatch {
  pub readonly fabric: Fabric,
  pub readonly states: List<State>,
  pub readonly attached: Size,  // How many stitches haven't been pulled.
  pub readonly yarn: Yarn,
  pub readonly wrong: Set<Size>,  // The crossings whose front group isn't the chart's.
  pub readonly undone: Int = 0,   // Knitted stitches dropped or pulled, less cancelled drops.
}
  claim @states.size == @fabric.stitches.size and @attached <= @states.size
  // No loop is ever left passing through a stitch that has come undone.
  claim every id, stitch in @fabric.stitches {
    if @states[id] == :knitted and stitch.below is some(below) { @states[below] == :knitted }
  }
  // The yarn is one piece, so it only comes out from its end.
  claim every id, state in @states { (state == :pulled) == (id >= @attached) }
  // A ladder stops at the cast-on, which leaves a loop for the hook to start from.
  claim every id, stitch in @fabric.stitches {
    if stitch.below is none { @states[id] != :dropped }
  }
  // Each figure is the yarn that's really there, and together they're all that there ever was.
  claim @yarn.knitted == length_in(@fabric, @states, :knitted)
  claim @yarn.in_ladders == length_in(@fabric, @states, :dropped)
  claim @yarn.in_heap == length_in(@fabric, @states, :pulled) + tail_length
  claim @yarn.knitted + @yarn.in_ladders + @yarn.in_heap == whole_length(@fabric)
  // A crossing that's been pulled right out has no twist of its own.
  claim every crossing in @wrong {
    crossing < @fabric.crossings.size and @fabric.crossings[crossing].first < @attached
  }

spec fn length_in(fabric: Fabric, states: [State], state: State) -> Int {
  range_list(0, min(states.size, fabric.stitches.size))
    .sum(id => if states[id] == state { Int(fabric.stitches[id].length) } else { 0 })
}

spec fn whole_length(fabric: Fabric) -> Int {
  fabric.stitches.sum(stitch => Int(stitch.length)) + tail_length
}

// Whether `after` is the same knitting as `before`, but for one stitch that's now in `state`. That
// stitch is counted just if it has come undone.
spec fn differs_only_at(before: Swatch, after: Swatch, id: Int, state: State) -> Bool {
  identical(after.fabric, before.fabric)
    and after.undone
      == before.undone + (if before.states[id] == :knitted and state != :knitted { 1 } else { 0 })
    and after.states.size == before.states.size
    and every other, now in after.states {
      now == if other == id { state } else { before.states[other] }
    }
}

// Whether it's the same piece of knitting, with the same links and the same yarn in each stitch.
pub spec fn is_same_knitting(before: Swatch, after: Swatch) -> Bool {
  identical(after.fabric, before.fabric)
    and after.yarn.knitted + after.yarn.in_ladders + after.yarn.in_heap
      == before.yarn.knitted + before.yarn.in_ladders + before.yarn.in_heap
}

// Whether nothing has been pulled, knitted back or crossed again, though ladders may have changed.
pub spec fn is_only_laddered(before: Swatch, after: Swatch) -> Bool {
  is_same_knitting(before, after)
    and after.attached == before.attached
    and identical(after.wrong, before.wrong)
}

// Whether each crossing has the twist that it had, but for those that are now pulled right out.
pub spec fn keeps_twists(before: Swatch, after: Swatch) -> Bool {
  every crossing, crossed in after.fabric.crossings {
    after.wrong.has(crossing) == (before.wrong.has(crossing) and crossed.first < after.attached)
  }
}

// This stays the same just if the count goes up by one for each stitch that stops being knitted,
// and down by one for each that's knitted again.
pub spec fn Swatch.knitted_or_counted(self) -> Int {
  @states.count(state => state == :knitted) + @undone
}

// Whether a knitted loop passes through this stitch. It looks at every stitch, and not at `above`.
spec fn has_loop_through(swatch: Swatch, id: Size) -> Bool {
  any other, stitch in swatch.fabric.stitches {
    stitch.below == some(id) and swatch.states[other] == :knitted
  }
}

// `mistakes` are the crossings to knit with the wrong group in front.
pub fn Swatch.new(take fabric: Fabric, mistakes: [Size] = []) -> Swatch {
  require every crossing in mistakes { crossing < fabric.crossings.size }
  claim identical(result.fabric, fabric) and result.states.all(state => state == :knitted)
  claim every crossing: Size { result.wrong.has(crossing) == mistakes.has(crossing) }
  claim result.undone == 0

  size = fabric.size()
  knitted = fabric.stitches.sum(stitch => Int(stitch.length))
  yarn = Yarn { knitted, in_ladders: 0, in_heap: tail_length }
  states = List.filled(size, State.knitted)
  Swatch { fabric, states, attached: size, yarn, wrong: Set.of(mistakes) }
}

pub fn Swatch.total_length(self) -> Int {
  claim result == whole_length(@fabric)

  @yarn.knitted + @yarn.loose()
}

pub fn Swatch.pulled_count(self) -> Size { @states.size - @attached }

pub fn Swatch.is_knitted(self, id: Size) -> Bool { @states[id] == :knitted }

// Whether a ladder that got as far as this stitch would drop it.
pub fn Swatch.can_ladder(self, id: Size) -> Bool {
  @is_knitted(id) and @fabric.stitches[id].below is not none
}

// The knitted loop that passes through this stitch, and so keeps it from dropping.
pub fn Swatch.loop_through(self, id: Size) -> Size? {
  above = try @fabric.above[id]
  if @is_knitted(above) { above } else { none }
}

// Slips a loop out of the one below, which leaves a rung. Returns false if it can't come out.
pub fn Swatch.drop(edit self, id: Size) -> Bool {
  require id < @states.size
  claim identical(@wrong, old @wrong)
  spec is_cast_on = (old @fabric).stitches[id].below is none
  claim result
    == ((old @states)[id] == :knitted and not has_loop_through(old self, id) and not is_cast_on)
  claim if result {
    differs_only_at(old self, self, id, :dropped)
  } else {
    identical(self, old self)
  }

  stitch = @fabric.stitches[id]
  if not @is_knitted(id) or @loop_through(id) is not none or stitch.below is none { return false }
  @states[id] = :dropped
  @undone += 1
  @yarn.knitted -= stitch.length
  @yarn.in_ladders += stitch.length
  true
}

// Draws a rung back through the loop below. Returns false unless it's a ladder's lowest rung.
pub fn Swatch.hook(edit self, id: Size) -> Bool {
  require id < @states.size
  claim identical(@wrong, old @wrong)
  spec has_loop_below =
    old (@fabric.stitches[id].below is some(below) and @states[below] == :knitted)
  claim result == (old @states[id] == :dropped and has_loop_below)
  claim if result {
    differs_only_at(old self, self, id, :knitted)
  } else {
    identical(self, old self)
  }

  if not @is_lowest_rung(id) { return false }
  length = @fabric.stitches[id].length
  @states[id] = :knitted
  @yarn.in_ladders -= length
  @yarn.knitted += length
  true
}

// Knits a ladder's lowest rung as if it had never dropped, and leaves any other stitch alone.
pub fn Swatch.undrop(edit self, id: Size) {
  require id < @states.size
  claim is_only_laddered(old self, self)
    and @knitted_or_counted() == (old self).knitted_or_counted()
  claim old @undone - 1 <= @undone <= old @undone
  claim every other, state in @states {
    state
      == if other == id and (old self).is_lowest_rung(id) { :knitted } else { (old @states)[other] }
  }

  if @hook(id) { @undone -= 1 }
}

pub fn Swatch.is_lowest_rung(self, id: Size) -> Bool {
  @states[id] == :dropped and @fabric.stitches[id].below is some(below) and @is_knitted(below)
}

// Pulls the last stitch or rung out into the heap, and returns it, unless there are none left.
pub fn Swatch.pull(edit self) -> Size? {
  claim (result is none) == (old @attached == 0)
  claim keeps_twists(old self, self)
  claim @wrong.size < old @wrong.size or identical(@wrong, old @wrong)
  claim if result is none { identical(self, old self) }
  claim if result is some(id) {
    id == old @attached - 1
      and id == @attached
      and not has_loop_through(old self, id)
      and differs_only_at(old self, self, id, :pulled)
  }

  if @attached == 0 { return none }
  id = @attached - 1
  length = @fabric.stitches[id].length
  if @is_knitted(id) {
    @yarn.knitted -= length
    @undone += 1
  } else {
    @yarn.in_ladders -= length
  }

  @yarn.in_heap += length
  @states[id] = :pulled
  @attached = id
  @wrong.retain(crossing => @fabric.crossings[crossing].first < id)
  id
}

// Takes a stitch's yarn back from the heap, and returns that stitch, unless they're all back. Over
// a ladder there's no loop to knit into, so it becomes one more rung.
pub fn Swatch.knit_back(edit self) -> Size? {
  claim (result is none) == (old @attached == @states.size)
  claim identical(@wrong, old @wrong)
  claim if result is none { identical(self, old self) }
  claim if result is some(id) {
    is_over_ladder = @fabric.stitches[id].below is some(below) and (old @states)[below] == :dropped
    id == old @attached
      and @attached == id + 1
      and differs_only_at(old self, self, id, if is_over_ladder { :dropped } else { :knitted })
  }

  if @attached == @states.size { return none }
  id = @attached
  stitch = @fabric.stitches[id]
  if stitch.below is some(below) and not @is_knitted(below) {
    @states[id] = :dropped
    @yarn.in_ladders += stitch.length
  } else {
    @states[id] = :knitted
    @yarn.knitted += stitch.length
  }

  @yarn.in_heap -= stitch.length
  @attached = id + 1
  id
}

// How many of a crossing's stitches are in this state.
pub fn Swatch.count_in(self, crossing: Size, state: State) -> Size {
  crossed = @fabric.crossings[crossing]
  @states[crossed.first..crossed.end].count(other => other == state)
}

pub fn Swatch.can_recross(self, crossing: Size) -> Bool {
  @count_in(crossing, :knitted) == 0 and @count_in(crossing, :dropped) > 0
}

// Whether none of a crossing's stitches is knitted, and at least one is a rung.
pub spec fn is_open(swatch: Swatch, crossing: Size) -> Bool {
  crossed = swatch.fabric.crossings[crossing]
  (every id in crossed.first..crossed.end { swatch.states[id] != :knitted })
    and any id in crossed.first..crossed.end { swatch.states[id] == :dropped }
}

// Swaps which of a crossing's groups is in front. Returns false unless the crossing is open.
pub fn Swatch.recross(edit self, crossing: Size) -> Bool {
  require crossing < @fabric.crossings.size
  claim result == is_open(old self, crossing)
  claim identical(self, Swatch { ..old self, wrong: @wrong })
  claim every other: Size {
    (@wrong.has(other) != (old @wrong).has(other)) == (result and other == crossing)
  }

  if not @can_recross(crossing) { return false }
  if @wrong.has(crossing) { _ = @wrong.swap_remove(crossing) } else { @wrong.add(crossing) }
  true
}
