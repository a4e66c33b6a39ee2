// The page's state, and all the ways to change it.
import ./choices
import ./commands { Command }
import ./cursor { Direction }
import ./hands { Hands }
import ./scene { Scene }
import ./sound
import ./things { Thing, thing_at }
import ./vector { Vector }

pub var scene = Scene(choices.seed, has_mistakes: choices.has_mistakes)
pub var hands = Hands()

// What a click would act on. A stitch may be pulled out while the pointer rests on it.
var pointed_at: Thing? = none

pub live aim = if @pointed_at is some(:stitch(id)) and id >= @scene.swatch.attached {
  none
} else {
  @pointed_at
}

pub live aimed_stitch: Size? = if @aim is some(:stitch(id)) { id } else { none }

// The canvas's size, in CSS pixels.
pub var canvas_size = Vector { x: 1.0, y: 1.0 }

// A table on which nothing is happening isn't painted again.
pub var needs_frame = true

pub live camera = @scene.layout.camera(@canvas_size)

task follow_choices {
  restart on choices.seed, choices.has_mistakes, choices.wool

  if choices.seed != @scene.seed or choices.has_mistakes != @scene.has_mistakes {
    @scene = Scene(choices.seed, has_mistakes: choices.has_mistakes)
    @scene.fit(@canvas_size)
    @hands = Hands()
    @pointed_at = none
  }

  @needs_frame = true
}

// A button that's let go in another window is never reported.
task let_go_on_leaving {
  loop {
    await Window.wait_for(["blur"])
    @hands = Hands()
  }
}

pub fn resize(size: Vector) {
  // The table is about to move under any hand that's on it.
  if size != @canvas_size { @hands = Hands() }
  @canvas_size = size
  @scene.fit(size)
  @needs_frame = true
}

pub fn advance(seconds: F64) {
  sound.play(@scene.advance(seconds, @hands.handling(@scene.layout)))
  @needs_frame = @scene.is_moving() or not @hands.is_empty()
}

fn place_of(event: PointerEvent) -> Vector { @camera.place_at(Vector { x: event.x, y: event.y }) }

pub fn press(event: PointerEvent) {
  if event.button != 0 { return }
  @hands.press(@scene, event.id, place_of(event))
  @pointed_at = none
  @needs_frame = true
}

pub fn move(event: PointerEvent) {
  @hands.move(event.id, place_of(event))
  aim_at(
    if @hands.is_empty() and not event.touch { thing_at(@scene, place_of(event)) } else { none }
  )
}

pub fn lift(event: PointerEvent) {
  @hands.lift(edit @scene, event.id)
  aim_at(none)
}

pub fn interrupt(event: PointerEvent) { @hands.interrupt(event.id) }

pub fn aim_at(thing: Thing?) {
  if thing != @pointed_at { @needs_frame = true }
  @pointed_at = thing
}

pub fn run(command: Command) {
  command.run(edit @scene, Random.below(1_000_000), cursor: @aimed_stitch)
  @needs_frame = true
}

pub fn choose(crossing: Size) {
  @scene.choose(crossing)
  @needs_frame = true
}

pub fn move_cursor(direction: Direction) {
  aim_at(cursor.step(@scene.swatch, @aimed_stitch, direction).map(id => Thing.stitch(id)))
}

// With no stitch picked yet, this only shows the cursor.
pub fn touch_cursor() {
  if @aim is some(:stitch(id)) { @scene.touch(id) } else { move_cursor(:down) }
  @needs_frame = true
}
