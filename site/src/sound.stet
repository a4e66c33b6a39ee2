// When the page makes a sound, and the switch that the browser remembers.
import storage
import ./change { Change }
import ./speaker { Speaker }

live saved_choice = storage.slot("sound", true, shows_notice: false)
pub live is_on = @saved_choice.value

pub fn set_on(is_on: Bool) {
  @saved_choice.set(is_on)
  wake()
}

// A browser allows sound only after a key, a mouse button or the end of a touch, so those call
// this.
pub fn wake() {
  if @is_on { Speaker.wake() }
}

// One sound in a frame is as many as an ear can tell apart.
pub fn play(changes: [Change]) {
  change = changes.last() else return
  if @is_on { Speaker.sound(change) }
}
