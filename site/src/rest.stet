// Whether the table has come to rest, after which it needs no ticks and no painting.
import ./scene { Scene }

// The table is at rest once nothing has stirred for this many ticks. One wouldn't do, since a
// spring is still for a moment at each end of its swing.
const ticks_to_rest = 30

pub type Rest { calm_ticks: Int = ticks_to_rest }

pub fn Rest.new() -> Rest { Rest {} }

pub fn Rest.disturb(edit self) { @calm_ticks = 0 }

pub fn Rest.tick(edit self, is_calm: Bool) {
  @calm_ticks = if is_calm { @calm_ticks + 1 } else { 0 }
}

pub fn Rest.has_come(self) -> Bool { @calm_ticks >= ticks_to_rest }

// Whether anything is moving or counting down just now.
pub fn is_stirring(scene: Scene) -> Bool {
  not scene.runs.is_empty()
    or scene.drops.any_is_fresh()
    or not scene.pops.is_empty()
    or not scene.stretch.is_over()
    or scene.loose_end.is_moving(scene.layout.ring)
    or scene.hook.is_moving(scene.layout.hook)
    or scene.needle.is_moving()
    or scene.cloth.is_moving()
}
