// The drops of the last half second. A tap on one of their rungs is taken for the second half of a
// double tap.
import ./ticks { tick_seconds }

const fresh_ticks = (0.5 / tick_seconds).round().to_int_clamped()

// `stitches` are all that it set out to drop, and `age` is in ticks.
data Drop { stitches: List<Size>, age: Int = 0 }

// The latest is last.
pub type FreshDrops { drops: List<Drop> = [] }

pub fn FreshDrops.new() -> FreshDrops { FreshDrops {} }

pub fn FreshDrops.is_empty(self) -> Bool { @drops.is_empty() }

pub fn FreshDrops.has(self, id: Size) -> Bool { @drops.any(it => it.stitches.has(id)) }

pub fn FreshDrops.add(edit self, take stitches: List<Size>) { @drops.push(Drop { stitches }) }

pub fn FreshDrops.forget_latest(edit self) { _ = @drops.pop() }

pub fn FreshDrops.tick(edit self) {
  for edit it in @drops { it.age += 1 }
  @drops.retain(it => it.age < fresh_ticks)
}
