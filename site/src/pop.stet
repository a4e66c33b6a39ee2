// The loops that have just sprung free, which are only there to be seen.
import ./change { Change }
import ./cloth { Cloth }
import ./ticks { tick_seconds }
import ./vector { Vector }

pub const pop_seconds = 0.5

// A loop that sprang free `age` seconds ago.
pub data Pop { place: Vector, age: F64 = 0.0 }

// The old pops fade, and each stitch that has come undone makes a new one.
pub fn tick_pops(edit pops: List<Pop>, changes: [Change], cloth: Cloth) {
  for edit pop in pops { pop.age += tick_seconds }
  pops.retain(pop => pop.age < pop_seconds)
  for change in changes {
    if change.kind is :dropped | :pulled { pops.push(Pop { place: cloth.place(change.id) }) }
  }
}
