// What the pointers are holding. A mouse is one hand, and so is each finger.
import ./cloth { Grip }
import ./scene { Scene }
import ./vector { Vector }

// However far a hand goes, the wool follows it no further than this.
const longest_stretch = 11.0

// A hand that's lifted without ever going this far has tapped.
const tap_reach = 0.6

// `grip` is the stitch that's held, and how far it had been moved when it was picked up.
data Hand { grip: Grip, start: Vector, place: Vector, has_moved: Bool = false }

pub type Hands { down: Map<Int, Hand> = Map() }

pub fn Hands.new() -> Hands { Hands {} }

pub fn Hands.is_empty(self) -> Bool { @down.size == 0 }

pub fn Hands.press(edit self, scene: Scene, pointer: Int, place: Vector) {
  id = scene.stitch_at(place) else return
  @down[pointer] = Hand { grip: Grip { id, offset: scene.cloth.offset(id) }, start: place, place }
}

pub fn Hands.move(edit self, pointer: Int, place: Vector) {
  if edit @down.get(pointer) is some(hand) {
    hand.place = place
    if place.distance_to(hand.start) > tap_reach { hand.has_moved = true }
  }
}

pub fn Hands.lift(edit self, edit scene: Scene, pointer: Int) {
  hand = @down.swap_remove(pointer) else return
  if not hand.has_moved { scene.touch(hand.grip.id) }
}

// Lets go without a tap, as when the browser takes a touch for itself.
pub fn Hands.cancel(edit self, pointer: Int) { _ = @down.swap_remove(pointer) }

pub fn Hands.grips(self) -> List<Grip> {
  @down.values().map(hand => {
    wanted = hand.grip.offset + hand.place - hand.start
    stretch = longest_stretch * (wanted.length() / longest_stretch).tanh()
    Grip { id: hand.grip.id, offset: wanted.with_length(stretch) }
  })
}
