import ./design { Seed }
import ./hands { Hands, thing_at }
import ./helpers { lay_out, place_of, tap }
import ./scene { Holds, Scene }
import ./swatch { State }

test "the needle finds a crossing from its middle, and from each of its stitches" (seed: Seed) {
  scene = Scene(seed)
  for crossing, cable in scene.swatch.fabric.cables {
    middle = outline_of(scene.swatch.fabric, scene.cloth, crossing).middle
    for place in [middle] + cable.ids().map(id => scene.cloth.place(id)) {
      expect crossing_near(scene.swatch, scene.cloth, place) == crossing
    }
  }
}

test "the needle lies in view, and can be taken from either end" (seed: Seed, is_tall: Bool) {
  var scene = Scene(seed)
  lay_out(edit scene, is_tall)
  for x in [-needle_reach, needle_reach] {
    place = scene.needle.place + Vector { x }
    expect thing_at(scene, place) == :needle and place.x > scene.layout.top_left.x
  }
}

// Takes the needle from where it lies to a place, and leaves the hand on it.
fn carry(edit scene: Scene, to: Vector) -> Hands {
  var hand = Hands()
  hand.press(scene, 1, scene.needle.place)
  hand.move(1, to)
  scene.advance(0.5, hand.holds(scene.layout))
  expect scene.needle.place.distance_to(to) < 0.1
  hand
}

fn drag_to(edit scene: Scene, place: Vector) {
  var hand = carry(edit scene, place)
  hand.lift(edit scene, 1)
  scene.advance(2.0, Holds {})
  expect not scene.is_moving()
}

fn chosen_row(scene: Scene) -> Size? {
  scene.needle.chosen.map(crossing => scene.chart.crossings[crossing].row)
}

test "the needle is dragged to a crossing, on to another and back, and changes no stitch" {
  var scene = Scene(6)
  for row in [20, 12] {
    drag_to(edit scene, place_of(scene, row, 4))
    expect chosen_row(scene) == row
      and scene.needle.place.distance_to(place_of(scene, row, 4)) < 3.0
  }

  // A drag that's interrupted chooses nothing new.
  var hand = carry(edit scene, place_of(scene, 4, 4))
  hand.cancel(1)
  hand.lift(edit scene, 1)
  scene.advance(2.0, Holds {})
  expect chosen_row(scene) == 12

  drag_to(edit scene, Vector { x: -18.0 })
  expect chosen_row(scene) is none and scene.needle.place.distance_to(scene.layout.needle) < 0.01
  expect scene.swatch == Scene(6).swatch
}

test "a tap goes through the needle, to drop or mend the stitch under it" {
  var scene = Scene(6)
  drag_to(edit scene, place_of(scene, 20, 4))
  id = scene.stitch_at(scene.needle.place) else panic("the needle lies on the wool")
  for state in [State.dropped, :knitted] {
    expect scene.needle.is_near(scene.cloth.place(id), 0.8)
    tap(edit scene, scene.cloth.place(id))
    scene.advance(3.0, Holds {})
    expect scene.swatch.states[id] == state and chosen_row(scene) == 20
  }
}

test "a crossing that's pulled right out isn't there for the needle" {
  var scene = Scene(6)
  scene.wind(:out(34 * 26))
  for _ in 0..4 { scene.advance(3.0, Holds {}) }
  drag_to(edit scene, place_of(scene, 28, 4))
  expect chosen_row(scene) is none
}
