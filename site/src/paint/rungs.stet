// Paints a dropped stitch, which is a crimped strand from one neighbour to the other.
import math { pi }
import ../cloth { Cloth }
import ../swatch { Swatch }
import ../vector { Vector }
import ./brush { Brush }

const twists_in_a_rung = 6

pub fn paint(brush: Brush, swatch: Swatch, cloth: Cloth, id: Size, light: F64) {
  own = cloth.place(id)
  from = end_toward(swatch, cloth, id, id - 1)
  to = end_toward(swatch, cloth, id, min(id + 1, swatch.attached - 1))
  is_at_edge = swatch.fabric.is_at_edge(id)
  bend = if is_at_edge { own + outward(own) } else { from.toward(to, 0.5) }

  // It starts as tall as the loop that it was, and keeps a little of that.
  kept = if is_at_edge { 0.0 } else { 0.22 }
  crimp = kept + 0.7 * (1.0 - cloth.looseness(id))
  points = List.filled_by(twists_in_a_rung + 1, at => {
    share = F64(at) / F64(twists_in_a_rung)
    from.curve_to(to, bend, share) + Vector { y: 0.1 - crimp * (share * pi).sin().powi(2) }
  })

  brush.yarn(points, light, thickness: 0.34)
}

// A rung tucks under a knitted neighbour, and meets another rung half way. At the end of a row it
// swings out to meet the next.
fn end_toward(swatch: Swatch, cloth: Cloth, id: Size, neighbour: Size) -> Vector {
  (own, other) = (cloth.place(id), cloth.place(neighbour))
  if neighbour == id { return own }
  if swatch.is_knitted(neighbour) { return other + (own - other).with_length(0.3) }
  is_turn = swatch.fabric.stitches[id].row != swatch.fabric.stitches[neighbour].row
  own.toward(other, 0.5) + if is_turn { outward(own) } else { Vector {} }
}

fn outward(place: Vector) -> Vector { Vector { x: 0.8 * place.x.sign() } }
