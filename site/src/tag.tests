import math { tau }

const ring = Vector { x: 20.0, y: -10.0 }

// Points all round the painted tag's edge, on the table.
fn painted_edge() -> List<Vector> {
  along = Vector.at_angle(tag_angle)
  corners = tag_outline.map(((x, y)) => ring + along * x + along.turned() * y)
  var edge = List<Vector>()
  for at, corner in corners {
    next = corners[(at + 1) % corners.size]
    for step in 0..20 { edge.push(corner.toward(next, F64(step) / 20.0)) }
  }

  edge
}

test "all of the painted tag can be taken hold of, and carries the ring along" {
  for place in painted_edge() {
    expect is_on_ring_or_tag(ring, place) and carries_ring(ring, place)
  }
}

test "the tag can't be taken hold of from over three stitches away" {
  edge = painted_edge() + [ring]
  for turn in 0..72 {
    for quarters in 0..48 {
      place = ring + Vector.at_angle(tau * F64(turn) / 72.0) * (F64(quarters) / 4.0)
      if is_on_ring_or_tag(ring, place) { expect edge.any(it => it.distance_to(place) <= 3.0) }
    }
  }
}
