// A place or a movement on the table, with y pointing down. The unit is a knit stitch's width.
pub data Vector { x: F64 = 0.0, y: F64 = 0.0 }
pub Vector is vector

pub fn Vector.at_angle(radians: F64) -> Vector { Vector { x: radians.cos(), y: radians.sin() } }

pub fn Vector.length(self) -> F64 { (@x * @x + @y * @y).sqrt() }
pub fn Vector.distance_to(self, other: Vector) -> F64 { (other - self).length() }
pub fn Vector.toward(self, other: Vector, share: F64) -> Vector { self + (other - self) * share }

// A point along a curve from here to `end`, which is drawn toward `bend`.
pub fn Vector.curve_to(self, end: Vector, bend: Vector, share: F64) -> Vector {
  @toward(bend, share).toward(bend.toward(end, share), share)
}

// A quarter turn clockwise, so that up becomes right.
pub fn Vector.turned(self) -> Vector { Vector { x: -@y, y: @x } }

// A vector of zero has no direction, and stays zero.
pub fn Vector.with_length(self, length: F64) -> Vector {
  old_length = @length()
  if old_length == 0.0 { self } else { self * (length / old_length) }
}

// Goes from 0 to 1 as `share` does, but starts and ends gently.
pub fn eased(share: F64) -> F64 {
  part = share.clamp(0.0, 1.0)
  part * part * (3.0 - 2.0 * part)
}
