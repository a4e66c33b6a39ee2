// A place or a movement on the table, with y pointing down. The unit is a knit stitch's width.
pub data Vector { x: F64 = 0.0, y: F64 = 0.0 }
pub Vector is vector

pub fn Vector.at_angle(radians: F64) -> Vector { Vector { x: radians.cos(), y: radians.sin() } }

pub fn Vector.length(self) -> F64 { (@x * @x + @y * @y).sqrt() }
pub fn Vector.dot(self, other: Vector) -> F64 { @x * other.x + @y * other.y }
pub fn Vector.distance_to(self, other: Vector) -> F64 { (other - self).length() }
pub fn Vector.toward(self, other: Vector, share: F64) -> Vector { self + (other - self) * share }

pub fn Vector.is_near_line(self, from: Vector, to: Vector, reach: F64) -> Bool {
  (line, own) = (to - from, self - from)
  share = own.dot(line) / max(line.dot(line), 0.001)
  @distance_to(from.toward(to, share.clamp(0.0, 1.0))) < reach
}

// A point along a curve from here to `end`, which is drawn toward `bend`.
pub fn Vector.curve_to(self, end: Vector, bend: Vector, share: F64) -> Vector {
  @toward(bend, share).toward(bend.toward(end, share), share)
}

// A quarter turn clockwise, so that up becomes right.
pub fn Vector.turned(self) -> Vector { Vector { x: -@y, y: @x } }

// A vector of zero has no direction, and stays zero.
pub fn Vector.with_length(self, length: F64) -> Vector {
  old_length = @length()
  if old_length == 0.0 { self } else { self * (length / old_length) }
}

// Goes from 0 to 1 as `share` does, but starts and ends gently.
pub fn eased(share: F64) -> F64 {
  part = share.clamp(0.0, 1.0)
  part * part * (3.0 - 2.0 * part)
}

// The share of its way that something covers in this time, if it closes in at this rate.
pub fn settling(seconds: F64, rate: F64) -> F64 { 1.0 - (-seconds * rate).exp() }
