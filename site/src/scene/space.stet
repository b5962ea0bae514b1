// Points in the model. A square is one unit across, y runs up the gorge, and z is the height.
import ../rules/track { Square }

pub const step_height = 0.31

pub data Point { x: F64, y: F64, z: F64 }

pub fn point(x: F64, y: F64, z: F64) -> Point { Point { x, y, z } }

pub fn middle_of(square: Square, steps: Int) -> Point {
  point(F64(square.x), F64(square.y), F64(steps) * step_height)
}

pub fn Point.plus(self, other: Point) -> Point { point(@x + other.x, @y + other.y, @z + other.z) }
pub fn Point.minus(self, other: Point) -> Point { point(@x - other.x, @y - other.y, @z - other.z) }
pub fn Point.times(self, factor: F64) -> Point { point(@x * factor, @y * factor, @z * factor) }
pub fn Point.raised(self, height: F64) -> Point { point(@x, @y, @z + height) }
pub fn Point.dot(self, other: Point) -> F64 { @x * other.x + @y * other.y + @z * other.z }
pub fn Point.length(self) -> F64 { @dot(self).sqrt() }
pub fn Point.unit(self) -> Point { @times(1.0 / @length()) }

pub fn Point.cross(self, other: Point) -> Point {
  point(@y * other.z - @z * other.y, @z * other.x - @x * other.z, @x * other.y - @y * other.x)
}

pub fn Point.toward(self, other: Point, share: F64) -> Point {
  point(blend(@x, other.x, share), blend(@y, other.y, share), blend(@z, other.z, share))
}

// The square that this point is over.
pub fn Point.square(self) -> Square {
  Square { x: @x.round().to_int_clamped(), y: @y.round().to_int_clamped() }
}

pub fn blend(from: F64, to: F64, share: F64) -> F64 { from + (to - from) * share }

// This is like `blend`, but repeating it does arrive, so that the picture can come to rest.
pub fn settle(from: F64, to: F64, share: F64) -> F64 {
  if (to - from).abs() < 0.002 { to } else { blend(from, to, share) }
}

// A number from 0 to 1 that looks random, but is the same in every frame.
pub fn noise(x: Int, y: Int, salt: Int) -> F64 {
  wave = F64(x * 127 + y * 311 + salt * 74).sin() * 43758.5453
  wave - wave.floor()
}
