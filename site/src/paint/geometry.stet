// Points, easing and noise, for the pictures.

pub data Point { x: F64 = 0.0, y: F64 = 0.0 }
pub Point is vector

pub fn point(x: F64, y: F64) -> Point { Point { x, y } }

pub fn polar(angle: F64, length: F64) -> Point { point(angle.cos(), angle.sin()) * length }

pub fn Point.length(self) -> F64 { @x.hypot(@y) }

pub fn Point.angle(self) -> F64 { @y.atan2(@x) }

pub fn Point.dot(self, other: Point) -> F64 { @x * other.x + @y * other.y }

pub fn Point.toward(self, other: Point, part: F64) -> Point { self + (other - self) * part }

pub fn mix(from: F64, to: F64, part: F64) -> F64 { from + (to - from) * part }

// Rises smoothly from 0 to 1 as `value` goes from `start` to `end`.
pub fn ramp(value: F64, start: F64, end: F64) -> F64 {
  part = ((value - start) / (end - start)).clamp(0.0, 1.0)
  part * part * (3.0 - 2.0 * part)
}

// A number from 0 to 1 that looks random, and is always the same for the same arguments.
pub fn noise(index: Int, salt: Int) -> F64 {
  ((F64(index) * 12.9898 + F64(salt) * 78.233).sin() * 43758.5453).floor_mod(1.0)
}
