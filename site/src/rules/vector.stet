import json { Json }
import math { pi, tau }

// A position or a velocity on the map, with x to the east and y to the south.
pub data Vector { x: F64 = 0.0, y: F64 = 0.0 }
pub Vector is vector
pub Vector is Json

// Angles are in radians, clockwise from the east.
pub fn Vector.toward(angle: F64) -> Vector { Vector { x: angle.cos(), y: angle.sin() } }

pub fn Vector.angle(self) -> F64 { @y.atan2(@x) }
pub fn Vector.length(self) -> F64 { @dot(self).sqrt() }
pub fn Vector.dot(self, other: Vector) -> F64 { @x * other.x + @y * other.y }
pub fn Vector.distance_to(self, other: Vector) -> F64 { (other - self).length() }
pub fn Vector.blend(self, other: Vector, share: F64) -> Vector { self + (other - self) * share }

// A vector of zero has no direction, so it stays zero.
pub fn Vector.with_length(self, length: F64) -> Vector {
  if @length() == 0.0 { self } else { self * (length / @length()) }
}

// The shorter way round from one angle to another, from -pi to pi.
pub fn turn_between(from: F64, to: F64) -> F64 { (to - from + pi).floor_mod(tau) - pi }

pub fn blend(from: F64, to: F64, share: F64) -> F64 { from + (to - from) * share }

// Rises smoothly from 0 to 1 as the value goes from `from` to `to`.
pub fn ease(from: F64, to: F64, value: F64) -> F64 {
  share = ((value - from) / (to - from)).clamp(0.0, 1.0)
  share * share * (3.0 - 2.0 * share)
}

expect turn_between(0.1, tau - 0.1).is_near(-0.2, 1e-9)
expect ease(4.0, 2.0, 5.0) == 0.0 and ease(4.0, 2.0, 3.0) == 0.5
