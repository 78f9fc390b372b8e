// Every length is a whole number of tenths of a millimeter. That's finer than a knife can follow,
// and it lets the rules compare distances exactly.
import json { Json }
import math { pi }

pub const per_mm = 10
pub const longest = 1200 * per_mm

pub type Length = Int where 0 <= it <= longest

// A place on the paper, measured from its top left corner.
pub data Point { x: Length, y: Length }
pub Point is Json

// A place or a direction that needn't be on the grid, or even on the paper.
pub data Vector { x: F64 = 0.0, y: F64 = 0.0 }
pub Vector is vector

pub fn Point.vector(self) -> Vector { Vector { x: F64(@x), y: F64(@y) } }

pub fn Vector.nearest_point(self) -> Point {
  Point { x: @x.round().to_int_clamped(0, longest), y: @y.round().to_int_clamped(0, longest) }
}

pub fn Vector.length(self) -> F64 { (@x * @x + @y * @y).sqrt() }
pub fn Vector.distance_to(self, other: Vector) -> F64 { (other - self).length() }
pub fn Vector.dot(self, other: Vector) -> F64 { @x * other.x + @y * other.y }
pub fn Vector.cross(self, other: Vector) -> F64 { @x * other.y - @y * other.x }

// A vector of zero has no direction, and stays zero.
pub fn Vector.unit(self) -> Vector {
  if @length() == 0.0 { self } else { self / @length() }
}

// Turns are clockwise on the screen, where y points down.
pub fn Vector.quarter_turned(self) -> Vector { Vector { x: -@y, y: @x } }

pub fn Vector.turned(self, degrees: F64) -> Vector {
  angle = degrees * pi / 180.0
  self * angle.cos() + @quarter_turned() * angle.sin()
}

// Writes a length in millimeters, as in "12" or "12.5".
pub fn mm(length: Int) -> Text {
  sign = if length < 0 { "-" } else { "" }
  (whole, tenths) = (length.abs() / per_mm, length.abs() % per_mm)
  if tenths == 0 { "{sign}{whole}" } else { "{sign}{whole}.{tenths}" }
}

expect mm(120) == "12" and mm(125) == "12.5" and mm(-5) == "-0.5" and mm(0) == "0"
