import ./segment { Coordinate, Point, reach }

// A position or a direction in meters, with the same axes as a Point.
pub data Vector { x: F64 = 0.0, y: F64 = 0.0 }
pub Vector is vector

pub fn Vector.of(point: Point) -> Vector { Vector { x: meters(point.x), y: meters(point.y) } }

// In millimeters. Entries, drags and aims all go by whole centimeters.
pub const centimeter = 10

pub fn meters(millimeters: Int) -> F64 { F64(millimeters) / 1000.0 }

pub fn millimeters(length: F64) -> Coordinate {
  (length * 1000.0).round().to_int_clamped(-reach, reach)
}

// A length as people read it, to the nearest centimeter.
pub type Meters = Decimal(2)

pub fn in_meters(millimeters: Int) -> Meters {
  claim (result.units * 10 - millimeters).abs() <= 5

  Meters.units((millimeters + 5).floor_div(10))
}

pub fn Vector.nearest_point(self) -> Point { Point { x: millimeters(@x), y: millimeters(@y) } }

pub fn Vector.dot(self, other: Vector) -> F64 { @x * other.x + @y * other.y }
pub fn Vector.cross(self, other: Vector) -> F64 { @x * other.y - @y * other.x }
pub fn Vector.length(self) -> F64 { @dot(self).sqrt() }
pub fn Vector.distance_to(self, other: Vector) -> F64 { (other - self).length() }
pub fn Vector.turned_right(self) -> Vector { Vector { x: @y, y: -@x } }

// A vector of zero has no direction, and stays zero.
pub fn Vector.unit(self) -> Vector {
  length = @length()
  if length == 0.0 { self } else { self / length }
}

// The way that this direction goes after it strikes a mirror with the given unit normal.
pub fn Vector.mirrored(self, normal: Vector) -> Vector { self - normal * (2.0 * @dot(normal)) }

// The direction has a length of 1.
pub data Ray { origin: Vector, direction: Vector }

pub fn Ray.toward(origin: Vector, target: Vector) -> Ray {
  Ray { origin, direction: (target - origin).unit() }
}

pub fn Ray.at(self, distance: F64) -> Vector { @origin + @direction * distance }

// How far the target is to the left of the ray's line. It's negative on the right.
pub fn Ray.miss(self, target: Vector) -> F64 { @direction.cross(target - @origin) }
