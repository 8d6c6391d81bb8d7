// A direction and a length on the sheet.
import ./stroke { Point }

pub data Vector { x: F64, y: F64 }

pub fn Vector.new(from: Point, to: Point) -> Vector {
  Vector { x: F64(to.x - from.x), y: F64(to.y - from.y) }
}

pub fn Vector.dot(self, other: Vector) -> F64 { @x * other.x + @y * other.y }

// One unit at right angles to this, or nothing if this is nothing.
pub fn Vector.across(self) -> Vector {
  length = max(@dot(self).sqrt(), 1.0)
  Vector { x: -@y / length, y: @x / length }
}

pub fn moved(point: Point, direction: Vector, times: F64) -> Point {
  Point.near(F64(point.x) + times * direction.x, F64(point.y) + times * direction.y)
}
