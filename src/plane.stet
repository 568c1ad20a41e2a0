// Geometry in floats, for laying out strips and detours. No safety check relies on it.
import ./geometry { Coordinate, Point, Segment }

// A layout keeps this much further from obstacles than it has to, so that it's still clear once
// its points are rounded to the grid.
pub const rounding_margin_cm = 3.0

pub data Vector { x: F64, y: F64 }
pub Vector is vector

pub fn vector(point: Point) -> Vector { Vector { x: F64(point.x), y: F64(point.y) } }

pub fn along(segment: Segment) -> Vector { vector(segment.to) - vector(segment.from) }

// Whole units can be added up in any order and give the same total, which floats may not.
pub fn length_nm(segment: Segment) -> Int {
  (10_000_000.0 * along(segment).length()).round().to_int() else panic("a length is finite")
}

// Returns the unit vector for a bearing, which is in degrees clockwise from north.
pub fn heading(bearing: F64) -> Vector {
  Vector { x: bearing.to_radians().sin(), y: bearing.to_radians().cos() }
}

pub fn Vector.dot(self, other: Vector) -> F64 { @x * other.x + @y * other.y }

pub fn Vector.length(self) -> F64 { @dot(self).sqrt() }

// In radians, anticlockwise from east.
pub fn Vector.angle(self) -> F64 { @y.atan2(@x) }

// Returns the vector after a quarter turn to the left.
pub fn Vector.left(self) -> Vector { Vector { x: -@y, y: @x } }

// Returns how far this is along a unit vector, as x, and how far to its left, as y.
pub fn Vector.relative_to(self, axis: Vector) -> Vector {
  Vector { x: @dot(axis), y: @dot(axis.left()) }
}

pub fn Vector.nearest_on(self, segment: Segment) -> Vector {
  (start, line) = (vector(segment.from), along(segment))
  if segment.from == segment.to { return start }
  start + line * ((self - start).dot(line) / line.dot(line)).clamp(0.0, 1.0)
}

pub fn Vector.nearest_point(self) -> Point { Point { x: on_grid(@x), y: on_grid(@y) } }

fn on_grid(cm: F64) -> Coordinate {
  cm.round().to_int(-geometry.max_coordinate, geometry.max_coordinate)
    else panic("the grid has room for a picture's width or a detour beyond any site")
}
