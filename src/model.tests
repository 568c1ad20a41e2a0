// A slow, plain account of the rules, for the tests to judge the real code by. It calls none of
// that code, and works in floats where the code is exact.
import ./geometry { Point, Segment }

pub data Spot { x: F64, y: F64 }

pub fn spot(point: Point) -> Spot { Spot { x: F64(point.x), y: F64(point.y) } }

pub fn along(line: Segment, fraction: F64) -> Spot {
  (from, to) = (spot(line.from), spot(line.to))
  Spot { x: from.x + (to.x - from.x) * fraction, y: from.y + (to.y - from.y) * fraction }
}

pub fn distance(a: Spot, b: Spot) -> F64 { (a.x - b.x).hypot(a.y - b.y) }

pub fn distance_to_line(place: Spot, line: Segment) -> F64 {
  (from, to) = (spot(line.from), spot(line.to))
  if line.from == line.to { return distance(place, from) }
  reach = (place.x - from.x) * (to.x - from.x) + (place.y - from.y) * (to.y - from.y)
  distance(place, along(line, (reach / distance(from, to).powi(2)).clamp(0.0, 1.0)))
}

// The distance from b falls and then rises along a, so a search by thirds finds its least.
pub fn distance_between(a: Segment, b: Segment) -> F64 {
  var low = 0.0, high = 1.0
  for _ in 0..60 {
    (first, second) = (low + (high - low) / 3.0, high - (high - low) / 3.0)
    if distance_to_line(along(a, first), b) < distance_to_line(along(a, second), b) {
      high = second
    } else {
      low = first
    }
  }

  distance_to_line(along(a, low), b)
}
