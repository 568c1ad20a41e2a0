// Measures how much of a field lies under a sweep's pictures.
import ./geometry { Segment }
import ./plane
import ./sweep { Line }

// As in a Line, x is the distance along the lanes, and y is the distance across them.
data Rectangle { start: F64, end: F64, low: F64, high: F64 }

// Returns the share of the ground within a `geometry.border` that's under the pictures of some of
// one sweep's strips.
pub fn share(border: [Segment], strips: [Segment], bearing: F64, picture_width_cm: Int) -> F64 {
  twice_the_field = border.sum(it => it.from.x * it.to.y - it.to.x * it.from.y)
  if twice_the_field == 0 { return 0.0 }

  heading = plane.heading(bearing)
  edges = border.map(piece => Line(piece, heading))
  pictures = strips
    .map(strip => pictures_along(Line(strip, heading), F64(picture_width_cm)))
    .sorted_by(it => it.low)

  var area = 0.0
  for i, picture in pictures {
    area += picture.area_within(edges)

    // Rounding to the grid can make neighboring lanes overlap, and that ground only counts once.
    for earlier in reverse pictures[..i] {
      if earlier.high <= picture.low { break }
      if picture.overlap(earlier) is some(both) { area -= both.area_within(edges) }
    }
  }

  // Floats can leave an area of nothing just below 0.
  max(0.0, 2.0 * area / F64(twice_the_field))
}

// The pictures are square to the sweep, since a short strip's own direction is too rough to go by.
fn pictures_along(strip: Line, width: F64) -> Rectangle {
  middle = (strip.from.y + strip.to.y) / 2.0
  Rectangle {
    start: min(strip.from.x, strip.to.x),
    end: max(strip.from.x, strip.to.x),
    low: middle - width / 2.0,
    high: middle + width / 2.0,
  }
}

fn Rectangle.overlap(self, other: Rectangle) -> Rectangle? {
  (start, end) = (max(@start, other.start), min(@end, other.end))
  (low, high) = (max(@low, other.low), min(@high, other.high))
  if start < end and low < high { Rectangle { start, end, low, high } } else { none }
}

// Each edge has the field on its left. So a rising edge adds the part of the rectangle that comes
// before it, and a falling one takes that away.
fn Rectangle.area_within(self, edges: [Line]) -> F64 {
  edges.sum(edge => {
    (from_y, to_y) = (edge.from.y.clamp(@low, @high), edge.to.y.clamp(@low, @high))
    if from_y == to_y { return 0.0 }
    (a, b) = (edge.x_at(from_y), edge.x_at(to_y))
    (to_y - from_y) * @mean_length_before(min(a, b), max(a, b))
  })
}

// Returns how much of the rectangle's length comes before x, on average, as x goes from `near` to
// `far`.
fn Rectangle.mean_length_before(self, near: F64, far: F64) -> F64 {
  (first, last) = (near.clamp(@start, @end), far.clamp(@start, @end))
  if first == last { return first - @start }
  within = (last - first) * ((first + last) / 2.0 - @start)
  beyond = (far - last) * (@end - @start)
  (within + beyond) / (far - near)
}
