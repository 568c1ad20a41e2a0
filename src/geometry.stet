// Exact geometry on a flat grid of centimetres, where x is east and y is north.
part proofs/winding

// A caller's points are within 10 km of the origin on each axis. The grid is larger, since a route
// may pass outside them.
pub const max_site_coordinate = 1_000_000
pub const max_coordinate = 2 * max_site_coordinate

pub type Coordinate = Int where -max_coordinate <= it <= max_coordinate
pub type Clearance = Int where 0 <= it <= 10_000
type Offset = Int where -2 * max_coordinate <= it <= 2 * max_coordinate

pub data Point { x: Coordinate, y: Coordinate }
pub data Segment { from: Point, to: Point }

pub fn Point.squared_distance(self, other: Point) -> Int {
  (other.x - @x) * (other.x - @x) + (other.y - @y) * (other.y - @y)
}

pub fn Segment.reversed(self) -> Segment { Segment { from: @to, to: @from } }

pub fn Segment.joins(self, a: Point, b: Point) -> Bool {
  (@from == a and @to == b) or (@from == b and @to == a)
}

// ## Run-ups

pub type RunUpLength = Int where 0 <= it <= 10_000

// Returns the point that's so far behind the start, in line with the segment, to the nearest
// centimetre. The grid has to have room for it.
pub fn Segment.point_behind(self, cm: RunUpLength) -> Point {
  require @from != @to
  claim is_within(result, @from, cm)

  (east, north) = (@to.x - @from.x, @to.y - @from.y)
  squared_length = east * east + north * north
  Point {
    x: @from.x - scaled(east, squared_length, cm),
    y: @from.y - scaled(north, squared_length, cm),
  }
}

// Returns what one part of an offset comes to, to the nearest centimetre, if the whole offset is
// made `cm` long.
fn scaled(part: Offset, squared_length: Int, cm: RunUpLength) -> Int {
  require squared_length > 0, part * part <= squared_length
  claim least_halves(result) * least_halves(result) * squared_length <= 4 * cm * cm * part * part

  halves = Int(i128(4 * cm * cm) * (part * part) / squared_length).isqrt()
  part.sign() * ((halves + 1) / 2)
}

// Two points are no more than `cm` apart, but for half a centimetre of rounding on each axis.
pub spec fn is_within(a: Point, b: Point, cm: Int) -> Bool {
  (east, north) = (least_halves(b.x - a.x), least_halves(b.y - a.y))
  east * east + north * north <= 4 * cm * cm
}

// The least distance that rounds to this offset, in halves of a centimetre.
spec fn least_halves(offset: Int) -> Int { max(2 * offset.abs() - 1, 0) }

// ## Clearance

// Returns whether every point of one segment is more than `clearance` from every point of the
// other.
pub fn are_apart(a: Segment, b: Segment, clearance: Clearance) -> Bool {
  claim if result { never_within(a, b, clearance) }

  // The first two axes settle most pairs cheaply. The rest make the answer exact, since the
  // shortest way between two segments is square to one of them, or joins two of their ends.
  has_gap(a, b, 1, 0, clearance)
    or has_gap(a, b, 0, 1, clearance)
    or has_gap(a, b, a.from.y - a.to.y, a.to.x - a.from.x, clearance)
    or has_gap(a, b, b.from.y - b.to.y, b.to.x - b.from.x, clearance)
    or has_gap(a, b, b.from.x - a.from.x, b.from.y - a.from.y, clearance)
    or has_gap(a, b, b.from.x - a.to.x, b.from.y - a.to.y, clearance)
    or has_gap(a, b, b.to.x - a.from.x, b.to.y - a.from.y, clearance)
    or has_gap(a, b, b.to.x - a.to.x, b.to.y - a.to.y, clearance)
}

// Returns whether the segments' shadows on the axis (x, y) are more than `clearance` apart.
inline fn has_gap(a: Segment, b: Segment, x: Offset, y: Offset, clearance: Clearance) -> Bool {
  claim if result { never_within(a, b, clearance) }

  (a_from, a_to) = (a.from.x * x + a.from.y * y, a.to.x * x + a.to.y * y)
  (b_from, b_to) = (b.from.x * x + b.from.y * y, b.to.x * x + b.to.y * y)
  gap = max(min(b_from, b_to) - max(a_from, a_to), min(a_from, a_to) - max(b_from, b_to))
  if gap <= 0 or i128(gap) * gap <= i128(clearance * clearance) * (x * x + y * y) { return false }

  proof gap_is_a_distance(a, b, x, y, gap, clearance)
  true
}

// What it means to keep clear. Divide both segments into any number of equal steps, and take any
// step of each. Those two points are more than `clearance` apart.
pub spec fn never_within(a: Segment, b: Segment, clearance: Int) -> Bool {
  every steps: Int, i: Int, j: Int {
    if steps > 0 and 0 <= i <= steps and 0 <= j <= steps { are_far(a, b, steps, i, j, clearance) }
  }
}

// Both sides are multiplied by `steps`, to keep them whole.
spec fn are_far(a: Segment, b: Segment, steps: Int, i: Int, j: Int, clearance: Int) -> Bool {
  east = mix(b.from.x, b.to.x, j, steps) - mix(a.from.x, a.to.x, i, steps)
  north = mix(b.from.y, b.to.y, j, steps) - mix(a.from.y, a.to.y, i, steps)
  east * east + north * north > (clearance * steps) * (clearance * steps)
}

spec fn mix(from: Int, to: Int, step: Int, steps: Int) -> Int { from * (steps - step) + to * step }

spec fn shadow(point: Point, x: Int, y: Int) -> Int { point.x * x + point.y * y }

spec fn is_beyond(a: Segment, b: Segment, x: Int, y: Int, gap: Int) -> Bool {
  min(shadow(b.from, x, y), shadow(b.to, x, y)) - max(shadow(a.from, x, y), shadow(a.to, x, y))
    >= gap
}

proof fn gap_is_a_distance(a: Segment, b: Segment, x: Int, y: Int, gap: Int, clearance: Int) {
  require is_beyond(a, b, x, y, gap) or is_beyond(b, a, x, y, gap)
  require gap > 0, gap * gap > clearance * clearance * (x * x + y * y)
  claim never_within(a, b, clearance)

  prove every steps: Int, i: Int, j: Int {
    if steps > 0 and 0 <= i <= steps and 0 <= j <= steps { are_far(a, b, steps, i, j, clearance) }
  } by {
    if steps > 0 and 0 <= i <= steps and 0 <= j <= steps {
      if is_beyond(a, b, x, y, gap) {
        points_are_far(a, b, x, y, gap, clearance, steps, i, j)
      } else {
        points_are_far(b, a, x, y, gap, clearance, steps, j, i)
      }
    }
  }
}

proof fn points_are_far(
  a: Segment,
  b: Segment,
  x: Int,
  y: Int,
  gap: Int,
  clearance: Int,
  steps: Int,
  i: Int,
  j: Int,
) {
  require is_beyond(a, b, x, y, gap)
  require gap > 0, gap * gap > clearance * clearance * (x * x + y * y)
  require steps > 0, 0 <= i <= steps, 0 <= j <= steps
  claim are_far(a, b, steps, i, j, clearance), are_far(b, a, steps, j, i, clearance)

  edge = max(shadow(a.from, x, y), shadow(a.to, x, y))

  // A point's shadow lies between those of its segment's ends, so the gap holds for these two.
  mix_is_between(shadow(a.from, x, y), shadow(a.to, x, y), i, steps, edge)
  mix_is_between(shadow(b.from, x, y), shadow(b.to, x, y), j, steps, edge + gap)
  east = mix(b.from.x, b.to.x, j, steps) - mix(a.from.x, a.to.x, i, steps)
  north = mix(b.from.y, b.to.y, j, steps) - mix(a.from.y, a.to.y, i, steps)
  longer_than_its_shadow(east, north, x, y, gap * steps, clearance * steps)
}

proof fn mix_is_between(from: Int, to: Int, step: Int, steps: Int, bound: Int) {
  require 0 <= step <= steps
  claim if from <= bound and to <= bound { mix(from, to, step, steps) <= bound * steps }
  claim if from >= bound and to >= bound { mix(from, to, step, steps) >= bound * steps }
}

// This is the Cauchy-Schwarz inequality.
proof fn longer_than_its_shadow(east: Int, north: Int, x: Int, y: Int, gap: Int, length: Int) {
  require 0 < gap <= east * x + north * y, gap * gap > length * length * (x * x + y * y)
  claim east * east + north * north > length * length

  (along, across) = (east * x + north * y, east * y - north * x)
  product_grows(gap, gap, along, along)

  // The length splits into a part along the axis and a part across it, which can only add to it.
  prove (east * east + north * north) * (x * x + y * y) == along * along + across * across
  prove across * across >= 0
}

// ## Outlines

// Joins the corners in a ring. So one corner gives a side of no length, and two give a side each
// way.
pub fn sides(corners: [Point]) -> List<Segment> {
  claim result.size == corners.size
  claim every i in 0..corners.size { result[i] == side_after(corners, i) }

  List.filled_by(corners.size, i => Segment {
    from: corners[i],
    to: corners[(i + 1) % corners.size],
  })
}

pub spec fn side_after(corners: [Point], i: Int) -> Segment {
  require 0 <= i < corners.size

  Segment { from: corners[i], to: if i == corners.size - 1 { corners[0] } else { corners[i + 1] } }
}

// Returns 1 if the point is to the segment's left, -1 if it's to the right, and 0 if it's in line.
fn Segment.side_of(self, point: Point) -> Int {
  ((@to.x - @from.x) * (point.y - @from.y) - (@to.y - @from.y) * (point.x - @from.x)).sign()
}

fn Segment.straddles(self, other: Segment) -> Bool { other.side_of(@from) * other.side_of(@to) < 0 }

// Sides that only touch don't count.
pub fn crosses_itself(corners: [Point]) -> Bool {
  ring = sides(corners)
  ring.any(a => ring.any(b => a.straddles(b) and b.straddles(a)))
}

// The outline has to be one that `border` can take.
pub fn has_area(corners: [Point]) -> Bool { not border(corners).is_empty() }

// Ground is enclosed however many times the outline goes around it.
pub fn encloses(corners: [Point], point: Point) -> Bool { winding(corners, point) != 0 }

// Returns how many times an outline goes anticlockwise around a point, less the times that it goes
// clockwise. A point that's exactly on the outline counts as the ground just east of it does, or on
// a level side, the ground just north.
pub fn winding(corners: [Point], point: Point) -> Int {
  claim result == turns_around(corners, point.x, point.y, 1)

  sides(corners).sum(side => side.passing(point))
}

// Returns 1 if the side goes north past the point's east, -1 if it goes south past it, or else 0.
fn Segment.passing(self, point: Point) -> Int {
  claim result == passes(self, point.x, point.y, 1)

  if @from.y <= point.y < @to.y and @side_of(point) > 0 { return 1 }
  if @to.y <= point.y < @from.y and @side_of(point) < 0 { return -1 }
  0
}

// What it means to stay outside. Divide the leg into any number of equal steps. The outline doesn't
// go around any of those points.
pub spec fn never_inside(corners: [Point], leg: Segment) -> Bool {
  every steps: Int, i: Int {
    if steps > 0 and 0 <= i <= steps { turns_along(corners, leg, i, steps) == 0 }
  }
}

spec fn turns_along(corners: [Point], leg: Segment, i: Int, steps: Int) -> Int {
  turns_around(
    corners,
    mix(leg.from.x, leg.to.x, i, steps),
    mix(leg.from.y, leg.to.y, i, steps),
    steps,
  )
}

// The winding number of the point (x / scale, y / scale), which needn't be on the grid.
pub spec fn turns_around(corners: [Point], x: Int, y: Int, scale: Int) -> Int {
  range_list(0, corners.size).sum(k => passes(side_after(corners, k), x, y, scale))
}

spec fn passes(side: Segment, x: Int, y: Int, scale: Int) -> Int {
  crossing(side.from.y * scale, side.to.y * scale, y, leftness(side, x, y, scale))
}

// A side crosses a point's level to its east if it goes north with the point on its left, or south
// with the point on its right.
spec fn crossing(from_y: Int, to_y: Int, level: Int, left: Int) -> Int {
  if from_y <= level < to_y and left > 0 {
    1
  } else if to_y <= level < from_y and left < 0 {
    -1
  } else {
    0
  }
}

// This is positive if the point is to the line's left, and negative if it's to the right.
spec fn leftness(line: Segment, x: Int, y: Int, scale: Int) -> Int {
  (line.to.x - line.from.x) * (y - line.from.y * scale)
    - (line.to.y - line.from.y) * (x - line.from.x * scale)
}

// Returns the edge of the ground that an outline encloses, in pieces that each have that ground on
// their left. The outline may run either way, touch itself and retrace its steps, but it has to be
// a site's, and so can't cross itself.
pub fn border(corners: [Point]) -> List<Segment> {
  // The ground can only change from one hand to the other at a corner, so the sides are cut at
  // every corner that's on them. Each piece has the times that it's traced forward, less backward.
  var pieces = Map<Segment, Int>()
  in_order = Set.of(corners).into_list().sorted_by(it => (it.x, it.y))
  for side in sides(corners) {
    stops = in_order.filter(corner => side.passes_through(corner))
    for i in 1..stops.size {
      piece = Segment { from: stops[i - 1], to: stops[i] }
      pieces.get_or_insert(piece, 0) += if side.from == stops[0] { 1 } else { -1 }
    }
  }

  // At twice the scale, the middle of a piece is on the grid.
  doubled = corners.map(it => Point { x: 2 * it.x, y: 2 * it.y })
  pieces.filter_map((piece, times) => {
    (from, to) = (piece.from, piece.to)

    // This is the winding of the ground just east of the piece, or just north if the piece is
    // level.
    east = winding(doubled, Point { x: from.x + to.x, y: from.y + to.y })
    (left, right) = if to.y <= from.y { (east, east - times) } else { (east + times, east) }
    if (left == 0) == (right == 0) { return none }
    if right == 0 { piece } else { piece.reversed() }
  })
}

fn Segment.passes_through(self, point: Point) -> Bool {
  @side_of(point) == 0
    and min(@from.x, @to.x) <= point.x <= max(@from.x, @to.x)
    and min(@from.y, @to.y) <= point.y <= max(@from.y, @to.y)
}
