// Cuts a field into strips that all run in one direction.
//
// Lanes as wide as a picture are laid side by side over the field. The part of each lane that has
// some of the field in it is cut where it meets an obstacle's clearance. The blocked pieces are
// strips too, so that they can be listed as unreachable.
import ./geometry { Point, Segment }
import ./plane { Vector }
import ./site { Site }

pub const max_strips = 2_000

// Ground within half a centimetre of a lane's edge is ignored. Otherwise an outline that ran along
// that edge would get a strip with nothing in it.
const sliver_cm = 0.5

// Here x is the distance along the lanes, and y is the distance across them.
pub data Line { from: Vector, to: Vector }
data Span { start: F64, end: F64 }

// Returns the strips lane by lane, or none if there would be more than `max_strips`. The bearing is
// in degrees clockwise from north. A piece that's longer than `longest_cm` is divided evenly.
pub fn strips(site: Site, bearing: F64, longest_cm: F64) -> List<Segment>? {
  require longest_cm >= 1.0

  heading = plane.heading(bearing)
  outline = lines(site.outline, heading)
  obstacles = site.obstacles.map(corners => lines(corners, heading))
  width = F64(site.picture_width_cm)
  keep_out = F64(site.drone.clearance_cm) + plane.rounding_margin_cm

  var found = List<Segment>()
  for y in lane_centres(outline, width) {
    blocked = merged(obstacles.flat_map(walls => blocked_spans(walls, y, keep_out)))
    for run in field_spans(outline, y, width / 2.0 - sliver_cm) {
      for piece in cut(run, blocked) {
        found.append(divided(piece, y, heading, longest_cm))
        if found.size > max_strips { return none }
      }
    }
  }

  found
}

pub fn Line.new(segment: Segment, heading: Vector) -> Line {
  Line {
    from: plane.vector(segment.from).relative_to(heading),
    to: plane.vector(segment.to).relative_to(heading),
  }
}

fn lines(corners: [Point], heading: Vector) -> List<Line> {
  geometry.sides(corners).map(side => Line(side, heading))
}

// The lanes overhang the field by the same amount on both sides.
fn lane_centres(outline: [Line], width: F64) -> List<F64> {
  var low = F64.infinity(), high = -F64.infinity()
  for side in outline {
    low = min(low, side.from.y)
    high = max(high, side.from.y)
  }

  count = pieces_needed(high - low - sliver_cm, width)
  List.filled_by(count, i => (low + high) / 2.0 + (F64(i) - F64(count - 1) / 2.0) * width)
}

fn pieces_needed(length: F64, longest: F64) -> Size {
  max(1, (length / longest).ceil().to_int() else panic("a site's lengths are finite"))
}

// ## One lane

// Returns where the lane has any of the field in it. Either its centre is in the field there, or
// the outline passes through it.
fn field_spans(outline: [Line], y: F64, half_width: F64) -> List<Span> {
  merged(
    inside_spans(outline, y)
      + outline.filter_map(side => side.span_between(y - half_width, y + half_width))
  )
}

fn blocked_spans(walls: [Line], y: F64, keep_out: F64) -> List<Span> {
  inside_spans(walls, y) + walls.filter_map(wall => wall.span_within(keep_out, y))
}

// As in `geometry.encloses`, ground is inside however many times the ring goes around it.
fn inside_spans(ring: [Line], y: F64) -> List<Span> {
  crossings = ring
    .filter_map(side => (try side.crossing(y), if side.to.y > y { 1 } else { -1 }))
    .sorted_by(((x, _)) => x)

  var spans = List<Span>(), winding = 0, start = 0.0
  for (x, turn) in crossings {
    if winding == 0 { start = x }
    winding += turn
    if winding == 0 { spans.push(Span { start, end: x }) }
  }

  spans
}

fn Line.crossing(self, y: F64) -> F64? {
  if (@from.y > y) != (@to.y > y) { @x_at(y) } else { none }
}

pub fn Line.x_at(self, y: F64) -> F64 {
  @from.x + (@to.x - @from.x) * (y - @from.y) / (@to.y - @from.y)
}

// Returns the extent of the part of the line whose y is between `low` and `high`.
fn Line.span_between(self, low: F64, high: F64) -> Span? {
  if max(@from.y, @to.y) < low or min(@from.y, @to.y) > high { return none }
  if @from.y == @to.y { return span_of([@from.x, @to.x]) }
  span_of([@x_at(@from.y.clamp(low, high)), @x_at(@to.y.clamp(low, high))])
}

// Returns the part of a lane's centre that's within `radius` of the line. That region's edge is a
// circle around each end, and a copy of the line on each side.
fn Line.span_within(self, radius: F64, y: F64) -> Span? {
  if max(@from.y, @to.y) < y - radius or min(@from.y, @to.y) > y + radius { return none }

  var edges = List<F64>()
  for end in [@from, @to] {
    squared_half_chord = radius * radius - (end.y - y) * (end.y - y)
    if squared_half_chord > 0.0 {
      edges.extend([end.x - squared_half_chord.sqrt(), end.x + squared_half_chord.sqrt()])
    }
  }

  if @from != @to {
    aside = (@to - @from).left() * (radius / (@to - @from).length())
    for shift in [aside, -aside] {
      if (Line { from: @from + shift, to: @to + shift }).crossing(y) is some(x) { edges.push(x) }
    }
  }

  span_of(edges)
}

// ## Spans

fn span_of(xs: [F64]) -> Span? {
  Span { start: try xs.min_by(x => x), end: try xs.max_by(x => x) }
}

// Returns the spans in order, with those that touch joined together.
fn merged(spans: [Span]) -> List<Span> {
  var joined = List<Span>()
  for span in spans.sorted_by(it => it.start) {
    if joined.last() is some(last) and span.start <= last.end {
      joined[joined.size - 1].end = max(last.end, span.end)
    } else {
      joined.push(span)
    }
  }

  joined
}

// Cuts a run wherever a blocked span starts or ends.
fn cut(run: Span, blocked: [Span]) -> List<Span> {
  var pieces = List<Span>(), start = run.start
  for span in blocked {
    for x in [span.start, span.end] {
      if start < x < run.end {
        pieces.push(Span { start, end: x })
        start = x
      }
    }
  }

  pieces + [Span { start, end: run.end }]
}

// A piece that's too short to show on the grid gives no strip.
fn divided(piece: Span, y: F64, heading: Vector, longest_cm: F64) -> List<Segment> {
  count = pieces_needed(piece.end - piece.start, longest_cm)
  ends = List.filled_by(count + 1, i => {
    x = piece.start + (piece.end - piece.start) * F64(i) / F64(count)
    (heading * x + heading.left() * y).nearest_point()
  })

  List
    .filled_by(count, i => Segment { from: ends[i], to: ends[i + 1] })
    .filter(it => it.from != it.to)
}
