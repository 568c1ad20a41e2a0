import ./model
import ./samples { at, box }

type Small = Int where -12 <= it <= 12
data SmallSegment { x1: Small, y1: Small, x2: Small, y2: Small }

fn SmallSegment.segment(self) -> Segment {
  Segment { from: Point { x: @x1, y: @y1 }, to: Point { x: @x2, y: @y2 } }
}

test "segments are apart exactly when they're further than the clearance" (
  a: SmallSegment,
  b: SmallSegment,
) {
  distance = model.distance_between(a.segment(), b.segment())
  for clearance in 0..20 {
    expect are_apart(a.segment(), b.segment(), clearance) == (distance > F64(clearance) + 0.000001)
  }
}

test "a centimetre counts, even across the whole grid" {
  far = max_coordinate
  diagonal = Segment { from: Point { x: -far, y: -far }, to: Point { x: far, y: far } }
  pole = Point { x: 0, y: 1_000 }  // 707.1 cm from the diagonal
  expect are_apart(diagonal, Segment { from: pole, to: pole }, 707)
  expect not are_apart(diagonal, Segment { from: pole, to: pole }, 708)
}

test "a point behind a segment is in line with it, whichever way it runs" {
  slanted = Segment { from: at(-6, 8), to: at(314, 248) }
  expect slanted.point_behind(3_000) == at(-30, -10)
  expect slanted.reversed().point_behind(3_000) == at(338, 266)
  expect slanted.point_behind(0) == slanted.from
}

type Near = Int where -max_site_coordinate <= it <= max_site_coordinate

test "a point behind a segment of any length is the nearest point of the grid" (
  small: SmallSegment,
  ends: [Near; 4],
  cm: RunUpLength,
) {
  large = Segment { from: Point { x: ends[0], y: ends[1] }, to: Point { x: ends[2], y: ends[3] } }
  for line in [small.segment(), large].filter(it => it.from != it.to) {
    length = model.distance(model.spot(line.from), model.spot(line.to))
    (exact, found) = (model.along(line, -F64(cm) / length), model.spot(line.point_behind(cm)))
    expect max((found.x - exact.x).abs(), (found.y - exact.y).abs()) <= 0.500001
  }
}

test "an outline encloses its inside and not its nook, whichever way it's listed" {
  ell = [at(0, 0), at(4, 0), at(4, 2), at(2, 2), at(2, 4), at(0, 4)]
  corners = if each(true, false) { copy ell[..] } else { ell.reversed() }
  expect encloses(corners, at(1, 1)) and encloses(corners, at(1, 2)) and encloses(corners, at(3, 1))
  expect not encloses(corners, at(3, 3))
  expect not encloses(corners, at(-1, 2)) and not encloses(corners, at(-1, 4))
}

expect not encloses([at(0, 0), at(0, 4)], at(-1, 2))
expect sides([at(1, 1)]) == [Segment { from: at(1, 1), to: at(1, 1) }]

expect sides([at(1, 1), at(2, 2)]).map(it => (it.from, it.to))
  == [(at(1, 1), at(2, 2)), (at(2, 2), at(1, 1))]

expect sides(box(0, 0, 1, 1)).last() == Segment { from: at(0, 1), to: at(0, 0) }

test "a border goes anticlockwise, whichever way its outline is listed" {
  square = box(0, 0, 4, 4)
  expect Set.of(border(each(square, square.reversed(), square + [at(0, 0)], square + square)))
    == Set.of(sides(square))
}

test "a border leaves out a path that's walked there and back" {
  expect Set.of(border(box(0, 0, 4, 4) + [at(0, 0), at(-3, -1), at(0, 0)]))
    == Set.of(sides(box(0, 0, 4, 4)))
  expect border([at(0, 0), at(4, 0), at(4, 4), at(4, 0)]).is_empty()
}

test "both loops of a figure of eight go anticlockwise" {
  eight = [at(0, 0), at(4, 4), at(4, 0), at(2, 2), at(0, 4)]
  loops = sides([at(0, 0), at(2, 2), at(0, 4)]) + sides([at(2, 2), at(4, 0), at(4, 4)])
  expect not crosses_itself(eight) and Set.of(border(eight)) == Set.of(loops)
}

test "a ring within an outline is a hole only if it runs the opposite way" {
  (outer, inner) = (box(0, 0, 9, 9), box(3, 3, 6, 6))
  joined = outer + [at(0, 0), at(3, 3)]
  expect Set.of(border(joined + inner + [at(3, 3)])) == Set.of(sides(outer))
  expect Set.of(border(joined + inner.reversed())) == Set.of(sides(outer) + sides(inner.reversed()))
}
