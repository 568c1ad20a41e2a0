// The proof that a leg can't get inside an outline without touching it.
//
// Slide a point along the leg, with a line going east from it. A side only starts or stops crossing
// that line when the line sweeps over one of its ends. Each corner ends one side and starts the
// next, so those changes cancel around the ring, and the winding number stays as it was.
part of geometry

pub proof fn leg_stays_outside(corners: [Point], leg: Segment, clearance: Int) {
  require every k in 0..corners.size { never_within(leg, side_after(corners, k), clearance) }
  require turns_around(corners, leg.from.x, leg.from.y, 1) == 0
  claim never_inside(corners, leg)
  claim turns_around(corners, leg.to.x, leg.to.y, 1) == 0

  prove every k in 0..corners.size { not meet(leg, side_after(corners, k)) } by {
    apart_never_meet(leg, side_after(corners, k), clearance)
  }

  prove every steps: Int, i: Int {
    if steps > 0 and 0 <= i <= steps { turns_along(corners, leg, i, steps) == 0 }
  } by {
    if steps > 0 and 0 <= i <= steps { changes_cancel(corners, leg, i, steps, corners.size) }
  }

  changes_cancel(corners, leg, 1, 1, corners.size)
}

// ## Segments that meet

spec fn left_of(line: Segment, point: Point) -> Int { leftness(line, point.x, point.y, 1) }

// Two segments that aren't parallel meet if each has an end on either hand of the other, or on it.
spec fn meet(leg: Segment, side: Segment) -> Bool {
  changes_hand(left_of(side, leg.from), left_of(side, leg.to))
    and changes_hand(left_of(leg, side.from), left_of(leg, side.to))
}

spec fn changes_hand(first: Int, last: Int) -> Bool {
  first != last and min(first, last) <= 0 <= max(first, last)
}

// If they met, some step of one would be the same point as some step of the other.
proof fn apart_never_meet(leg: Segment, side: Segment, clearance: Int) {
  require never_within(leg, side, clearance)
  claim not meet(leg, side)

  if meet(leg, side) {
    (p, q) = (left_of(side, leg.from), left_of(side, leg.to))
    (a, b) = (left_of(leg, side.from), left_of(leg, side.to))
    prove mix(side.from.x, side.to.x, -a, p - q) == mix(leg.from.x, leg.to.x, p, p - q)
    prove mix(side.from.y, side.to.y, -a, p - q) == mix(leg.from.y, leg.to.y, p, p - q)
    if p > q {
      prove are_far(leg, side, p - q, p, -a, clearance)
    } else {
      prove are_far(leg, side, q - p, -p, a, clearance)
    }
  }
}

// ## One side

// Returns 1 or -1 if a corner is swept over, as the line goes north or south from one level to
// another. `left` is the corner's leftness to the leg.
spec fn swept(corner_y: Int, start_y: Int, end_y: Int, left: Int) -> Int {
  if start_y < corner_y <= end_y and left < 0 {
    1
  } else if end_y < corner_y <= start_y and left > 0 {
    -1
  } else {
    0
  }
}

// The leg goes from P to Q, and the side from A to B. `p` and `q` are the leftnesses of P and Q to
// the side, and `a` and `b` are those of A and B to the leg. Any four points fit the first two
// requirements.
proof fn crossing_changes(p_y: Int, q_y: Int, a_y: Int, b_y: Int, p: Int, q: Int, a: Int, b: Int) {
  require p - q == b - a, p * q_y - q * p_y == b * a_y - a * b_y
  require not (changes_hand(p, q) and changes_hand(a, b))
  claim crossing(a_y, b_y, p_y, p) - crossing(a_y, b_y, q_y, q)
    == swept(b_y, p_y, q_y, b) - swept(a_y, p_y, q_y, a)

  prove p * (q_y - p_y) == b * (a_y - p_y) - a * (b_y - p_y)
  prove q * (q_y - p_y) == b * (a_y - q_y) - a * (b_y - q_y)
  prove a * (b_y - a_y) == q * (p_y - a_y) - p * (q_y - a_y)
  prove b * (b_y - a_y) == q * (p_y - b_y) - p * (q_y - b_y)
}

spec fn swept_by(leg: Segment, i: Int, steps: Int, corner: Point) -> Int {
  swept(
    corner.y * steps,
    leg.from.y * steps,
    mix(leg.from.y, leg.to.y, i, steps),
    i * left_of(leg, corner),
  )
}

spec fn passes_along(side: Segment, leg: Segment, i: Int, steps: Int) -> Int {
  passes(side, mix(leg.from.x, leg.to.x, i, steps), mix(leg.from.y, leg.to.y, i, steps), steps)
}

proof fn side_changes(side: Segment, leg: Segment, i: Int, steps: Int) {
  require steps > 0, 0 <= i <= steps, not meet(leg, side)
  claim passes(side, leg.from.x, leg.from.y, 1) - passes_along(side, leg, i, steps)
    == swept_by(leg, i, steps, side.to) - swept_by(leg, i, steps, side.from)

  (p, q) = (left_of(side, leg.from), left_of(side, leg.to))
  (a, b) = (left_of(leg, side.from), left_of(leg, side.to))

  // Leftness changes evenly along the leg, so what's left is only about these numbers.
  (x, y) = (mix(leg.from.x, leg.to.x, i, steps), mix(leg.from.y, leg.to.y, i, steps))
  prove leftness(side, x, y, steps) == mix(p, q, i, steps)
  part_changes(leg.from.y, leg.to.y, side.from.y, side.to.y, p, q, a, b, i, steps)
}

// This is `crossing_changes` for the leg's first `i` steps, with everything multiplied by `steps`.
proof fn part_changes(
  p_y: Int,
  q_y: Int,
  a_y: Int,
  b_y: Int,
  p: Int,
  q: Int,
  a: Int,
  b: Int,
  i: Int,
  steps: Int,
) {
  require p - q == b - a, p * q_y - q * p_y == b * a_y - a * b_y
  require not (changes_hand(p, q) and changes_hand(a, b)), steps > 0, 0 <= i <= steps
  claim crossing(a_y, b_y, p_y, p)
      - crossing(a_y * steps, b_y * steps, mix(p_y, q_y, i, steps), mix(p, q, i, steps))
    == swept(b_y * steps, p_y * steps, mix(p_y, q_y, i, steps), i * b)
      - swept(a_y * steps, p_y * steps, mix(p_y, q_y, i, steps), i * a)

  crossing_changes(
    p_y * steps,
    mix(p_y, q_y, i, steps),
    a_y * steps,
    b_y * steps,
    p * steps,
    mix(p, q, i, steps),
    i * a,
    i * b,
  )
}

// ## Around the ring

// The changes to the first `count` sides cancel, except at the two ends of that chain.
proof fn changes_cancel(corners: [Point], leg: Segment, i: Int, steps: Int, count: Int) {
  require steps > 0, 0 <= i <= steps, 0 <= count <= corners.size
  require every k in 0..corners.size { not meet(leg, side_after(corners, k)) }
  claim range_list(0, count).sum(k => passes(side_after(corners, k), leg.from.x, leg.from.y, 1))
      - range_list(0, count).sum(k => passes_along(side_after(corners, k), leg, i, steps))
    == if count == 0 {
      0
    } else {
      swept_by(leg, i, steps, side_after(corners, count - 1).to)
        - swept_by(leg, i, steps, corners[0])
    }

  if count > 0 {
    changes_cancel(corners, leg, i, steps, count - 1)
    side_changes(side_after(corners, count - 1), leg, i, steps)
  }
}
