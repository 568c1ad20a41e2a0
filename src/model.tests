// A slow, plain account of the rules, for the tests to judge the real code by. It calls none of
// that code, and works in floats where the code is exact.
import /test/reading { own_strips, strips_of }
import ./drone { Wind }
import ./flight { Flight, Reason }
import ./geometry { Point, Segment }
import ./pilots { Pilots, Verdict }
import ./route { Waypoint }
import ./site { Site }
import ./survey { Survey }

pub data Spot { x: F64, y: F64 }

pub fn spot(point: Point) -> Spot { Spot { x: F64(point.x), y: F64(point.y) } }

pub fn along(line: Segment, fraction: F64) -> Spot {
  (from, to) = (spot(line.from), spot(line.to))
  Spot { x: from.x + (to.x - from.x) * fraction, y: from.y + (to.y - from.y) * fraction }
}

pub fn distance(a: Spot, b: Spot) -> F64 { (a.x - b.x).hypot(a.y - b.y) }

// Returns the point of a straight line that's nearest to a place.
pub fn nearest_between(from: Spot, to: Spot, place: Spot) -> Spot {
  if from == to { return from }
  (east, north) = (to.x - from.x, to.y - from.y)
  reach = (place.x - from.x) * east + (place.y - from.y) * north
  fraction = (reach / (east * east + north * north)).clamp(0.0, 1.0)
  Spot { x: from.x + east * fraction, y: from.y + north * fraction }
}

pub fn distance_to_line(place: Spot, line: Segment) -> F64 {
  distance(place, nearest_between(spot(line.from), spot(line.to), place))
}

// The distance from b falls and then rises along a, so a search by thirds finds its least.
pub fn distance_between(a: Segment, b: Segment) -> F64 {
  var low = 0.0, high = 1.0
  for _ in 0..60 {
    (first, second) = (low + (high - low) / 3.0, high - (high - low) / 3.0)
    if distance_to_line(along(a, first), b) < distance_to_line(along(a, second), b) {
      high = second
    } else {
      low = first
    }
  }

  distance_to_line(along(a, low), b)
}

pub fn ring(corners: [Point]) -> List<Segment> {
  List.filled_by(corners.size, i => Segment {
    from: corners[i],
    to: corners[(i + 1) % corners.size],
  })
}

// An outline goes around a place that's inside it, once or more.
pub fn is_inside(corners: [Point], place: Spot) -> Bool {
  var turned = 0.0
  for i, corner in corners {
    (a, b) = (spot(corner), spot(corners[(i + 1) % corners.size]))
    (ax, ay, bx, by) = (a.x - place.x, a.y - place.y, b.x - place.x, b.y - place.y)
    turned += (ax * by - ay * bx).atan2(ax * bx + ay * by)
  }

  turned.abs() > 6.0
}

// Returns places all over the ground that an outline encloses. Some are on a grid, and the rest are
// just beside its sides, where a thin piece of ground would be.
pub fn places_in(corners: [Point], spacing_cm: Int) -> List<Spot> {
  require spacing_cm > 0

  var places = List<Spot>()
  (xs, ys) = (corners.map(it => it.x).sorted(), corners.map(it => it.y).sorted())
  for x in xs[0]..xs[xs.size - 1] by spacing_cm {
    for y in ys[0]..ys[ys.size - 1] by spacing_cm {
      places.push(Spot { x: F64(x) + 0.31, y: F64(y) + 0.17 })
    }
  }

  for side in ring(corners) {
    for fraction in [0.001, 0.3, 0.7, 0.999] {
      edge = along(side, fraction)
      for nudge in [-0.001, 0.001] {
        places.push(Spot { x: edge.x + nudge, y: edge.y + 0.437 * nudge })
      }
    }
  }

  places.filter(place => is_inside(corners, place))
}

pub fn is_clear_at(site: Site, place: Spot) -> Bool {
  site.obstacles.all(corners => {
    not is_inside(corners, place)
      and ring(corners)
        .all(wall => distance_to_line(place, wall) > F64(site.drone.clearance_cm) + 1e-6)
  })
}

// The distance is 0 for a line that starts inside an obstacle.
pub fn distance_to_obstacles(site: Site, line: Segment) -> F64 {
  var least = F64.infinity()
  for corners in site.obstacles {
    if is_inside(corners, spot(line.from)) { return 0.0 }
    for wall in ring(corners) { least = min(least, distance_between(line, wall)) }
  }

  least
}

// A strip's pictures cover a rectangle, give or take the grid's rounding. A short strip's direction
// is too rough to go by, so this takes the sweep's.
pub fn covers(strip: Segment, bearing: F64, width_cm: Int, place: Spot) -> Bool {
  (east, north) = (bearing.to_radians().sin(), bearing.to_radians().cos())
  (from, to) = (spot(strip.from), spot(strip.to))
  past_start = (place.x - from.x) * east + (place.y - from.y) * north
  past_end = (place.x - to.x) * east + (place.y - to.y) * north
  aside = (place.x - from.x) * north - (place.y - from.y) * east
  past_start >= -2.0 and past_end <= 2.0 and aside.abs() <= F64(width_cm) / 2.0 + 2.0
}

// The corners of the rectangle that `covers` describes, with no allowance for rounding.
fn pictures_of(strip: Segment, bearing: F64, width_cm: Int) -> List<Spot> {
  (east, north) = (bearing.to_radians().sin(), bearing.to_radians().cos())
  (from, to, middle) = (spot(strip.from), spot(strip.to), along(strip, 0.5))
  (length, width) = ((to.x - from.x) * east + (to.y - from.y) * north, F64(width_cm))
  [(-0.5, -0.5), (0.5, -0.5), (0.5, 0.5), (-0.5, 0.5)].map(((ahead, aside)) => Spot {
    x: middle.x + ahead * length * east + aside * width * north,
    y: middle.y + ahead * length * north - aside * width * east,
  })
}

// Returns the share of the field that's under the strips' pictures, by walking across it in many
// rows. They slant, so that none runs along an edge.
pub fn share_photographed(site: Site, bearing: F64, strips: [Segment]) -> F64 {
  pictures = strips.map(strip => pictures_of(strip, bearing, site.picture_width_cm))

  // One slant runs along the pictures at a bearing of 24 or 114, and the other at 66 or 156.
  slant = if bearing % 90.0 < 45.0 { -0.437 } else { 0.437 }
  rings = ([site.outline.map(spot)] + pictures).map(ring => ring.map(it => sheared(it, slant)))
  heights = rings[0].map(it => it.y).sorted_by(y => y)
  (low, high, rows) = (heights[0], heights[heights.size - 1], 500)

  var field = 0.0, photographed = 0.0
  for row in 0..rows {
    var turns = List.filled(rings.size, 0), last_x = 0.0
    for (x, which, turn) in crossings(rings, low + (high - low) * (F64(row) + 0.5) / F64(rows)) {
      if turns[0] != 0 { field += x - last_x }
      if turns[0] != 0 and turns[1..].any(it => it != 0) { photographed += x - last_x }
      turns[which] += turn
      last_x = x
    }
  }

  if field < 0.000001 { 0.0 } else { photographed / field }
}

// A shear slants the rows, and changes no area.
fn sheared(place: Spot, slant: F64) -> Spot { Spot { x: place.x, y: place.y + slant * place.x } }

// Returns each place where a row crosses a ring, from west to east. Each has which ring that is,
// and 1 or -1 for the way that it's going.
fn crossings(rings: [List<Spot>], y: F64) -> List<(F64, Int, Int)> {
  var found = List<(F64, Int, Int)>()
  for which, corners in rings {
    for i, a in corners {
      b = corners[(i + 1) % corners.size]
      if (a.y > y) != (b.y > y) {
        found.push(
          (a.x + (b.x - a.x) * (y - a.y) / (b.y - a.y), which, if b.y > a.y { 1 } else { -1 })
        )
      }
    }
  }

  found.sorted_by(((x, _, _)) => x)
}

pub fn is_gale(site: Site, wind: Wind) -> Bool {
  wind.to_east_cm_s.pow(2) + wind.to_north_cm_s.pow(2) >= site.drone.airspeed_cm_s.pow(2)
}

// A leg's time includes the turn at its end.
pub fn seconds_for(site: Site, leg: Segment) -> F64 {
  seconds_between(site, spot(leg.from), spot(leg.to)) + F64(site.drone.turn_seconds)
}

// The pilot's wind triangle: the drone heads into the crosswind, and the tailwind adds to what's
// left.
pub fn seconds_between(site: Site, from: Spot, to: Spot) -> F64 {
  (east, north) = (F64(site.wind.to_east_cm_s), F64(site.wind.to_north_cm_s))
  off_track = north.atan2(east) - (to.y - from.y).atan2(to.x - from.x)
  (tailwind, crosswind) = (east.hypot(north) * off_track.cos(), east.hypot(north) * off_track.sin())
  ground_speed = tailwind + (F64(site.drone.airspeed_cm_s).powi(2) - crosswind.powi(2)).sqrt()
  distance(from, to) / ground_speed
}

// Returns where the run-up starts for a strip that's flown along this leg.
pub fn run_up(site: Site, leg: Segment) -> Point { behind(leg, run_up_cm(site, leg)) }

fn run_up_cm(site: Site, leg: Segment) -> Int {
  asked = site.drone.run_up_cm
  if has_room(site, leg, asked) { return asked }

  for metres in reverse 1..=asked / 100 {
    if has_room(site, leg, 100 * metres) { return 100 * metres }
  }

  0
}

fn has_enough(site: Site, leg: Segment) -> Bool {
  F64(run_up_cm(site, leg)) >= F64(site.drone.run_up_cm) / 2.0
}

fn backward(strip: Segment) -> Segment { Segment { from: strip.to, to: strip.from } }

// Returns the legs along which a strip may be flown, if it isn't part of a divided lane.
pub fn ways_alone(site: Site, strip: Segment) -> List<Segment> {
  both: List<Segment> = [strip, backward(strip)]
  roomy = both.filter(leg => has_enough(site, leg))
  if roomy.size == 1 { roomy } else { both }
}

// The same, for one of a finished plan's strips. A lane ends at a gap, or a strip that's blocked.
pub fn ways_to_fly(survey: Survey, id: Int) -> List<Segment> {
  (site, strips) = (survey.site, survey.strips)
  var first = id, last = id
  while is_open(survey, first - 1) and strips[first - 1].to == strips[first].from { first -= 1 }
  while is_open(survey, last + 1) and strips[last].to == strips[last + 1].from { last += 1 }
  if has_enough(site, strips[first]) or has_enough(site, backward(strips[last])) {
    ways_alone(site, strips[id])
  } else {
    [strips[id], backward(strips[id])]
  }
}

fn is_open(survey: Survey, id: Int) -> Bool {
  0 <= id < survey.strips.size
    and not survey.unreachable.any(it => it.strip == id and it.reason is :blocked)
}

// Returns the time of each leg that counts twice when directions are timed.
pub fn seconds_counted_twice(site: Site, route: [Waypoint]) -> List<F64> {
  var found = List<F64>()
  for i in 1..route.size {
    leg = Segment { from: route[i - 1].at, to: route[i].at }
    carries_on = route[i - 1].strip is not none
    if route[i].strip is not none and not carries_on and not has_enough(site, leg) {
      found.push(seconds_for(site, leg))
    }
  }

  found
}

fn behind(leg: Segment, cm: Int) -> Point {
  exact = along(leg, -F64(cm) / distance(spot(leg.from), spot(leg.to)))
  Point {
    x: exact.x.round().to_int() else panic("it's finite"),
    y: exact.y.round().to_int() else panic("it's finite"),
  }
}

// The strip itself has to be clear. Most walls are too far away to be worth measuring closely.
fn has_room(site: Site, leg: Segment, cm: Int) -> Bool {
  line = Segment { from: leg.from, to: behind(leg, cm) }
  clearance = F64(site.drone.clearance_cm) + 1e-6
  cm == 0 or site.obstacles.all(corners => ring(corners).all(wall => {
    distance_to_line(along(line, 0.5), wall) > F64(cm) / 2.0 + clearance + 1.0
      or distance_between(line, wall) > clearance
  }))
}

// Fails the test unless a finished plan keeps the spec's rules, and its reasons are true.
pub fn audit(survey: Survey) {
  expect survey.is_complete

  var mentions = survey.unreachable.map(it => it.strip)
  for flight in survey.flights {
    audit_flight(survey, flight)
    expect survey.flights.count(it => it.battery == flight.battery or it.number == flight.number)
      == 1
    expect flight.is_flown or flight.strips_flown is none
    mentions.extend(own_strips(flight))
  }

  expect mentions.sorted() == List.filled_by(survey.strips.size, i => i)

  is_grounded = is_gale(survey.site, survey.wind())
  if is_grounded { expect survey.flights.all(it => it.is_flown) }
  if survey.unreachable.is_empty() { return }

  // What's blocked doesn't depend on the wind.
  pilots =
    Pilots(if is_grounded { survey.site } else { Site { ..survey.site, wind: survey.wind() } })
  for left in survey.unreachable {
    verdict = pilots.verdict_by(ways_to_fly(survey, left.strip))
    if verdict.is_surely_blocked() { expect left.reason == :blocked }
    if verdict.is_surely_open { expect left.reason != :blocked }
    if is_grounded {
      expect left.reason != :out_of_batteries
    } else {
      audit_range(survey, left.reason, verdict)
    }
  }
}

fn audit_range(survey: Survey, reason: Reason, verdict: Verdict) {
  if reason == :out_of_batteries {
    expect survey.batteries.any(it => verdict.least <= usable_seconds(survey.site, it))
  }

  for battery, seconds in survey.batteries {
    if verdict.most + 0.01 < usable_seconds(survey.site, seconds) {
      expect reason == :out_of_batteries and survey.flights.any(it => it.battery == battery)
    }
  }
}

// Fails the test if a flight of a new plan goes home with room for a strip that was left. For the
// first flight that's any other strip, and for the rest it's any that's listed.
pub fn audit_room(survey: Survey) {
  pilots = Pilots(survey.site)
  for i, flight in survey.flights {
    last = flight.route.last_where(it => it.strip is not none) else panic("a flight has no strip")
    left = survey.unreachable.map(it => it.strip)
      + if i == 0 { survey.flights[1..].flat_map(it => strips_of(it)) } else { [] }
    needed = pilots.seconds_for_another(last.at, left.flat_map(strip => ways_to_fly(survey, strip)))
    expect F64(last.ms) / 1_000.0 + needed + 0.01
      > usable_seconds(survey.site, survey.batteries[flight.battery])
  }
}

fn audit_flight(survey: Survey, flight: Flight) {
  wind = flight.wind else survey.site.wind
  expect flight.is_flown or wind == survey.wind()

  (site, route) = (Site { ..survey.site, wind }, flight.route)
  expect route.first()?.at == site.launch and route.last()?.at == site.launch
  expect route.any(it => it.strip is not none)

  var seconds = F64(site.drone.takeoff_seconds)
  for i in 1..route.size {
    leg = Segment { from: route[i - 1].at, to: route[i].at }
    seconds += seconds_for(site, leg)

    // Each leg is rounded up to a millisecond.
    expect 0.0 <= F64(route[i].ms) - 1_000.0 * seconds <= 1.002 * F64(i)
    expect distance_to_obstacles(site, leg) > F64(site.drone.clearance_cm)
    if route[i].strip is some(strip) {
      expect ways_to_fly(survey, strip).has(leg)
      audit_run_up(site, route[..i], leg)
    }
  }

  // One that has landed needn't fit what its battery was later said to hold.
  expect flight.strips_flown is not none or spare_seconds(survey, flight, wind) >= 0.0
}

// `before` is the route up to the start of the strip.
fn audit_run_up(site: Site, before: [Waypoint], leg: Segment) {
  // A strip carries on from the last one just when it starts where that ended. Among obstacles, the
  // drone may have had to leave a nook in between.
  carries_on = before.last()?.strip is not none
  if site.obstacles.is_empty() {
    expect carries_on == (before.last_where(it => it.strip is not none)?.at == leg.from)
  }

  start = run_up(site, leg)
  if not carries_on and start != leg.from { expect before.get(before.size - 2)?.at == start }
}

// Returns what a flight would have left above its reserve, after flying its path in that wind.
pub fn spare_seconds(survey: Survey, flight: Flight, wind: Wind) -> F64 {
  (site, route) = (Site { ..survey.site, wind }, flight.route)
  var seconds = F64(site.drone.takeoff_seconds + site.drone.landing_seconds)
  for i in 1..route.size {
    seconds += seconds_for(site, Segment { from: route[i - 1].at, to: route[i].at })
  }

  usable_seconds(site, survey.batteries[flight.battery]) - seconds
}

fn usable_seconds(site: Site, battery: Int) -> F64 {
  F64(battery) * (1.0 - F64(site.drone.reserve_percent) / 100.0)
}
