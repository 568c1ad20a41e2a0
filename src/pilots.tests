// The model's account of what can be flown among obstacles. Like the rest of the model, it calls
// none of the code that it judges.
//
// Two imaginary pilots look for ways. The bold one cuts a little inside the clearance and doesn't
// slow for a detour's turns, so no real flight is quicker. The cautious one gives every obstacle a
// wide berth and takes long over each turn, so the planner has no excuse for being slower.
import math { pi }
import ./geometry { Point, Segment }
import ./model { Spot, distance, spot }
import ./site { Site }

const never_arrives = F64.infinity()

pub type Pilots { site: Site, walls: List<Segment>, bold: Pilot, cautious: Pilot }

// A pilot keeps further than `berth` from every wall, and only turns at a stop.
data Pilot { berth: F64, turn_seconds: F64, stops: List<Stop> }
data Stop { at: Spot, trip: Trip }

// The seconds from the launch point to a place, and from there back to it.
data Trip { out: F64, home: F64 }

const no_trip = Trip { out: never_arrives, home: never_arrives }

// What's known of a flight for one strip alone. It takes at least `least` seconds, which is
// infinite if the strip is surely blocked, and it can be done in `most`.
pub data Verdict { least: F64, most: F64, is_surely_open: Bool }

pub fn Verdict.is_surely_blocked(self) -> Bool { @least == never_arrives }

pub fn Pilots.new(site: Site) -> Pilots {
  (clearance, turn) = (F64(site.drone.clearance_cm), F64(site.drone.turn_seconds))
  var pilots = Pilots {
    site,
    walls: site.obstacles.flat_map(corners => model.ring(corners)),
    bold: Pilot { berth: 0.92 * max(clearance, 0.001), turn_seconds: 0.0, stops: [] },
    cautious: Pilot { berth: 1.1 * clearance + 6.0, turn_seconds: 3.0 * turn + 0.01, stops: [] },
  }

  pilots.bold.stops = pilots.explore(pilots.bold, pilots.pad())
  if pilots.doorstep(spot(site.launch)) is some(at) {
    trip = pilots.extended(pilots.pad(), at, pilots.doorstep_seconds())
    pilots.cautious.stops = pilots.explore(pilots.cautious, Stop { at, trip })
  }

  pilots
}

pub fn Pilots.verdict(self, strip: Segment) -> Verdict {
  @verdict_by(model.ways_alone(@site, strip))
}

// The legs are the ways in which one strip may be flown.
pub fn Pilots.verdict_by(self, legs: [Segment]) -> Verdict {
  strip = legs[0]
  (a, b) = (spot(strip.from), spot(strip.to))
  if not @is_legal(a, b) {
    return Verdict { least: never_arrives, most: never_arrives, is_surely_open: false }
  }

  (to_a, to_b) = (@cautious_trip(a), @cautious_trip(b))
  var least = never_arrives, most = never_arrives
  for leg in legs {
    (run_up, from, to) = (spot(model.run_up(@site, leg)), spot(leg.from), spot(leg.to))

    // A run-up that starts in a nook is reached by backing along it.
    backing = @extended(Stop { at: from, trip: @bold_trip(from) }, run_up, 0.0)
    bold_out = min(@bold_trip(run_up).out, backing.out)
    seconds = @seconds_alone(run_up, from, to)
    least = min(least, bold_out + seconds + @bold_trip(to).home)
    most = min(most, @cautious_trip(run_up).out + seconds + @cautious_trip(to).home)
  }

  Verdict {
    least,
    most,

    // Once it's anywhere on the strip, a drone can fly along it to either end.
    is_surely_open: to_a != no_trip
      or to_b != no_trip
      or @cautious_trip(model.along(strip, 0.5)) != no_trip,
  }
}

// Returns seconds that are surely enough to go on from the end of one strip, fly another along
// whichever of these legs is quickest, get home and land.
pub fn Pilots.seconds_for_another(self, end: Point, legs: [Segment]) -> F64 {
  if legs.is_empty() or @cautious_trip(spot(end)) == no_trip { return never_arrives }

  onward = Pilots(Site { ..@site, launch: end })
  var least = never_arrives
  for leg in legs {
    (from, to) = (spot(leg.from), spot(leg.to))
    if not @is_legal(from, to) { continue }
    run_up = spot(if leg.from == end { end } else { model.run_up(@site, leg) })
    if @cautious_trip(run_up) == no_trip { continue }

    flying = @seconds_alone(run_up, from, to) - F64(@site.drone.takeoff_seconds)
    least = min(least, onward.cautious_trip(run_up).out + flying + @cautious_trip(to).home)
  }

  least
}

// Returns the time of a flight for one strip, apart from the trips out and home.
fn Pilots.seconds_alone(self, run_up: Spot, from: Spot, to: Spot) -> F64 {
  drone = @site.drone
  F64(drone.takeoff_seconds + drone.turn_seconds + drone.landing_seconds)
    + (if run_up == from { 0.0 } else { @seconds(run_up, from) + F64(drone.turn_seconds) })
    + @seconds(from, to)
}

// ## To one place and back

fn Pilots.bold_trip(self, place: Spot) -> Trip {
  @straight_trip(place) else @trip_by_stops(@bold, place)
}

fn Pilots.cautious_trip(self, place: Spot) -> Trip {
  if @straight_trip(place) is some(trip) { return trip }
  step = @doorstep(place) else return no_trip
  @extended(Stop { at: step, trip: @trip_by_stops(@cautious, step) }, place, @doorstep_seconds())
}

// Nothing is quicker than a straight leg, so the pilots agree where there is one.
fn Pilots.straight_trip(self, place: Spot) -> Trip? {
  if not @is_legal(spot(@site.launch), place) { return none }
  @extended(@pad(), place, F64(@site.drone.turn_seconds))
}

fn Pilots.trip_by_stops(self, pilot: Pilot, place: Spot) -> Trip {
  options = pilot.stops.map(stop => (stop.at, @extended(stop, place, pilot.turn_seconds)))
  for (from, trip) in options.sorted_by(((_, trip)) => trip.out) {
    if @keeps_off(from, place, pilot.berth) { return trip }
  }

  no_trip
}

// The cautious pilot gets to a place that's near a wall from straight out in front of it. Returns
// none in a nook, where a second wall leaves little room to turn.
fn Pilots.doorstep(self, place: Spot) -> Spot? {
  berth = @cautious.berth
  near = @walls
    .map(wall => model.nearest_between(spot(wall.from), spot(wall.to), place))
    .filter(it => distance(it, place) <= 1.5 * berth)
  wall = near.first_where(it => distance(it, place) <= berth) else return place
  if near.any(it => distance(it, wall) > 0.001) { return none }

  scale = 1.001 * berth / distance(wall, place)
  Spot { x: wall.x + (place.x - wall.x) * scale, y: wall.y + (place.y - wall.y) * scale }
}

// A detour only turns at a few points around each corner, so it may overshoot a place that's beside
// one, and come back. That's allowed one berth's length, into the wind.
fn Pilots.doorstep_seconds(self) -> F64 {
  wind = F64(@site.wind.to_east_cm_s).hypot(F64(@site.wind.to_north_cm_s))
  @cautious.turn_seconds + @cautious.berth / (F64(@site.drone.airspeed_cm_s) - wind)
}

// ## The ways between stops

// Finds the quickest way to each point of an octagon around each corner, by Dijkstra's method. In a
// steady wind, the quickest way out is also the quickest way home.
fn Pilots.explore(self, pilot: Pilot, start: Stop) -> List<Stop> {
  radius = 1.001 * pilot.berth / (pi / 8.0).cos()
  around = Set.of(@walls.map(wall => wall.from)).into_list().flat_map(corner => {
    List.filled_by(8, i => Spot {
      x: F64(corner.x) + radius * (F64(i) * pi / 4.0).cos(),
      y: F64(corner.y) + radius * (F64(i) * pi / 4.0).sin(),
    })
  })

  var settled = List<Stop>()
  var waiting =
    around.filter(it => @keeps_off(it, it, pilot.berth)).map(at => Stop { at, trip: no_trip })
  waiting.push(start)
  while waiting.find_min_by(it => it.trip.out) is some(i) and waiting[i].trip != no_trip {
    stop = waiting.swap_remove(i)
    settled.push(stop)
    for edit next in waiting {
      trip = @extended(stop, next.at, pilot.turn_seconds)
      if trip.out < next.trip.out and @keeps_off(stop.at, next.at, pilot.berth) { next.trip = trip }
    }
  }

  settled
}

fn Pilots.pad(self) -> Stop {
  Stop { at: spot(@site.launch), trip: Trip { out: 0.0, home: 0.0 } }
}

// Adds one leg, with its turn, to the trip to a stop.
fn Pilots.extended(self, stop: Stop, place: Spot, turn_seconds: F64) -> Trip {
  if stop.at == place { return stop.trip }
  Trip {
    out: stop.trip.out + @seconds(stop.at, place) + turn_seconds,
    home: stop.trip.home + @seconds(place, stop.at) + turn_seconds,
  }
}

fn Pilots.seconds(self, from: Spot, to: Spot) -> F64 { model.seconds_between(@site, from, to) }

// ## Legs and walls

fn Pilots.is_legal(self, from: Spot, to: Spot) -> Bool {
  @keeps_off(from, to, F64(@site.drone.clearance_cm) + 1e-6)
}

// Lines that don't cross are nearest at an end of one of them.
fn Pilots.keeps_off(self, from: Spot, to: Spot, berth: F64) -> Bool {
  @walls.all(wall => {
    (a, b) = (spot(wall.from), spot(wall.to))
    (a_aside, b_aside) = (aside(from, to, a), aside(from, to, b))
    if min(a_aside, b_aside) > berth or max(a_aside, b_aside) < -berth { return true }
    if a_aside * b_aside < -1e-12 and aside(a, b, from) * aside(a, b, to) < -1e-12 { return false }
    [(from, a, b), (to, a, b), (a, from, to), (b, from, to)].all(((end, start, finish)) => {
      distance(end, model.nearest_between(start, finish, end)) > berth
    })
  })
}

// Returns how far a place is to the left of the line through two others.
fn aside(from: Spot, to: Spot, place: Spot) -> F64 {
  if from == to { return 0.0 }
  ((to.x - from.x) * (place.y - from.y) - (to.y - from.y) * (place.x - from.x)) / distance(from, to)
}
