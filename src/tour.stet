// Chooses the strips of one flight. It starts with the strip that's nearest to the launch point,
// and then keeps taking the nearest one that still lets it get home.
import ./airspace { Airspace }
import ./geometry { Point }
import ./pass { Pass }

// Finding a way is slow among obstacles, so only this many passes are tried for each join, unless
// none of them fits.
const shortlist_size = 8

// A pass, and the way to its start from wherever the drone was.
pub data Visit { way: List<Point>, pass: Pass }

// This is empty only if no pass fits in a flight of its own.
pub fn visits(airspace: Airspace, passes: [Pass], deadline_ms: Int) -> List<Visit> {
  // These are positions in `passes`, since taking one out moves all that follow it.
  var open =
    List.filled_by(passes.size, i => i).filter(i => passes[i].fits_alone(airspace, deadline_ms))
  first = passes[open.min_by(i => passes[i].entrance.cost) else return []]
  var made = List<Visit>(), ms = airspace.site.drone.takeoff_ms()
  var next: Visit? = Visit { way: airspace.way_out(first.start), pass: first }
  while next is some(visit) {
    ms += airspace.ms_along(visit.way) + visit.pass.ms
    open.retain(i => passes[i].strip != visit.pass.strip)
    made.push(visit)
    nearest = shortlist(airspace, passes, open, visit.pass, ms, deadline_ms)
    next = nearest_visit(airspace, nearest, visit.pass.end.place, ms, deadline_ms)
      else last_resort(airspace, passes, edit open, made, ms, deadline_ms)
  }

  made
}

fn nearest_visit(
  airspace: Airspace,
  passes: [Pass],
  here: Point,
  ms: Int,
  deadline_ms: Int,
) -> Visit? {
  var best: Visit? = none, least_cost = Int.max_value()
  for pass in passes {
    direct = airspace.way(here, pass.entrance.place, least_cost) else continue
    way = if pass.start == pass.entrance {
      direct
    } else {
      airspace.way(here, pass.start.place, Int.max_value()) else panic("both can be reached")
    }

    if pass.fits(ms + airspace.ms_along(way.points), deadline_ms) {
      best = Visit { way: way.points, pass }
      least_cost = direct.cost
    }
  }

  best
}

// Returns the nearest open passes that would fit if nothing were in the way, nearest first.
fn shortlist(
  airspace: Airspace,
  passes: [Pass],
  open: [Int],
  last: Pass,
  ms: Int,
  deadline_ms: Int,
) -> List<Pass> {
  here = last.end.place
  var nearest = List<(Int, Pass)>()
  for i in open {
    distance = here.squared_distance(passes[i].entrance.place)
    if nearest.get(shortlist_size - 1) is some((furthest, _)) and distance >= furthest { continue }
    pass = passes[i].after(last, airspace)
    if not pass.fits(ms + airspace.leg_ms(here, pass.start.place), deadline_ms) { continue }
    nearest.insert(nearest.partition_point(((other, _)) => other <= distance), (distance, pass))
    nearest.truncate(shortlist_size)
  }

  nearest.map(((_, pass)) => pass)
}

// Returns the nearest of all the passes that are left, of those that fit by the quickest way to
// them. A flight only goes home if there's none. The whole shortlist may have been just across a
// wire, so the passes that are found not to fit stop being `open`, and don't fill the next one.
fn last_resort(
  airspace: Airspace,
  passes: [Pass],
  edit open: List<Int>,
  made: [Visit],
  ms: Int,
  deadline_ms: Int,
) -> Visit? {
  last = made[made.size - 1].pass
  (here, taken) = (last.end.place, Set.of(made.map(it => it.pass.strip)))
  var hopeful = List<(Int, Pass)>()
  for i, candidate in passes {
    if taken.has(candidate.strip) { continue }
    pass = candidate.after(last, airspace)
    if pass.fits(ms + airspace.leg_ms(here, pass.start.place), deadline_ms) {
      hopeful.push((i, pass))
    }
  }

  if hopeful.is_empty() { return none }
  hopeful.sort_by_int(((_, pass)) => here.squared_distance(pass.entrance.place))

  reach = airspace.reach(here)
  var best: Visit? = none, least_cost = Int.max_value(), too_far = Set<Int>()
  for (i, pass) in hopeful {
    if airspace.leg_cost(here, pass.entrance.place) >= least_cost { break }
    spare_ms = pass.latest_start_ms(deadline_ms) - ms
    way = airspace.quickest_way(reach, pass.start.place, spare_ms) else {
      too_far.add(i)
      continue
    }

    direct = airspace.quickest_way(reach, pass.entrance.place, Int.max_value())
      else panic("both can be reached")
    if direct.cost < least_cost {
      best = Visit { way: way.points, pass }
      least_cost = direct.cost
    }
  }

  open.retain(i => not too_far.has(i))
  best
}
