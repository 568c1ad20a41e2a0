// Chooses the strips of one flight. It starts with the strip that's nearest to the launch point,
// and then keeps taking the nearest one that still lets it get home.
import ./airspace { Airspace, Reach }
import ./geometry { Point }
import ./pass { Pass }

// Finding a way is slow among obstacles, so at first only this many passes are tried for each join.
const shortlist_size = 8

// A pass, and the way to its start from wherever the drone was. Its nearness is the `cost` of the
// way to its entrance.
pub data Visit { way: List<Point>, pass: Pass, cost: Int }

// A flight so far, which has taken `ms` to get to the end of its `last` pass.
type Tour {
  airspace: read Airspace,
  passes: [Pass],
  deadline_ms: Int,
  left: List<Choice>,  // one for each pass over a strip that the flight doesn't have
  last: Pass,
  ms: Int,
}

// A pass is unlikely if it wouldn't fit in a flight of its own, or has been found too far away.
// Those are left off the shortlist, or the strips just across a wire would fill every one.
data Choice { position: Size, is_likely: Bool }

// How to find the way to a pass: by a search for each, or from one search of the whole site.
type Detours = cheapest | quickest(Reach)

// This is empty only if no pass fits in a flight of its own.
pub fn visits(airspace: Airspace, passes: [Pass], deadline_ms: Int) -> List<Visit> {
  left = List.filled_by(passes.size, position => Choice {
    position,
    is_likely: passes[position].fits_alone(airspace, deadline_ms),
  })

  nearest = left.filter(it => it.is_likely).min_by(it => passes[it.position].entrance.cost)
  first = passes[nearest?.position else return []]
  ms = airspace.site.drone.takeoff_ms()
  var tour = Tour { airspace, passes, deadline_ms, left, last: first, ms }, made = List<Visit>()
  var next: Visit? = Visit {
    way: airspace.way_out(first.start),
    pass: first,
    cost: first.entrance.cost,
  }

  while next is some(visit) {
    tour.fly(visit)
    made.push(visit)
    next = tour.next_visit()
  }

  made
}

fn Tour.fly(edit self, visit: Visit) {
  passes = @passes
  @left.retain(it => passes[it.position].strip != visit.pass.strip)
  @last = visit.pass
  @ms += @airspace.ms_along(visit.way) + visit.pass.ms
}

fn Tour.here(self) -> Point { @last.end.place }

// The shortlist usually has the answer. But a flight only goes home if none of the passes that are
// left would fit, even by the quickest way.
fn Tour.next_visit(edit self) -> Visit? {
  shortlist = @candidates(shortlist_size, it => it.is_likely)
  if @nearest_of(shortlist, :cheapest) is some(visit) { return visit }

  all = @candidates(@left.size, _ => true)
  if all.is_empty() { none } else { @nearest_of(all, :quickest(@airspace.reach(@here()))) }
}

// Returns up to `count` choices that would fit if nothing were in the way, nearest first. They're
// given by their indexes in `left`.
inline fn Tour.candidates(self, count: Size, is_wanted: fn(Choice) -> Bool) -> List<Size> {
  var nearest = List<(Int, Size)>(), furthest = Int.max_value()
  for i, choice in @left {
    distance = @here().squared_distance(@passes[choice.position].entrance.place)
    if distance >= furthest or not is_wanted(choice) { continue }
    pass = @pass_for(choice)
    if not pass.fits(@ms + @airspace.leg_ms(@here(), pass.start.place), @deadline_ms) { continue }

    nearest.insert(nearest.partition_point(((other, _)) => other <= distance), (distance, i))
    nearest.truncate(count)
    if nearest.size == count { furthest = nearest[count - 1].0 }
  }

  nearest.map(((_, i)) => i)
}

fn Tour.pass_for(self, choice: Choice) -> Pass { @passes[choice.position].after(@last, @airspace) }

// Returns the nearest of the candidates that still fit once their detours are counted.
fn Tour.nearest_of(edit self, candidates: [Size], detours: Detours) -> Visit? {
  var best: Visit? = none
  for i in candidates {
    (pass, least_cost) = (@pass_for(@left[i]), best?.cost else Int.max_value())
    if @airspace.leg_cost(@here(), pass.entrance.place) >= least_cost { break }

    found = match detours {
      :cheapest => @by_cheapest_way(pass, least_cost)
      :quickest(reach) => @by_quickest_way(pass, reach)
    }

    if found is none and detours is :quickest(_) { @left[i].is_likely = false }
    if found is some(visit) and visit.cost < least_cost { best = visit }
  }

  best
}

// Returns none if the pass wouldn't fit, or the way to it would cost `limit` or more.
fn Tour.by_cheapest_way(self, pass: Pass, limit: Int) -> Visit? {
  direct = try @airspace.way(@here(), pass.entrance.place, limit)
  way = if pass.start == pass.entrance {
    direct
  } else {
    @airspace.way(@here(), pass.start.place, Int.max_value()) else panic("both can be reached")
  }

  if not pass.fits(@ms + @airspace.ms_along(way.points), @deadline_ms) { return none }
  Visit { way: way.points, pass, cost: direct.cost }
}

// Returns none if the pass wouldn't fit.
fn Tour.by_quickest_way(self, pass: Pass, reach: Reach) -> Visit? {
  spare_ms = pass.latest_start_ms(@deadline_ms) - @ms
  way = try @airspace.quickest_way(reach, pass.start.place, spare_ms)
  direct = @airspace.quickest_way(reach, pass.entrance.place, Int.max_value())
    else panic("both can be reached")
  Visit { way: way.points, pass, cost: direct.cost }
}
