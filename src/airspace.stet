// Finds ways around a site's obstacles.
//
// A detour only turns at a bend, which is a point just outside the clearance at an obstacle's
// corner, or a doorstep of the launch point. Ways are compared by their cost, which is their length
// plus the distance that the drone could have flown during its turns. Unlike a time in the wind,
// that's the same in both directions.
//
// Where a way decides whether a strip can be flown, it's the quickest in the wind that's wanted. So
// the ways between the launch point and a place are compared by their effort, and the ways onward
// for a flight that would otherwise go home are compared by their time.
import graph
import math { pi, tau }
import ./geometry { Point, Segment }
import ./plane { Vector }
import ./search { Lead, Search, is_better }
import ./site { Site }

// A corner is rounded in steps of at most this angle.
const max_turn = pi / 4.0

pub type Airspace {
  pub readonly site: Site,
  walls: List<Segment>,
  bends: List<Bend> = [],  // The first is the launch point, and there's a way from it to the rest.
}

data Bend {
  at: Point,
  neighbors: List<Size>,
  from_launch: Way,
  effort: Int,
  out_ms: Int,
  home_ms: Int,
}

// The points include both ends.
pub data Way { points: List<Point>, cost: Int }

// How to get between the launch point and one place.
pub data Access { place: Point, last_bend: Size, cost: Int, out_ms: Int, home_ms: Int }

// The site has to have passed `Site.check`.
pub fn Airspace.new(site: Site) -> Airspace {
  var airspace = Airspace { site, walls: site.walls() }
  around = site.obstacles.flat_map(corners => bends_around(corners, airspace.radius()))
    + airspace.doorsteps(site.launch)
  airspace.bends = airspace.linked([site.launch] + around.filter(it => airspace.is_clear(it, it)))
  airspace
}

pub fn Airspace.is_clear(self, from: Point, to: Point) -> Bool {
  @walls.all(wall => geometry.are_apart(Segment { from, to }, wall, @site.drone.clearance_cm))
}

// This is `is_clear` for one of many similar legs. The wall that blocked the last one often blocks
// the next, so it's kept as the `suspect`, and tried first.
fn Airspace.is_next_clear(self, from: Point, to: Point, edit suspect: Segment?) -> Bool {
  (leg, clearance) = (Segment { from, to }, @site.drone.clearance_cm)
  if suspect is some(wall) and not geometry.are_apart(leg, wall, clearance) { return false }
  suspect =
    @walls.first_where(wall => not geometry.are_apart(leg, wall, clearance)) else return true
  false
}

// The cost of one straight leg. No way between the two points costs less.
pub fn Airspace.leg_cost(self, from: Point, to: Point) -> Int {
  if from == to { return 0 }
  from.squared_distance(to).isqrt() + 1 + @site.drone.turn_seconds * @site.drone.airspeed_cm_s
}

// This is in proportion to the leg's time there and back, and in calm air it equals its cost. A
// steady wind adds the same to the difference between out and home on every way, so the way of
// least effort is the quickest in both directions. Legs that are far beyond any battery count
// alike.
fn Airspace.leg_effort(self, from: Point, to: Point) -> u32 {
  if from == to { return 0 }
  cm = @site.drone.crosswind_cm(@site.wind, Segment { from, to })
  u32(cm.to_int_clamped(0, 1 << 31) + 1)
}

pub fn Airspace.leg_ms(self, from: Point, to: Point) -> Int {
  @site.drone.leg_ms(@site.wind, Segment { from, to })
}

pub fn Airspace.ms_along(self, points: [Point]) -> Int {
  var ms = 0
  for i in 1..points.size { ms += @leg_ms(points[i - 1], points[i]) }
  ms
}

fn Airspace.way_through(self, take points: List<Point>) -> Way {
  var cost = 0
  for i in 1..points.size { cost += @leg_cost(points[i - 1], points[i]) }
  Way { points, cost }
}

// ## Laying out the bends

// How far a detour keeps from an obstacle.
fn Airspace.radius(self) -> F64 { F64(@site.drone.clearance_cm) + plane.rounding_margin_cm }

// A place that's nearer to a wall than the bends are may be in a nook, out of sight of them all.
// Returns points that it can fly straight out to. The edges of a nook's mouth run square to the
// lines from its walls to the place, so those are the directions that are tried.
fn Airspace.doorsteps(self, place: Point) -> List<Point> {
  here = plane.vector(place)
  furthest_bend = @radius() / (max_turn / 2.0).cos() + plane.rounding_margin_cm
  var points = List<Point>()
  for wall in @walls {
    away = here - here.nearest_on(wall)
    if away.length() > furthest_bend { continue }
    step = Vector { x: away.angle().cos(), y: away.angle().sin() }.left() * @radius()
    for point in [here + step, here - step] { points.push_unique(point.nearest_point()) }
  }

  points.filter(it => @is_clear(place, it))
}

// Returns points on the outer side of each corner, such that the legs between them stay `radius`
// from it. Those for a hollow corner are inside the obstacle, where no way leads.
fn bends_around(outline: [Point], radius: F64) -> List<Point> {
  sides = geometry.sides(outline).filter(side => side.from != side.to)
  if sides.is_empty() { return arc(outline[0], radius, 0.0, tau) }

  var points = List<Point>()
  for i, side in sides {
    (arriving, leaving) = (plane.along(side), plane.along(sides[(i + 1) % sides.size]))
    turn = leaving.relative_to(arriving).angle()
    outward = if turn > 0.0 { -arriving.left() } else { arriving.left() }
    points.append(arc(side.to, radius, outward.angle(), turn))
  }

  points
}

fn arc(centre: Point, radius: F64, start: F64, turn: F64) -> List<Point> {
  count = (turn.abs() / max_turn).ceil().to_int(0, 8) else panic("a turn is a circle at most")
  List.filled_by(count, i => {
    step = turn / F64(count)
    angle = start + step * (F64(i) + 0.5)
    offset = Vector { x: angle.cos(), y: angle.sin() } * (radius / (step / 2.0).cos())
    (plane.vector(centre) + offset).nearest_point()
  })
}

// Links the points that can see each other, and keeps those that can be reached from the first.
fn Airspace.linked(self, points: [Point]) -> List<Bend> {
  var links = List<(Int, Int)>(), suspect: Segment? = none
  for i, point in points {
    for j in 0..i {
      if @is_next_clear(point, points[j], edit suspect) { links.push((i, j)) }
    }
  }

  network = graph.Network.undirected(points.size, links) else panic("each link joins two points")

  // allow(slow-guard): it only looks at the one starting point.
  paths = network.shortest_paths([0], links.map(((i, j)) => @leg_effort(points[i], points[j])))

  var bends = List<Bend>(), positions = Map<Int, Size>()
  for i in 0..points.size {
    if paths.cost(i) is not none { positions[i] = positions.size }
  }

  for i, at in points {
    path = paths.path(i) else continue
    way = @way_through(path.nodes.map(node => points[node]))
    bends.push(Bend {
      at,
      neighbors: network.successors(i)
        .map(node => positions.get(node) else panic("it's linked to a bend")),
      from_launch: way,
      effort: path.cost,
      out_ms: @ms_along(way.points),
      home_ms: @ms_along(way.points.reversed()),
    })
  }

  bends
}

// ## To and from the launch point

// Returns none if there's no way to the place.
pub fn Airspace.access(self, place: Point) -> Access? {
  if @is_clear(@site.launch, place) { return @access_by(0, place) }
  if not @is_clear(place, place) { return none }

  efforts =
    List.filled_by(@bends.size, i => (@bends[i].effort + @leg_effort(@bends[i].at, place), i))
  var quickest = Heap.of(efforts, (a, b) => a < b), suspect: Segment? = none
  while quickest.pop((a, b) => a < b) is some((_, i)) {
    if @is_next_clear(@bends[i].at, place, edit suspect) { return @access_by(i, place) }
  }

  none
}

fn Airspace.access_by(self, last_bend: Size, place: Point) -> Access {
  bend = @bends[last_bend]
  Access {
    place,
    last_bend,
    cost: bend.from_launch.cost + @leg_cost(bend.at, place),
    out_ms: bend.out_ms + @leg_ms(bend.at, place),
    home_ms: @leg_ms(place, bend.at) + bend.home_ms,
  }
}

// The way home is the same points in reverse.
pub fn Airspace.way_out(self, access: Access) -> List<Point> {
  @bends[access.last_bend].from_launch.points + [access.place]
}

// ## Onto a strip

// Returns where to join a line for its start, and where for its end, or none if it's blocked.
// That's at the end itself if there's a way there. But an end in a nook between two obstacles'
// clearances may be out of sight of every bend, and then it's reached along the line. If the whole
// line is in a nook, each end is reached from a doorstep.
pub fn Airspace.entrances(self, line: Segment) -> (Access, Access)? {
  if not @is_clear(line.from, line.to) { return none }

  (first, last) = (@access(line.from), @access(line.to))
  anywhere = first
    else last
    else @access_along(line, F64.infinity())
    else return (try @access_by_doorstep(line.from), try @access_by_doorstep(line.to))
  nook_cm = 2.0 * F64(@site.drone.clearance_cm)
  (
    first else @access_along(line, nook_cm) else anywhere,
    last else @access_along(line.reversed(), nook_cm) else anywhere,
  )
}

// Tries the point that's so far along the line, or its middle if that's nearer.
fn Airspace.access_along(self, line: Segment, cm: F64) -> Access? {
  fraction = min(cm / plane.along(line).length(), 0.5)
  place = (plane.vector(line.from) + plane.along(line) * fraction).nearest_point()

  // Rounding has moved the place a little off the line.
  if @is_clear(place, line.from) and @is_clear(place, line.to) { @access(place) } else { none }
}

fn Airspace.access_by_doorstep(self, place: Point) -> Access? {
  @doorsteps(place).filter_map(it => @access(it)).min_by(it => it.cost)
}

// A run-up with no room at all starts where its line does. It's enough if it's at least half of
// what was asked for.
pub data RunUp { start: Point, is_enough: Bool }

// Returns the run-up to a line that isn't blocked. If an obstacle is in the way, it's cut to as
// many whole metres as are clear.
pub fn Airspace.run_up(self, line: Segment) -> RunUp {
  claim geometry.is_within(result.start, line.from, @site.drone.run_up_cm)

  asked = @site.drone.run_up_cm
  if asked == 0 { return RunUp { start: line.from, is_enough: true } }

  var cm = asked, suspect: Segment? = none
  while cm > 0 {
    start = line.point_behind(cm)
    if @is_next_clear(start, line.from, edit suspect) {
      return RunUp { start, is_enough: 2 * cm >= asked }
    }

    cm = (cm - 1) / 100 * 100
  }

  RunUp { start: line.from, is_enough: false }
}

// ## Between two places

// Returns the cheapest way, or none if there's none that costs less than `limit`. This is an A*
// search, where a lead's score is the least that it could cost in all.
pub fn Airspace.way(self, from: Point, to: Point, limit: Int) -> Way? {
  if @leg_cost(from, to) >= limit { return none }
  if @is_clear(from, to) { return Way { points: [from, to], cost: @leg_cost(from, to) } }

  remaining = @bends.map(bend => @leg_cost(bend.at, to))
  var search = Search(@bends.size, limit, i => @leg_cost(from, @bends[i].at) + remaining[i])
  var near_start: Segment? = none, near_end: Segment? = none
  while search.follow(i => @is_next_clear(from, @bends[i].at, edit near_start)) is some(lead) {
    (bend, cost) = (@bends[lead.bend], lead.score - remaining[lead.bend])
    if @is_next_clear(bend.at, to, edit near_end) { return @way_by(from, search, lead.bend, to) }

    for next in bend.neighbors {
      score = cost + @leg_cost(bend.at, @bends[next].at) + remaining[next]
      search.offer(Lead { score, bend: next, previous: lead.bend })
    }
  }

  none
}

fn Airspace.way_by(self, from: Point, search: Search, last_bend: Size, to: Point) -> Way {
  @way_through([from] + search.path_to(last_bend).map(i => @bends[i].at) + [to])
}

// ## From one place to many

// The quickest way in the wind from one place to each bend, scored in milliseconds.
pub type Reach { from: Point, by_ms: Search }

// This is Dijkstra's search. It takes about as long as one long `way`, and then serves any number
// of places.
pub fn Airspace.reach(self, from: Point) -> Reach {
  var search = Search(@bends.size, Int.max_value(), i => @leg_ms(from, @bends[i].at))
  var near_start: Segment? = none
  while search.follow(i => @is_next_clear(from, @bends[i].at, edit near_start)) is some(lead) {
    bend = @bends[lead.bend]
    for next in bend.neighbors {
      if search.followed[next] is not none { continue }
      ms = lead.score + @leg_ms(bend.at, @bends[next].at)
      search.offer(Lead { score: ms, bend: next, previous: lead.bend })
    }
  }

  Reach { from, by_ms: search }
}

// Returns none if every way takes longer than `limit_ms`.
pub fn Airspace.quickest_way(self, reach: Reach, to: Point, limit_ms: Int) -> Way? {
  if @leg_ms(reach.from, to) > limit_ms { return none }
  if @is_clear(reach.from, to) { return @way_through([reach.from, to]) }

  last_legs = reach.by_ms.followed.filter_map(found => {
    lead = try found
    ms = lead.score + @leg_ms(@bends[lead.bend].at, to)
    if ms <= limit_ms { Lead { ..lead, score: ms } } else { none }
  })

  var leads = Heap.of(last_legs, is_better), near_end: Segment? = none
  while leads.pop(is_better) is some(lead) {
    if @is_next_clear(@bends[lead.bend].at, to, edit near_end) {
      return @way_by(reach.from, reach.by_ms, lead.bend, to)
    }
  }

  none
}
