// Joins a sweep's strips into flights: the first by itself, and then the rest together. A flight
// starts with the strip that's nearest to the launch point, and then keeps taking the nearest one
// that still lets it get home.
import ./airspace { Access, Airspace, RunUp }
import ./drone { FlightMs, Wind }
import ./flight { Reason }
import ./geometry { Point, Segment }
import ./plane
import ./route { Waypoint }
import ./survey { Survey }

// Finding a way is slow among obstacles, so only this many passes are tried for each join, unless
// none of them fits.
const shortlist_size = 8

// The batteries only leave their listed order to fly at least a metre more.
const min_gain_nm = 1_000_000_000

pub type Planner { airspace: Frozen<Airspace>, strip_count: Size, passes: List<Pass> }

// One strip, flown in one of its two directions. A strip that's blocked has no passes. Its
// `entrance` and its `end` are the ends of its `line`, unless those are in a nook.
data Pass {
  strip: Size,
  line: Segment,
  run_up: RunUp,
  start: Access,     // the run-up's start if there's a way there, and otherwise the entrance
  entrance: Access,  // what the strip's nearness is judged by
  end: Access,
  ms: Int,
}

// A pass, and the way to its start from wherever the drone was.
data Visit { way: List<Point>, pass: Pass }

pub data Proposal { battery: Int, route: List<Waypoint> }

// The later flights are saved in one step, so a restart never finds only some of them.
pub type Step = start(Proposal) | finish(flights: List<Proposal>, reasons: List<Reason>)

pub fn Planner.new(airspace: Frozen<Airspace>, strips: [Segment]) -> Planner {
  var passes = List<Pass>(), lane = List<(Pass, Pass)>()
  for strip, line in strips {
    (first, last) = airspace.entrances(line) else continue
    if lane.last() is some((before, _)) and before.line.to != line.from {
      passes.append(allowed(lane))
      lane.clear()
    }

    back = line.reversed()
    lane.push(
      (
        Pass(airspace, strip, line, airspace.run_up(line), first, last),
        Pass(airspace, strip, back, airspace.run_up(back), last, first),
      )
    )
  }

  Planner { airspace, strip_count: strips.size, passes: passes + allowed(lane) }
}

// Returns the passes that may be flown, given both for each of some strips that join end to end. If
// just one end of a strip has room for enough of a run-up, it's only flown from that end. But in a
// divided lane with room at neither end, that would have every strip flown outward from the middle.
fn allowed(lane: [(Pass, Pass)]) -> List<Pass> {
  if lane.is_empty() { return [] }

  is_hemmed_in = not lane[0].0.run_up.is_enough and not lane[lane.size - 1].1.run_up.is_enough
  var passes = List<Pass>()
  for (ahead, back) in lane {
    is_either_way = is_hemmed_in or ahead.run_up.is_enough == back.run_up.is_enough
    if is_either_way or ahead.run_up.is_enough { passes.push(ahead) }
    if is_either_way or back.run_up.is_enough { passes.push(back) }
  }

  passes
}

pub fn Planner.for_survey(survey: Survey) -> Planner {
  Planner(Frozen.of(Airspace(survey.site.in_wind(wind_for(survey)))), survey.strips)
}

// A planner's ways and times are for one wind.
pub fn Planner.suits(self, survey: Survey) -> Bool { @airspace.site.wind == wind_for(survey) }

// Nothing can be timed in a wind that grounds the drone. A planner then only has to say which
// strips are blocked, and any wind will do for that.
fn wind_for(survey: Survey) -> Wind {
  if survey.is_grounded() { survey.site.wind } else { survey.wind() }
}

fn Pass.new(
  airspace: Airspace,
  strip: Size,
  line: Segment,
  run_up: RunUp,
  entrance: Access,
  end: Access,
) -> Pass {
  start = if run_up.start == line.from {
    entrance
  } else {
    airspace.access(run_up.start) else entrance
  }

  var pass = Pass { strip, line, run_up, start, entrance, end, ms: 0 }
  pass.ms = airspace.ms_along(pass.lead_in() + [line.to, end.place])
  pass
}

// Returns the points from the pass's start to its line's. If the run-up starts in a nook, the drone
// first backs along it.
fn Pass.lead_in(self) -> List<Point> {
  if @start.place == @run_up.start { return [@run_up.start, @line.from] }
  [@start.place, @line.from, @run_up.start, @line.from]
}

// Returns the pass as it's flown after another. One that carries straight on needs no run-up.
// Strips only share an end if they're in the same lane.
fn Pass.after(self, last: Pass, airspace: Airspace) -> Pass {
  if @line.from != last.line.to or last.end.place != last.line.to { return self }
  Pass(airspace, @strip, @line, RunUp { start: @line.from, is_enough: true }, @entrance, @end)
}

// Returns the rest of the plan if the survey has a next flight. Otherwise returns a flight for the
// first free battery that can photograph anything, and if there's none, the plan is finished.
pub fn Planner.next_step(self, survey: Survey) -> Step {
  require @suits(survey)

  // The first flight doesn't wait for the others.
  claim if survey.next_flight() is none { Planner.take_turns never called }

  if survey.is_grounded() { return :finish([], @reasons_with_no_range()) }

  open = @passes.filter(pass => not survey.is_assigned(pass.strip))
  free = free_batteries(survey)
  reasons = @reasons(survey.site.drone.landing_deadline_ms(drone.longest(survey.batteries)))
  if survey.next_flight() is not none {
    return :finish(@share(survey, open, free, reasons), reasons)
  }

  for battery in free {
    if @propose(survey, open, battery) is some(first) { return :start(first) }
  }

  :finish([], reasons)
}

fn free_batteries(survey: Survey) -> List<Int> {
  List.filled_by(survey.batteries.size, i => i).filter(battery => not survey.is_in_use(battery))
}

// Returns none if the battery is too short for all of the passes.
fn Planner.propose(self, survey: Survey, open: [Pass], battery: Int) -> Proposal? {
  visits = @tour(open, survey.site.drone.landing_deadline_ms(survey.batteries[battery]))
  if visits.is_empty() { none } else { Proposal { battery, route: @route(visits) } }
}

pub fn Step.apply_to(self, edit survey: Survey) {
  match self {
    :start(first) => survey.add_flight(first.battery, first.route)
    :finish(flights, reasons) => {
      for flight in flights { survey.add_flight(flight.battery, flight.route) }
      survey.finish(reasons)
    }
  }
}

// Says for each strip why it would be left out.
fn Planner.reasons(self, best_deadline_ms: Int) -> List<Reason> {
  var reasons = @reasons_with_no_range()
  for pass in @passes {
    if @fits_alone(pass, best_deadline_ms) { reasons[pass.strip] = :out_of_batteries }
  }

  reasons
}

fn Planner.reasons_with_no_range(self) -> List<Reason> {
  var reasons = List.filled(@strip_count, Reason.blocked)
  for pass in @passes { reasons[pass.strip] = :out_of_range }
  reasons
}

pub data Estimate { ms: Int, flown: List<Size> }

// Times one endless flight over every strip that isn't blocked, and lists those strips. A strip
// that starts without enough of a run-up counts its own leg twice, or having no room would look
// quick.
pub fn Planner.estimate(self) -> Estimate {
  visits = @tour(@passes, Int.max_value())
  home_ms = visits.last()?.pass.end.home_ms else 0
  again_ms = visits
    .filter(visit => not visit.pass.run_up.is_enough)
    .sum(visit => @airspace.leg_ms(visit.pass.line.from, visit.pass.line.to))
  Estimate {
    ms: visits.sum(visit => @airspace.ms_along(visit.way) + visit.pass.ms) + home_ms + again_ms,
    flown: visits.map(visit => visit.pass.strip),
  }
}

// ## Sharing the strips among the batteries

// The batteries take their strips in the listed order, unless shortest first leaves enough less.
fn Planner.share(
  self,
  survey: Survey,
  open: [Pass],
  free: [Int],
  reasons: [Reason],
) -> List<Proposal> {
  // Sharing never leaves more unflown than the listed order would.
  claim left_nm(survey, result) <= left_nm(survey, @take_turns(survey, open, free))

  listed = @take_turns(survey, open, free)
  has_run_out = strips_left(survey, listed).any(strip => reasons[strip] is :out_of_batteries)
  shortest_first = free.sorted_by(battery => survey.batteries[battery])
  if not has_run_out or shortest_first == free { return listed }

  other = @take_turns(survey, open, shortest_first)
  if left_nm(survey, listed) - left_nm(survey, other) >= min_gain_nm { other } else { listed }
}

// Has each battery in turn make a flight from the strips that are left. Whatever the turns, the
// flights are returned in the order of their batteries' positions.
fn Planner.take_turns(self, survey: Survey, passes: [Pass], batteries: [Int]) -> List<Proposal> {
  var flights = List<Proposal>(), open = copy passes
  for battery in batteries {
    flight = @propose(survey, open, battery) else continue
    taken = strips_in([flight])
    open.retain(pass => not taken.has(pass.strip))
    flights.push(flight)
  }

  flights.sorted_by(it => it.battery)
}

fn strips_in(flights: [Proposal]) -> Set<Int> {
  Set.of(flights.flat_map(flight => flight.route.filter_map(it => it.strip)))
}

// Returns the strips that no flight would have, if these were added to the survey.
fn strips_left(survey: Survey, flights: [Proposal]) -> List<Int> {
  taken = strips_in(flights)
  List
    .filled_by(survey.strips.size, i => i)
    .filter(strip => not taken.has(strip) and not survey.is_assigned(strip))
}

fn left_nm(survey: Survey, flights: [Proposal]) -> Int {
  strips_left(survey, flights).sum(strip => plane.length_nm(survey.strips[strip]))
}

// ## Choosing the strips

fn Planner.takeoff_ms(self) -> Int { 1_000 * @airspace.site.drone.takeoff_seconds }

// Returns whether a drone that's at the pass's start at that time can fly it and get home.
fn Pass.fits(self, start_ms: Int, deadline_ms: Int) -> Bool {
  start_ms <= @latest_start_ms(deadline_ms)
}

fn Pass.latest_start_ms(self, deadline_ms: Int) -> Int { deadline_ms - @ms - @end.home_ms }

fn Planner.fits_alone(self, pass: Pass, deadline_ms: Int) -> Bool {
  pass.fits(@takeoff_ms() + pass.start.out_ms, deadline_ms)
}

// This is empty only if no pass fits in a flight of its own.
fn Planner.tour(self, passes: [Pass], deadline_ms: Int) -> List<Visit> {
  // These are positions in `passes`, since taking one out moves all that follow it.
  var open = List.filled_by(passes.size, i => i).filter(i => @fits_alone(passes[i], deadline_ms))
  first = passes[open.min_by(i => passes[i].entrance.cost) else return []]
  var visits = List<Visit>(), ms = @takeoff_ms()
  var next: Visit? = Visit { way: @airspace.way_out(first.start), pass: first }
  while next is some(visit) {
    ms += @airspace.ms_along(visit.way) + visit.pass.ms
    open.retain(i => passes[i].strip != visit.pass.strip)
    visits.push(visit)
    nearest = @shortlist(passes, open, visit.pass, ms, deadline_ms)
    next = @nearest_visit(nearest, visit.pass.end.place, ms, deadline_ms)
      else @last_resort(passes, edit open, visits, ms, deadline_ms)
  }

  visits
}

fn Planner.nearest_visit(self, passes: [Pass], here: Point, ms: Int, deadline_ms: Int) -> Visit? {
  var best: Visit? = none, least_cost = Int.max_value()
  for pass in passes {
    direct = @airspace.way(here, pass.entrance.place, least_cost) else continue
    way = if pass.start == pass.entrance {
      direct
    } else {
      @airspace.way(here, pass.start.place, Int.max_value()) else panic("both can be reached")
    }

    if pass.fits(ms + @airspace.ms_along(way.points), deadline_ms) {
      best = Visit { way: way.points, pass }
      least_cost = direct.cost
    }
  }

  best
}

// Returns the nearest open passes that would fit if nothing were in the way, nearest first.
fn Planner.shortlist(
  self,
  passes: [Pass],
  open: [Int],
  last: Pass,
  ms: Int,
  deadline_ms: Int,
) -> List<Pass> {
  here = last.end.place
  var nearest = List<(Int, Pass)>()
  for i in open {
    distance = here.squared_distance(passes[i].entrance.place)
    if nearest.get(shortlist_size - 1) is some((furthest, _)) and distance >= furthest { continue }
    pass = passes[i].after(last, @airspace)
    if not pass.fits(ms + @airspace.leg_ms(here, pass.start.place), deadline_ms) { continue }
    nearest.insert(nearest.partition_point(((other, _)) => other <= distance), (distance, pass))
    nearest.truncate(shortlist_size)
  }

  nearest.map(((_, pass)) => pass)
}

// Returns the nearest of all the passes that are left, of those that fit by the quickest way to
// them. A flight only goes home if there's none. The whole shortlist may have been just across a
// wire, so the passes that are found not to fit stop being `open`, and don't fill the next one.
fn Planner.last_resort(
  self,
  passes: [Pass],
  edit open: List<Int>,
  visits: [Visit],
  ms: Int,
  deadline_ms: Int,
) -> Visit? {
  last = visits[visits.size - 1].pass
  (here, taken) = (last.end.place, Set.of(visits.map(it => it.pass.strip)))
  var hopeful = List<(Int, Pass)>()
  for i, candidate in passes {
    if taken.has(candidate.strip) { continue }
    pass = candidate.after(last, @airspace)
    if pass.fits(ms + @airspace.leg_ms(here, pass.start.place), deadline_ms) {
      hopeful.push((i, pass))
    }
  }

  if hopeful.is_empty() { return none }
  hopeful.sort_by_int(((_, pass)) => here.squared_distance(pass.entrance.place))

  reach = @airspace.reach(here)
  var best: Visit? = none, least_cost = Int.max_value(), too_far = Set<Int>()
  for (i, pass) in hopeful {
    if @airspace.leg_cost(here, pass.entrance.place) >= least_cost { break }
    spare_ms = pass.latest_start_ms(deadline_ms) - ms
    way = @airspace.quickest_way(reach, pass.start.place, spare_ms) else {
      too_far.add(i)
      continue
    }

    direct = @airspace.quickest_way(reach, pass.entrance.place, Int.max_value())
      else panic("both can be reached")
    if direct.cost < least_cost {
      best = Visit { way: way.points, pass }
      least_cost = direct.cost
    }
  }

  open.retain(i => not too_far.has(i))
  best
}

// ## Writing the route

fn Planner.route(self, visits: [Visit]) -> List<Waypoint> {
  require not visits.is_empty()

  var waypoints: List<Waypoint> = [Waypoint { at: @airspace.site.launch, ms: @takeoff_ms() }]
  for visit in visits {
    for point in visit.way + visit.pass.lead_in() { @fly_to(edit waypoints, point, none) }
    @fly_to(edit waypoints, visit.pass.line.to, visit.pass.strip)
    @fly_to(edit waypoints, visit.pass.end.place, none)
  }

  way_home = @airspace.way_out(visits[visits.size - 1].pass.end).reversed()
  for point in way_home { @fly_to(edit waypoints, point, none) }
  waypoints
}

fn Planner.fly_to(self, edit waypoints: List<Waypoint>, at: Point, strip: Int?) {
  last = waypoints[waypoints.size - 1]
  if at == last.at { return }
  ms = FlightMs.of(last.ms + @airspace.leg_ms(last.at, at)) else panic("a tour fits in its battery")
  waypoints.push(Waypoint { at, ms, strip })
}
