// The plan for one field. Other modules can change it only through its methods, so whatever the
// planner proposes, the claims below hold for every survey that's saved or sent.
part survey_v1

import server/store
import ./drone { Batteries, BatterySeconds, Wind, max_batteries }
import ./flight { Flight, Reason, Unreachable, follows_strips }
import ./geometry { Segment }
import ./refusal { Refusal }
import ./route { Waypoint }
import ./site { Site }
import ./timing

// Of the flights that have left the plan, so many on each battery can still land.
const max_kept = 10

// A flight that a report took out of the plan, as it was last sent. It may have been flown anyway.
data Withdrawn {
  flight: Frozen<Flight>,  // There can be ten plans' worth, so copies of a survey share them.
  replan: Size,            // the one that withdrew it, and may yet put it back
  can_land: Bool = true,   // false only in a replan that an earlier server began
}

pub type Survey {
  pub readonly site: Site,  // with the wind that it had at first
  pub readonly bearing_degrees: Int,
  pub readonly strips: List<Segment>,
  pub readonly batteries: Batteries,
  pub readonly flights: List<Flight> = [],
  pub readonly unreachable: List<Unreachable> = [],
  pub readonly is_complete: Bool = false,  // false while there may be more flights to come
  pub readonly replans: Size = 0,
  reported_wind: Wind? = none,
  last_number: Size = 0,
  withdrawn: List<Withdrawn> = [],  // in the order that they left
}
  // Every flight is sound, and fits its battery. But one that's reported as landed needn't fit what
  // its battery has since been said to hold.
  claim every flight in @flights {
    0 <= flight.battery < @batteries.size
      and flight.is_sound(@site, @strips)
      and (flight.strips_flown is not none
        or route.fits_battery(@site.drone, @batteries[flight.battery], flight.route))
  }

  // Until it's flown, its wind is the one that was last reported, and all of its strips are its
  // own.
  claim every flight in @flights {
    flight.is_flown
      or (flight.wind_at(@site) == (@reported_wind else @site.wind) and flight.strips_flown is none)
  }

  // No battery is used twice.
  claim every battery in 0..@batteries.size { @flights.count(it => it.battery == battery) <= 1 }

  // No two flights have the same number.
  // allow(slow-guard): there's one flight for each battery at most.
  claim every flight in @flights { @flights.count(it => it.number == flight.number) == 1 }

  // Every number has been issued, and one that's withdrawn can only go back to the same flight.
  // allow(slow-guard): there are about a dozen for each battery at most.
  claim are_numbered(@flights + flights_of(@withdrawn), @last_number)

  // No strip is assigned twice. Once the plan is complete, just the others are listed, once each.
  // allow(slow-guard): only the store reads a Survey, and a sweep has 2,000 strips at most.
  claim every strip in 0..@strips.size {
    assigned = @flights.sum(flight => flight.own_part().count(it => it.strip == strip))
    listed = @unreachable.count(it => it.strip == strip)
    if @is_complete { assigned + listed == 1 } else { assigned <= 1 and listed == 0 }
  }

  // A flight that leaves the plan is kept as it was, in case it's reported as landed.
  claim every method {
    every flight in old @flights {
      @flights.any(it => it.number == flight.number)
        or @withdrawn.any(it => it.can_land and it.flight.value == flight)
    }
  }

  // It's only forgotten once it's put back, or its battery is spent, or ten others have left that.
  claim every method {
    every was in old @withdrawn {
      not was.can_land
        or @withdrawn.has(was)
        or @flights.any(it => it.number == was.flight.number)
        or @is_spent(was.flight.battery)
        or @withdrawn.count(it => it.can_land and it.flight.battery == was.flight.battery)
          >= max_kept
    }
  }

  // No change makes a withdrawn flight unsound. A claim on the type itself would be tested whenever
  // the store reads a survey, which is too slow for ten plans' worth of routes.
  claim every method {
    if withdrawn_are_sound(old self) { withdrawn_are_sound(self) }
  }

  // While the drone can't outrun the wind, there's no flight to fly.
  claim every method {
    if not (old self).is_grounded() or (old self).next_flight() is none {
      not @is_grounded() or @next_flight() is none
    }
  }

  claim every method { keeps_flown(old self, self) }

  // A number never comes to mean another flight, so a mark is for the flight that the tablet had.
  claim every method {
    @last_number >= old @last_number and every flight in @numbered() {
      flight.number > old @last_number or any earlier in (old self).numbered() {
        earlier.number == flight.number and earlier.repeats(flight)
      }
    }
  }

  claim every method {
    @site == old @site and @bearing_degrees == old @bearing_degrees and @strips == old @strips
  }

  // No flight ever goes inside an obstacle. This isn't asked of a survey that's being read back,
  // since one that was saved before the rule was proved may break it.
  claim every method {
    if stays_outside(old self) { stays_outside(self) }
  }

pub fn Survey.new(
  site: Site,
  bearing_degrees: Int,
  strips: List<Segment>,
  batteries: Batteries,
) -> Survey {
  claim result.site == site and result.strips == strips and result.batteries == batteries
  claim result.flights.is_empty() and stays_outside(result) and withdrawn_are_sound(result)

  Survey { site, bearing_degrees, strips, batteries }
}

// Returns whether every flight that had been marked as flown is still there, exactly as it was.
pub fn keeps_flown(before: Survey, after: Survey) -> Bool {
  before.flights.all(flight => not flight.is_flown or after.flights.has(flight))
}

pub spec fn stays_outside(survey: Survey) -> Bool {
  every flight in survey.flights { route.stays_outside(survey.site, flight.route) }
}

// Each is on one of the survey's batteries, is safe in its own wind, and has whole strips, once
// each.
pub spec fn withdrawn_are_sound(survey: Survey) -> Bool {
  every it in survey.withdrawn {
    0 <= it.flight.battery < survey.batteries.size
      and it.flight.is_sound(survey.site, survey.strips)
      and every strip in 0..survey.strips.size {
        it.flight.route.count(waypoint => waypoint.strip == strip) <= 1
      }
  }
}

spec fn flights_of(withdrawn: [Withdrawn]) -> [Flight] { withdrawn.map(it => it.flight.value) }

// The flights whose numbers are in the plan, or may come back to it.
spec fn Survey.numbered(self) -> [Flight] { @flights + flights_of(@withdrawn) }

spec fn are_numbered(flights: [Flight], last_number: Int) -> Bool {
  every flight in flights {
    1 <= flight.number <= last_number
      and every other in flights { other.number != flight.number or other.repeats(flight) }
  }
}

pub fn Survey.wind(self) -> Wind { @reported_wind else @site.wind }

// The site that flights are planned for.
fn Survey.current_site(self) -> Site { @site.in_wind(@wind()) }

pub fn Survey.is_grounded(self) -> Bool { not @site.drone.outruns(@wind()) }

pub fn Survey.is_assigned(self, strip: Int) -> Bool {
  claim result == (@flights.sum(flight => flight.own_part().count(it => it.strip == strip)) > 0)

  @flights.any(flight => flight.own_part().any(it => it.strip == strip))
}

pub fn Survey.is_in_use(self, battery: Int) -> Bool { @flights.any(it => it.battery == battery) }

fn Survey.is_spent(self, battery: Int) -> Bool {
  @flights.any(it => it.is_flown and it.battery == battery)
}

fn Survey.can_still_land(self, withdrawn: Withdrawn) -> Bool {
  withdrawn.can_land and not @is_spent(withdrawn.flight.battery)
}

// Returns whether any of a flight's first so many strips is a flown flight's own.
fn Survey.repeats_pictures(self, flight: Flight, count: Int) -> Bool {
  route.first_part(flight.route, count).any(waypoint => {
    strip = waypoint.strip else return false
    @flights.any(other => other.is_flown and other.own_part().any(it => it.strip == strip))
  })
}

// The flight that's to be flown next, which may be in the air. Flights are kept in the order that
// they're sent.
pub fn Survey.next_flight(self) -> read Flight? { @flights.first_where(it => not it.is_flown) }

// ## Planning

pub fn Survey.accepts(self, battery: Int, waypoints: [Waypoint]) -> Bool {
  not @is_complete
    and not @is_grounded()
    and 0 <= battery < @batteries.size
    and not @is_in_use(battery)
    and route.fits_battery(@site.drone, @batteries[battery], waypoints)
    and @is_flyable(@wind(), waypoints)
    and waypoints.all(it => it.strip is not some(strip) or not @is_assigned(strip))
}

// The route is safe, and has only whole strips, once each.
fn Survey.is_flyable(self, wind: Wind, waypoints: [Waypoint]) -> Bool {
  @site.has_clear_launch()
    and route.is_safe(@site.in_wind(wind), waypoints)
    and follows_strips(waypoints, @strips)
    and waypoints.all(waypoint => {
      strip = waypoint.strip else return true
      waypoints.count(it => it.strip == strip) == 1
    })
}

pub fn Survey.add_flight(edit self, battery: Int, waypoints: List<Waypoint>) {
  claim @batteries == old @batteries and @replans == old @replans
  claim @wind() == (old self).wind() and not @is_complete
  claim @flights.last() is some(added)
    and @flights == old @flights + [added]
    and added.battery == battery
    and added.route == waypoints
    and not added.is_flown
    and @withdrawn == (old @withdrawn).filter(it => it.flight.number != added.number)

  // A flight that a replan leaves on its path keeps its number, since it may be in the air already.
  spec twin = (old @withdrawn).last_where(
    it => it.replan == old @replans and it.flight.has_path(battery, waypoints)
  )
  claim if twin is some(same) { @flights.last()?.number == same.flight.number }

  if not @accepts(battery, waypoints) { panic("the planner proposed a flight that breaks a rule") }
  proof route.safe_route_stays_outside(@current_site(), waypoints)

  // The new flight has each of its strips once, and no other flight has them.
  prove every strip in 0..@strips.size {
    waypoints.count(it => it.strip == strip) <= if @is_assigned(strip) { 0 } else { 1 }
  }

  same =
    @withdrawn.last_where(it => it.replan == @replans and it.flight.has_path(battery, waypoints))
  number = same?.flight.number else (@last_number + 1)
  @last_number = max(@last_number, number)
  @flights.push(Flight { number, battery, wind: @wind(), route: waypoints })
  @withdrawn.retain(it => it.flight.number != number)
}

// Ends the plan, and lists every strip that no flight has. `reasons` has one for each of the
// survey's strips.
pub fn Survey.finish(edit self, reasons: [Reason]) {
  require reasons.size == @strips.size
  claim @is_complete and @flights == old @flights and @batteries == old @batteries
  claim @replans == old @replans and @wind() == (old self).wind()
  claim @withdrawn == last_on_each_battery((old @withdrawn).filter(it => @can_still_land(it)))

  @forget_surplus()
  @unreachable = @unassigned(reasons)
  @is_complete = true
}

fn Survey.unassigned(self, reasons: [Reason]) -> List<Unreachable> {
  var left = List<Unreachable>()
  for strip, reason in reasons {
    invariant every id in 0..@strips.size {
      left.count(it => it.strip == id) == if id < strip and not @is_assigned(id) { 1 } else { 0 }
    }

    if not @is_assigned(strip) { left.push(Unreachable { strip, reason }) }
  }

  left
}

// Forgets the withdrawn flights that can no longer land. This waits for the end of a replan, since
// a flight that's put back doesn't count toward its battery's limit.
fn Survey.forget_surplus(edit self) {
  @withdrawn = last_on_each_battery(@withdrawn.filter(it => @can_still_land(it)))
}

fn last_on_each_battery(all: [Withdrawn]) -> List<Withdrawn> {
  claim every it in result { all.has(it) }
  claim every battery: Int {
    result.filter(it => it.flight.battery == battery)
      == all.filter(it => it.flight.battery == battery).last_items(max_kept)
  }

  claim every one in all {
    result.has(one) or result.count(it => it.flight.battery == one.flight.battery) >= max_kept
  }

  var kept = List<Withdrawn>()
  for i, one in reverse all {
    invariant every it in kept { all.has(it) }
    invariant every battery: Int {
      kept.filter(it => it.flight.battery == battery)
        == all[i..].filter(it => it.flight.battery == battery).last_items(max_kept)
    }

    invariant every later in all[i..] {
      kept.has(later) or kept.count(it => it.flight.battery == later.flight.battery) >= max_kept
    }

    if kept.count(it => it.flight.battery == one.flight.battery) < max_kept { kept.insert(0, one) }
  }

  kept
}

// ## What the surveyor reports

// Marking a flight again does no harm.
pub fn Survey.mark_flown(edit self, number: Int) fails Refusal {
  claim succeeds == (old @flights).any(it => it.number == number)
  claim if succeeds { @flights.any(it => it.number == number and it.is_flown) }
  claim if fails { identical(self, old self) }

  // Nothing else changes, in that flight or any other.
  claim identical(self, Survey { ..old self, flights: @flights })
  claim @flights.size == old @flights.size
  claim every i, was in old @flights {
    @flights[i] == Flight { ..was, is_flown: was.is_flown or was.number == number }
  }

  position = @flights.find_where(it => it.number == number) else fail Refusal.no_such_flight
  @flights[position].is_flown = true
}

// Records what a battery holds, and withdraws the flights that haven't been flown, so that their
// strips are planned again. The next flight stays, unless it's on that battery. The position just
// past the last battery adds one to the box.
pub fn Survey.report_battery(edit self, battery: Int, seconds: BatterySeconds) fails Refusal {
  spec is_spent = (old @flights).any(it => it.is_flown and it.battery == battery)
  claim succeeds
    == (0 <= battery <= old @batteries.size and battery < max_batteries and not is_spent)
  claim if succeeds { @batteries[battery] == seconds and not @is_complete }
  claim if succeeds { @batteries.size == max(old @batteries.size, battery + 1) }
  claim every other, held in old @batteries { other == battery or @batteries[other] == held }
  claim @wind() == (old self).wind()
  claim if fails { identical(self, old self) }

  spec flown = (old @flights).filter(it => it.is_flown)
  claim if succeeds {
    match (old @flights).first_where(it => not it.is_flown) {
      some(next) if next.battery != battery => @flights == flown + [next]
      else => @flights == flown
    }
  }

  // A report about another battery never changes the flight that's to be flown next.
  claim if (old self).next_flight() is some(next) and next.battery != battery {
    @next_flight() == next
  }

  // The count is how a call learns that its tablet's flights have been withdrawn.
  claim if succeeds { @replans == old @replans + 1 }

  if not (0 <= battery <= @batteries.size and battery < max_batteries) {
    fail Refusal.no_such_battery
  }

  if @is_spent(battery) { fail Refusal.battery_flown }

  @reopen()
  @withdraw_unflown(keeps_next: @next_flight()?.battery != battery)
  if battery == @batteries.size { @batteries.push(seconds) } else { @batteries[battery] = seconds }
}

// Records the wind, and withdraws the flights that haven't been flown. The next flight is put back
// with new times, if it still lands with its reserve.
pub fn Survey.report_wind(edit self, wind: Wind) {
  // No wind is ever forgotten, and no flight is left to fly in one that the drone can't outrun.
  claim @wind() == wind
  claim @site.drone.outruns(wind) or @next_flight() is none

  claim not @is_complete and @replans == old @replans + 1 and @batteries == old @batteries

  spec flown = (old @flights).filter(it => it.is_flown)
  claim match ((old self).next_flight(), @next_flight()) {
    (some(was), some(now)) =>
      @flights == flown + [now] and now.number == was.number and now.repeats(was)
    else => @flights == flown
  }

  next = copy @next_flight()
  @reopen()
  @withdraw_unflown(keeps_next: false)
  @reported_wind = wind
  if @is_grounded() { return }
  flight = next else return
  if timing.retimed(@current_site(), @batteries[flight.battery], flight.route) is some(waypoints) {
    prove flight.has_path(flight.battery, waypoints)
    @add_flight(flight.battery, waypoints)
  }
}

// Records that a flight photographed only so many of its strips, and makes it flown. If it's in the
// plan, the first flight that's still unflown stays. The others are withdrawn.
pub fn Survey.report_landing(edit self, number: Int, strips_flown: Int) fails Refusal {
  spec planned = (old @flights).first_where(it => it.number == number)
  spec kept =
    (old @withdrawn).first_where(it => it.flight.number == number and (old self).can_still_land(it))
  spec sent = planned else kept?.flight.value

  claim match sent {
    none => fails :no_such_flight
    some(it) if it.is_flown => fails :already_flown
    some(it) if strips_flown < 0 or strips_flown > route.strips(it.route).size => fails :bad_count
    some(it) if (old self).repeats_pictures(it, strips_flown) => fails :bad_count
    else => succeeds
  }

  claim if fails { identical(self, old self) }
  claim if succeeds { not @is_complete and @replans == old @replans + 1 }
  claim @batteries == old @batteries and @wind() == (old self).wind()

  // It's as it was last sent, and it's the only flight that becomes flown.
  claim if succeeds and sent is some(was) {
    now = Flight { ..was, is_flown: true, strips_flown }
    @flights.has(now) and @flights.all(it => it == now or (old @flights).has(it))
  }

  // The first of the other unflown flights stays, unless they were planned without this one.
  spec first_other = (old @flights).first_where(it => not it.is_flown and it.number != number)
  spec next = if planned is none { none } else { first_other }
  claim if succeeds {
    @next_flight() == next and @flights.all(it => it.is_flown or it == next)
  }

  landed = @as_landed(number, strips_flown)
  @reopen()
  match @flights.find_where(it => it.number == number) {
    some(position) => @land_in_plan(position, landed)
    none => @land_after_leaving(landed)
  }
}

// Returns the flight as the landing would leave it, or says why it can't land.
fn Survey.as_landed(self, number: Int, strips_flown: Int) -> Flight fails Refusal {
  flight = @flights.first_where(it => it.number == number)
    else @withdrawn.first_where(
      it => it.flight.number == number and @can_still_land(it)
    )?.flight.value
    else fail Refusal.no_such_flight

  if flight.is_flown { fail Refusal.already_flown }
  if not (0 <= strips_flown <= route.strips(flight.route).size) { fail Refusal.bad_count }
  if @repeats_pictures(flight, strips_flown) { fail Refusal.bad_count }
  Flight { ..flight, is_flown: true, strips_flown }
}

// The flight keeps its place, and the first one that's still unflown stays too.
fn Survey.land_in_plan(edit self, position: Int, landed: Flight) {
  require not @is_complete, 0 <= position < @flights.size
  proved require not @flights[position].is_flown
  proved require landed
    == Flight { ..@flights[position], is_flown: true, strips_flown: landed.strips_flown }

  claim identical(self, Survey { ..old self, flights: @flights, withdrawn: @withdrawn })
  claim @flights.has(landed) and @flights.all(it => it == landed or (old @flights).has(it))

  spec next = (old @flights).first_where(it => not it.is_flown and it.number != landed.number)
  claim @next_flight() == next and @flights.all(it => it.is_flown or it == next)

  prove every strip: Int {
    landed.own_part().count(it => it.strip == strip) <= landed.route.count(it => it.strip == strip)
  }

  @flights[position] = landed
  prove every k, other in old @flights { (k == position) == (other.number == landed.number) }
  @withdraw_unflown(keeps_next: true)
}

// The flights that were planned without it may have its battery and its strips, so none stays.
fn Survey.land_after_leaving(edit self, landed: Flight) {
  require not @is_complete, landed.is_flown, landed.strips_flown is not none
  proved require not @is_spent(landed.battery) and @flights.all(it => it.number != landed.number)
  proved require @withdrawn.any(
    it => it.flight.number == landed.number and it.flight.repeats(landed)
  )
  proved require landed.strips_flown is some(count) and not @repeats_pictures(landed, count)
  claim identical(self, Survey { ..old self, flights: @flights, withdrawn: @withdrawn })
  claim @flights == (old @flights).filter(it => it.is_flown) + [landed]

  // It was sound when it left. But it may have come from disk since, and only the plan's own
  // flights are checked as they're read.
  wind = landed.wind_at(@site)
  if not (0 <= landed.battery < @batteries.size and @is_flyable(wind, landed.route)) {
    panic("a flight that had left the plan breaks a rule")
  }

  @withdraw_unflown(keeps_next: false)
  proof route.safe_route_stays_outside(@site.in_wind(wind), landed.route)
  prove landed.own_part().all(it => it.strip is not some(strip) or not @is_assigned(strip))
  prove every strip: Int {
    landed.own_part().count(it => it.strip == strip) <= landed.route.count(it => it.strip == strip)
  }

  prove every strip in 0..@strips.size {
    landed.own_part().count(it => it.strip == strip) <= if @is_assigned(strip) { 0 } else { 1 }
  }

  spec flown = @flights
  prove every strip in 0..@strips.size {
    flown.sum(flight => flight.own_part().count(it => it.strip == strip))
        + landed.own_part().count(it => it.strip == strip)
      <= 1
  }

  @flights.push(landed)
  prove every strip in 0..@strips.size {
    @flights.sum(flight => flight.own_part().count(it => it.strip == strip))
      == flown.sum(flight => flight.own_part().count(it => it.strip == strip))
        + landed.own_part().count(it => it.strip == strip)
  }
}

// Every report begins a replan.
fn Survey.reopen(edit self) {
  @unreachable.clear()
  @is_complete = false
  @replans += 1
}

// Takes out the flights that haven't been flown, so that their strips are planned again.
fn Survey.withdraw_unflown(edit self, keeps_next: Bool) {
  require not @is_complete
  claim identical(self, Survey { ..old self, flights: @flights, withdrawn: @withdrawn })

  spec flown = (old @flights).filter(it => it.is_flown)
  claim match (old self).next_flight() {
    some(next) if keeps_next => @flights == flown + [next]
    else => @flights == flown
  }

  claim @withdrawn
    == old @withdrawn + (old @flights)
      .filter(it => not @flights.has(it))
      .map(it => Withdrawn { flight: Frozen.of(it), replan: @replans })

  // The next flight gets its number back if it's planned again.
  claim if not keeps_next and (old self).next_flight() is some(next) {
    @withdrawn.last_where(it => it.flight.battery == next.battery) is some(latest)
      and latest.flight.value == next
      and latest.replan == @replans
  }

  next = copy @next_flight()
  leaving = @flights.filter(it => not it.is_flown and not (keeps_next and it == next))
  @withdrawn.append(leaving.map(it => Withdrawn { flight: Frozen.of(it), replan: @replans }))
  @flights.retain(it => it.is_flown)
  if next is some(flight) {
    proof keeping_one_adds_nothing(old @flights, flight)
    proof one_on_each_battery(old @flights, flight)
    if keeps_next { @flights.push(flight) }
  }

  prove every flight in old @flights { @flights.has(flight) != leaving.has(flight) }
  prove leaving == (old @flights).filter(it => not @flights.has(it))
}

// The flown flights and one other have no more of any battery, number or strip than all of them.
proof fn keeping_one_adds_nothing(flights: [Flight], kept: Flight) {
  require flights.has(kept), not kept.is_flown

  spec both = flights.filter(it => it.is_flown) + [kept]
  claim every n: Int {
    both.count(it => it.battery == n) <= flights.count(it => it.battery == n)
  }

  claim every n: Int {
    both.count(it => it.number == n) <= flights.count(it => it.number == n)
  }

  claim every n: Int {
    both.sum(flight => flight.own_part().count(it => it.strip == n))
      <= flights.sum(flight => flight.own_part().count(it => it.strip == n))
  }

  if flights.last() is some(last) and last != kept {
    keeping_one_adds_nothing(flights[..flights.size - 1], kept)
  }
}

proof fn one_on_each_battery(flights: [Flight], flight: Flight) {
  require flights.has(flight), flights.count(it => it.battery == flight.battery) <= 1
  claim every other in flights { other.battery != flight.battery or other == flight }

  if flights.last() is some(last) and last != flight {
    one_on_each_battery(flights[..flights.size - 1], flight)
  }
}

// The first two claims on Survey, spelled out.
pub proof fn every_flight_is_safe(survey: Survey) {
  claim every flight in survey.flights {
    wind = if flight.is_flown { flight.wind_at(survey.site) } else { survey.wind() }
    route.gets_home(survey.site.in_wind(wind), flight.route)
      and route.avoids_obstacles(survey.site, flight.route)
      and flies_its_strips(flight.route, survey.strips)
  }

  claim every flight in survey.flights {
    has_landed = flight.is_flown and flight.strips_flown is not none
    has_landed
      or route.keeps_reserve(survey.site.drone, survey.batteries[flight.battery], flight.route)
  }
}

// A strip only counts as a flight's if one of its legs goes from one end of it to the other.
spec fn flies_its_strips(waypoints: [Waypoint], strips: [Segment]) -> Bool {
  every i, waypoint in waypoints {
    if waypoint.strip is some(id) {
      i > 0 and 0 <= id < strips.size and {
        ends = (waypoints[i - 1].at, waypoint.at)
        ends == (strips[id].from, strips[id].to) or ends == (strips[id].to, strips[id].from)
      }
    }
  }
}
