// Random days of marks and reports. After each one, the survey has to be what the surveyor would
// expect from README.md.
import math { tau }
import random
import /test/reading { own_strips, strips_of }
import ./airspace { Airspace }
import ./drone { Batteries, Wind }
import ./flight { Flight }
import ./geometry { Point }
import ./model
import ./planning { audited, strips_over }
import ./samples { Seconds, Surroundings, at, meadow, offset, random_site, site_with_run_up }
import ./sharing { finish_by_the_rules }
import ./site { Site }
import ./survey { Survey }

// What the surveyor knows of her day.
type Day {
  survey: Survey,
  wind: Wind,
  flown: List<Flight> = [],
  issued: List<Flight> = [],
  plan: List<Flight> = [],  // as it was last sent
  gone: List<Flight> = [],  // the flights that have left the plan, in the order that they left
}

fn Day.new(site: Site, bearing: F64, batteries: Batteries) -> Day {
  var day = Day { survey: Survey(site, 0, strips_over(site, bearing), batteries), wind: site.wind }
  day.replan(none)
  model.audit_room(day.survey)
  day
}

fn Flight.places(self) -> List<(Point, Int?)> { @route.map(it => (it.at, it.strip)) }

fn Day.unflown(self) -> List<Flight> { @survey.flights.filter(it => not it.is_flown) }

// Finishes the plan, which should so far have only that next flight.
fn Day.replan(edit self, next: Flight?) {
  expect @unflown().first() == next and @unflown().size <= 1 and @survey.wind() == @wind

  if model.is_gale(@survey.site, @wind) {
    @survey = audited(@survey)
  } else {
    finish_by_the_rules(edit @survey, Airspace(Site { ..@survey.site, wind: @wind }))
  }

  if next is not none { expect @unflown().first() == next }
  @gone.append(@plan.filter(was => @survey.flights.all(it => it.number != was.number)))
  @plan = @survey.flights
  @issued.extend(@survey.flights)
  @check_flights()
}

// No flown flight has changed, and no number has come to mean another flight.
fn Day.check_flights(self) {
  expect @survey.flights.filter(it => it.is_flown).sorted_by(it => it.number)
    == @flown.sorted_by(it => it.number)

  for was in @issued {
    now = @survey.flights.first_where(it => it.number == was.number) else continue
    expect now.battery == was.battery and now.places() == was.places()
    expect now.wind != was.wind or now.route == was.route
  }
}

// ## What she reports

fn Day.mark(edit self, flight: Flight) {
  @survey.mark_flown(flight.number)
  @flown.push_unique(Flight { ..flight, is_flown: true })
  @check_flights()
}

fn Day.report_battery(edit self, battery: Int, seconds: Seconds) {
  if @flown.any(it => it.battery == battery) { return }
  next = copy @unflown().first()
  @survey.report_battery(battery, seconds)
  @replan(if next?.battery == battery { none } else { next })
}

fn Day.report_wind(edit self, wind: Wind) {
  before = @unflown()
  @survey.report_wind(wind)
  @wind = wind
  kept = copy @unflown().first()
  @replan(kept)

  // Any flight that comes out the same keeps its number.
  for was in before {
    for now in @unflown() {
      expect (now.number == was.number)
        == (now.battery == was.battery and now.places() == was.places())
    }
  }

  next = before.first() else return
  if model.is_gale(@survey.site, wind) { return }
  spare = model.spare_seconds(@survey, next, wind)
  if kept is some(flight) {
    expect flight.number == next.number and spare >= 0.0
  } else {
    expect spare < 0.001 * F64(next.route.size)
  }
}

// Returns how many of a flight's strips come before the first that a flown flight photographed.
fn Day.most_strips(self, flight: Flight) -> Int {
  photographed = @flown.flat_map(own_strips)
  strips = strips_of(flight)
  strips.find_where(it => photographed.has(it)) else strips.size
}

fn Day.may_land(self, flight: Flight) -> Bool {
  @flown.all(it => it.battery != flight.battery)
    and @gone.filter(it => it.battery == flight.battery).last_items(10).has(flight)
}

fn Day.land(edit self, flight: Flight, edit rng: random.Rng) {
  strips_flown = rng.below(@most_strips(flight) + 1)
  others = @unflown().filter(it => it.number != flight.number)
  @survey.report_landing(flight.number, strips_flown)
  @flown.push(Flight { ..flight, is_flown: true, strips_flown })
  @replan(if @gone.has(flight) { none } else { copy others.first() })
}

// Any flight that was ever sent may have been flown, so this tries each one that has left the plan.
fn Day.try_late_landings(self) {
  for flight in @gone {
    if @flown.any(it => it.number == flight.number) { continue }

    var survey = copy @survey
    expect survey.mark_flown(flight.number) fails :no_such_flight
    if @may_land(flight) {
      strips_flown = @most_strips(flight)
      expect survey.report_landing(flight.number, strips_flown + 1) fails :bad_count
      survey.report_landing(flight.number, strips_flown)
      expect survey.flights.has(Flight { ..flight, is_flown: true, strips_flown })
    } else {
      expect survey.report_landing(flight.number, 0) fails :no_such_flight
    }
  }
}

// ## Drawing her reports

// Drawn batteries seldom run out just so, and these often do.
fn good_or_tired(edit rng: random.Rng) -> Seconds {
  [0, 170, 200, 200, 450, 450, 600][rng.below(7)]
}

fn any_day(site: Site, edit rng: random.Rng) -> Day {
  bearing = 180.0 * rng.float()
  Day(site, bearing, List.filled_by(6, _ => good_or_tired(edit rng)))
}

// This may mark none, or one that's flown already.
fn Day.mark_any(edit self, edit rng: random.Rng) {
  if copy @survey.flights.get(rng.below(6)) is some(flight) { @mark(flight) }
}

fn Day.report_any_battery(edit self, edit rng: random.Rng) {
  battery = rng.below(@survey.batteries.size + 1)
  @report_battery(battery, good_or_tired(edit rng))
}

fn Day.report_any_wind(edit self, edit rng: random.Rng) {
  share = [0.0, 0.1, 0.5, 0.8, 0.99, 1.001, 2.5][rng.below(7)]
  air = offset(at(0, 0), tau * rng.float(), share * F64(@survey.site.drone.airspeed_cm_s))
  @report_wind(Wind { to_east_cm_s: air.x, to_north_cm_s: air.y })
}

fn Day.take_a_turn(edit self, edit rng: random.Rng) {
  (unflown, landable) = (@unflown(), @gone.filter(it => @may_land(it)))
  match rng.below(7) {
    0 => if rng.choice(unflown) is some(flight) { @mark(flight) }
    1 => @report_any_battery(edit rng)
    2 => if rng.choice(unflown) is some(flight) { @land(flight, edit rng) }
    3 | 4 => if rng.choice(landable) is some(flight) { @land(flight, edit rng) }
    else => @report_any_wind(edit rng)
  }
}

fn live_a_day(site: Site, seed: u32, early_reports: Size = 0) {
  var rng = random.new(seed), day = any_day(site, edit rng)
  for _ in 0..early_reports {
    if rng.below(3) == 0 { day.report_any_battery(edit rng) } else { day.report_any_wind(edit rng) }
  }

  for _ in 0..10 {
    day.take_a_turn(edit rng)
    day.try_late_landings()
  }
}

// ## The days

type Position = Int where 0 <= it <= 4

test "a day of marks, and of batteries that hold any number of seconds, keeps the rules" (
  seed: u32,
  reports: [(Position, Seconds); 6],
) {
  var rng = random.new(seed), day = Day(random_site(seed), 90.0, [400, 400, 400, 400])
  for (battery, seconds) in reports {
    day.mark_any(edit rng)
    day.report_battery(battery, seconds)
  }
}

test "a day of marks and tired batteries shares the strips by the rules" (seed: u32) {
  var rng = random.new(seed)
  var day = any_day(Site { ..random_site(seed), picture_width_cm: 2_000 }, edit rng)
  for _ in 0..4 {
    day.mark_any(edit rng)
    day.report_any_battery(edit rng)
  }
}

test "a day of winds, landings and other reports keeps the rules, among obstacles" (seed: u32) {
  live_a_day(random_site(seed), seed)
}

// It takes this many reports for more than ten flights to leave one battery.
test "a day that begins with a long run of reports keeps the rules" (seed: u32) {
  live_a_day(meadow(), seed, early_reports: 60)
}

// Rounding can put a run-up within a tree's clearance, and a longer one just outside it.
test "a run-up that grazes a tree is the longest that's clear" {
  live_a_day(site_with_run_up(501, :wooded), 501)
}

test "every replan of a day has its run-ups" (seed: u32, surroundings: Surroundings) {
  live_a_day(site_with_run_up(seed, surroundings), seed)
}
