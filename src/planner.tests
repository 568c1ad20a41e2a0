import math { tau }
import random
import ./drone { Wind }
import ./model
import ./pilots { Pilots }
import ./samples { at, box, meadow, offset, random_pair, random_site, random_wooded_site }
import ./site { Site }
import ./survey { Batteries, Flight }
import ./sweep

fn finish_planning(edit survey: Survey) {
  planner = Planner(Frozen.of(Airspace(survey.site)), survey.strips)
  while not survey.is_complete { planner.next_step(survey).apply_to(edit survey) }
  model.audit(survey)
}

fn planned(site: Site, batteries: Batteries, bearing: Int = 90) -> Survey {
  strips = sweep.strips(site, F64(bearing), 50_000.0) else panic("there are too many strips")
  var survey = Survey(site, bearing, strips, batteries)
  finish_planning(edit survey)
  survey
}

fn Survey.strips_by_battery(self) -> List<(Int, List<Int>)> {
  @flights.map(flight => (flight.battery, flight.route.filter_map(it => it.strip)))
}

fn Survey.left_out(self) -> List<(Int, Reason)> { @unreachable.map(it => (it.strip, it.reason)) }

test "a flight goes back and forth" {
  survey = planned(Site { ..meadow(), outline: box(0, 0, 400, 60) }, [1_200, 1_200])
  expect survey.flights.map(flight => flight.route.map(it => it.at)) == [
    [at(0, 0), at(0, 10), at(400, 10), at(400, 30), at(0, 30), at(0, 50), at(400, 50), at(0, 0)],
  ]
}

test "the strips are divided among the batteries, and one that's too short is passed over" {
  survey = planned(meadow(), [300, 100, 300, 300, 300])
  expect survey.strips_by_battery() == [(0, [0, 1]), (2, [2, 3]), (3, [4])]
  expect survey.unreachable.is_empty()
}

test "a flight may use all of a battery but the reserve" {
  // It takes 60 s to take off and land, and 43.001 s each way.
  site = Site { ..meadow(), outline: box(0, -10, 400, 10) }
  expect planned(site, [183]).strips_by_battery() == [(0, [0])]
  expect planned(site, [182]).left_out() == [(0, :out_of_range)]
}

test "a strip that's in range in calm air may not be in a wind" {
  site = Site { ..meadow(), outline: box(0, -10, 400, 10) }
  westerly = Wind { to_east_cm_s: 600, to_north_cm_s: 0 }
  expect planned(site, [230]).left_out() == []
  expect planned(Site { ..site, wind: westerly }, [230]).left_out() == [(0, :out_of_range)]
}

test "strips are listed when the batteries run out" {
  expect planned(meadow(), [300, 300]).left_out() == [(4, :out_of_batteries)]
}

test "only the strips at an obstacle are blocked" {
  survey = planned(Site { ..meadow(), obstacles: [box(180, 20, 220, 60)] }, [1_200])
  expect survey.left_out() == [(2, :blocked), (5, :blocked)]
}

// The trees' clearances overlap, so a lane that points between two of them ends in a nook.
test "strips that end between the trees of a row are flown" {
  rows: List<Int> = if each(true, false) { [200] } else { [100, 300] }
  trees = rows.flat_map(x => List.filled_by(14, i => site.Corners([
    Point { x: 100 * x, y: 900 * i - 1_250 },
  ])))
  survey = planned(Site { ..meadow(), obstacles: trees }, [2_400])
  expect survey.left_out().map(((_, reason)) => reason) == List.filled(5 * rows.size, :blocked)
}

test "a strip with a nook at each end is joined in its middle" {
  trees = [(20_000, 525), (20_000, 1_475), (21_150, 525), (21_150, 1_475)]
  obstacles = trees.map(((x, y)) => site.Corners([Point { x, y }]))
  survey = planned(Site { ..meadow(), outline: box(0, 0, 400, 20), obstacles }, [1_200])
  expect survey.left_out() == [(1, :blocked), (3, :blocked)]
}

test "a field is flown from a launch point in a nook between two trees" {
  trees = [19_518, 20_462].map(x => site.Corners([Point { x, y: -1_800 }]))
  site = Site { ..meadow(), obstacles: trees, launch: at(200, -20) }
  expect planned(site, [1_200]).left_out() == []
}

// Returns places that are a few centimetres clear of the obstacles, as deep as can be in the nooks
// near the origin.
fn places_in_nooks(site: Site, edit rng: random.Rng) -> List<Point> {
  clearance = F64(site.drone.clearance_cm)
  List.filled_by(8, _ => {
    angle = tau * rng.float()
    var place = offset(at(0, 0), angle, 0.1 * clearance * rng.float())
    while model.distance_to_obstacles(site, Segment { from: place, to: place }) < clearance + 3.0 {
      place = offset(place, angle, 0.02 * clearance + 2.0)
    }

    place
  })
}

// Two convex obstacles can't shut anything in, so this needs no pilot to say what can be reached.
test "where obstacles enclose nothing, only what's within their clearance is blocked" (seed: u32) {
  var rng = random.new(seed)
  for _ in 0..10 { fly_around_a_pair(edit rng) }
}

fn fly_around_a_pair(edit rng: random.Rng) {
  var site = Site { ..meadow(), outline: box(-200, -200, 200, 200), picture_width_cm: 5_000 }
  site.drone.clearance_cm = [100, 500, 2_612, 10_000][rng.below(4)]
  site.obstacles = random_pair(edit rng, site.drone.clearance_cm)
  places = places_in_nooks(site, edit rng)
  lanes = sweep.strips(site, 180.0 * rng.float(), 50_000.0) else panic("there are too many strips")
  strips = (lanes + model.ring(places)).filter(strip => {
    strip.from != strip.to
      and model.distance_to_obstacles(site, strip) > F64(site.drone.clearance_cm) + 1.0
  })

  for launch in places + [at(-300, 0)] {
    var survey = Survey(Site { ..site, launch }, 0, strips, [drone.max_battery_seconds])
    finish_planning(edit survey)
    expect survey.left_out() == []
  }
}

test "one side of a power line is finished before the other" {
  survey = planned(Site { ..meadow(), obstacles: [[at(200, -300), at(200, 400)]] }, [1_200])
  expect survey.strips_by_battery() == [(0, [0, 3, 6, 9, 12, 14, 11, 8, 5, 2])]
}

type Seconds = Int where 0 <= it <= 600

test "any site's plan keeps the rules" (seed: u32, bearing: u8, batteries: [Seconds; 4]) {
  site = random_site(seed)
  _ = planned(site, batteries.map(it => it), bearing)
  _ = planned(Site { ..site, obstacles: [] }, batteries.map(it => it), bearing)
}

test "among rows of trees, one flight takes every strip that isn't blocked" (
  seed: u32,
  bearing: u8,
) {
  survey = planned(random_wooded_site(seed), [drone.max_battery_seconds, 600], bearing)
  expect survey.flights.size <= 1 and survey.unreachable.all(it => it.reason is :blocked)
}

test "with battery to spare, one flight takes every strip that isn't blocked" (seed: u32) {
  survey = planned(random_site(seed), [drone.max_battery_seconds, 600])
  expect survey.flights.size <= 1 and survey.unreachable.all(it => it.reason is :blocked)
}

// Returns what a plan for one strip alone says of it, which is none if the strip is flown.
fn reason_alone(
  airspace: Frozen<Airspace>,
  strip: Segment,
  battery: drone.BatterySeconds,
) -> Reason? {
  var survey = Survey(airspace.site, 0, [strip], [battery])
  planner = Planner(airspace, [strip])
  while not survey.is_complete { planner.next_step(survey).apply_to(edit survey) }
  survey.unreachable.first()?.reason
}

// Drawn batteries are seldom near a strip's limit, so this tries those that are just either side.
fn try_each_strip_alone(sample: Site, bearing: u8) {
  site = Site { ..sample, drone: drone.Drone { ..sample.drone, reserve_percent: 0 } }
  (airspace, pilots) = (Frozen.of(Airspace(site)), Pilots(site))
  for strip in sweep.strips(site, F64(bearing), 50_000.0) else panic("there are too many strips") {
    verdict = pilots.verdict(strip)
    if (verdict.most + 0.01).ceil().to_int(0, drone.max_battery_seconds) is some(enough) {
      expect reason_alone(airspace, strip, enough) is none
    }

    too_short = (verdict.least - 0.01).floor().to_int_clamped(0, drone.max_battery_seconds)
    reason = reason_alone(airspace, strip, too_short)
    expect reason == :out_of_range or (reason == :blocked and not verdict.is_surely_open)
    if verdict.is_surely_blocked() { expect reason == :blocked }
  }
}

test "a strip is flown on a battery that's enough for it, and not on one that's too short" (
  seed: u32,
  bearing: u8,
  is_wooded: Bool,
  is_stormy: Bool,
) {
  var site = if is_wooded { random_wooded_site(seed) } else { random_site(seed) }
  if is_stormy {
    site.wind = Wind { to_east_cm_s: site.drone.airspeed_cm_s * 9 / 10, to_north_cm_s: 100 }
  }

  try_each_strip_alone(site, bearing)
}

type Few = Int where 0 <= it <= 4
type Report = fly(position: Few) | battery(position: Few, seconds: Seconds)

test "any day's reports keep the rules, and leave flown flights alone" (
  seed: u32,
  reports: [Report; 6],
) {
  var survey = planned(random_site(seed), [400, 400, 400, 400]), flown = List<Flight>()
  var issued = copy survey.flights
  for report in reports {
    match report {
      :fly(position) => {
        flight = survey.flights.get(position) else continue
        survey.mark_flown(flight.number)
        flown.push_unique(Flight { ..flight, is_flown: true })
      }
      :battery(position, seconds) => if not flown.any(it => it.battery == position) {
        survey.report_battery(position, seconds)
        finish_planning(edit survey)
      }
    }

    // A number never comes to mean another flight.
    issued.extend(survey.flights)
    for now in survey.flights {
      expect issued.all(
        it => it.number != now.number or (it.battery == now.battery and it.route == now.route)
      )
    }

    expect survey.flights.filter(it => it.is_flown).sorted_by(it => it.number)
      == flown.sorted_by(it => it.number)
  }
}
