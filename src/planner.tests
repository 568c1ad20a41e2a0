import math { tau }
import random
import /test/reading { approaches, strips_of }
import ./drone { Batteries, Wind }
import ./geometry { Point, RunUpLength }
import ./model
import ./pilots { Pilots }
import ./planning { audited, plan_to_end, planned, strips_over }
import ./samples {
  Seconds, Surroundings, at, box, fence, meadow, offset, random_pair, random_site, site_with_run_up,
  random_wired_site, random_wooded_site, with_any_run_up,
}
import ./site { Site }

fn Survey.strips_by_battery(self) -> List<(Int, List<Int>)> {
  @flights.map(flight => (flight.battery, strips_of(flight)))
}

fn Survey.left_out(self) -> List<(Int, Reason)> { @unreachable.map(it => (it.strip, it.reason)) }

test "a flight goes back and forth" {
  survey = planned(Site { ..meadow(), outline: box(0, 0, 400, 60) }, [1_200, 1_200])
  expect survey.flights.map(flight => flight.route.map(it => it.at)) == [
    [at(0, 0), at(0, 10), at(400, 10), at(400, 30), at(0, 30), at(0, 50), at(400, 50), at(0, 0)],
  ]
}

test "the strips are divided among the batteries, and one that's too short is passed over" {
  survey = planned(meadow(), [300, 100, 300, 300, 300])
  expect survey.strips_by_battery() == [(0, [0, 1]), (2, [2, 3]), (3, [4])]
  expect survey.unreachable.is_empty()
}

test "a flight may use all of a battery but the reserve" {
  // It takes 60 s to take off and land, and 43.001 s each way.
  site = Site { ..meadow(), outline: box(0, -10, 400, 10) }
  expect planned(site, [183]).strips_by_battery() == [(0, [0])]
  expect planned(site, [182]).left_out() == [(0, :out_of_range)]
}

test "a strip that's in range in calm air may not be in a wind" {
  site = Site { ..meadow(), outline: box(0, -10, 400, 10) }
  westerly = Wind { to_east_cm_s: 600, to_north_cm_s: 0 }
  expect planned(site, [230]).left_out() == []
  expect planned(Site { ..site, wind: westerly }, [230]).left_out() == [(0, :out_of_range)]
}

test "strips are listed when the batteries run out" {
  expect planned(meadow(), [300, 300]).left_out() == [(4, :out_of_batteries)]
}

test "only the strips at an obstacle are blocked" {
  survey = planned(Site { ..meadow(), obstacles: [box(180, 20, 220, 60)] }, [1_200])
  expect survey.left_out() == [(2, :blocked), (5, :blocked)]
}

// The trees' clearances overlap, so a lane that points between two of them ends in a nook.
test "strips that end between the trees of a row are flown" {
  rows: List<Int> = if each(true, false) { [200] } else { [100, 300] }
  trees = rows.flat_map(x => List.filled_by(14, i => site.Corners([
    Point { x: 100 * x, y: 900 * i - 1_250 },
  ])))
  survey = planned(Site { ..meadow(), obstacles: trees }, [2_400])
  expect survey.left_out().map(((_, reason)) => reason) == List.filled(5 * rows.size, :blocked)
}

test "a strip with a nook at each end is joined in its middle" {
  trees = [(20_000, 525), (20_000, 1_475), (21_150, 525), (21_150, 1_475)]
  obstacles = trees.map(((x, y)) => site.Corners([Point { x, y }]))
  survey = planned(Site { ..meadow(), outline: box(0, 0, 400, 20), obstacles }, [1_200])
  expect survey.left_out() == [(1, :blocked), (3, :blocked)]
}

test "a field is flown from a launch point in a nook between two trees" {
  trees = [19_518, 20_462].map(x => site.Corners([Point { x, y: -1_800 }]))
  site = Site { ..meadow(), obstacles: trees, launch: at(200, -20) }
  expect planned(site, [1_200]).left_out() == []
}

// Returns places that are a few centimetres clear of the obstacles, as deep as can be in the nooks
// near the origin.
fn places_in_nooks(site: Site, edit rng: random.Rng) -> List<Point> {
  clearance = F64(site.drone.clearance_cm)
  List.filled_by(8, _ => {
    angle = tau * rng.float()
    var place = offset(at(0, 0), angle, 0.1 * clearance * rng.float())
    while model.distance_to_obstacles(site, Segment { from: place, to: place }) < clearance + 3.0 {
      place = offset(place, angle, 0.02 * clearance + 2.0)
    }

    place
  })
}

// Two convex obstacles can't shut anything in, so this needs no pilot to say what can be reached.
test "where obstacles enclose nothing, only what's within their clearance is blocked" (seed: u32) {
  var rng = random.new(seed)
  for _ in 0..10 { fly_around_a_pair(edit rng) }
}

fn fly_around_a_pair(edit rng: random.Rng, run_up_cm: RunUpLength = 0) {
  var site = Site { ..meadow(), outline: box(-200, -200, 200, 200), picture_width_cm: 5_000 }
  site.drone.clearance_cm = [100, 500, 2_612, 10_000][rng.below(4)]
  site.drone.run_up_cm = run_up_cm
  site.obstacles = random_pair(edit rng, site.drone.clearance_cm)
  places = places_in_nooks(site, edit rng)
  lanes = strips_over(site, 180.0 * rng.float())
  strips = (lanes + model.ring(places)).filter(strip => {
    strip.from != strip.to
      and model.distance_to_obstacles(site, strip) > F64(site.drone.clearance_cm) + 1.0
  })

  for launch in places + [at(-300, 0)] {
    survey = audited(Survey(Site { ..site, launch }, 0, strips, [drone.max_battery_seconds]))
    expect survey.left_out() == []
  }
}

test "one side of a power line is finished before the other" {
  survey = planned(Site { ..meadow(), obstacles: [[at(200, -300), at(200, 400)]] }, [1_200])
  expect survey.strips_by_battery() == [(0, [0, 3, 6, 9, 12, 14, 11, 8, 5, 2])]
}

test "any site's plan keeps the rules" (seed: u32, bearing: u8, batteries: [Seconds; 4]) {
  site = random_site(seed)
  _ = planned(site, batteries.map(it => it), bearing)
  _ = planned(Site { ..site, obstacles: [] }, batteries.map(it => it), bearing)
}

test "among rows of trees, one flight takes every strip that isn't blocked" (
  seed: u32,
  bearing: u8,
) {
  survey = planned(random_wooded_site(seed), [drone.max_battery_seconds, 600], bearing)
  expect survey.flights.size <= 1 and survey.unreachable.all(it => it.reason is :blocked)
}

test "with battery to spare, one flight takes every strip that isn't blocked" (seed: u32) {
  survey = planned(random_site(seed), [drone.max_battery_seconds, 600])
  expect survey.flights.size <= 1 and survey.unreachable.all(it => it.reason is :blocked)
}

// Returns what a plan for one strip alone says of it, which is none if the strip is flown.
fn reason_alone(
  airspace: Frozen<Airspace>,
  strip: Segment,
  battery: drone.BatterySeconds,
) -> Reason? {
  var survey = Survey(airspace.site, 0, [strip], [battery])
  plan_to_end(edit survey, airspace)
  survey.unreachable.first()?.reason
}

// Drawn batteries are seldom near a strip's limit, so this tries those that are just either side.
fn try_each_strip_alone(sample: Site, bearing: u8) {
  site = Site { ..sample, drone: drone.Drone { ..sample.drone, reserve_percent: 0 } }
  (airspace, pilots) = (Frozen.of(Airspace(site)), Pilots(site))
  for strip in strips_over(site, F64(bearing)) {
    verdict = pilots.verdict(strip)
    if (verdict.most + 0.01).ceil().to_int(0, drone.max_battery_seconds) is some(enough) {
      expect reason_alone(airspace, strip, enough) is none
    }

    too_short = (verdict.least - 0.01).floor().to_int_clamped(0, drone.max_battery_seconds)
    reason = reason_alone(airspace, strip, too_short)
    expect reason == :out_of_range or (reason == :blocked and not verdict.is_surely_open)
    if verdict.is_surely_blocked() { expect reason == :blocked }
  }
}

test "a strip is flown on a battery that's enough for it, and not on one that's too short" (
  seed: u32,
  bearing: u8,
  is_wooded: Bool,
  is_stormy: Bool,
) {
  var site = if is_wooded { random_wooded_site(seed) } else { random_site(seed) }
  if is_stormy {
    site.wind = Wind { to_east_cm_s: site.drone.airspeed_cm_s * 9 / 10, to_north_cm_s: 100 }
  }

  try_each_strip_alone(site, bearing)
}

// The batteries are a little more than one of the strips needs, so ground that's just across a wire
// is often only just in range.
test "beside long wires, a flight only goes home when no strip would fit next" (
  seed: u32,
  has_run_up: Bool,
) {
  var rng = random.new(seed)
  site = if has_run_up {
    with_any_run_up(random_wired_site(seed), seed)
  } else {
    random_wired_site(seed)
  }

  bearing = 80 + rng.below(20)
  strips = strips_over(site, F64(bearing))
  pilots = Pilots(site)
  needed =
    rng.choice(strips.map(it => pilots.verdict(it).most).filter(it => it < 5_000.0)) else return
  seconds = needed * 100.0 / F64(100 - site.drone.reserve_percent)
  _ = planned(
    site,
    List.filled_by(
      3,
      _ => drone.BatterySeconds(
        (seconds * (1.0 + 0.2 * rng.float())).to_int() else panic("it's finite")
      ),
    ),
    bearing,
  )
}

// ## Run-ups

// A field of one strip, from (0, 10) to (400, 10), with a run-up of 30 m.
fn one_lane(obstacles: List<site.Corners>) -> Site {
  Site {
    ..meadow(),
    outline: box(0, 0, 400, 20),
    obstacles,
    drone: drone.Drone { run_up_cm: 3_000 },
  }
}

// Returns each strip's leg, after the place that the drone came from to start it.
fn legs_in(survey: Survey) -> List<[Point; 3]> {
  approaches(survey.flights).map(it => [it.from, it.start, it.end])
}

test "a strip is flown from the end that has room for enough run-up, even if that's further" {
  survey = planned(one_lane([fence(each(-600, -2_000))]), [1_200])
  expect legs_in(survey) == [[at(430, 10), at(400, 10), at(0, 10)]]

  (hedge_cm, start) = each((-2_100, -15), (-3_500, -29), (-3_600, -30))
  expect legs_in(planned(one_lane([fence(hedge_cm)]), [1_200]))
    == [[at(start, 10), at(0, 10), at(400, 10)]]
}

test "with room at neither end, a run-up is cut to the whole metres that are clear" {
  expect legs_in(planned(one_lane([fence(-2_000), fence(41_000)]), [1_200]))
    == [[at(-14, 10), at(0, 10), at(400, 10)]]
}

test "a field that's hedged all round is flown as it is with no run-up" {
  site = samples.hedged(400, 100, 20)
  survey = planned(Site { ..site, drone: drone.Drone { run_up_cm: 3_000 } }, [1_200])
  expect not survey.flights.is_empty() and survey.flights == planned(site, [1_200]).flights
}

test "strips on both sides of a barn are flown toward it" {
  survey = planned(one_lane([box(180, 0, 220, 20)]), [1_200])
  expect survey.left_out() == [(1, :blocked)]
  expect approaches(survey.flights).map(it => it.from) == [at(-30, 10), at(430, 10)]
}

// The fences are too close together for a detour to turn between them, or to see in from outside.
test "the drone backs along a run-up that starts in a nook" {
  fences = [499, 1_501].map(y => site.Corners([Point { x: -4_000, y }, Point { x: -500, y }]))
  site = Site { ..one_lane(fences.map(it => it)), launch: at(20, 0) }
  expect planned(site, [1_200]).flights[0].route.map(it => it.at)
    == [at(20, 0), at(0, 10), at(-30, 10), at(0, 10), at(400, 10), at(20, 0)]
}

test "a strip after a gap in the lane has a run-up of its own" {
  strips = [
    Segment { from: at(0, 10), to: at(100, 10) },
    Segment { from: at(110, 10), to: at(400, 10) },
  ]
  survey = audited(Survey(one_lane([]), 90, strips, [1_200]))
  expect approaches(survey.flights).map(it => it.from) == [at(-30, 10), at(80, 10)]
}

test "a divided lane is flown straight through toward a hedge" {
  site = Site { ..one_lane([fence(100_600)]), outline: box(0, 0, 1_000, 20) }
  expect legs_in(planned(site, [1_200]))
    == [[at(-30, 10), at(0, 10), at(500, 10)], [at(0, 10), at(500, 10), at(1_000, 10)]]
}

// Each lane is 20 m shorter than the last, so a later one's run-up starts nearer than the next
// one's.
test "the nearest strip comes next, wherever its run-up starts" {
  site = Site { ..meadow(), outline: [at(0, 0), at(400, 0), at(200, 200), at(0, 200)] }
  survey = planned(Site { ..site, drone: drone.Drone { run_up_cm: 10_000 } }, [2_400])
  expect survey.strips_by_battery() == [(0, List.filled_by(10, i => i))]
}

test "a run-up costs no strip if there's battery to spare, and the estimate counts its time" (
  seed: u32,
  bearing: u8,
  surroundings: Surroundings,
) {
  site = site_with_run_up(seed, surroundings)
  batteries: Batteries = [drone.max_battery_seconds, drone.max_battery_seconds]
  survey = planned(site, batteries, bearing)
  plain =
    planned(Site { ..site, drone: drone.Drone { ..site.drone, run_up_cm: 0 } }, batteries, bearing)
  expect survey.strips == plain.strips and survey.unreachable == plain.unreachable

  judge_estimate(survey)
}

// If a plan is one flight, the estimate is its time, with some legs counted twice. Each of those is
// rounded up to a millisecond.
fn judge_estimate(survey: Survey) {
  [flight] = survey.flights else return
  flying_ms = flight.route[flight.route.size - 1].ms - flight.route[0].ms
  twice = model.seconds_counted_twice(survey.site, flight.route)
  extra_ms = Planner.for_survey(survey).estimate().ms - flying_ms
  expect 0.0 <= F64(extra_ms) - 1_000.0 * twice.sum() <= 1.002 * F64(twice.size)
}

// The strips are short here, so most lanes are divided.
test "a divided lane's strips have just the ways that they may be flown, and are timed by them" (
  seed: u32,
  bearing: u8,
  surroundings: Surroundings,
) {
  site = site_with_run_up(seed, surroundings)
  survey = planned(
    site,
    [drone.max_battery_seconds, drone.max_battery_seconds],
    bearing,
    longest_cm: 9_000.0,
  )
  passes = Planner.for_survey(survey).passes
  for strip in 0..survey.strips.size {
    if not survey.is_assigned(strip) { continue }
    expect passes.filter(it => it.strip == strip).map(it => it.line)
      == model.ways_to_fly(survey, strip)
  }

  judge_estimate(survey)
}

test "a run-up doesn't block a strip in a nook" (seed: u32, run_up_cm: RunUpLength) {
  var rng = random.new(seed)
  for _ in 0..5 { fly_around_a_pair(edit rng, run_up_cm) }
}

test "a strip is flown just if the battery is enough for it and its run-up" (
  seed: u32,
  bearing: u8,
  surroundings: Surroundings,
) {
  try_each_strip_alone(site_with_run_up(seed, surroundings), bearing)
}
