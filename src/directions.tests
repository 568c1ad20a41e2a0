import random
import ./drone { Batteries, Drone, Wind }
import ./geometry { Point }
import ./model
import ./pilots { Pilots }
import ./planning { audited }
import ./samples {
  at, awkward_outline, box, hedged, meadow, random_hedged_site, random_site, random_wooded_site,
}
import ./survey { Survey }

fn chosen(site: Site, battery: BatterySeconds = 1_200) -> Candidate {
  best(Frozen.of(Airspace(site)), battery) else panic("there are too many strips")
}

fn chosen_plan(site: Site, batteries: Batteries = List.filled(8, 1_200)) -> Survey {
  winner = chosen(site, drone.longest(batteries))
  audited(Survey(site, winner.bearing_degrees, winner.strips, batteries))
}

test "a long field is swept along its length, at whatever angle it lies" {
  expect chosen(meadow()).bearing_degrees == 90
  expect chosen(Site { ..meadow(), outline: box(0, 0, 100, 400) }).bearing_degrees == 0

  slanted =
    chosen(Site { ..meadow(), outline: [at(0, 0), at(300, 400), at(380, 340), at(80, -60)] })
  expect slanted.bearing_degrees == 37 and slanted.strips.size == 5
}

test "a square field is swept across a strong wind" {
  square = Site { ..meadow(), outline: box(0, 0, 400, 400) }
  westerly = Wind { to_east_cm_s: 700, to_north_cm_s: 0 }
  southerly = Wind { to_east_cm_s: 0, to_north_cm_s: 700 }
  expect chosen(Site { ..square, wind: westerly }).bearing_degrees == 0
  expect chosen(Site { ..square, wind: southerly }).bearing_degrees == 90
}

// Across the wind there are 20 strips, and along it there are 10.
test "run-ups count against a direction that has more strips" {
  westerly = Wind { to_east_cm_s: 700, to_north_cm_s: 0 }
  site = Site { ..meadow(), outline: box(0, 0, 400, 200), wind: westerly }
  expect chosen(site).bearing_degrees == 0
  expect chosen(Site { ..site, drone: Drone { run_up_cm: 10_000 } }).bearing_degrees == 90
}

test "strips run beside power lines, and not into them" {
  square = Site { ..meadow(), outline: box(0, 0, 400, 400) }
  north_south = [100, 200, 300].map(x => site.Corners([at(x, 0), at(x, 400)]))
  east_west = [100, 200, 300].map(y => site.Corners([at(0, y), at(400, y)]))
  expect chosen(Site { ..square, obstacles: north_south }).bearing_degrees == 0
  expect chosen(Site { ..square, obstacles: east_west }).bearing_degrees == 90
}

test "a sweep can't win by losing whole lanes to the wires above them" {
  wires = [30, 70].map(y => site.Corners([at(0, y), at(400, y)]))
  site = Site { ..meadow(), obstacles: wires }
  expect chosen(site).bearing_degrees != 90
}

test "a barn doesn't turn the sweep from the field's length" {
  expect chosen(Site { ..meadow(), obstacles: [box(180, 30, 220, 70)] }).bearing_degrees == 90
}

// Along a side, the hedges block whole lanes. On a slant, they only take the ends of each one.
test "a hedged field is swept on a slant" {
  large = hedged(384, 359, 25)
  westerly = Wind { to_east_cm_s: 500, to_north_cm_s: 0 }
  site = each(hedged(149, 189, 20), large, Site { ..large, wind: westerly })
  expect chosen_plan(site).bearing_degrees is not 0 | 90
}

test "strips that there's no battery for don't count against a direction" {
  site = hedged(384, 359, 25)
  (ample, short) = (chosen_plan(site), chosen_plan(site, [300]))
  expect short.bearing_degrees == ample.bearing_degrees and short.strips == ample.strips
  expect short.flights.size == 1 and short.unreachable.any(it => it.reason is :out_of_batteries)
}

test "a long hedged field is swept along its length" {
  survey = chosen_plan(hedged(800, 100, 25))
  expect survey.bearing_degrees == 90 and survey.strips.size == 12
  expect survey.unreachable.map(it => it.reason) == List.filled(8, :blocked)
}

test "a field without its hedges is swept along a side" {
  survey = chosen_plan(Site { ..hedged(384, 359, 25), obstacles: [] })
  expect survey.bearing_degrees == 0 and survey.strips.size == 16
  expect survey.flights.size == 1 and survey.unreachable.is_empty()
}

test "the near end of a field that's too long for a battery can still be flown" {
  site = Site { ..meadow(), outline: box(0, 0, 9_000, 20) }
  winner = chosen(site, 600)
  expect winner.bearing_degrees == 90 and winner.strips.size == 18

  step = Planner(Frozen.of(Airspace(site)), winner.strips)
    .next_step(Survey(site, 90, winner.strips, [600]))
  expect step is :start(first) and first.route.filter_map(it => it.strip) == [0, 1, 2, 3]
}

test "a direction with too many strips is passed over" {
  narrow = Site { ..meadow(), picture_width_cm: 100 }
  expect chosen(Site { ..narrow, outline: box(0, 0, 9_000, 2) }).bearing_degrees == 90

  vast = Site { ..narrow, outline: box(0, 0, 3_000, 3_000) }
  expect best(Frozen.of(Airspace(vast)), 1_200) is none
}

// Each lane at 90 degrees has a wire over it, and the wires cut other lanes into too many pieces.
test "a direction with too many strips doesn't count as tried, though it would photograph more" {
  wires = List.filled_by(100, i => site.Corners([at(0, 10 + 20 * i), at(2_000, 10 + 20 * i)]))
  winner = chosen(Site { ..meadow(), outline: box(0, 0, 2_000, 2_000), obstacles: wires })
  expect winner.bearing_degrees == 90 and winner.coverage == 0.0
}

test "an outline that repeats a corner gives only real bearings" {
  found = bearings(Site { ..meadow(), outline: box(0, 0, 400, 100) + [at(0, 0)] })
  expect found.sorted_by(it => it) == List.filled_by(18, i => F64(10 * i))
}

test "the six longest sides are tried, longest first, and then every 10 degrees" {
  outline = [
    at(0, 0),
    at(700, 30),
    at(890, 600),
    at(590, 990),
    at(200, 880),
    at(-80, 740),
    at(-190, 330),
  ]
  found = bearings(Site { ..meadow(), outline }).map(it => it.round())
  expect found == [88.0, 18.0, 142.0, 15.0, 74.0, 150.0] + List.filled_by(18, i => F64(10 * i))
}

// A direction's strips and time, and the share of the field that the model says it photographs.
data Trial { strips: List<Segment>, ms: Int, share: F64 }

fn trials(site: Site, battery: BatterySeconds) -> List<Trial> {
  (airspace, pilots) = (Frozen.of(Airspace(site)), Pilots(site))
  bearings(site).filter_map(bearing => {
    strips = try sweep.strips(site, bearing, longest_strip_cm(site, battery))
    flights = Planner(airspace, strips)
    :finish(_, reasons) =
      flights.next_step(Survey(site, 0, strips, [0])) else panic("a flat battery flew")

    var unblocked = List<Segment>()
    for i, strip in strips {
      // The planner's word is only taken for a strip behind a narrow gap, which it may call either.
      verdict = pilots.verdict(strip)
      if verdict.is_surely_open
          or (not verdict.is_surely_blocked() and reasons[i] is not :blocked) {
        unblocked.push(strip)
      }
    }

    share = model.share_photographed(site, bearing, unblocked)
    Trial { strips, ms: flights.estimate().ms, share }
  })
}

// An area may be out by this share of the field.
const tolerance = 0.002

test "the quickest direction wins, of those that photograph 95% as much as the best" (
  seed: u32,
  is_hedged: Bool,
  battery: BatterySeconds,
) {
  judge_direction(if is_hedged { random_hedged_site(seed) } else { random_site(seed) }, battery)
}

test "the quickest thorough direction wins for an awkward outline among rows of trees" (seed: u32) {
  var rng = random.new(seed)
  site = Site { ..random_wooded_site(seed), outline: awkward_outline(edit rng, 2_000) }
  site.check() catch :bad_outline { return }
  judge_direction(site, 1_200)
}

test "the quickest thorough direction wins for a drone with a run-up" (seed: u32, is_hedged: Bool) {
  set_time_limit(120s)
  site = if is_hedged { random_hedged_site(seed) } else { random_site(seed) }
  judge_direction(samples.with_any_run_up(site, seed), 1_200)
}

fn judge_direction(site: Site, battery: BatterySeconds) {
  (tried, strips) = (trials(site, battery), chosen(site, battery).strips)
  winner = tried.first_where(it => it.strips == strips) else panic("the winner wasn't tried")
  most = tried.max_by(it => it.share)?.share else panic("nothing was tried")

  expect winner.share + tolerance >= 0.95 * (most - tolerance)
  for other in tried {
    if other.share - tolerance >= 0.95 * (most + tolerance) { expect winner.ms <= other.ms }
  }
}

// The figures are for the two bearings along the sides, and for the worst and best of the others.
test "the model agrees with what the owner measured" {
  for (site, measured) in [
    (hedged(149, 189, 20), [0.763, 0.790, 0.865, 0.883]),
    (hedged(384, 359, 25), [0.882, 0.886, 0.936, 0.943]),
  ] {
    shares = trials(site, 1_200).map(it => it.share).sorted_by(it => it)
    for i, share in [shares[0], shares[1], shares[2], shares[shares.size - 1]] {
      expect (share - measured[i]).abs() <= tolerance
    }
  }
}

// On so coarse a grid, corners repeat, sides overlap, and obstacles touch each other and the lanes.
type Step = Int where 0 <= it <= 6
type Spacing = centimetre | metre | field

fn on_grid(corners: [(Step, Step)], cm: Int) -> List<Point> {
  corners.map(((x, y)) => Point { x: x * cm, y: y * cm })
}

test "with no obstacles the quickest sweep wins, even where the grid distorts its strips" (
  outline: [(Step, Step); 3],
) {
  site = Site { ..meadow(), outline: on_grid(outline, 1), picture_width_cm: 100 }
  site.check() catch _ { return }
  quickest = trials(site, 1_200).filter(it => not it.strips.is_empty()).min_by(it => it.ms)
  expect chosen(site).strips == quickest?.strips
}

test "a site where every strip is blocked still gets a plan" {
  survey =
    chosen_plan(Site { ..meadow(), obstacles: [box(-50, -50, 450, 150)], launch: at(-99, 0) })
  expect survey.flights.is_empty() and survey.unreachable.all(it => it.reason is :blocked)
}

test "a strip isn't given up because the shortest detour to it is slow in the wind" {
  _ = chosen_plan(
    Site {
      outline: [at(300, 50), at(0, 50), at(0, 0)],
      obstacles: [[at(0, 0)], [at(50, 0), at(0, 150), at(100, 0)]],
      launch: at(-150, 0),
      wind: Wind { to_east_cm_s: 60, to_north_cm_s: -79 },
      picture_width_cm: 5_000,
      drone: Drone {
        airspeed_cm_s: 101,
        takeoff_seconds: 0,
        turn_seconds: 0,
        landing_seconds: 0,
        reserve_percent: 0,
        clearance_cm: 0,
      },
    },
    [3_000, 0, 14_400],
  )
}

test "a strip isn't given up because one of its ends is in a nook" {
  _ = chosen_plan(
    Site {
      outline: [at(50, 100), at(150, 100), at(50, 0), at(200, 150)],
      obstacles: [[at(0, 0), at(100, 100)], [at(250, 100), at(200, 250)], [at(100, 150)]],
      launch: at(-50, 0),
      wind: Wind { to_east_cm_s: 60, to_north_cm_s: -79 },
      picture_width_cm: 5_000,
      drone: Drone { airspeed_cm_s: 100, turn_seconds: 0, clearance_cm: 2_612 },
    },
    [3_000, 0, 14_400],
  )
}

test "an awkward site is either refused or planned by the rules" (
  outline: [(Step, Step); 4],
  areas: [[(Step, Step); 3]; 2],
  wire: [(Step, Step); 2],
  launch: (Step, Step),
  spacing: Spacing,
  drone: Drone,
) {
  cm = match spacing {
    :centimetre => 1
    :metre => 100
    :field => 5_000
  }

  site = Site {
    outline: on_grid(outline, cm),
    obstacles: [on_grid(areas[0], cm), on_grid(areas[1], cm), on_grid(wire, cm)],
    launch: Point { x: (launch.0 - 3) * cm, y: launch.1 * cm },
    wind: Wind { to_east_cm_s: 60, to_north_cm_s: -79 },
    picture_width_cm: max(cm, 100),
    drone: Drone { ..drone, clearance_cm: drone.clearance_cm % cm },
  }

  site.check() catch _ { return }
  _ = chosen_plan(site, [3_000, 0, 14_400])
}
