// The routes that a tablet gets with a run-up, and beside hedges and wires.
import server/scenarios
import /test/reading { approaches, flights_in, strips_of }
import ../drone { Drone }
import ../flight { Unreachable }
import ../geometry { Point }
import ../main { with_server }
import ../protocol { Event }
import ../samples { at, box, fence, hedged, meadow }
import ../site { Site }
import ./calls { restart_and_resume, send }
import ./fields { full_box }
import ./replies { brief, ends_in, error_code, id_in, shared_out }
import ./requests { battery, flown, landed, meadow_plan, plan, wind }

with scenarios

// A field of so many metres east and north, with a run-up of 30 m.
fn with_run_up(east: Int, north: Int) -> Site {
  Site { ..meadow(), outline: box(0, 0, east, north), drone: Drone { run_up_cm: 3_000 } }
}

// The fences are 5.5 m from the field's west end, and at that x.
fn fenced_field(east_fence: Int) -> Text {
  obstacles = [-550, east_fence].map(x => fence(x, -1_000, 9_000))
  plan(Site { ..with_run_up(400, 80), obstacles, launch: at(0, -20) })
}

// Describes the only flight's route in centimetres, with "s0" after a waypoint that has strip 0.
fn route_in(events: [Event]) -> Text {
  [flight] = flights_in(events) else panic("there isn't just one flight")
  flight.route
    .map(it => "({it.at.x}, {it.at.y})" + (it.strip.map(strip => " s{strip}") else ""))
    .join(", ")
}

fn bearing_in(events: [Event]) -> Int {
  [:survey(opened), ..] = events else panic("no survey was opened")
  opened.bearing_degrees
}

// Returns each strip, with the x that the drone came from to start it.
fn came_from(events: [Event]) -> List<(Int, Int)> {
  approaches(flights_in(events)).map(it => (it.strip, Int(it.from.x))).sorted()
}

// ## Run-ups in the open

test "a run-up is a whole number of centimetres, from 0 to 10,000" {
  with_server(() => {
    for i, value in ["0", "10000", "-1", "10001", "2.5", "3000.0", `"3000"`, "null", "true"] {
      drone = `"drone":{"run_up_cm":` + value + "},"
      events = send("call-{i}", meadow_plan.replace(`"launch"`, drone + `"launch"`))
      if value is "0" | "10000" {
        expect events is [:survey(_), .., :done(_)]
      } else {
        expect error_code(events) == "bad_request"
      }
    }
  })
}

test "each strip has a run-up, which is timed like any other leg" {
  with_server(() => {
    events = send("a", plan(with_run_up(400, 40)))
    expect route_in(events)
      == "(0, 0), (-3000, 1000), (0, 1000), (40000, 1000) s0, "
        + "(43000, 3000), (40000, 3000), (0, 3000) s1, (0, 0)"
    expect flights_in(events)[0].route.map(it => it.ms)
      == [20_000, 26_163, 32_164, 75_165, 81_771, 87_772, 130_773, 136_774]

    zero = plan(Site { ..with_run_up(400, 40), drone: Drone { run_up_cm: 0 } })
    unsaid = zero.replace(`,"run_up_cm":0`, "")
    expect unsaid != zero
    for i, line in [zero, unsaid] {
      without = send("without{i}", line)
      expect route_in(without)
        == "(0, 0), (0, 1000), (40000, 1000) s0, (40000, 3000), (0, 3000) s1, (0, 0)"
      expect ends_in(without) == [121_005]
      expect (events[0], without[0]) is (:survey(a), :survey(b)) and a.strips == b.strips
    }
  })
}

test "a run-up's start isn't repeated if the drone is there, but a strip's start is" {
  with_server(() => {
    behind = send("a", plan(Site { ..with_run_up(400, 20), launch: at(-30, 10) }))
    expect route_in(behind) == "(-3000, 1000), (0, 1000), (40000, 1000) s0, (-3000, 1000)"
    expect ends_in(behind) == [115_003]

    on_it = send("b", plan(Site { ..with_run_up(400, 20), launch: at(0, 10) }))
    expect route_in(on_it) == "(0, 1000), (-3000, 1000), (0, 1000), (40000, 1000) s0, (0, 1000)"
    expect ends_in(on_it) == [118_004]
  })
}

test "a run-up is in line with a slanted strip" {
  with_server(() => {
    outline: List<Point> = [at(0, 0), at(320, 240), at(308, 256), at(-12, 16)]
    events = send("a", plan(Site { ..with_run_up(400, 20), outline }))
    expect route_in(events) == "(0, 0), (-3000, -1000), (-600, 800), (31400, 24800) s0, (0, 0)"
    expect ends_in(events) == [118_178]
  })
}

test "a strip that carries straight on from the last has no run-up" {
  with_server(() => {
    events = send("a", plan(with_run_up(2_000, 20)))
    expect route_in(events)
      == "(0, 0), (-3000, 1000), (0, 1000), (100000, 1000) s0, (200000, 1000) s1, (0, 0)"
    expect ends_in(events) == [441_169]
  })
}

test "a strip is out of range if its run-up doesn't fit the battery" {
  with_server(() => {
    expect send("a", plan(with_run_up(400, 20), [197])) is [:survey(_), :done(done)]
      and done.unreachable == [Unreachable { strip: 0, reason: :out_of_range }]
    replanned = send("a", battery(0, 198))
    expect brief(replanned) == ["withdrawn []", "flight 1 on 0: [0]", "done, leaving []"]
    expect ends_in(replanned) == [118_178]

    without = send("b", plan(Site { ..with_run_up(400, 20), drone: Drone {} }, [197]))
    expect brief(without)[1] == "flight 1 on 0: [0]"
  })
}

test "a run-up outlasts a restart, and is in the replans for a wind and a landing" {
  with_server(() => {
    site = Site { ..with_run_up(1_000, 575), picture_width_cm: 2_500 }
    first = send("a", plan(site, full_box))
    expect shared_out(first)[1..] == [
      "flight 1 on 0: [0, 1, 2, 3, 4, 5]",
      "flight 2 on 1: [6, 7, 8, 9, 10, 11]",
      "flight 3 on 2: [12, 13, 14, 15, 16, 17]",
      "flight 4 on 3: [18, 19, 20, 21, 22]",
      "done, leaving []",
    ]

    _ = send("a", flown(1))
    _ = restart_and_resume("b", id_in(first))
    in_wind = send("b", wind(500))
    expect shared_out(in_wind)[1..] == [
      "flight 5 on 1: [6, 7, 8, 9]",
      "flight 6 on 2: [10, 11, 12, 13]",
      "flight 7 on 3: [14, 15, 16, 17]",
      "flight 8 on 4: [18, 19, 20, 21]",
      "done, leaving [22]",
    ]

    after_landing = send("b", landed(2, 3))
    expect shared_out(after_landing)[2..] == [
      "flight 9 on 2: [9, 10, 11, 12]",
      "flight 10 on 3: [13, 14, 15, 16]",
      "flight 11 on 4: [17, 18, 19, 20]",
      "done, leaving [21, 22]",
    ]

    for it in approaches(flights_in(first + in_wind + after_landing)) {
      expect it.from == Point { x: if it.end.x == 0 { 103_000 } else { -3_000 }, y: it.end.y }
    }
  })
}

// ## Run-ups beside hedges

test "a strip is flown from the end that has room for nearly all of its run-up, or just half" {
  (east_fence, from, end_ms) = each((43_450, 42_900, 411_455), (42_050, 41_500, 400_265))
  with_server(() => {
    events = send("a", fenced_field(east_fence))
    expect came_from(events) == List.filled_by(4, strip => (strip, from))
    expect ends_in(events) == [end_ms]
  })
}

test "whether a run-up is enough goes by its whole metres" {
  (hedge, route, end_ms) = each(
    (-1_790, "(0, 0), (42500, 1000), (40000, 1000), (0, 1000) s0, (0, 0)", 118_015),
    (-1_810, "(0, 0), (-1300, 1000), (0, 1000), (40000, 1000) s0, (0, 0)", 114_956),
  )
  with_server(() => {
    site = Site {
      ..with_run_up(400, 20),
      obstacles: [fence(hedge)],
      drone: Drone { run_up_cm: 2_500 },
    }

    events = send("a", plan(site))
    expect route_in(events) == route and ends_in(events) == [end_ms]
  })
}

test "a strip with room for less than half of its run-up at both ends is flown from either" {
  with_server(() => {
    events = send("a", fenced_field(41_950))
    expect came_from(events) == [(0, 0), (1, 41_400), (2, 0), (3, 41_400)]
    expect ends_in(events) == [234_693]
  })
}

test "a strip with enough run-up at both ends is flown from either, though only one has it all" {
  with_server(() => {
    site = Site {
      ..with_run_up(900, 150),
      obstacles: [fence(93_000, -5_000, 25_000)],
      picture_width_cm: 2_500,
    }

    events = send("a", plan(site, [1_200, 1_200]))
    expect bearing_in(events) == 90 and ends_in(events) == [668_424]
    expect came_from(events)
      == List.filled_by(6, strip => (strip, if strip % 2 == 0 { -3_000 } else { 92_400 }))
  })
}

test "a square field is swept beside its hedges, where there's room for every run-up" {
  xs = each([-550, 40_550], [0, 40_000])
  with_server(() => {
    open = Site { ..with_run_up(400, 400), launch: at(200, -40) }
    events =
      send("a", plan(Site { ..open, obstacles: xs.map(x => fence(x, 0, 40_000)) }, [1_200, 1_200]))
    expect bearing_in(events) == 0 and ends_in(events) == [916_459, 356_408]
    expect brief(events).last() == "done, leaving []"
    expect flights_in(events) == flights_in(send("b", plan(open, [1_200, 1_200])))
    for it in approaches(flights_in(events)) {
      expect it.from == Point { x: it.end.x, y: if it.end.y == 0 { 43_000 } else { -3_000 } }
    }
  })
}

test "a long field that's hedged all round is flown as it is with no run-up" {
  with_server(() => {
    site = hedged(1_300, 200, 25)
    events = send("a", plan(Site { ..site, drone: Drone { run_up_cm: 3_000 } }, [1_200, 1_200]))
    expect bearing_in(events) == 90 and ends_in(events) == [877_001, 332_639]
    expect events[1..] == send("b", plan(site, [1_200, 1_200]))[1..]
    expect events.last() is some(:done(done))
      and done.unreachable.map(it => it.reason) == List.filled(16, :blocked)
  })
}

// ## Beside a long wire

test "a flight goes on to a strip on its own side of a wire, though those beyond it are nearer" {
  with_server(() => {
    site = Site {
      ..with_run_up(600, 100),
      obstacles: [fence(40_000, -200_000, 210_000)],
      picture_width_cm: 1_000,
    }

    events = send("a", plan(site, List.filled(4, 1_200)))
    expect flights_in(events).map(strips_of)[..2] == [List.filled_by(9, i => 3 * i), [27]]
    expect ends_in(events)[0] == 870_007
    expect flights_in(events).map(strips_of)[2..] is [[third], [fourth]]
      and third % 3 == 2
      and fourth % 3 == 2
  })
}

test "a flight with no run-up turns back for the other strips on its own side of a wire" {
  with_server(() => {
    site = Site {
      ..meadow(),
      outline: box(0, 0, 1_500, 400),
      obstacles: [fence(5_000, -200_000, 140_000)],
      launch: at(-20, 200),
    }

    events = send("a", plan(site, [900]))
    expect flights_in(events).map(strips_of).map(it => it.sorted())
      == [List.filled_by(20, i => 4 * i)]
    expect ends_in(events) == [310_321]
  })
}
