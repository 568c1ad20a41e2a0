import ./geometry { Point }
import ./model
import ./samples { at, calm, meadow }
import ./site { Site }

test "a headwind slows a leg, a tailwind speeds it, and a crosswind slows it a little" {
  (drone, westerly) = (Drone {}, Wind { to_east_cm_s: 600, to_north_cm_s: 0 })
  expect drone.leg_ms(calm, Segment { from: at(0, 0), to: at(160, 0) }) == 19_001
  expect drone.leg_ms(westerly, Segment { from: at(0, 0), to: at(160, 0) }) == 13_001
  expect drone.leg_ms(westerly, Segment { from: at(160, 0), to: at(0, 0) }) == 43_001
  expect drone.leg_ms(westerly, Segment { from: at(0, 0), to: at(0, 160) }) == 23_001
}

test "a leg's time is enough, only just, and matches the wind triangle" (
  drone: Drone,
  wind: Wind,
  from: Point,
  to: Point,
) {
  if not drone.outruns(wind) or from == to { return }
  leg = Segment { from, to }
  ms = FlightMs.of(drone.leg_ms(wind, leg)) else return
  expect drone.can_fly(wind, leg, ms)
  expect ms < 2 or not drone.can_fly(wind, leg, ms - 2)
  expect (F64(ms) - 1_000.0 * model.seconds_for(Site { ..meadow(), drone, wind }, leg)).abs() < 1.1
}

test "a wind that's only just slower than the drone is timed exactly, both ways" {
  (drone, wind) = (Drone { airspeed_cm_s: 5_000 }, Wind { to_east_cm_s: 4_999, to_north_cm_s: 99 })
  leg = Segment { from: at(0, 0), to: each(at(-2, 0), at(0, 2), at(20_000, 396)) }
  ms = drone.leg_ms(wind, leg)
  expect drone.can_fly(wind, leg, ms) and not drone.can_fly(wind, leg, ms - 2)
}
