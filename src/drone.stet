// The model of the aircraft: how long a leg takes in a wind, and how much of a battery it may use.
import ./geometry { Clearance, RunUpLength, Segment }

pub const max_battery_seconds = 4 * 60 * 60
pub const max_batteries = 100

pub type BatterySeconds = Int where 0 <= it <= max_battery_seconds
pub type FlightMs = Int where 0 <= it <= 1_000 * max_battery_seconds

pub type Batteries = List<BatterySeconds>
  where 1 <= it.size <= max_batteries, "must have 1 to 100 batteries"

type Airspeed = Int where 100 <= it <= 5_000
type WindSpeed = Int where -5_000 <= it <= 5_000
type PauseSeconds = Int where 0 <= it <= 600
type Percent = Int where 0 <= it <= 100

// The way that the air moves, which is the opposite of where a forecast says that it's from.
pub data Wind { to_east_cm_s: WindSpeed, to_north_cm_s: WindSpeed }

pub data Drone {
  airspeed_cm_s: Airspeed = 1_000,
  takeoff_seconds: PauseSeconds = 20,
  turn_seconds: PauseSeconds = 3,  // spent at the end of every leg
  landing_seconds: PauseSeconds = 40,
  reserve_percent: Percent = 20,
  clearance_cm: Clearance = 500,
  run_up_cm: RunUpLength = 0,  // flown straight at a strip's start, with the camera off
}

pub fn longest(batteries: [BatterySeconds]) -> BatterySeconds {
  batteries.max() else panic("a survey has a battery")
}

fn Wind.squared_speed(self) -> Int {
  @to_east_cm_s * @to_east_cm_s + @to_north_cm_s * @to_north_cm_s
}

// Returns the tailwind on a leg, multiplied by the leg's length.
fn Wind.along(self, leg: Segment) -> F64 {
  F64((leg.to.x - leg.from.x) * @to_east_cm_s + (leg.to.y - leg.from.y) * @to_north_cm_s)
}

// A drone that's no faster than the wind can't come back from downwind.
pub fn Drone.outruns(self, wind: Wind) -> Bool {
  wind.squared_speed() < @airspeed_cm_s * @airspeed_cm_s
}

// Returns the average speed over the ground of a trip downwind and back, in centimetres a second.
pub fn Drone.round_trip_speed(self, wind: Wind) -> F64 {
  F64(@airspeed_cm_s * @airspeed_cm_s - wind.squared_speed()) / F64(@airspeed_cm_s)
}

// Returns the length of a leg straight across the wind that would take as long as this one, there
// and back, turns included. In calm air that's its own length, plus what's lost to a turn.
pub fn Drone.crosswind_cm(self, wind: Wind, leg: Segment) -> F64 {
  (tailwind, surplus) =
    (wind.along(leg), F64(@airspeed_cm_s * @airspeed_cm_s - wind.squared_speed()))
  (F64(leg.from.squared_distance(leg.to)) + tailwind * tailwind / surplus).sqrt()
    + F64(@turn_seconds) * surplus.sqrt()
}

pub fn Drone.takeoff_ms(self) -> Int { 1_000 * @takeoff_seconds }

// Returns the latest time since takeoff at which the drone may start to land, which is negative if
// the battery is too short even for that.
pub fn Drone.landing_deadline_ms(self, battery: BatterySeconds) -> Int {
  10 * battery * (100 - @reserve_percent) - 1_000 * @landing_seconds
}

// Returns whether the drone can fly a leg, and turn at its end, in that time. The wind carries it
// part of the way, and it has to cover the rest through the air.
pub fn Drone.can_fly(self, wind: Wind, leg: Segment, ms: FlightMs) -> Bool {
  moving_ms = ms - 1_000 * @turn_seconds
  east = i128(1_000 * (leg.to.x - leg.from.x) - wind.to_east_cm_s * moving_ms)
  north = i128(1_000 * (leg.to.y - leg.from.y) - wind.to_north_cm_s * moving_ms)
  reach = i128(@airspeed_cm_s * moving_ms)
  moving_ms >= 0 and east * east + north * north <= reach * reach
}

// Returns the time for a leg and the turn at its end, by solving `can_fly` for it. A leg of no
// length isn't flown, and takes none. The drone has to outrun the wind.
pub fn Drone.leg_ms(self, wind: Wind, leg: Segment) -> Int {
  if leg.from == leg.to { return 0 }

  tailwind = wind.along(leg)
  squared_length = F64(leg.from.squared_distance(leg.to))
  surplus = F64(@airspeed_cm_s * @airspeed_cm_s - wind.squared_speed())
  root = (tailwind * tailwind + surplus * squared_length).sqrt()

  // These are equal, and each is used where it doesn't subtract two nearly equal floats.
  seconds = if tailwind > 0.0 {
    squared_length / (root + tailwind)
  } else {
    (root - tailwind) / surplus
  }

  // The extra microsecond is far more than the floats can be out by, so this never rounds down.
  moving_ms = (1_000.0 * seconds + 0.001).ceil().to_int() else panic("the drone outruns the wind")
  moving_ms + 1_000 * @turn_seconds
}
