// The model of the aircraft: how long a leg takes in a wind, and how much of a battery it may use.
import ./geometry { Clearance }

pub const max_battery_seconds = 4 * 60 * 60

pub type BatterySeconds = Int where 0 <= it <= max_battery_seconds

type Airspeed = Int where 100 <= it <= 5_000
type WindSpeed = Int where -5_000 <= it <= 5_000
type PauseSeconds = Int where 0 <= it <= 600
type Percent = Int where 0 <= it <= 100

// The way that the air moves, which is the opposite of where a forecast says that it's from.
pub data Wind { to_east_cm_s: WindSpeed, to_north_cm_s: WindSpeed }

pub data Drone {
  airspeed_cm_s: Airspeed = 1_000,
  takeoff_seconds: PauseSeconds = 20,
  turn_seconds: PauseSeconds = 3,  // spent at the end of every leg
  landing_seconds: PauseSeconds = 40,
  reserve_percent: Percent = 20,
  clearance_cm: Clearance = 500,
}

// A drone that's no faster than the wind can't come back from downwind.
pub fn Drone.outruns(self, wind: Wind) -> Bool {
  wind.to_east_cm_s * wind.to_east_cm_s + wind.to_north_cm_s * wind.to_north_cm_s
    < @airspeed_cm_s * @airspeed_cm_s
}
