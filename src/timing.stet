// Times a route again for another wind. Like the planner, it only proposes, and a survey checks the
// result.
import ./drone { BatterySeconds, FlightMs }
import ./route { Waypoint }
import ./site { Site }

// Returns the same path with its times in the site's wind, or none if it would then land with less
// than the battery's reserve. The drone has to outrun that wind.
pub fn retimed(site: Site, battery: BatterySeconds, waypoints: [Waypoint]) -> List<Waypoint>? {
  claim if result is some(timed) { route.path(timed) == route.path(waypoints) }

  var timed = List<Waypoint>(), ms = site.drone.takeoff_ms()
  for i, waypoint in waypoints {
    if i > 0 {
      ms += site.drone.leg_ms(site.wind, route.leg_to(waypoints, i))
    }

    if ms > site.drone.landing_deadline_ms(battery) { return none }
    timed.push(Waypoint { ..waypoint, ms: FlightMs(ms) })
  }

  timed
}
