// The route of one flight, and the checks that decide whether it may be flown. They're exact, and
// share none of the planner's arithmetic.
import ./drone { BatterySeconds, Drone, FlightMs }
import ./geometry { Point, Segment }
import ./site { Site }

pub data Waypoint {
  at: Point,
  ms: FlightMs,        // the time since takeoff by which the drone is here, and ready to go on
  strip: Int? = none,  // the strip that's photographed on the way here
}

// A route's places and strips, without its times.
pub fn path(route: [Waypoint]) -> List<(Point, Int?)> { route.map(it => (it.at, it.strip)) }

// The strips that a route goes over, in order.
pub fn strips(route: [Waypoint]) -> List<Int> { route.filter_map(it => it.strip) }

// Returns the start of a route, up to where it would begin one strip more than `count`.
pub fn first_part(route: [Waypoint], count: Int) -> [Waypoint] {
  claim result.size <= route.size and result == route[..result.size]
  claim if 0 <= count <= strips(route).size { strips(result) == strips(route)[..count] }

  var passed = 0
  for i, waypoint in route {
    if waypoint.strip is none { continue }
    if passed == count { return route[..i] }
    passed += 1
  }

  route
}

pub fn leg_to(route: [Waypoint], i: Int) -> Segment {
  require 1 <= i < route.size

  Segment { from: route[i - 1].at, to: route[i].at }
}

// Returns whether the route is safe on a battery that's long enough for it.
pub fn is_safe(site: Site, route: [Waypoint]) -> Bool {
  claim if result { gets_home(site, route) }
  claim if result { avoids_obstacles(site, route) }

  route.size >= 2
    and is_round_trip(site, route)
    and is_on_time(site, route)
    and is_clear(site, route)
}

pub fn fits_battery(drone: Drone, battery: BatterySeconds, route: [Waypoint]) -> Bool {
  claim if result { keeps_reserve(drone, battery, route) }

  route.last() is some(last) and last.ms <= drone.landing_deadline_ms(battery)
}

fn is_round_trip(site: Site, route: [Waypoint]) -> Bool {
  route.first()?.at == site.launch and route.last()?.at == site.launch
}

fn is_on_time(site: Site, route: [Waypoint]) -> Bool {
  require route.size >= 2

  route[0].ms >= 1_000 * site.drone.takeoff_seconds and every i in 1..route.size {
    route[i].ms >= route[i - 1].ms
      and site.drone.can_fly(site.wind, leg_to(route, i), route[i].ms - route[i - 1].ms)
  }
}

fn is_clear(site: Site, route: [Waypoint]) -> Bool {
  claim if result { avoids_obstacles(site, route) }

  // Saved flights are read back through this check, and early ones may start where an obstacle goes
  // around twice. So it's `Survey.accepts` that asks for a launch point that's wholly clear.
  site.obstacles.all(corners => geometry.winding(corners, site.launch) % 2 == 0)
    and site.obstacles.all(corners => is_clear_of(corners, site.drone.clearance_cm, route))
}

fn is_clear_of(corners: [Point], clearance: geometry.Clearance, route: [Waypoint]) -> Bool {
  claim if result { avoids(corners, clearance, route) }

  walls = geometry.sides(corners)
  every i in 1..route.size {
    walls.all(wall => geometry.are_apart(leg_to(route, i), wall, clearance))
  }
}

// ## What safe means

// The flight goes from the launch point back to it, and no leg needs more than the drone's
// airspeed.
pub spec fn gets_home(site: Site, route: [Waypoint]) -> Bool {
  if route.size < 2 { return false }

  (first, last) = (route[0], route[route.size - 1])
  first.at == site.launch
    and last.at == site.launch
    and first.ms >= 1_000 * site.drone.takeoff_seconds
    and every i in 1..route.size { is_within_airspeed(site, route[i - 1], route[i]) }
}

// The reserve is still in the battery after landing.
pub spec fn keeps_reserve(drone: Drone, battery: Int, route: [Waypoint]) -> Bool {
  last = route.last() else return false
  left_ms = 1_000 * battery - last.ms - 1_000 * drone.landing_seconds
  100 * left_ms >= drone.reserve_percent * 1_000 * battery
}

// Velocity through the air is velocity over the ground, less the wind's. All three are multiplied
// by the leg's time, to keep them whole.
spec fn is_within_airspeed(site: Site, from: Waypoint, to: Waypoint) -> Bool {
  ms = to.ms - from.ms - 1_000 * site.drone.turn_seconds
  east = 1_000 * (to.at.x - from.at.x) - site.wind.to_east_cm_s * ms
  north = 1_000 * (to.at.y - from.at.y) - site.wind.to_north_cm_s * ms
  ms >= 0
    and east * east + north * north
      <= (site.drone.airspeed_cm_s * ms) * (site.drone.airspeed_cm_s * ms)
}

// No point of the route comes within the clearance of any point of an obstacle's outline.
pub spec fn avoids_obstacles(site: Site, route: [Waypoint]) -> Bool {
  every corners in site.obstacles { avoids(corners, site.drone.clearance_cm, route) }
}

spec fn avoids(corners: [Point], clearance: Int, route: [Waypoint]) -> Bool {
  every i in 1..route.size {
    every k in 0..corners.size {
      geometry.never_within(
        Segment { from: route[i - 1].at, to: route[i].at },
        geometry.side_after(corners, k),
        clearance,
      )
    }
  }
}

// No point of the route is inside an obstacle, whatever its shape.
pub spec fn stays_outside(site: Site, route: [Waypoint]) -> Bool {
  every corners in site.obstacles {
    every i in 1..route.size {
      geometry.never_inside(corners, Segment { from: route[i - 1].at, to: route[i].at })
    }
  }
}

// A route that starts outside the obstacles could only get into one by touching its outline.
pub proof fn safe_route_stays_outside(site: Site, route: [Waypoint]) {
  require site.has_clear_launch(), is_safe(site, route)
  claim stays_outside(site, route)

  prove every corners in site.obstacles {
    every i in 1..route.size {
      geometry.never_inside(corners, Segment { from: route[i - 1].at, to: route[i].at })
    }
  } by {
    legs_stay_outside(corners, site.drone.clearance_cm, route, route.size - 1)
  }
}

proof fn legs_stay_outside(corners: [Point], clearance: Int, route: [Waypoint], last: Int) {
  require 0 <= last < route.size, avoids(corners, clearance, route)
  require geometry.turns_around(corners, route[0].at.x, route[0].at.y, 1) == 0
  claim geometry.turns_around(corners, route[last].at.x, route[last].at.y, 1) == 0
  claim every i in 1..=last {
    geometry.never_inside(corners, Segment { from: route[i - 1].at, to: route[i].at })
  }

  if last > 0 {
    legs_stay_outside(corners, clearance, route, last - 1)
    geometry.leg_stays_outside(
      corners,
      Segment { from: route[last - 1].at, to: route[last].at },
      clearance,
    )
  }
}
