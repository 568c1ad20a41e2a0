// What a plan is made of, as the tablet is sent it: flights, and the strips that no flight has.
import json { Json }
import ./drone { Wind }
import ./geometry { Segment }
import ./route { Waypoint }
import ./site { Site }

// Batteries and strips are known by their positions, from 0. Flights are numbered from 1.
pub data Flight {
  number: Int,
  battery: Int,
  is_flown: Bool = false,
  strips_flown: Int? = none,  // only if it was reported as landed
  wind: Wind? = none,         // the one that the route's times are for
  route: List<Waypoint>,
}

pub Flight is Json  // The tablet is sent all of it.

// A flight has no wind only if it was saved before the wind could change, so it's for the site's.
pub fn Flight.wind_at(self, site: Site) -> Wind { @wind else site.wind }

// The part of the route whose strips are the flight's own. If it landed early, it gave up the rest.
pub fn Flight.own_part(self) -> [Waypoint] {
  if @strips_flown is some(count) { route.first_part(@route, count) } else { @route }
}

// A flight is known by its battery and its path, since its times depend on the wind.
pub fn Flight.has_path(self, battery: Int, waypoints: [Waypoint]) -> Bool {
  @battery == battery and route.path(@route) == route.path(waypoints)
}

// The flight is safe in its own wind, and its route has only whole strips.
pub spec fn Flight.is_sound(self, site: Site, strips: [Segment]) -> Bool {
  route.is_safe(site.in_wind(@wind_at(site)), @route) and follows_strips(@route, strips)
}

pub spec fn Flight.repeats(self, other: Flight) -> Bool {
  @battery == other.battery and route.path(@route) == route.path(other.route)
}

// A strip may be flown in either direction.
pub fn follows_strips(waypoints: [Waypoint], strips: [Segment]) -> Bool {
  every i in 0..waypoints.size {
    match waypoints[i].strip {
      some(id) => i > 0
        and strips.get(id) is some(strip)
        and strip.joins(waypoints[i - 1].at, waypoints[i].at)
      none => true
    }
  }
}

pub type Reason =
  | blocked           // It's within an obstacle's clearance, or there's no way to it.
  | out_of_range      // None of the batteries could photograph it and get home.
  | out_of_batteries  // Those that could are needed for other strips.

pub data Unreachable { strip: Int, reason: Reason }
