// Writes out a tour as a route, with the time of each waypoint.
import ./airspace { Airspace }
import ./drone { FlightMs }
import ./geometry { Point }
import ./route { Waypoint }
import ./tour { Visit }

pub fn route_for(airspace: Airspace, visits: [Visit]) -> List<Waypoint> {
  require not visits.is_empty()

  var waypoints: List<Waypoint> = [
    Waypoint { at: airspace.site.launch, ms: airspace.site.drone.takeoff_ms() },
  ]
  for visit in visits {
    for point in visit.way + visit.pass.lead_in() { fly_to(airspace, edit waypoints, point, none) }
    fly_to(airspace, edit waypoints, visit.pass.line.to, visit.pass.strip)
    fly_to(airspace, edit waypoints, visit.pass.end.place, none)
  }

  way_home = airspace.way_out(visits[visits.size - 1].pass.end).reversed()
  for point in way_home { fly_to(airspace, edit waypoints, point, none) }
  waypoints
}

fn fly_to(airspace: Airspace, edit waypoints: List<Waypoint>, at: Point, strip: Int?) {
  last = waypoints[waypoints.size - 1]
  if at == last.at { return }
  ms = FlightMs.of(last.ms + airspace.leg_ms(last.at, at)) else panic("a tour fits in its battery")
  waypoints.push(Waypoint { at, ms, strip })
}
