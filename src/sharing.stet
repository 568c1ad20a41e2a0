// Shares the strips among the batteries, by having each in turn make a flight.
import ./airspace { Airspace }
import ./flight { Reason }
import ./pass { Pass }
import ./plane
import ./route { Waypoint }
import ./survey { Survey }
import ./tour
import ./waypoints { route_for }

// The batteries only leave their listed order to fly at least a metre more.
const min_gain_nm = 1_000_000_000

pub data Proposal { battery: Int, route: List<Waypoint> }

// Returns none if the battery is too short for all of the passes.
pub fn propose(airspace: Airspace, survey: Survey, open: [Pass], battery: Int) -> Proposal? {
  visits =
    tour.visits(airspace, open, survey.site.drone.landing_deadline_ms(survey.batteries[battery]))
  if visits.is_empty() { none } else { Proposal { battery, route: route_for(airspace, visits) } }
}

// The batteries take their strips in the listed order, unless shortest first leaves enough less.
pub fn share(
  airspace: Airspace,
  survey: Survey,
  open: [Pass],
  free: [Int],
  reasons: [Reason],
) -> List<Proposal> {
  // Sharing never leaves more unflown than the listed order would.
  claim left_nm(survey, result) <= left_nm(survey, take_turns(airspace, survey, open, free))

  listed = take_turns(airspace, survey, open, free)
  has_run_out = strips_left(survey, listed).any(strip => reasons[strip] is :out_of_batteries)
  shortest_first = free.sorted_by(battery => survey.batteries[battery])
  if not has_run_out or shortest_first == free { return listed }

  other = take_turns(airspace, survey, open, shortest_first)
  if left_nm(survey, listed) - left_nm(survey, other) >= min_gain_nm { other } else { listed }
}

// Has each battery in turn make a flight from the strips that are left. Whatever the turns, the
// flights are returned in the order of their batteries' positions.
pub fn take_turns(
  airspace: Airspace,
  survey: Survey,
  passes: [Pass],
  batteries: [Int],
) -> List<Proposal> {
  var flights = List<Proposal>(), open = copy passes
  for battery in batteries {
    flight = propose(airspace, survey, open, battery) else continue
    taken = strips_in([flight])
    open.retain(pass => not taken.has(pass.strip))
    flights.push(flight)
  }

  flights.sorted_by(it => it.battery)
}

fn strips_in(flights: [Proposal]) -> Set<Int> {
  Set.of(flights.flat_map(flight => flight.route.filter_map(it => it.strip)))
}

// Returns the strips that no flight would have, if these were added to the survey.
fn strips_left(survey: Survey, flights: [Proposal]) -> List<Int> {
  taken = strips_in(flights)
  List
    .filled_by(survey.strips.size, i => i)
    .filter(strip => not taken.has(strip) and not survey.is_assigned(strip))
}

fn left_nm(survey: Survey, flights: [Proposal]) -> Int {
  strips_left(survey, flights).sum(strip => plane.length_nm(survey.strips[strip]))
}
