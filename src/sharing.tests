import ./geometry { Point, Segment }
import ./model
import ./pass { passes_over }
import ./planning { audited }
import ./samples { at, meadow }

// In the listed order the long battery goes east, and the west strip is left. If the short one
// takes the near strip, the long one goes west, and the east strip is left, which is 100 m long.
fn left_with_west_strip_of(cm: Int) -> List<(Int, Reason)> {
  strips = [
    Segment { from: at(0, 1), to: at(0, 5) },
    Segment { from: at(10, 0), to: at(110, 0) },
    Segment { from: at(1_000, 0), to: at(1_000, 100) },
    Segment { from: at(-900, 0), to: Point { x: -90_000, y: cm } },
  ]

  audited(Survey(meadow(), 90, strips, [90, 400, 150])).unreachable.map(it => (it.strip, it.reason))
}

test "shortest first has to leave at least a metre less" {
  expect left_with_west_strip_of(each(9_900, 10_000, 10_099)) == [(3, :out_of_batteries)]
  expect left_with_west_strip_of(each(10_100, 10_101)) == [(2, :out_of_batteries)]
}

// A plain account of sharing, which only takes the planner's word for how one flight is made.
// Returns the survey once these batteries have had their turns.
fn after_turns(airspace: Airspace, passes: [Pass], start: Survey, batteries: [Int]) -> Survey {
  var survey = start
  for battery in batteries {
    if survey.is_in_use(battery) { continue }
    deadline_ms = survey.site.drone.landing_deadline_ms(survey.batteries[battery])
    visits =
      tour.visits(airspace, passes.filter(pass => not survey.is_assigned(pass.strip)), deadline_ms)
    if not visits.is_empty() { survey.add_flight(battery, route_for(airspace, visits)) }
  }

  survey
}

fn Survey.unflown_cm(self) -> F64 {
  var cm = 0.0
  for i, strip in @strips {
    if not @is_assigned(i) {
      cm += model.distance(model.spot(strip.from), model.spot(strip.to))
    }
  }

  cm
}

fn Survey.unflown_routes(self) -> List<(Int, List<Waypoint>)> {
  @flights.filter(it => not it.is_flown).map(it => (it.battery, it.route))
}

// Finishes a plan, and expects it to be what the rules say.
pub fn finish_by_the_rules(edit survey: Survey, airspace: Airspace) {
  passes = passes_over(airspace, survey.strips)
  positions = List.filled_by(survey.batteries.size, i => i)
  var begun = copy survey
  for battery in positions {
    if begun.unflown_routes().is_empty() { begun = after_turns(airspace, passes, begun, [battery]) }
  }

  listed = after_turns(airspace, passes, begun, positions)
  shortest =
    after_turns(airspace, passes, begun, positions.sorted_by(it => (survey.batteries[it], it)))
  better = if shortest.unflown_cm() <= listed.unflown_cm() - 100.0 { shortest } else { listed }
  first = begun.unflown_routes()
  later = better.unflown_routes()[first.size..].sorted_by(((battery, _)) => battery)

  survey = audited(survey)
  expect survey.unflown_routes() == first + later
  expect survey.unflown_cm() <= listed.unflown_cm()
}
