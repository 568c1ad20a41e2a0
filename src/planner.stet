// Plans a survey in steps: the first flight by itself, and then the rest together. It also says why
// a strip would be left out.
import ./airspace { Airspace }
import ./drone { Wind }
import ./flight { Reason }
import ./geometry { Segment }
import ./pass { Pass, passes_over }
import ./sharing { Proposal }
import ./survey { Survey }
import ./tour

pub type Planner { airspace: Frozen<Airspace>, strip_count: Size, passes: List<Pass> }

// The later flights are saved in one step, so a restart never finds only some of them.
pub type Step = start(Proposal) | finish(flights: List<Proposal>, reasons: List<Reason>)

pub fn Planner.new(airspace: Frozen<Airspace>, strips: [Segment]) -> Planner {
  Planner { airspace, strip_count: strips.size, passes: passes_over(airspace, strips) }
}

pub fn Planner.for_survey(survey: Survey) -> Planner {
  Planner(Frozen.of(Airspace(survey.site.in_wind(wind_for(survey)))), survey.strips)
}

// A planner's ways and times are for one wind.
pub fn Planner.suits(self, survey: Survey) -> Bool { @airspace.site.wind == wind_for(survey) }

// Nothing can be timed in a wind that grounds the drone. A planner then only has to say which
// strips are blocked, and any wind will do for that.
fn wind_for(survey: Survey) -> Wind {
  if survey.is_grounded() { survey.site.wind } else { survey.wind() }
}

// Returns the rest of the plan if the survey has a next flight. Otherwise returns a flight for the
// first free battery that can photograph anything, and if there's none, the plan is finished.
pub fn Planner.next_step(self, survey: Survey) -> Step {
  require @suits(survey)

  // The first flight doesn't wait for the others.
  claim if survey.next_flight() is none { sharing.take_turns never called }

  if survey.is_grounded() { return :finish([], @reasons_with_no_range()) }

  open = @passes.filter(pass => not survey.is_assigned(pass.strip))
  free = free_batteries(survey)
  reasons = @reasons(survey.site.drone.landing_deadline_ms(drone.longest(survey.batteries)))
  if survey.next_flight() is not none {
    return :finish(sharing.share(@airspace, survey, open, free, reasons), reasons)
  }

  for battery in free {
    if sharing.propose(@airspace, survey, open, battery) is some(first) { return :start(first) }
  }

  :finish([], reasons)
}

fn free_batteries(survey: Survey) -> List<Int> {
  List.filled_by(survey.batteries.size, i => i).filter(battery => not survey.is_in_use(battery))
}

pub fn Step.apply_to(self, edit survey: Survey) {
  match self {
    :start(first) => survey.add_flight(first.battery, first.route)
    :finish(flights, reasons) => {
      for flight in flights { survey.add_flight(flight.battery, flight.route) }
      survey.finish(reasons)
    }
  }
}

// Says for each strip why it would be left out.
fn Planner.reasons(self, best_deadline_ms: Int) -> List<Reason> {
  var reasons = @reasons_with_no_range()
  for pass in @passes {
    if pass.fits_alone(@airspace, best_deadline_ms) { reasons[pass.strip] = :out_of_batteries }
  }

  reasons
}

fn Planner.reasons_with_no_range(self) -> List<Reason> {
  var reasons = List.filled(@strip_count, Reason.blocked)
  for pass in @passes { reasons[pass.strip] = :out_of_range }
  reasons
}

pub data Estimate { ms: Int, flown: List<Size> }

// Times one endless flight over every strip that isn't blocked, and lists those strips. A strip
// that starts without enough of a run-up counts its own leg twice, or having no room would look
// quick.
pub fn Planner.estimate(self) -> Estimate {
  visits = tour.visits(@airspace, @passes, Int.max_value())
  home_ms = visits.last()?.pass.end.home_ms else 0
  again_ms = visits
    .filter(visit => not visit.pass.run_up.is_enough)
    .sum(visit => @airspace.leg_ms(visit.pass.line.from, visit.pass.line.to))
  Estimate {
    ms: visits.sum(visit => @airspace.ms_along(visit.way) + visit.pass.ms) + home_ms + again_ms,
    flown: visits.map(visit => visit.pass.strip),
  }
}
