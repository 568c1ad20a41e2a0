// Works out what one tablet has yet to be told about its survey.
import ./protocol { Done, Event, Opened }
import ./survey { Survey }

pub type Told { has_strips: Bool = false, flights: Set<Int> = Set(), is_done: Bool = false }

pub fn Told.new() -> Told { Told {} }

// Returns the events that bring the tablet up to date, and counts them as sent.
pub fn Told.catch_up(edit self, id: Str, survey: Survey) -> List<Event> {
  var events = List<Event>()
  if not @has_strips {
    events.push(:survey(Opened {
      id,
      bearing_degrees: survey.bearing_degrees,
      strips: survey.strips,
    }))

    @has_strips = true
  }

  for flight in survey.flights {
    if @flights.add(flight.number) { events.push(:flight(flight)) }
  }

  if survey.is_complete and not @is_done {
    events.push(:done(Done { unreachable: survey.unreachable }))
    @is_done = true
  }

  events
}
