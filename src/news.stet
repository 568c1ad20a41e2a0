// Works out what one tablet has yet to be told about its survey.
import ./protocol { Done, Event, Flown, Opened, Replan }
import ./survey { Flight, Survey }

pub type Told {
  has_strips: Bool = false,
  is_flown: Map<Int, Bool> = Map(),  // for each flight that the tablet has, by its number
  is_done: Bool = false,
  replans: Int = 0,
}

pub fn Told.new() -> Told { Told {} }

// Returns the events that bring the tablet up to date, and counts them as sent.
pub fn Told.catch_up(edit self, id: Str, survey: Survey) -> List<Event> {
  var events = List<Event>()
  if not @has_strips {
    events.push(:survey(Opened {
      id,
      bearing_degrees: survey.bearing_degrees,
      battery_seconds: survey.batteries,
      wind: survey.site.wind,
      strips: survey.strips,
    }))

    @has_strips = true
    @replans = survey.replans
  }

  if @replans != survey.replans { events.push(@withdraw_unflown(survey)) }

  for flight in survey.flights {
    match @is_flown.get(flight.number) {
      none => events.push(:flight(Flight { ..flight, wind: flight.wind_at(survey.site) }))
      some(was_flown) => if flight.is_flown and not was_flown {
        events.push(:flown(Flown { flight: flight.number }))
      }
    }

    @is_flown[flight.number] = flight.is_flown
  }

  if survey.is_complete and not @is_done {
    events.push(:done(Done { unreachable: survey.unreachable }))
    @is_done = true
  }

  events
}

fn Told.withdraw_unflown(edit self, survey: Survey) -> Event {
  withdrawn = @is_flown.keys()
    .filter(number => not survey.flights.any(it => it.number == number and it.is_flown))
  @is_flown.retain((number, _) => not withdrawn.has(number))
  @replans = survey.replans
  @is_done = false
  :replan(Replan { withdrawn, battery_seconds: survey.batteries, wind: survey.site.wind })
}

// Has the next events confirm that a flight is flown, even if they've said so before.
pub fn Told.confirm_flown(edit self, number: Int) {
  if @is_flown.has(number) { @is_flown[number] = false }
}
