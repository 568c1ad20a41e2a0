// Works out what one tablet has yet to be told about its survey.
import ./drone { Wind }
import ./flight { Flight }
import ./protocol { Done, Event, Flown, Opened, Replan }
import ./survey { Survey }

pub type Told {
  has_strips: Bool = false,
  flights: Map<Int, Held> = Map(),  // those that the tablet has, by their numbers
  is_done: Bool = false,
  replans: Int = 0,
  mark_to_confirm: Int? = none,
}

// All that can change in a flight while it keeps its number. Its times follow from its wind.
data Held { is_flown: Bool, strips_flown: Int?, wind: Wind? }

fn Held.new(flight: Flight) -> Held {
  Held { is_flown: flight.is_flown, strips_flown: flight.strips_flown, wind: flight.wind }
}

pub fn Told.new() -> Told { Told {} }

// Returns the events that bring the tablet up to date, and counts them as sent.
pub fn Told.catch_up(edit self, id: Str, survey: Survey) -> List<Event> {
  var events = List<Event>()
  if not @has_strips {
    events.push(:survey(Opened {
      id,
      bearing_degrees: survey.bearing_degrees,
      battery_seconds: survey.batteries,
      wind: survey.wind(),
      strips: survey.strips,
    }))

    @has_strips = true
    @replans = survey.replans
  }

  if @replans != survey.replans { events.push(@withdraw_unflown(survey)) }

  for flight in survey.flights {
    match @flights.get(flight.number) {
      none => events.push(:flight(Flight { ..flight, wind: flight.wind_at(survey.site) }))
      some(held) => if flight.is_flown and not held.is_flown {
        events.push(:flown(Flown { flight: flight.number }))
      }
    }

    @flights[flight.number] = Held(flight)
  }

  if survey.is_complete and not @is_done {
    events.push(:done(Done { unreachable: survey.unreachable }))
    @is_done = true
  }

  if @mark_to_confirm.take() is some(flight) { events.push_unique(:flown(Flown { flight })) }
  events
}

// A flight that's been marked since stays, unless the tablet's copy of it is out of date.
fn Told.withdraw_unflown(edit self, survey: Survey) -> Event {
  withdrawn = @flights.filter_map((number, held) => {
    marked = Held { ..held, is_flown: true }
    if survey.flights.any(it => it.number == number and Held(it) == marked) { none } else { number }
  })

  @flights.retain((number, _) => not withdrawn.has(number))
  @replans = survey.replans
  @is_done = false
  :replan(Replan { withdrawn, battery_seconds: survey.batteries, wind: survey.wind() })
}

// Has the next events confirm that a flight is flown, even if they've said so before.
pub fn Told.confirm_flown(edit self, number: Int) { @mark_to_confirm = number }
