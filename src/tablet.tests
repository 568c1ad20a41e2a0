// Plays the tablet, and fails the test if it's sent something that it couldn't follow.
import ./drone { BatterySeconds, Wind }
import ./flight { Flight, Unreachable }
import ./protocol { Event }

// What a tablet holds, if it follows the events as README.md says.
pub data Tablet {
  batteries: List<BatterySeconds> = [],
  wind: Wind? = none,
  flights: List<Flight> = [],
  unreachable: List<Unreachable>? = none,  // none until the plan is done
}

pub fn Tablet.follow(edit self, event: Event) {
  match event {
    :survey(opened) => {
      expect @batteries.is_empty()
      @batteries = opened.battery_seconds
      @wind = opened.wind
    }
    :flight(flight) => {
      expect @unreachable is none and @flights.all(it => it.number != flight.number)
      @flights.push(flight)
    }
    :flown(report) => {
      edit flight =
        @flights.first_where(it => it.number == report.flight) else panic("it was never sent")
      flight.is_flown = true
    }
    :replan(replan) => {
      expect @flights.all(it => not (it.is_flown and replan.withdrawn.has(it.number)))
      @flights.retain(it => not replan.withdrawn.has(it.number))
      @batteries = replan.battery_seconds
      @wind = replan.wind
      @unreachable = none
    }
    :done(done) => {
      expect @unreachable is none
      @unreachable = done.unreachable
    }
    :error(_) => {}
  }
}

// Returns the flights that a new tablet is left with after these events, by their numbers.
pub fn held_after(events: [Event]) -> List<Flight> {
  var tablet = Tablet {}
  for event in events { tablet.follow(event) }
  tablet.flights.sorted_by(it => it.number)
}
