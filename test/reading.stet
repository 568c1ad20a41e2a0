// Reads what the server sends, as README.md describes it, and calls none of the server's code. It
// isn't a .tests file, since run.stet uses it too.
import /src/flight { Flight }
import /src/geometry { Point }
import /src/protocol { Event }

pub fn flights_in(events: [Event]) -> List<Flight> {
  events.filter_map(event => if event is :flight(flight) { flight } else { none })
}

pub fn strips_of(flight: Flight) -> List<Int> { flight.route.filter_map(it => it.strip) }

// A flight that has landed early only keeps the strips that it photographed.
pub fn own_strips(flight: Flight) -> List<Int> {
  strips = strips_of(flight)
  copy strips[..(flight.strips_flown else strips.size)]
}

// A strip's leg, and the place that the drone came `from` to start it.
pub data Approach { strip: Int, from: Point, start: Point, end: Point }

pub fn approaches(flights: [Flight]) -> List<Approach> {
  var found = List<Approach>()
  for flight in flights {
    for i, end in flight.route {
      strip = end.strip else continue
      found.push(Approach {
        strip,
        from: flight.route[i - 2].at,
        start: flight.route[i - 1].at,
        end: end.at,
      })
    }
  }

  found
}
