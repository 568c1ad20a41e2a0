// Picks out what the scenarios look at in a reply.
import /test/reading { flights_in, strips_of }
import ../drone { Wind }
import ../protocol { Event }

// Describes events briefly, as in "flight 1 on 0: [0, 1]" for strips 0 and 1 on battery 0.
pub fn brief(events: [Event]) -> List<Text> {
  events.map(event => match event {
    :survey(opened) => "{opened.strips.size} strips"
    :flight(flight) => "flight {flight.number} on {flight.battery}: {strips_of(flight)}"
      + (flight.strips_flown.map(count => ", landed after {count}") else "")
    :done(done) => "done, leaving {done.unreachable.map(it => it.strip)}"
    :flown(report) => "flown {report.flight}"
    :replan(replan) => "withdrawn {replan.withdrawn}"
    :error(problem) => problem.code
  })
}

// This is `brief`, for a plan that should only leave strips for want of batteries.
pub fn shared_out(events: [Event]) -> List<Text> {
  expect events.last() is some(:done(done))
    and done.unreachable.all(it => it.reason is :out_of_batteries)
  brief(events)
}

pub fn error_code(events: [Event]) -> Text? {
  if events is [:error(problem)] { problem.code } else { none }
}

pub fn id_in(events: [Event]) -> Text {
  [:survey(opened), ..] = events else panic("no survey was opened")
  opened.id
}

// Returns the wind of each event that has one.
pub fn winds_in(events: [Event]) -> List<Wind> {
  events.filter_map(event => match event {
    :survey(opened) => opened.wind
    :replan(replan) => replan.wind
    :flight(flight) => flight.wind else panic("a flight was sent with no wind")
    :done(_) | :flown(_) | :error(_) => none
  })
}

// Returns each flight's last `ms`.
pub fn ends_in(events: [Event]) -> List<Int> {
  flights_in(events).map(flight => flight.route.last()?.ms else panic("a route is empty"))
}
