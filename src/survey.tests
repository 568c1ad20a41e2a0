import ./geometry { Point }
import ./samples { at, box, meadow }

fn three_strips() -> Survey {
  strips = [10, 30, 50].map(y => Segment { from: at(0, y), to: at(400, y) })
  Survey(meadow(), 90, strips, [600, 600, 600, 200])
}

// A route from the launch point and back, which allows a minute for each leg.
fn by_way_of(stops: [(Point, Int?)]) -> List<Waypoint> {
  var waypoints: List<Waypoint> = [Waypoint { at: at(0, 0), ms: 20_000 }]
  for (place, strip) in stops + [(at(0, 0), none)] {
    waypoints.push(Waypoint { at: place, ms: 20_000 + 60_000 * waypoints.size, strip })
  }

  waypoints
}

fn over(strip: Int) -> List<Waypoint> {
  by_way_of([(at(0, 10 + 20 * strip), none), (at(400, 10 + 20 * strip), strip)])
}

test "the strips that no flight has are listed" {
  var survey = three_strips()
  survey.add_flight(0, over(1))
  survey.finish([:blocked, :blocked, :out_of_range])
  expect survey.unreachable
    == [Unreachable { strip: 0, reason: :blocked }, Unreachable { strip: 2, reason: :out_of_range }]
  expect not survey.accepts(1, over(0))
}

test "a flight needs a free battery that's long enough" {
  var survey = three_strips()
  survey.add_flight(0, over(0))
  expect survey.accepts(1, over(1))
  expect not survey.accepts(each(-1, 0, 3, 4), over(1))
}

test "a flight may not stay inside a wood, however often the wood's corners are sent" {
  wood = box(-500, -500, 500, 500)
  site = Site { ..meadow(), obstacles: [each(wood, wood + wood)] }
  expect not Survey(site, 90, three_strips().strips, [600]).accepts(0, over(0))
}

test "a strip can't be taken twice, by two flights or by one" {
  var survey = three_strips()
  expect not survey.accepts(0, by_way_of([(at(0, 10), none), (at(400, 10), 0), (at(0, 10), 0)]))
  survey.add_flight(0, over(0))
  expect not survey.accepts(1, over(0))
}

test "a strip has to be flown from end to end, in either direction" {
  survey = three_strips()
  expect survey.accepts(0, by_way_of([(at(400, 10), none), (at(0, 10), 0)]))
  expect not survey.accepts(0, by_way_of([(at(0, 10), none), (at(399, 10), 0)]))
  expect not survey.accepts(0, by_way_of([(at(0, 10), none), (at(400, 10), each(-1, 1, 3))]))
}

test "a flight that comes out the same keeps its number, in one replan after another" {
  var survey = three_strips()
  for battery in 0..2 { survey.add_flight(battery, over(battery)) }
  before = copy survey.flights

  for (reported, seconds) in [(0, 500), (each(0, 2), 400)] {
    survey.finish([:blocked, :blocked, :blocked])
    survey.report_battery(reported, seconds)
    for battery in survey.flights.size..2 { survey.add_flight(battery, over(battery)) }
    expect survey.flights == before
  }
}

test "a report keeps the next flight, unless it's about that flight's battery" {
  var survey = three_strips()
  for battery in [2, 1, 0] { survey.add_flight(battery, over(battery)) }
  survey.mark_flown(1)
  before = copy survey.flights

  survey.report_battery(each(0, 3, 4), 0)
  expect survey.flights == before[..2]
  survey.report_battery(1, 600)
  expect survey.flights == before[..1]
}

test "the box holds 100 batteries at most" {
  var survey = three_strips()
  for battery in 4..100 { survey.report_battery(battery, 600) }
  expect survey.report_battery(100, 600) fails :no_such_battery
}
