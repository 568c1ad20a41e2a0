// These tests run the real main on a simulated network, disk and clock.
import io
import json
import tasks
import server/scenarios {
  checkpoint, close, day, move_clock, wait, power_loss, read_file, send_sigterm, set_disk_fault,
  start, write_bytes, write_bytes_until, write_file,
}
import /test/reading { approaches, flights_in, own_strips, strips_of }
import ./drone { Batteries, Drone, Wind }
import ./flight { Flight, Reason, Unreachable }
import ./geometry { Point }
import ./planning { planned }
import ./protocol { Event, Request }
import ./samples { at, box, calm, fence, hedged, meadow }
import ./site { Site }
import ./survey { Survey }
import ./tablet { held_after }

with scenarios

const arguments: [Str] = ["--listen", "127.0.0.1:8090"]

fn with_server(scenario: fn()) { scenarios.run(main, settings: arguments, scenario) }

// Cuts the power, and starts the server again on a disk that works.
fn restart() {
  power_loss()
  set_disk_fault(:ok)
  start([])
}

fn restart_and_resume(call: Str, id: Str) -> List<Event> {
  restart()
  send(call, resume(id))
}

// Sends a line on the named call, which stays open, and returns the events that follow.
fn send(call: Str, line: Str) -> List<Event> {
  events_in(write_bytes(call, "{line}\n", 10s).bytes())
}

// This is `send` for a slow disk. It listens through pauses, until it has heard that text.
fn send_until(call: Str, line: Str, text: Str) -> List<Event> {
  events_in(write_bytes_until(call, "{line}\n", 1m, it => it.bytes().contains(text)).bytes())
}

// This listens for the whole time, whatever it hears.
fn send_and_wait(call: Str, line: Str, patience: Duration = 1m) -> List<Event> {
  events_in(write_bytes_until(call, "{line}\n", patience, _ => false).bytes())
}

fn listen(call: Str) -> List<Event> { events_in(write_bytes(call, "", 1s).bytes()) }

fn events_in(bytes: [u8]) -> List<Event> {
  bytes.utf8_lossy().lines().map(line => json.decode_strict<Event>(line))
}

fn error_code(events: [Event]) -> Text? {
  if events is [:error(problem)] { problem.code } else { none }
}

// The meadow takes five strips, and each of these batteries is enough for two. This is spelled out,
// like a mark, a wind and a landing, since that checks the protocol's spelling.
const meadow_plan = `{"type":"plan","battery_seconds":[300,300,300,300],"site":{`
  + `"outline":[{"x":0,"y":0},{"x":40000,"y":0},{"x":40000,"y":10000},{"x":0,"y":10000}],`
  + `"obstacles":[],"launch":{"x":0,"y":0},"wind":{"to_east_cm_s":0,"to_north_cm_s":0},`
  + `"picture_width_cm":2000}}`

fn id_in(events: [Event]) -> Text {
  [:survey(opened), ..] = events else panic("no survey was opened")
  opened.id
}

// Describes events briefly, as in "flight 1 on 0: [0, 1]" for strips 0 and 1 on battery 0.
fn brief(events: [Event]) -> List<Text> {
  events.map(event => match event {
    :survey(opened) => "{opened.strips.size} strips"
    :flight(flight) => "flight {flight.number} on {flight.battery}: {strips_of(flight)}"
      + (flight.strips_flown.map(count => ", landed after {count}") else "")
    :done(done) => "done, leaving {done.unreachable.map(it => it.strip)}"
    :flown(report) => "flown {report.flight}"
    :replan(replan) => "withdrawn {replan.withdrawn}"
    :error(problem) => problem.code
  })
}

const meadow_reply: List<Text> = [
  "5 strips",
  "flight 1 on 0: [0, 1]",
  "flight 2 on 1: [2, 3]",
  "flight 3 on 2: [4]",
  "done, leaving []",
]

test "a plan is streamed in order" {
  with_server(() => { expect brief(send("a", meadow_plan)) == meadow_reply })
}

test "the first flight arrives while the rest are still to come" {
  with_server(() => {
    _ = send("warm-up", meadow_plan)
    set_disk_fault(:slow(1s))
    begun = send_until("a", meadow_plan, `"flight"`)
    expect brief(begun) == meadow_reply[..2]

    rest = write_bytes_until("a", "", 1m, reply => reply.bytes().contains(`"done"`))
    expect brief(events_in(rest.bytes())) == meadow_reply[2..]
  })
}

test "fields that are planned at once each get a survey of their own" {
  with_server(() => {
    replies = simulate(only: [], () => tasks.map_index(3, i => send("field-{i}", meadow_plan)))
    expect replies.all(events => brief(events) == meadow_reply)
    expect Set.of(replies.map(events => id_in(events))).size == 3
  })
}

test "a call is about one field" {
  with_server(() => {
    _ = send("a", meadow_plan)
    expect error_code(send("a", meadow_plan)) == "already_open"
  })
}

fn flown(number: Int) -> Text { `{"type":"flown","flight":` + "{number}}" }

test "a flight can be marked as flown, in any order and more than once" {
  with_server(() => {
    expect error_code(send("a", flown(1))) == "no_survey"
    _ = send("a", meadow_plan)
    for number in [2, 1, 2] { expect brief(send("a", flown(number))) == ["flown {number}"] }
    for number in [0, 4] {
      expect error_code(send("a", flown(number))) == "no_such_flight"
    }
  })
}

fn battery(position: Int, seconds: Int) -> Text {
  json.encode(Request.battery(protocol.Battery { battery: position, seconds }))
}

test "a short battery replans just what hasn't been flown" {
  with_server(() => {
    _ = send("a", meadow_plan)
    _ = send("a", flown(1))
    expect brief(send("a", battery(1, 100)))
      == ["withdrawn [2, 3]", "flight 4 on 2: [2, 3]", "flight 5 on 3: [4]", "done, leaving []"]
    expect error_code(send("a", flown(2))) == "no_such_flight"
  })
}

test "a flight that's in the air during a replan can still be marked, if it came out the same" {
  with_server(() => {
    _ = send("a", meadow_plan)
    expect brief(send("a", battery(2, 100))) == [
      "withdrawn [1, 2, 3]",
      "flight 1 on 0: [0, 1]",
      "flight 2 on 1: [2, 3]",
      "flight 4 on 3: [4]",
      "done, leaving []",
    ]
    expect brief(send("a", flown(1))) == ["flown 1"]
  })
}

test "a battery that was passed over doesn't take the next flight's strips once it's charged" {
  with_server(() => {
    first = send("a", plan(meadow(), [100, 300, 300, 300]))
    replanned = send("a", battery(0, 600))
    expect brief(replanned) == [
      "withdrawn [1, 2, 3]",
      "flight 1 on 1: [0, 1]",
      "flight 4 on 0: [2, 3, 4]",
      "done, leaving []",
    ]
    expect flights_in(replanned)[0] == flights_in(first)[0]
    expect brief(send("a", flown(1))) == ["flown 1"]
  })
}

test "strips that are left for want of a battery are planned once one is added" {
  with_server(() => {
    _ = send("a", plan(meadow(), [300, 300, 300]))
    for number in [1, 2] { _ = send("a", flown(number)) }
    expect brief(send("a", battery(2, 0))) == ["withdrawn [3]", "done, leaving [4]"]
    expect brief(send("a", battery(3, 300)))
      == ["withdrawn []", "flight 4 on 3: [4]", "done, leaving []"]
  })
}

test "a report about a flown or unknown battery changes nothing" {
  with_server(() => {
    expect error_code(send("a", battery(0, 100))) == "no_survey"
    _ = send("a", meadow_plan)
    _ = send("a", flown(1))
    expect error_code(send("a", battery(0, 100))) == "battery_flown"
    for position in [-1, 5] {
      expect error_code(send("a", battery(position, 100))) == "no_such_battery"
    }

    expect brief(send("a", flown(2))) == ["flown 2"]
  })
}

fn resume(id: Str) -> Text { json.encode(Request.resume(protocol.Resume { id })) }

test "a survey can be resumed after a power failure" {
  with_server(() => {
    first = send("a", meadow_plan)
    later = send("a", flown(1)) + send("a", battery(1, 100))
    restart()

    expect error_code(send("b", resume("0123"))) == "no_such_survey"
    resumed = send("b", resume(id_in(first)))
    expect brief(resumed) == [
      "5 strips",
      "flight 1 on 0: [0, 1]",
      "flight 4 on 2: [2, 3]",
      "flight 5 on 3: [4]",
      "done, leaving []",
    ]
    expect resumed is [:survey(opened), ..] and opened.battery_seconds == [300, 100, 300, 300]
    expect flights_in(resumed) == held_after(first + later)
    expect error_code(send("b", resume(id_in(first)))) == "already_open"
  })
}

// Starts the server with that survey already saved, and gives the scenario its id.
fn with_survey(survey: Survey, scenario: fn(Str)) {
  scenarios.run(() => main_with(survey), settings: arguments, () => {
    scenario(read_file("id") else panic("the survey wasn't saved"))
  })
}

// Saves a survey, with its id in the file "id", and then starts the server.
fn main_with(survey: Survey) -> u8 {
  with saved_state.Store = database.open_in("data", saved_state.Options {}) {
    io.save("id", state.add(survey))
  }

  main()
}

test "a saved survey keeps its direction, its strips and its flown flight" {
  var saved = planned(hedged(149, 189, 20), List.filled(8, 1_200), bearing: 90)
  saved.mark_flown(1)
  expect saved.strips.size == 26 and saved.flights.map(it => it.is_flown) == [true]

  with_survey(saved, id => {
    before = send("a", resume(id))
    expect brief(send("a", battery(1, 600))) == ["withdrawn []", brief(before)[2]]
    for events in [before, send("b", resume(id))] {
      [:survey(opened), ..] = events else panic("no survey was opened")
      expect opened.bearing_degrees == 90 and opened.strips == saved.strips
      expect flights_in(events) == saved.flights
    }
  })
}

test "a survey that was saved with its launch point inside an obstacle isn't resumed" {
  wood = box(-500, -500, 500, 500)
  saved = Survey(Site { ..meadow(), obstacles: [wood + wood] }, 90, [], [600])
  with_survey(saved, id => { expect error_code(send("a", resume(id))) == "launch_blocked" })
}

test "a plan that was cut off is finished when it's resumed" {
  with_server(() => {
    _ = send("warm-up", meadow_plan)
    set_disk_fault(:slow(1s))
    begun = send_until("a", meadow_plan, `"flight"`)
    expect brief(restart_and_resume("b", id_in(begun))) == meadow_reply
  })
}

test "another call with the same survey is told when its flights are withdrawn" {
  with_server(() => {
    _ = send("b", resume(id_in(send("a", meadow_plan))))
    told = send("a", flown(1)) + send("a", battery(1, 100))
    expect listen("b") == told
  })
}

test "calls that report at once end up with one plan, and a confirmed flight is in it" {
  with_server(() => {
    first = send("a", meadow_plan)
    id = id_in(first)
    (for_b, for_c) = (send("b", resume(id)), send("c", resume(id)))
    (a, b, c) = simulate(
      only: [],
      () => tasks.all(
        () => send("a", flown(2)),
        () => send("b", battery(1, 100)),
        () => send("c", battery(0, 600)),
      ),
    )

    truth = held_after(send("d", resume(id)))
    expect held_after(first + a + listen("a")) == truth
    expect held_after(for_b + b + listen("b")) == truth
    expect held_after(for_c + c + listen("c")) == truth
    expect truth.flat_map(strips_of).sorted() == [0, 1, 2, 3, 4]

    // Either the mark or the short battery came first, and the other was refused.
    was_marked = brief(a).has("flown 2")
    expect was_marked == truth.has(Flight { ..flights_in(first)[1], is_flown: true })
    expect was_marked == brief(b).has("battery_flown")
    expect was_marked != brief(a).has("no_such_flight")
  })
}

// Has call "a" send a line, and call "b" send another after that delay, while the disk is slow.
// Returns all that each of them hears.
fn send_overlapping(first: Str, delay: Duration, second: Str) -> (List<Event>, List<Event>) {
  set_disk_fault(:slow(1s), optional: true)  // Nothing is written if both are refused.
  heard = tasks.all(
    () => send_and_wait("a", first),
    () => {
      _ = tasks.sleep(delay)
      send_and_wait("b", second)
    },
  )

  set_disk_fault(:ok)
  heard
}

test "a flight that comes out the same can be marked while another call's report is being saved" {
  with_server(() => {
    _ = send("b", resume(id_in(send("a", meadow_plan))))
    (_, b) = send_overlapping(battery(3, 100), 10ms, flown(1))
    expect brief(b) == ["withdrawn [1, 2, 3]"] + meadow_reply[1..] + ["flown 1"]
  })
}

// What each of two calls was refused, and the plan that they left.
data Outcome { refusals: (List<Text>, List<Text>), flights: List<Flight> }

// Opens a new survey on calls "a" and "b". `talk` returns what each of them hears.
fn outcome_of(talk: fn() -> (List<Event>, List<Event>)) -> Outcome {
  id = id_in(send("a", meadow_plan))
  _ = send("b", resume(id))
  (a, b) = talk()
  flights = flights_in(send("c", resume(id)))
  for call in ["a", "b", "c"] { close(call) }
  Outcome {
    refusals: (a.filter_map(it => error_code([it])), b.filter_map(it => error_code([it]))),
    flights,
  }
}

// Flight 4 only exists after some replans, and battery 4 is a new one. Battery 0 has the next
// flight, and loses it if it's too short, or in the stronger wind.
fn each_report() -> Text {
  each(
    flown(1),
    flown(2),
    flown(4),
    battery(0, 600),
    battery(0, 100),
    battery(1, 100),
    battery(4, 300),
    wind(100),
    wind(700),
    wind(1_000),
    landed(1, 1),
    landed(2, 0),
  )
}

test "two calls' reports that overlap end as they would in one order or the other" {
  (first, second) = (each_report(), each_report())
  with_server(() => {
    a_then_b = outcome_of(() => (send("a", first), send("b", second)))
    b_then_a = outcome_of(() => {
      b = send("b", second)
      (send("a", first), b)
    })

    for delay in [0ms, 500ms, 1_500ms, 2_500ms] {
      overlapped = outcome_of(() => send_overlapping(first, delay, second))
      expect overlapped == a_then_b or overlapped == b_then_a
    }
  })
}

// `disturb` marks flight 1 and reports battery 1, among faults. Returns what a call then hears when
// it resumes.
fn check_what_was_told(disturb: fn() -> List<Event>) -> List<Event> {
  first = send("a", meadow_plan)
  heard = disturb()

  // A slow write may still be under way, so the stream can pause, or go on with a late replan.
  resumed = send_and_wait("b", resume(id_in(first)))
  flights = held_after(resumed)
  expect flights[0].route == flights_in(first)[0].route
  expect flights[0].is_flown or not brief(heard).has("flown 1")
  expect flights_in(heard).all(flight => flights.has(flight))
  expect flights.flat_map(strips_of) == [0, 1, 2, 3, 4]
  if heard.any(event => event is :replan(_)) { expect flights.all(it => it.battery != 1) }
  resumed
}

// This runs many times, with a crash, a power loss or a bad disk at each write in turn.
test "whatever fails, what the tablet was told still stands" {
  with_server(() => {
    _ = check_what_was_told(() => simulate(() => send("a", flown(1)) + send("a", battery(1, 100))))
  })
}

// Marks flight 1, and then reports battery 1 on a slow disk, and listens for only so long.
fn mark_and_report_slowly(patience: Duration) -> List<Event> {
  marked = send("a", flown(1))
  set_disk_fault(:slow(1s))
  marked + send_and_wait("a", battery(1, 100), patience)
}

test "what a tablet was told stands if it resumes while a slow disk holds up the replan" {
  with_server(() => {
    _ = check_what_was_told(() => {
      heard = mark_and_report_slowly(1_500ms)
      expect brief(heard) == ["flown 1", "withdrawn [2, 3]"]
      heard
    })
  })
}

test "what a tablet was told stands if its dropped call's report is saved after it resumes" {
  with_server(() => {
    resumed = check_what_was_told(() => {
      heard = mark_and_report_slowly(100ms)
      close("a")
      heard
    })

    expect brief(resumed).first_items(6) == meadow_reply + ["withdrawn [2, 3]"]
  })
}

test "a survey is removed 30 days after its last change" {
  with_server(() => {
    (idle, busy) = (id_in(send("idle", meadow_plan)), id_in(send("busy", meadow_plan)))
    move_clock(day * 29)
    wait(11m, jumps: 5)
    expect brief(send("busy", flown(1))) == ["flown 1"]
    expect listen("idle").is_empty()

    move_clock(day * 2)
    wait(11m, jumps: 5)
    expect error_code(listen("idle")) == "no_such_survey"
    expect error_code(send("later", resume(idle))) == "no_such_survey"
    expect brief(send("later", resume(busy))) == meadow_reply
  })
}

test "a line that isn't a request is explained, and ends the call" {
  with_server(() => {
    for (line, mention) in [
      ("hello", "JSON"),
      (meadow_plan.replace(`"obstacles":[],`, ""), "obstacles"),
      (meadow_plan.replace(`"launch"`, `"drone":{"clearance":900},"launch"`), "clearance"),
      (meadow_plan.replace(":2000", ":0"), "picture_width_cm"),
      (meadow_plan.replace("[300,300,300,300]", "[]"), "battery_seconds"),
      (meadow_plan.replace("[300,", "[-1,"), "battery_seconds"),
      (" ".repeat(protocol.max_line_size + 1), "too long"),
    ] {
      reply = write_bytes("a-{line.size}", "{line}\n{meadow_plan}\n", 10s)
      expect events_in(reply.bytes()) is [:error(problem)]
        and problem.code == "bad_request"
        and problem.message.contains(mention)
      expect reply.is_closed()
    }
  })
}

test "a site that can't be flown is refused, and the call stays open" {
  with_server(() => {
    gale = meadow_plan.replace(`"to_east_cm_s":0`, `"to_east_cm_s":1000`)
    expect error_code(send("a", gale)) == "too_windy"
    expect send("a", meadow_plan) is [:survey(_), ..]
  })
}

test "a call outlasts each kind of refused site, but not a whole number with a decimal point" {
  field = Site { ..meadow(), outline: box(0, 0, 400, 40) }
  bow_tie: List<Point> = [at(50, 50), at(90, 90), at(90, 50), at(50, 90)]
  with_server(() => {
    for (site, code) in [
      (Site { ..field, outline: bow_tie }, "bad_outline"),
      (Site { ..field, obstacles: [bow_tie] }, "bad_obstacle"),
      (Site { ..field, obstacles: [[at(5, 0)]] }, "launch_blocked"),
      (Site { ..field, obstacles: List.filled(101, [at(50, 50)]) }, "too_many_obstacles"),
      (Site { ..field, launch: Point { x: 1_000_001, y: 0 } }, "too_far"),
      (
        Site { ..field, outline: box(0, 0, 3_000, 3_000), picture_width_cm: 100 },
        "too_many_strips",
      ),
    ] {
      expect error_code(send("a", plan(site))) == code
    }

    expect ends_in(send("a", plan(field))) == [121_005]
    reply = write_bytes("a", `{"type":"battery","battery":0,"seconds":900.0}` + "\n", 10s)
    expect error_code(events_in(reply.bytes())) == "bad_request" and reply.is_closed()
  })
}

test "a survey that can't be saved isn't opened" {
  with_server(() => {
    _ = send("a", meadow_plan)
    set_disk_fault(:full)
    expect error_code(send("b", meadow_plan)) == "down"
  })
}

test "a shutdown doesn't wait for an idle tablet" {
  with_server(() => {
    _ = send("a", meadow_plan)
    since = checkpoint()
    send_sigterm()
    expect since.exit_codes() == [0]
    expect checkpoint().at - since.at < 1000
  })
}

// ## Sharing the strips among the batteries

// A field that's 1,000 m long, with a strip for each 25 m north.
fn long_field(north: Int = 575) -> Site {
  Site { ..meadow(), outline: box(0, 0, 1_000, north), picture_width_cm: 2_500 }
}

const tired_box: Batteries = [1_200, 1_200, 1_200, 400, 400]
const ample_box: Batteries = [1_200, 1_200, 1_200, 1_200, 400]

const tired_reply: List<Text> = [
  "23 strips",
  "flight 1 on 0: [0, 1, 2, 3, 4, 5, 6, 7]",
  "flight 2 on 1: [10, 11, 12, 13, 14, 15, 16]",
  "flight 3 on 2: [17, 18, 19, 20, 21, 22]",
  "flight 4 on 3: [8]",
  "flight 5 on 4: [9]",
  "done, leaving []",
]

// This is `brief`, for a plan that should only leave strips for want of batteries.
fn shared_out(events: [Event]) -> List<Text> {
  expect events.last() is some(:done(done))
    and done.unreachable.all(it => it.reason is :out_of_batteries)
  brief(events)
}

test "tired batteries take the near strips if the listed order would leave some" {
  with_server(() => {
    expect shared_out(send("a", plan(long_field(), tired_box))) == tired_reply
  })
}

test "the listed order is kept if it finishes the field" {
  with_server(() => {
    expect shared_out(send("a", plan(long_field(), ample_box))) == [
      "23 strips",
      "flight 1 on 0: [0, 1, 2, 3, 4, 5, 6, 7]",
      "flight 2 on 1: [8, 9, 10, 11, 12, 13, 14]",
      "flight 3 on 2: [15, 16, 17, 18, 19, 20]",
      "flight 4 on 3: [21, 22]",
      "done, leaving []",
    ]
  })
}

test "the listed order is kept if shortest first would leave more" {
  with_server(() => {
    expect shared_out(send("a", plan(long_field(north: 500), [1_200, 1_200, 500, 500]))) == [
      "20 strips",
      "flight 1 on 0: [0, 1, 2, 3, 4, 5, 6, 7]",
      "flight 2 on 1: [8, 9, 10, 11, 12, 13, 14]",
      "flight 3 on 2: [15, 16]",
      "flight 4 on 3: [17, 18]",
      "done, leaving [19]",
    ]
  })
}

// Plans the long field, marks flight 1, and sends a report. Returns the first flights and the
// reply.
fn replan_long_field(batteries: Batteries, report: Str) -> (List<Flight>, List<Event>) {
  first = flights_in(send("a", plan(long_field(), batteries)))
  _ = send("a", flown(1))
  (first, send("a", report))
}

test "a replan shares the strips that the next flight leaves" {
  with_server(() => {
    (first, replanned) = replan_long_field(ample_box, battery(3, 400))
    expect shared_out(replanned) == [
      "withdrawn [2, 3, 4]",
      "flight 2 on 1: [8, 9, 10, 11, 12, 13, 14]",
      "flight 5 on 2: [17, 18, 19, 20, 21, 22]",
      "flight 6 on 3: [15]",
      "flight 7 on 4: [16]",
      "done, leaving []",
    ]
    expect flights_in(replanned)[0] == first[1]
  })
}

test "a next flight that has far strips keeps them when a tired battery turns out to be flat" {
  with_server(() => {
    (first, replanned) = replan_long_field(tired_box, battery(4, 0))
    expect shared_out(replanned) == [
      "withdrawn [2, 3, 4, 5]",
      "flight 2 on 1: [10, 11, 12, 13, 14, 15, 16]",
      "flight 6 on 2: [9, 17, 18, 19, 20, 21]",
      "flight 4 on 3: [8]",
      "done, leaving [22]",
    ]
    expect flights_in(replanned)[0] == first[1] and flights_in(replanned)[2] == first[3]
    expect brief(send("a", flown(2))) == ["flown 2"]
  })
}

test "a new battery lets the listed order finish, after the same next flight" {
  with_server(() => {
    (first, replanned) = replan_long_field(tired_box, battery(5, 1_200))
    expect shared_out(replanned) == [
      "withdrawn [2, 3, 4, 5]",
      "flight 2 on 1: [10, 11, 12, 13, 14, 15, 16]",
      "flight 6 on 2: [8, 9, 17, 18, 19, 20]",
      "flight 7 on 5: [21, 22]",
      "done, leaving []",
    ]
    expect flights_in(replanned)[0] == first[1]
  })
}

test "a report about the next flight's own battery has it start from the nearest strip" {
  with_server(() => {
    (_, replanned) = replan_long_field(tired_box, battery(1, 1_000))
    expect shared_out(replanned) == [
      "withdrawn [2, 3, 4, 5]",
      "flight 6 on 1: [8, 9, 10, 11, 12, 13]",
      "flight 7 on 2: [16, 17, 18, 19, 20, 21]",
      "flight 8 on 3: [14]",
      "flight 9 on 4: [15]",
      "done, leaving [22]",
    ]
  })
}

// The power fails once the tablet has the first flight of the reply. Returns the plan as it's then
// resumed.
fn resume_after_first_flight(request: Str, opening: [Event]) -> List<Event> {
  set_disk_fault(:slow(1s))
  heard = send_until("a", request, `"flight"`)
  expect flights_in(heard).size == 1
  restart_and_resume("b", id_in(opening + heard))
}

test "a shared plan that was cut off after its first flight ends the same way" {
  with_server(() => {
    _ = send("warm-up", meadow_plan)
    expect brief(resume_after_first_flight(plan(long_field(), tired_box), [])) == tired_reply
  })
}

test "a cut-off replan ends the same way, whether or not it keeps the next flight" {
  report = each(battery(4, 0), battery(5, 1_200), battery(1, 1_000))
  with_server(() => {
    id = id_in(send("undisturbed", plan(long_field(), tired_box)))
    for line in [flown(1), report] { _ = send("undisturbed", line) }

    opening = send("a", plan(long_field(), tired_box)) + send("a", flown(1))
    expect resume_after_first_flight(report, opening)[1..] == send("c", resume(id))[1..]
  })
}

// The tired box's survey as it was before strips were shared, when it had only so many flights.
fn saved_in_listed_order(flight_count: Int) -> Survey {
  site = long_field()
  good = planned(site, [1_200, 1_200, 1_200], longest_cm: 115_000.0)
  var survey = Survey(site, 90, good.strips, tired_box)
  for flight in good.flights[..flight_count] { survey.add_flight(flight.battery, flight.route) }
  survey
}

test "a survey that was finished in the listed order keeps its flights until its next report" {
  var saved = saved_in_listed_order(3)
  saved.finish(List.filled(23, :out_of_batteries))
  with_survey(saved, id => {
    resumed = send("a", resume(id))
    expect flights_in(resumed) == saved.flights
    expect shared_out(resumed)[2..] == [
      "flight 2 on 1: [8, 9, 10, 11, 12, 13, 14]",
      "flight 3 on 2: [15, 16, 17, 18, 19, 20]",
      "done, leaving [21, 22]",
    ]

    replanned = send("a", battery(4, 400))
    expect flights_in(replanned)[0] == saved.flights[0]
    expect shared_out(replanned) == [
      "withdrawn [1, 2, 3]",
      "flight 1 on 0: [0, 1, 2, 3, 4, 5, 6, 7]",
      "flight 4 on 1: [10, 11, 12, 13, 14, 15, 16]",
      "flight 5 on 2: [17, 18, 19, 20, 21, 22]",
      "flight 6 on 3: [8]",
      "flight 7 on 4: [9]",
      "done, leaving []",
    ]
  })
}

test "a survey that was begun in the listed order keeps its flights, and shares the rest" {
  saved = saved_in_listed_order(2)
  with_survey(saved, id => {
    resumed = send("a", resume(id))
    expect flights_in(resumed)[..2] == saved.flights
    expect shared_out(resumed)[3..] == [
      "flight 3 on 2: [17, 18, 19, 20, 21, 22]",
      "flight 4 on 3: [15]",
      "flight 5 on 4: [16]",
      "done, leaving []",
    ]
  })
}

// ## The wind

// Returns the wind of each event that has one.
fn winds_in(events: [Event]) -> List<Wind> {
  events.filter_map(event => match event {
    :survey(opened) => opened.wind
    :replan(replan) => replan.wind
    :flight(flight) => flight.wind else panic("a flight was sent with no wind")
    :done(_) | :flown(_) | :error(_) => none
  })
}

// Returns each flight's last `ms`.
fn ends_in(events: [Event]) -> List<Int> {
  flights_in(events).map(flight => flight.route.last()?.ms else panic("a route is empty"))
}

test "a survey, a replan and each flight say which wind they're for" {
  with_server(() => {
    breezy = meadow_plan.replace(`"to_north_cm_s":0`, `"to_north_cm_s":-50`)
    events = send("a", breezy) + send("a", battery(3, 100))
    expect winds_in(events) == List.filled(8, Wind { to_east_cm_s: 0, to_north_cm_s: -50 })
  })
}

// The server wrote this folder before a flight had a wind. It has two surveys of the long field,
// each with five batteries of 1,200 s, and flight 1 marked.
const before_winds: [(Str, [u8])] = embed "../test/before_winds/"
const calm_id = "06649f10ffb4b8fc29be474c666f6b87"
const windy_id = "06649f10ffc070fdd5400029e6608ed4"
const windy_site_wind = Wind { to_east_cm_s: 300, to_north_cm_s: -200 }

fn with_folder(folder: [(Str, [u8])], scenario: fn()) {
  scenarios.run(main, autostart: false, settings: arguments, () => {
    for (name, contents) in folder { write_file("data/{name}", contents) }
    start([])
    scenario()
  })
}

test "a survey that an earlier server saved resumes with its flights, in its site's wind" {
  with_folder(before_winds, () => {
    in_calm = send("a", resume(calm_id))
    expect winds_in(in_calm) == List.filled(5, calm)
    expect ends_in(in_calm) == [908_517, 907_632, 761_513, 347_505]

    in_wind = send("b", resume(windy_id))
    expect winds_in(in_wind) == List.filled(5, windy_site_wind)
    expect ends_in(in_wind) == [918_466, 916_552, 854_152, 632_840]
  })
}

fn eastward(cm_s: Int) -> Wind { Wind { to_east_cm_s: cm_s, to_north_cm_s: 0 } }

fn wind(to_east_cm_s: Int) -> Text {
  `{"type":"wind","wind":{"to_north_cm_s":0,"to_east_cm_s":` + "{to_east_cm_s}}}"
}

const full_box: Batteries = [1_200, 1_200, 1_200, 1_200, 1_200]

const replan_for_500: List<Text> = [
  "withdrawn [2, 3, 4]",
  "flight 5 on 1: [8, 9, 10, 11, 12]",
  "flight 6 on 2: [13, 14, 15, 16, 17]",
  "flight 7 on 3: [18, 19, 20, 21]",
  "flight 8 on 4: [22]",
  "done, leaving []",
]

test "a rising wind replans what hasn't been flown, and a flown flight stays as it was" {
  with_server(() => {
    first = send("a", plan(long_field(), full_box))
    replanned = (send("a", flown(1)) + send("a", wind(500)))[1..]
    expect brief(replanned) == replan_for_500 and ends_in(replanned)[0] == 893_886
    expect winds_in(replanned) == List.filled(5, eastward(500))

    resumed = restart_and_resume("b", id_in(first))
    expect flights_in(resumed)
      == [Flight { ..flights_in(first)[0], is_flown: true }] + flights_in(replanned)
    expect winds_in(resumed)[..2] == [eastward(500), calm] and ends_in(resumed)[0] == 908_517
    expect (first[0], resumed[0]) is (:survey(was), :survey(now))
      and now == protocol.Opened { ..was, wind: eastward(500) }
  })
}

test "flights that still fit the wind keep their numbers and paths, with new times" {
  with_server(() => {
    (first, replanned) = replan_long_field(full_box, wind(122))
    expect brief(replanned)[0] == "withdrawn [2, 3, 4]" and ends_in(replanned)[0] == 919_986
    expect winds_in(replanned) == List.filled(4, eastward(122))
    for i, now in flights_in(replanned) {
      was = first[i + 1]
      expect now.number == was.number and now.battery == was.battery and now.route != was.route
      expect now.route.map(it => (it.at, it.strip)) == was.route.map(it => (it.at, it.strip))
    }
  })
}

test "a next flight that would just touch its reserve is made afresh" {
  with_server(() => {
    expect brief(replan_long_field(full_box, wind(123)).1) == [
      "withdrawn [2, 3, 4]",
      "flight 5 on 1: [8, 9, 10, 11, 12, 13]",
      "flight 6 on 2: [14, 15, 16, 17, 18, 19]",
      "flight 7 on 3: [20, 21, 22]",
      "done, leaving []",
    ]
  })
}

// The tired box's next flight has far strips, which a fresh one wouldn't.
test "a report of the same wind is answered with the same flights" {
  with_server(() => {
    (first, replanned) = replan_long_field(tired_box, wind(0))
    expect brief(replanned) == ["withdrawn [2, 3, 4, 5]"] + tired_reply[2..]
    expect flights_in(replanned) == first[1..]
  })
}

test "strips are out of range in a gale, and are planned again once it's calm" {
  with_server(() => {
    (_, in_gale) = replan_long_field(full_box, wind(900))
    expect in_gale is [:replan(_), :done(done)]
      and done.unreachable.map(it => (it.strip, it.reason))
        == List.filled_by(15, i => (8 + i, Reason.out_of_range))
    expect brief(send("a", wind(0))) == [
      "withdrawn []",
      "flight 5 on 1: [8, 9, 10, 11, 12, 13, 14]",
      "flight 6 on 2: [15, 16, 17, 18, 19, 20]",
      "flight 7 on 3: [21, 22]",
      "done, leaving []",
    ]
  })
}

test "a wind is 50 m/s at most on each axis, and one that's refused changes nothing" {
  with_server(() => {
    expect error_code(send("a", wind(500))) == "no_survey"
    id = id_in(send("a", plan(long_field(), full_box)))
    _ = send("a", flown(1))
    before = send("b", resume(id))
    expect error_code(send("a", wind(5_001))) == "bad_request"
    expect send("c", resume(id)) == before and listen("b").is_empty()
  })
}

test "an earlier server's survey takes a wind, which reaches every call and every later plan" {
  with_folder(before_winds, () => {
    for call in ["a", "b"] { _ = send(call, resume(calm_id)) }
    replanned = send("a", wind(500))
    expect brief(replanned) == replan_for_500 and listen("b") == replanned

    later = send("b", battery(2, 800))
    expect brief(later)[2..] == [
      "flight 9 on 2: [13, 14]",
      "flight 10 on 3: [15, 16, 17, 18]",
      "flight 11 on 4: [19, 20, 21, 22]",
      "done, leaving []",
    ]
    expect later[1] == replanned[1] and listen("a") == later
    expect winds_in(later) == List.filled(5, eastward(500))
  })
}

// ## Landing early

fn landed(number: Int, strips_flown: Int) -> Text {
  `{"type":"landed",` + "\"flight\":{number},\"strips_flown\":{strips_flown}}"
}

test "a flight that lands early keeps the strips that it photographed, and gives up the rest" {
  with_server(() => {
    first = send("a", plan(long_field(), full_box))
    replanned = send("a", landed(1, 5))
    expect brief(replanned) == [
      "withdrawn [1, 2, 3, 4]",
      "flight 1 on 0: [0, 1, 2, 3, 4, 5, 6, 7], landed after 5",
      "flight 2 on 1: [8, 9, 10, 11, 12, 13, 14]",
      "flight 5 on 2: [5, 6, 7, 15, 16, 17]",
      "flight 6 on 3: [18, 19, 20, 21, 22]",
      "done, leaving []",
    ]
    expect flights_in(replanned)[..2]
      == [Flight { ..flights_in(first)[0], is_flown: true, strips_flown: 5 }, flights_in(first)[1]]
    expect error_code(send("a", battery(0, 600))) == "battery_flown"
    expect brief(send("a", flown(1))) == ["flown 1"]

    restart()
    resumed = write_bytes("b", "{resume(id_in(first))}\n", 10s).bytes()
    expect events_in(resumed)[1..] == replanned[1..]
    expect resumed.utf8_lossy().count("strips_flown") == 1
  })
}

test "a landed flight is sent ahead of an earlier one that's still to fly, and only once" {
  with_server(() => {
    first = flights_in(send("a", plan(long_field(), full_box)))
    replanned = send("a", landed(4, 2))
    expect brief(replanned)[..2]
      == ["withdrawn [1, 2, 3, 4]", "flight 4 on 3: [21, 22], landed after 2"]
    expect flights_in(replanned)[1..] == first[..3]

    later = send("a", wind(0))
    expect brief(later)[0] == "withdrawn [1, 2, 3]" and flights_in(later) == first[..3]
  })
}

test "a landing with no next flight has one made afresh, while there's a battery for it" {
  with_server(() => {
    _ = send("a", plan(long_field(), full_box))
    for number in 1..=3 { _ = send("a", flown(number)) }
    expect brief(send("a", landed(4, 0))) == [
      "withdrawn [4]",
      "flight 4 on 3: [21, 22], landed after 0",
      "flight 5 on 4: [21, 22]",
      "done, leaving []",
    ]
    expect shared_out(send("a", landed(5, 1)))
      == ["withdrawn [5]", "flight 5 on 4: [21, 22], landed after 1", "done, leaving [22]"]
    expect brief(send("a", battery(5, 1_200)))
      == ["withdrawn []", "flight 6 on 5: [22]", "done, leaving []"]
  })
}

test "a landing needs an unflown flight and a count that it could have, or changes nothing" {
  with_server(() => {
    expect error_code(send("a", landed(1, 0))) == "no_survey"
    id = id_in(send("a", plan(long_field(), full_box)))
    _ = send("a", flown(1))
    before = send("b", resume(id))
    expect error_code(send("a", landed(9, 99))) == "no_such_flight"
    expect error_code(send("a", landed(1, 99))) == "already_flown"
    for count in [8, -1] {
      expect error_code(send("a", landed(2, count))) == "bad_count"
    }

    expect send("c", resume(id)) == before and listen("b").is_empty()

    replanned = send("a", landed(2, 7))
    expect listen("b") == replanned
    expect error_code(send("b", landed(2, 7))) == "already_flown"
  })
}

// Marks the long field's flight 1, and reports a wind that flight 2 doesn't fit. Returns the first
// plan.
fn recall_flight_2() -> List<Event> {
  first = send("a", plan(long_field(), full_box))
  _ = send("a", flown(1))
  expect brief(send("a", wind(500))) == replan_for_500
  first
}

test "a next flight that the wind withdrew can't be marked, but can land, even after a restart" {
  with_server(() => {
    first = recall_flight_2()
    _ = restart_and_resume("b", id_in(first))
    expect error_code(send("b", flown(2))) == "no_such_flight"

    replanned = send("b", landed(2, 3))
    expect brief(replanned) == [
      "withdrawn [5, 6, 7, 8]",
      "flight 2 on 1: [8, 9, 10, 11, 12, 13, 14], landed after 3",
      "flight 9 on 2: [11, 12, 13, 14, 15]",
      "flight 10 on 3: [16, 17, 18, 19]",
      "flight 11 on 4: [20, 21, 22]",
      "done, leaving []",
    ]
    expect flights_in(replanned)[0]
      == Flight { ..flights_in(first)[1], is_flown: true, strips_flown: 3 }
    expect winds_in(replanned) == [eastward(500), calm] + List.filled(3, eastward(500))
    expect ends_in(replanned)[0] == 907_632
    expect brief(send("b", flown(2))) == ["flown 2"]

    expect restart_and_resume("c", id_in(first))[2..] == replanned[1..]
  })
}

test "a withdrawn flight can land with all of its strips, after refusals and a repeated mark" {
  with_server(() => {
    _ = recall_flight_2()
    expect [landed(2, 8), battery(0, 600), flown(1)].flat_map(it => brief(send("a", it)))
      == ["bad_count", "battery_flown", "flown 1"]
    expect brief(send("a", landed(2, 7)))[2..]
      == ["flight 9 on 2: [15, 16, 17, 18]", "flight 10 on 3: [19, 20, 21, 22]", "done, leaving []"]
  })
}

test "a withdrawn flight can land after any report or mark, until a flown flight has its battery" {
  (line, refusal) = each<(Text, Text?)>(
    (battery(4, 1_200), none),
    (wind(500), none),
    (wind(900), none),
    (wind(1_000), none),
    (landed(6, 1), none),
    (flown(6), none),
    (landed(5, 0), "no_such_flight"),
    (flown(5), "no_such_flight"),
  )
  with_server(() => {
    _ = recall_flight_2()
    expect error_code(send("a", line)) is none
    expect error_code(send("a", landed(2, 3))) == refusal
  })
}

test "a withdrawn flight lands with the wind and the times that it was last sent with" {
  with_server(() => {
    last_sent = flights_in(replan_long_field(full_box, wind(122)).1)[0]
    expect flights_in(send("a", wind(900))).is_empty()
    expect flights_in(send("a", landed(2, 1)))
      == [Flight { ..last_sent, is_flown: true, strips_flown: 1 }]
  })
}

test "an earlier server's flights land in the wind that they were planned for" {
  is_recalled = each(false, true)
  with_folder(before_winds, () => {
    before = flights_in(send("a", resume(windy_id)))
    if is_recalled {
      expect flights_in(send("a", wind(900))).all(it => it.number != 2)
    }

    _ = send("a", landed(2, 3))
    _ = send("a", wind(-700))

    expect flights_in(restart_and_resume("b", windy_id))[..2]
      == [before[0], Flight { ..before[1], is_flown: true, strips_flown: 3 }]
  })
}

// ## Landing a flight that has left the plan

// Sends each line on call "a", where it has to be accepted. Returns the last reply.
fn accepted(lines: [Text]) -> List<Event> {
  var reply = List<Event>()
  for line in lines {
    reply = send("a", line)
    expect error_code(reply) is none
  }

  reply
}

test "a withdrawn flight can land after more winds, a battery report and a restart" {
  with_server(() => {
    first = recall_flight_2()
    _ = accepted([wind(500), wind(600), battery(4, 1_100)])
    _ = restart_and_resume("b", id_in(first))
    expect error_code(send("b", flown(2))) == "no_such_flight"

    replanned = send("b", landed(2, 3))
    expect brief(replanned)[1..] == [
      "flight 2 on 1: [8, 9, 10, 11, 12, 13, 14], landed after 3",
      "flight 13 on 2: [11, 12, 13, 14]",
      "flight 14 on 3: [15, 16, 17, 18]",
      "flight 15 on 4: [19, 20, 21, 22]",
      "done, leaving []",
    ]
    expect flights_in(replanned)[0]
      == Flight { ..flights_in(first)[1], is_flown: true, strips_flown: 3 }
    expect winds_in(replanned)[1] == calm and ends_in(replanned)[0] == 907_632
  })
}

// The server wrote this folder when only one withdrawn flight could land. It has one survey, as
// `recall_flight_2` leaves it.
const one_recalled: [(Str, [u8])] = embed "../test/one_recalled/"
const one_recalled_id = "0664a130a43cb0cc6a6a15284e3a62a9"

test "a flight that could land when an earlier server saved it still can" {
  with_folder(one_recalled, () => {
    resumed = send("a", resume(one_recalled_id))
    expect brief(resumed)[1..] == ["flight 1 on 0: [0, 1, 2, 3, 4, 5, 6, 7]"] + replan_for_500[1..]
    expect brief(accepted([wind(500), landed(2, 3)]))[1..] == [
      "flight 2 on 1: [8, 9, 10, 11, 12, 13, 14], landed after 3",
      "flight 9 on 2: [11, 12, 13, 14, 15]",
      "flight 10 on 3: [16, 17, 18, 19]",
      "flight 11 on 4: [20, 21, 22]",
      "done, leaving []",
    ]
  })
}

test "a flight can land after its battery is reported short, and the survey still resumes" {
  with_server(() => {
    first = send("a", plan(long_field(), full_box))
    shortened = send("a", battery(0, 700))
    expect brief(shortened)[1] == "flight 5 on 0: [0, 1, 2, 3]" and flights_in(shortened).size == 4

    replanned = send("a", landed(1, 3))
    expect brief(replanned) == [
      "withdrawn [5, 6, 7, 8]",
      "flight 1 on 0: [0, 1, 2, 3, 4, 5, 6, 7], landed after 3",
      "flight 9 on 1: [3, 4, 5, 6, 7, 8, 9]",
      "flight 10 on 2: [10, 11, 12, 13, 14, 15, 16]",
      "flight 11 on 3: [17, 18, 19, 20, 21, 22]",
      "done, leaving []",
    ]
    expect ends_in(replanned)[0] == 908_517

    resumed = restart_and_resume("b", id_in(first))
    expect resumed[1..] == replanned[1..]
    expect resumed is [:survey(opened), ..] and opened.battery_seconds[0] == 700
    expect error_code(send("b", landed(5, 0))) == "no_such_flight"
  })
}

test "a flight can land though the one before it wasn't marked in time" {
  with_server(() => {
    expect brief(accepted([
      plan(long_field(), full_box),
      wind(500),
      landed(1, 8),
      landed(2, 3),
    ]))[1..]
      == [
        "flight 2 on 1: [8, 9, 10, 11, 12, 13, 14], landed after 3",
        "flight 14 on 2: [11, 12, 13, 14, 15]",
        "flight 15 on 3: [16, 17, 18, 19]",
        "flight 16 on 4: [20, 21, 22]",
        "done, leaving []",
      ]
  })
}

test "a landing can't have a flown flight's battery, or count one of its strips" {
  with_server(() => {
    _ = recall_flight_2()
    _ = send("a", flown(6))
    expect error_code(send("a", landed(3, 0))) == "no_such_flight"
    expect error_code(send("a", landed(2, 6))) == "bad_count"
    expect brief(send("a", landed(2, 5))) == [
      "withdrawn [5, 7, 8]",
      "flight 2 on 1: [8, 9, 10, 11, 12, 13, 14], landed after 5",
      "flight 7 on 3: [18, 19, 20, 21]",
      "flight 8 on 4: [22]",
      "done, leaving []",
    ]
  })
}

// Plans the long field, and then has each of so many reports replace battery 0's flight.
fn replace_first_flight(times: Size) {
  _ = send("a", plan(long_field(), full_box))
  _ = accepted(List.filled_by(times, i => battery(0, if i % 2 == 0 { 700 } else { 1_200 })))
}

test "the last ten flights to leave a battery can land" {
  with_server(() => {
    replace_first_flight(10)
    expect brief(send("a", landed(1, 3)))[1..] == [
      "flight 1 on 0: [0, 1, 2, 3, 4, 5, 6, 7], landed after 3",
      "flight 45 on 1: [3, 4, 5, 6, 7, 8, 9]",
      "flight 46 on 2: [10, 11, 12, 13, 14, 15, 16]",
      "flight 47 on 3: [17, 18, 19, 20, 21, 22]",
      "done, leaving []",
    ]
  })
}

test "an eleventh flight to leave a battery pushes out the first, and only that one" {
  with_server(() => {
    replace_first_flight(11)
    expect error_code(send("a", landed(1, 3))) == "no_such_flight"
    expect error_code(send("a", landed(5, 3))) is none
  })
}

test "a flight that comes back with its number hasn't left, and pushes out none" {
  with_server(() => {
    replace_first_flight(10)
    _ = accepted([wind(0), battery(0, 1_200), battery(4, 600), landed(1, 3)])
  })
}

test "a flight can land though a later one has its path, which then can't" {
  with_server(() => {
    first = send("a", plan(long_field(), full_box))
    again = flights_in(accepted([battery(0, 700), battery(0, 1_200)]))[0]
    expect again == Flight { ..flights_in(first)[0], number: 9 }
    _ = restart_and_resume("b", id_in(first))
    expect error_code(send("b", flown(1))) == "no_such_flight"

    expect brief(send("b", landed(1, 8))) == [
      "withdrawn [9, 10, 11, 12]",
      "flight 1 on 0: [0, 1, 2, 3, 4, 5, 6, 7], landed after 8",
      "flight 10 on 1: [8, 9, 10, 11, 12, 13, 14]",
      "flight 11 on 2: [15, 16, 17, 18, 19, 20]",
      "flight 12 on 3: [21, 22]",
      "done, leaving []",
    ]
    expect error_code(send("b", landed(1, 8))) == "already_flown"
    expect error_code(send("b", landed(9, 0))) == "no_such_flight"
  })
}

test "a flight can land after its battery is reported as flat, which spends that battery" {
  with_server(() => {
    id = id_in(send("a", plan(long_field(), full_box)))
    expect flights_in(send("a", battery(0, 0))).map(it => (it.number, it.battery))
      == [(5, 1), (6, 2), (7, 3), (8, 4)]
    expect error_code(send("a", landed(1, -1))) == "bad_count"

    replanned = send("a", landed(1, 8))
    expect brief(replanned)[1..] == [
      "flight 1 on 0: [0, 1, 2, 3, 4, 5, 6, 7], landed after 8",
      "flight 9 on 1: [8, 9, 10, 11, 12, 13, 14]",
      "flight 10 on 2: [15, 16, 17, 18, 19, 20]",
      "flight 11 on 3: [21, 22]",
      "done, leaving []",
    ]

    resumed = restart_and_resume("b", id)
    expect resumed[1..] == replanned[1..]
    expect resumed is [:survey(opened), ..] and opened.battery_seconds[0] == 0
    expect error_code(send("b", battery(0, 1_200))) == "battery_flown"
  })
}

test "the flight that an earlier server kept counts as the first of its battery's ten" {
  (reports, number, next_number) = each((9, 2, 45), (10, 5, 49))
  with_folder(one_recalled, () => {
    _ = send("a", resume(one_recalled_id))
    expect error_code(send("a", landed(3, 0))) == "no_such_flight"
    _ = accepted(List.filled_by(reports, i => battery(1, if i % 2 == 0 { 700 } else { 1_200 })))
    _ = restart_and_resume("b", one_recalled_id)
    if reports == 10 {
      expect error_code(send("b", landed(2, 3))) == "no_such_flight"
    }

    expect brief(send("b", landed(number, 3)))[2..] == [
      "flight {next_number} on 2: [11, 12, 13, 14, 15]",
      "flight {next_number + 1} on 3: [16, 17, 18, 19]",
      "flight {next_number + 2} on 4: [20, 21, 22]",
      "done, leaving []",
    ]
  })
}

test "the flight that an earlier server kept can land in a wind of exactly the airspeed" {
  with_folder(one_recalled, () => {
    _ = send("a", resume(one_recalled_id))
    grounded = send("a", `{"type":"wind","wind":{"to_east_cm_s":600,"to_north_cm_s":-800}}`)
    expect flights_in(grounded).is_empty() and is_out_of_range_from(8, grounded)
    _ = restart_and_resume("b", one_recalled_id)

    after_landing = send("b", landed(2, 3))
    expect flights_in(after_landing).map(it => (it.number, it.strips_flown)) == [(2, 3)]
    expect is_out_of_range_from(11, after_landing)
    expect brief(send("b", wind(0))) == [
      "withdrawn []",
      "flight 9 on 2: [11, 12, 13, 14, 15, 16, 17]",
      "flight 10 on 3: [18, 19, 20, 21, 22]",
      "done, leaving []",
    ]
  })
}

// Two servers wrote this folder. The first let only one withdrawn flight land, and the second let
// ten on each battery. It has four surveys of the long field, with flight 1 marked. Each was
// stopped after the first flight of its last replan.
const mid_replan: [(Str, [u8])] = embed "../test/mid_replan/"

test "a replan that an earlier server began ends with the same numbers, and the same can land" {
  (id, numbers, able_to_land) = each<(Text, List<Int>, List<Int>)>(
    // The first server took a wind of 5 m/s.
    ("0664a263f9f0e0b14c1beb59984fcc5b", [1, 5, 6, 7, 8], [2, 5, 6, 7, 8]),
    // The first server took a report about the spare battery.
    ("0664a263fa0468af98b8d95ac9d769c4", [1, 2, 3, 4], [2, 3, 4]),
    // The first server took that wind, and the second a report that battery 3 is short.
    ("0664a130a43cb0cc6a6a15284e3a62a9", [1, 5, 6, 9, 10], [2, 5, 6, 7, 8, 9, 10]),
    // The second server took both.
    ("0664a263fb19c0273a3faf2eabd09579", [1, 5, 6, 9, 10], [2, 3, 4, 5, 6, 7, 8, 9, 10]),
  )
  with_folder(mid_replan, () => {
    expect flights_in(send("a", resume(id))).map(it => it.number) == numbers

    // The count is only looked at if the flight could land, and a refusal changes nothing.
    for number in 2..=11 {
      expect error_code(send("a", landed(number, -1)))
        == if able_to_land.has(number) { "bad_count" } else { "no_such_flight" }
    }

    _ = accepted([landed(2, 3)])
  })
}

// ## A wind that the drone can't outrun

// Returns whether the reply ends by listing just the strips from `first` on, all as out of range.
fn is_out_of_range_from(first: Int, events: [Event]) -> Bool {
  events.last() is some(:done(done))
    and done.unreachable.map(it => (it.strip, it.reason))
      == List.filled_by(23 - first, i => (first + i, Reason.out_of_range))
}

test "a gale grounds the survey, through other reports and a restart, until it's calm" {
  with_server(() => {
    id = id_in(send("a", plan(long_field(), full_box)))
    _ = send("b", resume(id))
    grounded = send("a", wind(1_000))
    expect grounded is [:replan(replan), _]
      and replan.withdrawn == [1, 2, 3, 4]
      and replan.wind == eastward(1_000)
    expect is_out_of_range_from(0, grounded) and listen("b") == grounded

    after_landing = send("a", landed(1, 3))
    expect flights_in(after_landing).map(it => it.is_flown) == [true]
    expect flights_in(send("a", battery(5, 1_200))).is_empty()

    resumed = restart_and_resume("c", id)
    expect winds_in(resumed) == [eastward(1_000), calm]
    expect flights_in(resumed) == flights_in(after_landing) and is_out_of_range_from(3, resumed)
    expect brief(send("c", wind(0))) == [
      "withdrawn []",
      "flight 5 on 1: [3, 4, 5, 6, 7, 8, 9]",
      "flight 6 on 2: [10, 11, 12, 13, 14, 15, 16]",
      "flight 7 on 3: [17, 18, 19, 20, 21, 22]",
      "done, leaving []",
    ]
  })
}

test "a strip that's blocked is still blocked in a gale" {
  with_server(() => {
    before = send("a", plan(Site { ..meadow(), obstacles: [box(180, 20, 220, 60)] }))
    expect brief(before).last() == "done, leaving [2, 5]"
    expect send("a", wind(-5_000)) is [:replan(_), :done(done)]
      and done.unreachable.map(it => it.reason)
        == List.filled_by(9, i => if i is 2 | 5 { :blocked } else { Reason.out_of_range })
  })
}

// ## Both reports, among other calls and faults

test "after a wind or a landing, the first flight arrives while the rest are still to come" {
  (report, first) = each(
    (wind(122), "flight 2 on 1: [8, 9, 10, 11, 12, 13, 14]"),
    (wind(500), "flight 5 on 1: [8, 9, 10, 11, 12]"),
    (landed(3, 1), "flight 2 on 1: [8, 9, 10, 11, 12, 13, 14]"),
  )
  with_server(() => {
    opening = send("a", plan(long_field(), full_box)) + send("a", flown(1))
    set_disk_fault(:slow(1s))
    begun = send_until("a", report, `"is_flown":false`)
    expect brief(begun).last() == first

    // If the power fails there, the replan ends as it would have.
    restart()
    undisturbed = id_in(send("other", plan(long_field(), full_box)))
    for line in [flown(1), report] { _ = send("other", line) }
    expect send("b", resume(id_in(opening)))[1..] == send("c", resume(undisturbed))[1..]
  })
}

test "a withdrawn flight's landing races other news of its battery, and just one comes first" {
  rival = each(flown(5), battery(1, 600), landed(5, 1), landed(2, 1))
  (delay, is_first) = (each(0ms, 500ms, 1_500ms, 2_500ms), each(true, false))
  with_server(() => {
    id = id_in(recall_flight_2())
    before = send("b", resume(id))
    (a, b) = if is_first {
      send_overlapping(landed(2, 3), delay, rival)
    } else {
      send_overlapping(rival, delay, landed(2, 3))
    }

    resumed = send("c", resume(id))
    truth = held_after(resumed)
    expect held_after(before + a) == truth and held_after(before + b) == truth

    // A report of its battery is refused after the landing, but doesn't stop one that follows.
    was_shortened = resumed is [:survey(opened), ..] and opened.battery_seconds[1] == 600
    expect (a + b).count(it => it is :error(_)) == if was_shortened { 0 } else { 1 }

    was_refused = (if is_first { a } else { b }).any(it => it is :error(_))
    expect was_refused != truth.any(it => it.number == 2 and it.strips_flown == 3)
  })
}

// In some orders, a call that's helping with one wind's plan finds that there's already another.
test "calls that send several winds and a landing at once end up with one plan" {
  with_server(() => {
    id = id_in(send("opener", meadow_plan))
    calls = ["a", "b", "c"]
    opened = calls.map(call => send(call, resume(id)))
    lines = ["{wind(500)}\n{wind(100)}", "{wind(-300)}\n{wind(100)}", landed(1, 1)]
    heard = simulate(only: [], () => tasks.map_index(3, i => send(calls[i], lines[i])))

    truth = send("d", resume(id))
    expect winds_in(truth)[0] == eastward(100)
    for i, call in calls {
      expect held_after(opened[i] + heard[i] + listen(call)) == held_after(truth)
    }
  })
}

// This runs many times, with a crash, a power loss or a bad disk at each write in turn.
test "whatever fails, a wind and a landing that were answered still stand" {
  with_server(() => {
    first = send("a", plan(long_field(), full_box))
    heard = simulate(() => send("a", wind(500)) + send("a", landed(1, 3)))
    resumed = send_and_wait("b", resume(id_in(first)))
    flights = held_after(resumed)

    if heard.any(it => it is :replan(_)) {
      expect flights.all(it => it.is_flown or it.wind == eastward(500))
    }

    expect flights_in(heard).all(it => not it.is_flown or flights.has(it))
    some(:done(done)) = resumed.last() else panic("the plan didn't end")
    expect (flights.flat_map(own_strips) + done.unreachable.map(it => it.strip)).sorted()
      == List.filled_by(23, i => i)
  })
}

// ## Run-ups

test "a run-up is a whole number of centimetres, from 0 to 10,000" {
  with_server(() => {
    for i, value in ["0", "10000", "-1", "10001", "2.5", "3000.0", `"3000"`, "null", "true"] {
      drone = `"drone":{"run_up_cm":` + value + "},"
      events = send("call-{i}", meadow_plan.replace(`"launch"`, drone + `"launch"`))
      if value is "0" | "10000" {
        expect events is [:survey(_), .., :done(_)]
      } else {
        expect error_code(events) == "bad_request"
      }
    }
  })
}

// The server wrote this folder before a drone had a run-up. It has one survey, of a field of 400 m
// by 40 m, with one battery of 1,200 s.
const before_run_ups: [(Str, [u8])] = embed "../test/before_run_ups/"

test "a survey that was saved before there were run-ups has none, even in a replan" {
  with_folder(before_run_ups, () => {
    resumed = send("a", resume("06649f987476b8b2eb023ced630fd9ad"))
    expect ends_in(resumed) == [121_005]
    expect flights_in(send("a", battery(0, 1_000))) == flights_in(resumed)
  })
}

// A field of so many metres east and north, with a run-up of 30 m.
fn with_run_up(east: Int, north: Int) -> Site {
  Site { ..meadow(), outline: box(0, 0, east, north), drone: Drone { run_up_cm: 3_000 } }
}

fn plan(site: Site, battery_seconds: Batteries = [1_200]) -> Text {
  json.encode(Request.plan(protocol.Plan { site, battery_seconds }))
}

// Describes the only flight's route in centimetres, with "s0" after a waypoint that has strip 0.
fn route_in(events: [Event]) -> Text {
  [flight] = flights_in(events) else panic("there isn't just one flight")
  flight.route
    .map(it => "({it.at.x}, {it.at.y})" + (it.strip.map(strip => " s{strip}") else ""))
    .join(", ")
}

test "each strip has a run-up, which is timed like any other leg" {
  with_server(() => {
    events = send("a", plan(with_run_up(400, 40)))
    expect route_in(events)
      == "(0, 0), (-3000, 1000), (0, 1000), (40000, 1000) s0, "
        + "(43000, 3000), (40000, 3000), (0, 3000) s1, (0, 0)"
    expect flights_in(events)[0].route.map(it => it.ms)
      == [20_000, 26_163, 32_164, 75_165, 81_771, 87_772, 130_773, 136_774]

    zero = plan(Site { ..with_run_up(400, 40), drone: Drone { run_up_cm: 0 } })
    unsaid = zero.replace(`,"run_up_cm":0`, "")
    expect unsaid != zero
    for i, line in [zero, unsaid] {
      without = send("without{i}", line)
      expect route_in(without)
        == "(0, 0), (0, 1000), (40000, 1000) s0, (40000, 3000), (0, 3000) s1, (0, 0)"
      expect ends_in(without) == [121_005]
      expect (events[0], without[0]) is (:survey(a), :survey(b)) and a.strips == b.strips
    }
  })
}

test "a run-up's start isn't repeated if the drone is there, but a strip's start is" {
  with_server(() => {
    behind = send("a", plan(Site { ..with_run_up(400, 20), launch: at(-30, 10) }))
    expect route_in(behind) == "(-3000, 1000), (0, 1000), (40000, 1000) s0, (-3000, 1000)"
    expect ends_in(behind) == [115_003]

    on_it = send("b", plan(Site { ..with_run_up(400, 20), launch: at(0, 10) }))
    expect route_in(on_it) == "(0, 1000), (-3000, 1000), (0, 1000), (40000, 1000) s0, (0, 1000)"
    expect ends_in(on_it) == [118_004]
  })
}

test "a run-up is in line with a slanted strip" {
  with_server(() => {
    outline: List<Point> = [at(0, 0), at(320, 240), at(308, 256), at(-12, 16)]
    events = send("a", plan(Site { ..with_run_up(400, 20), outline }))
    expect route_in(events) == "(0, 0), (-3000, -1000), (-600, 800), (31400, 24800) s0, (0, 0)"
    expect ends_in(events) == [118_178]
  })
}

test "a strip that carries straight on from the last has no run-up" {
  with_server(() => {
    events = send("a", plan(with_run_up(2_000, 20)))
    expect route_in(events)
      == "(0, 0), (-3000, 1000), (0, 1000), (100000, 1000) s0, (200000, 1000) s1, (0, 0)"
    expect ends_in(events) == [441_169]
  })
}

test "a strip is out of range if its run-up doesn't fit the battery" {
  with_server(() => {
    expect send("a", plan(with_run_up(400, 20), [197])) is [:survey(_), :done(done)]
      and done.unreachable == [Unreachable { strip: 0, reason: :out_of_range }]
    replanned = send("a", battery(0, 198))
    expect brief(replanned) == ["withdrawn []", "flight 1 on 0: [0]", "done, leaving []"]
    expect ends_in(replanned) == [118_178]

    without = send("b", plan(Site { ..with_run_up(400, 20), drone: Drone {} }, [197]))
    expect brief(without)[1] == "flight 1 on 0: [0]"
  })
}

test "a run-up outlasts a restart, and is in the replans for a wind and a landing" {
  with_server(() => {
    site = Site { ..with_run_up(1_000, 575), picture_width_cm: 2_500 }
    first = send("a", plan(site, full_box))
    expect shared_out(first)[1..] == [
      "flight 1 on 0: [0, 1, 2, 3, 4, 5]",
      "flight 2 on 1: [6, 7, 8, 9, 10, 11]",
      "flight 3 on 2: [12, 13, 14, 15, 16, 17]",
      "flight 4 on 3: [18, 19, 20, 21, 22]",
      "done, leaving []",
    ]

    _ = send("a", flown(1))
    _ = restart_and_resume("b", id_in(first))
    in_wind = send("b", wind(500))
    expect shared_out(in_wind)[1..] == [
      "flight 5 on 1: [6, 7, 8, 9]",
      "flight 6 on 2: [10, 11, 12, 13]",
      "flight 7 on 3: [14, 15, 16, 17]",
      "flight 8 on 4: [18, 19, 20, 21]",
      "done, leaving [22]",
    ]

    after_landing = send("b", landed(2, 3))
    expect shared_out(after_landing)[2..] == [
      "flight 9 on 2: [9, 10, 11, 12]",
      "flight 10 on 3: [13, 14, 15, 16]",
      "flight 11 on 4: [17, 18, 19, 20]",
      "done, leaving [21, 22]",
    ]

    for it in approaches(flights_in(first + in_wind + after_landing)) {
      expect it.from == Point { x: if it.end.x == 0 { 103_000 } else { -3_000 }, y: it.end.y }
    }
  })
}

// ## Run-ups beside hedges

fn bearing_in(events: [Event]) -> Int {
  [:survey(opened), ..] = events else panic("no survey was opened")
  opened.bearing_degrees
}

// Returns each strip, with the x that the drone came from to start it.
fn came_from(events: [Event]) -> List<(Int, Int)> {
  approaches(flights_in(events)).map(it => (it.strip, Int(it.from.x))).sorted()
}

// The fences are 5.5 m from the field's west end, and at that x.
fn fenced_field(east_fence: Int) -> Text {
  obstacles = [-550, east_fence].map(x => fence(x, -1_000, 9_000))
  plan(Site { ..with_run_up(400, 80), obstacles, launch: at(0, -20) })
}

test "a strip is flown from the end that has room for nearly all of its run-up, or just half" {
  (east_fence, from, end_ms) = each((43_450, 42_900, 411_455), (42_050, 41_500, 400_265))
  with_server(() => {
    events = send("a", fenced_field(east_fence))
    expect came_from(events) == List.filled_by(4, strip => (strip, from))
    expect ends_in(events) == [end_ms]
  })
}

test "whether a run-up is enough goes by its whole metres" {
  (hedge, route, end_ms) = each(
    (-1_790, "(0, 0), (42500, 1000), (40000, 1000), (0, 1000) s0, (0, 0)", 118_015),
    (-1_810, "(0, 0), (-1300, 1000), (0, 1000), (40000, 1000) s0, (0, 0)", 114_956),
  )
  with_server(() => {
    site = Site {
      ..with_run_up(400, 20),
      obstacles: [fence(hedge)],
      drone: Drone { run_up_cm: 2_500 },
    }

    events = send("a", plan(site))
    expect route_in(events) == route and ends_in(events) == [end_ms]
  })
}

test "a strip with room for less than half of its run-up at both ends is flown from either" {
  with_server(() => {
    events = send("a", fenced_field(41_950))
    expect came_from(events) == [(0, 0), (1, 41_400), (2, 0), (3, 41_400)]
    expect ends_in(events) == [234_693]
  })
}

test "a strip with enough run-up at both ends is flown from either, though only one has it all" {
  with_server(() => {
    site = Site {
      ..with_run_up(900, 150),
      obstacles: [fence(93_000, -5_000, 25_000)],
      picture_width_cm: 2_500,
    }

    events = send("a", plan(site, [1_200, 1_200]))
    expect bearing_in(events) == 90 and ends_in(events) == [668_424]
    expect came_from(events)
      == List.filled_by(6, strip => (strip, if strip % 2 == 0 { -3_000 } else { 92_400 }))
  })
}

test "a square field is swept beside its hedges, where there's room for every run-up" {
  xs = each([-550, 40_550], [0, 40_000])
  with_server(() => {
    open = Site { ..with_run_up(400, 400), launch: at(200, -40) }
    events =
      send("a", plan(Site { ..open, obstacles: xs.map(x => fence(x, 0, 40_000)) }, [1_200, 1_200]))
    expect bearing_in(events) == 0 and ends_in(events) == [916_459, 356_408]
    expect brief(events).last() == "done, leaving []"
    expect flights_in(events) == flights_in(send("b", plan(open, [1_200, 1_200])))
    for it in approaches(flights_in(events)) {
      expect it.from == Point { x: it.end.x, y: if it.end.y == 0 { 43_000 } else { -3_000 } }
    }
  })
}

test "a long field that's hedged all round is flown as it is with no run-up" {
  with_server(() => {
    site = hedged(1_300, 200, 25)
    events = send("a", plan(Site { ..site, drone: Drone { run_up_cm: 3_000 } }, [1_200, 1_200]))
    expect bearing_in(events) == 90 and ends_in(events) == [877_001, 332_639]
    expect events[1..] == send("b", plan(site, [1_200, 1_200]))[1..]
    expect events.last() is some(:done(done))
      and done.unreachable.map(it => it.reason) == List.filled(16, :blocked)
  })
}

// ## Beside a long wire

test "a flight goes on to a strip on its own side of a wire, though those beyond it are nearer" {
  with_server(() => {
    site = Site {
      ..with_run_up(600, 100),
      obstacles: [fence(40_000, -200_000, 210_000)],
      picture_width_cm: 1_000,
    }

    events = send("a", plan(site, List.filled(4, 1_200)))
    expect flights_in(events).map(strips_of)[..2] == [List.filled_by(9, i => 3 * i), [27]]
    expect ends_in(events)[0] == 870_007
    expect flights_in(events).map(strips_of)[2..] is [[third], [fourth]]
      and third % 3 == 2
      and fourth % 3 == 2
  })
}

test "a flight with no run-up turns back for the other strips on its own side of a wire" {
  with_server(() => {
    site = Site {
      ..meadow(),
      outline: box(0, 0, 1_500, 400),
      obstacles: [fence(5_000, -200_000, 140_000)],
      launch: at(-20, 200),
    }

    events = send("a", plan(site, [900]))
    expect flights_in(events).map(strips_of).map(it => it.sorted())
      == [List.filled_by(20, i => 4 * i)]
    expect ends_in(events) == [310_321]
  })
}
