// Runs the built server, for what a simulation can't show: real sockets, threads, speed and memory.
// It starts in an empty folder, with the program's path in PROGRAM and a free port in PORT.
import cores
import exec
import io
import json
import math { tau }
import net
import settings
import tasks
import server/listener
import /src/drone { Wind }
import /src/flight { Flight }
import /src/geometry { Point }
import /src/plane { Vector }
import /src/protocol { Battery, Event, Flown, Landed, NewWind, Plan, Request }
import /src/site { Corners, Site }
import ./reading { flights_in, own_strips }

fn ring(centre: Point, radius_cm: F64, corners: Size) -> Corners {
  List.filled_by(corners, i => {
    angle = tau * F64(i) / F64(corners)
    (plane.vector(centre) + Vector { x: angle.cos(), y: angle.sin() } * radius_cm).nearest_point()
  })
}

fn small_plan() -> Plan {
  Plan {
    site: Site {
      outline: ring(Point { x: 0, y: 0 }, 30_000.0, 5),
      obstacles: [],
      launch: Point { x: 0, y: 0 },
      wind: Wind { to_east_cm_s: 300, to_north_cm_s: 200 },
      picture_width_cm: 2_000,
    },
    battery_seconds: List.filled(7, 600),  // It takes five, and one will turn out to be flat.
  }
}

// This has as many corners, obstacles and batteries as are allowed, and nearly as many strips.
fn largest_plan() -> Plan {
  barns = List.filled_by(site.max_obstacles, i => {
    ring(
      Point { x: i % 10 * 13_000 + i * 97 - 65_000, y: i / 10 * 13_000 + i % 7 * 900 - 65_000 },
      900.0,
      4,
    )
  })

  Plan {
    site: Site {
      ..small_plan().site,
      outline: ring(Point { x: 0, y: 0 }, 100_000.0, 500),
      obstacles: barns,
      launch: Point { x: 0, y: -99_000 },
      picture_width_cm: 400,
    },
    battery_seconds: List.filled(100, 1_800),
  }
}

// Once it has opened a survey, a call has its count of strips and the reply to its `plan`.
type Call {
  socket: net.Conn,  // Dropping this would close the connection.
  connection: listener.Connection,
  strip_count: Int = 0,
  plan: List<Event> = [],
}

fn connect(port: net.Port) -> Call {
  socket = net.connect("127.0.0.1", port)
  Call { connection: listener.wrap_outgoing(socket.id(), 2m), socket }
}

fn open_survey(port: net.Port, plan: Plan) -> Call {
  var call = connect(port)
  call.plan = call.ask(:plan(plan))
  [:survey(opened), ..] = call.plan else panic("no survey was opened")
  call.strip_count = opened.strips.size
  call
}

fn Call.send(edit self, request: Request) { @connection.send("{json.encode(request)}\n") }

fn Call.next_event(edit self) -> Event { json.decode_strict<Event>(@connection.read_line(1 << 20)) }

// Sends a request, and returns the events up to the end of its reply.
fn Call.ask(edit self, request: Request) -> List<Event> {
  @send(request)
  var events = List<Event>()
  loop {
    event = @next_event()
    if event is :error(problem) { panic("a request was refused with {problem.code}") }
    events.push(event)
    if event is :done(_) | :flown(_) { return events }
  }
}

fn Call.first_flight(self) -> Flight {
  flights_in(@plan).first() else panic("there's no first flight")
}

// Each strip has to be blocked, or be in one of the reply's flights or of those `flown` before it.
fn Call.check_accounted_for(self, reply: [Event], flown: [Flight] = []) {
  some(:done(done)) = reply.last() else panic("the plan didn't end")
  if done.unreachable.any(it => it.reason is not :blocked) { panic("there were enough batteries") }
  strips = (flown + flights_in(reply)).flat_map(own_strips) + done.unreachable.map(it => it.strip)
  if strips.sorted() != List.filled_by(@strip_count, i => i) {
    panic("a strip is missing or repeated")
  }
}

// Plans a field, flies one flight, and finds that the next battery is flat. Returns how many strips
// the field has.
fn survey_field(port: net.Port, plan: Plan) -> Int {
  var call = open_survey(port, plan)
  call.check_accounted_for(call.plan)

  first = call.first_flight()
  _ = call.ask(:flown(Flown { flight: first.number }))
  replanned = call.ask(:battery(Battery { battery: 1, seconds: 0 }))
  call.check_accounted_for(replanned, flown: [first])
  call.strip_count
}

// The largest field, with a box that can't finish it, so that both orders are tried.
fn check_largest_sharing(port: net.Port) {
  battery_seconds = List.filled_by(100, i => drone.BatterySeconds(if i < 30 { 1_800 } else { 600 }))
  flights = flights_in(open_survey(port, Plan { ..largest_plan(), battery_seconds }).plan)
  if flights.map(it => it.battery) != List.filled_by(100, i => i) {
    panic("the batteries don't all fly, in the order of their positions")
  }

  outward_ms = flights.map(flight => {
    leg = flight.route.find_where(it => it.strip is not none) else panic("a flight has no strip")
    flight.route[leg - 1].ms
  })

  if outward_ms[30] >= outward_ms[1] { panic("the tired batteries didn't get the near strips") }
}

// The largest field, in a wind that's too much for its first flight. That one is called back, and
// then the next lands early too.
fn check_largest_call_back(port: net.Port) {
  var call = open_survey(port, largest_plan())
  first = call.first_flight()
  windy = call.ask(:wind(NewWind { wind: Wind { to_east_cm_s: 450, to_north_cm_s: 300 } }))
  call.check_accounted_for(windy)
  if flights_in(windy).any(it => it.number == first.number) { panic("the first flight still fits") }

  recalled = call.ask(:landed(Landed { flight: first.number, strips_flown: 3 }))
  call.check_accounted_for(recalled)

  [landed, next, ..] = flights_in(recalled) else panic("there's no next flight")
  later = call.ask(:landed(Landed { flight: next.number, strips_flown: 1 }))
  call.check_accounted_for(later, flown: [landed])
}

// The largest field, once gales have withdrawn ten whole plans. The very first flight then lands.
fn check_largest_late_landing(port: net.Port) {
  plan = largest_plan()
  var call = open_survey(port, plan)
  gale = Wind { to_east_cm_s: 5_000, to_north_cm_s: -5_000 }
  for _ in 0..10 {
    grounded = call.ask(:wind(NewWind { wind: gale }))
    if grounded is not [:replan(_), :done(_)] { panic("a flight was sent in a gale") }
    _ = call.ask(:wind(NewWind { wind: plan.site.wind }))
  }

  landed = call.ask(:landed(Landed { flight: call.first_flight().number, strips_flown: 3 }))
  call.check_accounted_for(landed)
}

// The largest field, with the longest run-up. Most of its strips end at a barn.
fn check_largest_run_up(port: net.Port) {
  var plan = Plan { ..largest_plan(), battery_seconds: List.filled(100, 3_600) }
  plan.site.drone.run_up_cm = 10_000
  strip_count = survey_field(port, plan)
  if strip_count < 1_700 {
    panic("with a run-up, the field has only {strip_count} strips")
  }
}

// Counts a process's threads that are running, or only waiting for a processor. So unlike a time,
// this doesn't depend on how busy the machine is.
fn busy_threads(pid: Int) -> Int {
  var busy = 0
  for thread in io.list_names("/proc/{pid}/task") {
    status = io.read_text(
      "/proc/{pid}/task/{thread}/status"
    ) catch io.Error { reason: :missing, .. } {
      continue
    }

    if status.contains("State:\tR") { busy += 1 }
  }

  busy
}

// Watches a server that has only one call, until it has chosen a direction. Comparing them takes
// about half of that time, and nothing else keeps two threads busy.
fn check_directions_overlap(port: net.Port, pid: Int) {
  var call = connect(port), samples = List<Int>()
  call.send(:plan(Plan { ..largest_plan(), battery_seconds: [1_800] }))
  reply = tasks.cancel_when_with(
    edit samples,
    () => call.next_event(),
    (edit seen) => while tasks.sleep(2ms) is :woke {
      seen.push(busy_threads(pid) catch e { panic("can't see the server's threads: {e}") })
    },
  )
  if reply is not :survey(_) { panic("no direction was chosen") }

  overlapping = samples.count(it => it >= 2)
  if 5 * overlapping <= samples.size {
    panic("directions were compared at once in only {overlapping} of {samples.size} samples")
  }
}

fn main() {
  program = Env.get("PROGRAM") else panic("PROGRAM isn't set")
  port = settings.port("PORT") else panic("PORT isn't set")
  command = exec.any_program(program, ["--listen", "127.0.0.1:{port}"])
  :started(server) = exec.start(command, exec.Start { output: :pipe, error: :inherit })
    else panic("the server didn't start")
  if Exec.stream(server, :output)?.next() is none { panic("the server didn't start") }

  if cores.count() > 1 and io.exists("/proc/self/task") {
    check_directions_overlap(port, Exec.pid(server))
  } else {
    Log.line("the use of threads isn't checked, since that takes several cores and /proc")
  }

  (strip_count, _) = tasks.all(
    () => survey_field(port, largest_plan()),
    () => tasks.map_index(50, _ => survey_field(port, small_plan())),
  )
  if strip_count < 1_700 { panic("the largest field has only {strip_count} strips") }

  check_largest_sharing(port)
  check_largest_call_back(port)
  check_largest_late_landing(port)
  check_largest_run_up(port)

  if exec.stop(server, :term, 10s) is not :exited(0) { panic("the server didn't stop cleanly") }
}
