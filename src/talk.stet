// Handles one call, which is about one field. Nothing is sent to the tablet until it's safely on
// disk.
import cores
import error
import net
import tasks
import server/listener
import ./airspace { Airspace }
import ./directions
import ./drone
import ./news { Told }
import ./planner { Planner }
import ./protocol { Request }
import ./refusal { Refusal }
import ./state { Saved }
import ./survey { Survey }

pub const options: listener.Options = listener.Options {
  idle_timeout: 6h,  // A tablet is silent while its drone flies.
  request_read_timeout: 1m,
  shutdown_timeout: 4s,
  files_per_connection: 0,
  memory_per_connection: 2 * protocol.max_line_size,
  limits: tasks.Limits { cpu: :per_slice(30s), memory: 256 << 20 },
}

// The survey that a call has opened. Several calls may have the same one, as when a tablet calls
// back before its dropped call is noticed. A planner can be large, so an idle call has none.
type Call { id: Text, planner: Planner? = none, told: Told = Told() }

pub fn handle_connection(edit connection: listener.Connection) {
  converse(edit connection) catch e {
    last_event = match e {
      listener.EndReason(reason) => fail reason
      Refusal(reason) => protocol.refused(reason)
      error.Error(failure) => {
        Log.line("can't save a change: {failure}")
        protocol.problem("down", "the server can't save just now")
      }
    }

    connection.send(last_event.line())
  }
}

fn converse(edit connection: listener.Connection) {
  var call: Call? = none
  loop {
    line = next_line(edit connection, edit call)

    // A bad line ends the call, since the client may be speaking some other protocol.
    request = protocol.parse(line) catch e {
      return connection.send(protocol.problem("bad_request", e.public_message()).line())
    }

    carry_out(edit connection, edit call, request) catch Refusal(reason) {
      connection.send(protocol.refused(reason).line())
    }
  }
}

// Keeps the tablet up to date until it sends a line.
fn next_line(edit connection: listener.Connection, edit call: Call?) -> List<u8> {
  edit open = call else {
    connection.mark_idle()
    return connection.read_line(protocol.max_line_size)
  }

  loop {
    version = open.stream(edit connection)
    changes = state.watch(open.id, version)
    connection.mark_idle()
    return connection.read_line_or(protocol.max_line_size, changes.key, () => changes.is_due())
      else continue
  }
}

// A request only opens or changes the survey. Its reply is the news of that.
fn carry_out(edit connection: listener.Connection, edit call: Call?, request: Request) {
  if edit call is some(open) { return open.take_report(edit connection, request) }

  call = match request {
    :plan(plan) => open_new(plan)
    :resume(resume) => open_saved(resume.id)
    :flown(_) | :battery(_) | :wind(_) | :landed(_) => fail Refusal.no_survey
  }
}

fn open_new(plan: protocol.Plan) -> Call {
  claim Planner.next_step never called

  plan.site.check()
  airspace = compute(() => Frozen.of(Airspace(plan.site)))
  chosen =
    directions.best(airspace, drone.longest(plan.battery_seconds)) else fail Refusal.too_many_strips
  planner = compute(() => Planner(airspace, chosen.strips))
  survey = Survey(plan.site, chosen.bearing_degrees, chosen.strips, plan.battery_seconds)
  Call { id: state.add(survey), planner }
}

fn open_saved(id: Str) -> Call {
  // An early survey may have been planned inside an obstacle whose corners were sent twice.
  if not state.find(id).survey.site.has_clear_launch() { fail Refusal.launch_blocked }
  Call { id }
}

fn Call.take_report(edit self, edit connection: listener.Connection, request: Request) {
  match request {
    :plan(_) | :resume(_) => fail Refusal.already_open
    :flown(report) => {
      @change(edit connection, survey => survey.mark_flown(report.flight))
      @told.confirm_flown(report.flight)
    }
    :battery(report) =>
      @change(edit connection, survey => survey.report_battery(report.battery, report.seconds))
    :wind(report) => @change(edit connection, survey => survey.report_wind(report.wind))
    :landed(report) =>
      @change(edit connection, survey => survey.report_landing(report.flight, report.strips_flown))
  }
}

// A replan takes flights out of the plan that it will put back, and may not have a next flight yet.
// So if another call has just begun one, a mark or a report waits until it's finished.
fn Call.change(
  edit self,
  edit connection: listener.Connection,
  make_edit: pure fn(edit Survey) fails Refusal,
) {
  while not state.change_if(@id, it => it.survey.is_complete, make_edit) {
    _ = @stream(edit connection)
  }
}

// Brings the tablet up to date, and plans whatever is left. The first flight is on its way before
// the rest are begun. Returns the version that the tablet then has.
fn Call.stream(edit self, edit connection: listener.Connection) -> Int {
  claim before Planner.next_step(_, _) {
    Call.send_news.calls.size == Planner.next_step.calls.size + 1
  }

  loop {
    Saved { survey, version, .. } = state.find(@id)
    @send_news(survey, edit connection)
    if survey.is_complete {
      @planner = none
      return version
    }

    // Another call may have reported a new wind since the last step.
    planner = match @planner.take() {
      some(last) if last.suits(survey) => last
      else => compute(() => Planner.for_survey(survey))
    }

    step = compute(() => planner.next_step(survey))
    @planner = planner

    // If another call has changed the survey meanwhile, the step is worked out again.
    _ = state.change_if(@id, it => it.version == version, latest => step.apply_to(edit latest))
  }
}

// If the plan is complete, the next read flushes the news.
fn Call.send_news(edit self, survey: Survey, edit connection: listener.Connection) {
  claim if succeeds and not survey.is_complete {
    after listener.Connection.send(_, _) returned _ { listener.Connection.flush returned _ }
  }

  for event in @told.catch_up(@id, survey) { connection.send(event.line()) }
  if not survey.is_complete { connection.flush() }
}

// Does long work on another thread, so that other calls are still answered.
inline fn compute<R: Copy + Owned>(work: pure fn() -> R) -> R {
  cores.compute(work) else fail listener.EndReason.aborted
}

pub fn send_goodbye(socket: net.Conn, reason: listener.EndReason) {
  problem = match reason {
    :full => protocol.problem("busy", "the server has no room for this call")
    :too_long => protocol.problem("bad_request", "the line is too long")
    :draining | :idle | :stopped(_) | :closed | :aborted => return
  }

  _ = Net.write(socket, problem.line())
}
