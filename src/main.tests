// These tests run the real main on a simulated network, disk and clock. The ones here are about a
// call as a whole, and scenarios/ has the rest, by topic.
import io
import server/scenarios {
  checkpoint, day, move_clock, read_file, send_sigterm, set_disk_fault, start, wait, write_bytes,
  write_bytes_until, write_file,
}
import ./geometry { Point }
import ./protocol
import ./samples { at, box, meadow }
import ./scenarios/calls { events_in, listen, send, send_until }
import ./scenarios/fields { meadow_reply }
import ./scenarios/replies { brief, ends_in, error_code, id_in }
import ./scenarios/requests { flown, meadow_plan, plan, resume }
import ./site { Site }
import ./survey { Survey }

with scenarios

const arguments: [Str] = ["--listen", "127.0.0.1:8090"]

pub fn with_server(scenario: fn()) { scenarios.run(main, settings: arguments, scenario) }

pub fn with_folder(folder: [(Str, [u8])], scenario: fn()) {
  scenarios.run(main, autostart: false, settings: arguments, () => {
    for (name, contents) in folder { write_file("data/{name}", contents) }
    start([])
    scenario()
  })
}

// Starts the server with that survey already saved, and gives the scenario its id.
pub fn with_survey(survey: Survey, scenario: fn(Str)) {
  scenarios.run(() => main_with(survey), settings: arguments, () => {
    scenario(read_file("id") else panic("the survey wasn't saved"))
  })
}

// Saves a survey, with its id in the file "id", and then starts the server.
fn main_with(survey: Survey) -> u8 {
  with saved_state.Store = database.open_in("data", saved_state.Options {}) {
    io.save("id", state.add(survey))
  }

  main()
}

// ## Planning

test "a plan is streamed in order" {
  with_server(() => { expect brief(send("a", meadow_plan)) == meadow_reply })
}

test "the first flight arrives while the rest are still to come" {
  with_server(() => {
    _ = send("warm-up", meadow_plan)
    set_disk_fault(:slow(1s))
    begun = send_until("a", meadow_plan, `"flight"`)
    expect brief(begun) == meadow_reply[..2]

    rest = write_bytes_until("a", "", 1m, reply => reply.bytes().contains(`"done"`))
    expect brief(events_in(rest.bytes())) == meadow_reply[2..]
  })
}

test "a call is about one field" {
  with_server(() => {
    _ = send("a", meadow_plan)
    expect error_code(send("a", meadow_plan)) == "already_open"
  })
}

// ## Refusals

test "a line that isn't a request is explained, and ends the call" {
  with_server(() => {
    for (line, mention) in [
      ("hello", "JSON"),
      (meadow_plan.replace(`"obstacles":[],`, ""), "obstacles"),
      (meadow_plan.replace(`"launch"`, `"drone":{"clearance":900},"launch"`), "clearance"),
      (meadow_plan.replace(":2000", ":0"), "picture_width_cm"),
      (meadow_plan.replace("[300,300,300,300]", "[]"), "battery_seconds"),
      (meadow_plan.replace("[300,", "[-1,"), "battery_seconds"),
      (" ".repeat(protocol.max_line_size + 1), "too long"),
    ] {
      reply = write_bytes("a-{line.size}", "{line}\n{meadow_plan}\n", 10s)
      expect events_in(reply.bytes()) is [:error(problem)]
        and problem.code == "bad_request"
        and problem.message.contains(mention)
      expect reply.is_closed()
    }
  })
}

test "a site that can't be flown is refused, and the call stays open" {
  with_server(() => {
    gale = meadow_plan.replace(`"to_east_cm_s":0`, `"to_east_cm_s":1000`)
    expect error_code(send("a", gale)) == "too_windy"
    expect send("a", meadow_plan) is [:survey(_), ..]
  })
}

test "a call outlasts each kind of refused site, but not a whole number with a decimal point" {
  field = Site { ..meadow(), outline: box(0, 0, 400, 40) }
  bow_tie: List<Point> = [at(50, 50), at(90, 90), at(90, 50), at(50, 90)]
  with_server(() => {
    for (site, code) in [
      (Site { ..field, outline: bow_tie }, "bad_outline"),
      (Site { ..field, obstacles: [bow_tie] }, "bad_obstacle"),
      (Site { ..field, obstacles: [[at(5, 0)]] }, "launch_blocked"),
      (Site { ..field, obstacles: List.filled(101, [at(50, 50)]) }, "too_many_obstacles"),
      (Site { ..field, launch: Point { x: 1_000_001, y: 0 } }, "too_far"),
      (
        Site { ..field, outline: box(0, 0, 3_000, 3_000), picture_width_cm: 100 },
        "too_many_strips",
      ),
    ] {
      expect error_code(send("a", plan(site))) == code
    }

    expect ends_in(send("a", plan(field))) == [121_005]
    reply = write_bytes("a", `{"type":"battery","battery":0,"seconds":900.0}` + "\n", 10s)
    expect error_code(events_in(reply.bytes())) == "bad_request" and reply.is_closed()
  })
}

test "a survey that can't be saved isn't opened" {
  with_server(() => {
    _ = send("a", meadow_plan)
    set_disk_fault(:full)
    expect error_code(send("b", meadow_plan)) == "down"
  })
}

// ## Time

test "a survey is removed 30 days after its last change" {
  with_server(() => {
    (idle, busy) = (id_in(send("idle", meadow_plan)), id_in(send("busy", meadow_plan)))
    move_clock(day * 29)
    wait(11m, jumps: 5)
    expect brief(send("busy", flown(1))) == ["flown 1"]
    expect listen("idle").is_empty()

    move_clock(day * 2)
    wait(11m, jumps: 5)
    expect error_code(listen("idle")) == "no_such_survey"
    expect error_code(send("later", resume(idle))) == "no_such_survey"
    expect brief(send("later", resume(busy))) == meadow_reply
  })
}

test "a shutdown doesn't wait for an idle tablet" {
  with_server(() => {
    _ = send("a", meadow_plan)
    since = checkpoint()
    send_sigterm()
    expect since.exit_codes() == [0]
    expect checkpoint().at - since.at < 1000
  })
}
