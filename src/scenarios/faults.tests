// Power failures, crashes and disks that are slow or bad.
import server/scenarios { close, set_disk_fault }
import /test/reading { flights_in, own_strips, strips_of }
import ../main { with_server }
import ../protocol { Event }
import ../samples { eastward }
import ../tablet { held_after }
import ./calls { restart, restart_and_resume, send, send_and_wait, send_until }
import ./fields { full_box, long_field, meadow_reply, tired_box, tired_reply }
import ./replies { brief, error_code, id_in }
import ./requests { battery, flown, landed, meadow_plan, plan, resume, wind }

with scenarios

// The power fails once the tablet has the first flight of the reply. Returns the plan as it's then
// resumed.
fn resume_after_first_flight(request: Str, opening: [Event]) -> List<Event> {
  set_disk_fault(:slow(1s))
  heard = send_until("a", request, `"flight"`)
  expect flights_in(heard).size == 1
  restart_and_resume("b", id_in(opening + heard))
}

// `disturb` marks flight 1 and reports battery 1, among faults. Returns what a call then hears when
// it resumes.
fn check_what_was_told(disturb: fn() -> List<Event>) -> List<Event> {
  first = send("a", meadow_plan)
  heard = disturb()

  // A slow write may still be under way, so the stream can pause, or go on with a late replan.
  resumed = send_and_wait("b", resume(id_in(first)))
  flights = held_after(resumed)
  expect flights[0].route == flights_in(first)[0].route
  expect flights[0].is_flown or not brief(heard).has("flown 1")
  expect flights_in(heard).all(flight => flights.has(flight))
  expect flights.flat_map(strips_of) == [0, 1, 2, 3, 4]
  if heard.any(event => event is :replan(_)) { expect flights.all(it => it.battery != 1) }
  resumed
}

// Marks flight 1, and then reports battery 1 on a slow disk, and listens for only so long.
fn mark_and_report_slowly(patience: Duration) -> List<Event> {
  marked = send("a", flown(1))
  set_disk_fault(:slow(1s))
  marked + send_and_wait("a", battery(1, 100), patience)
}

// ## Resuming

test "a survey can be resumed after a power failure" {
  with_server(() => {
    first = send("a", meadow_plan)
    later = send("a", flown(1)) + send("a", battery(1, 100))
    restart()

    expect error_code(send("b", resume("0123"))) == "no_such_survey"
    resumed = send("b", resume(id_in(first)))
    expect brief(resumed) == [
      "5 strips",
      "flight 1 on 0: [0, 1]",
      "flight 4 on 2: [2, 3]",
      "flight 5 on 3: [4]",
      "done, leaving []",
    ]
    expect resumed is [:survey(opened), ..] and opened.battery_seconds == [300, 100, 300, 300]
    expect flights_in(resumed) == held_after(first + later)
    expect error_code(send("b", resume(id_in(first)))) == "already_open"
  })
}

test "a plan that was cut off is finished when it's resumed" {
  with_server(() => {
    _ = send("warm-up", meadow_plan)
    set_disk_fault(:slow(1s))
    begun = send_until("a", meadow_plan, `"flight"`)
    expect brief(restart_and_resume("b", id_in(begun))) == meadow_reply
  })
}

test "a shared plan that was cut off after its first flight ends the same way" {
  with_server(() => {
    _ = send("warm-up", meadow_plan)
    expect brief(resume_after_first_flight(plan(long_field(), tired_box), [])) == tired_reply
  })
}

test "a cut-off replan ends the same way, whether or not it keeps the next flight" {
  report = each(battery(4, 0), battery(5, 1_200), battery(1, 1_000))
  with_server(() => {
    id = id_in(send("undisturbed", plan(long_field(), tired_box)))
    for line in [flown(1), report] { _ = send("undisturbed", line) }

    opening = send("a", plan(long_field(), tired_box)) + send("a", flown(1))
    expect resume_after_first_flight(report, opening)[1..] == send("c", resume(id))[1..]
  })
}

test "after a wind or a landing, the first flight arrives while the rest are still to come" {
  (report, first) = each(
    (wind(122), "flight 2 on 1: [8, 9, 10, 11, 12, 13, 14]"),
    (wind(500), "flight 5 on 1: [8, 9, 10, 11, 12]"),
    (landed(3, 1), "flight 2 on 1: [8, 9, 10, 11, 12, 13, 14]"),
  )
  with_server(() => {
    opening = send("a", plan(long_field(), full_box)) + send("a", flown(1))
    set_disk_fault(:slow(1s))
    begun = send_until("a", report, `"is_flown":false`)
    expect brief(begun).last() == first

    // If the power fails there, the replan ends as it would have.
    restart()
    undisturbed = id_in(send("other", plan(long_field(), full_box)))
    for line in [flown(1), report] { _ = send("other", line) }
    expect send("b", resume(id_in(opening)))[1..] == send("c", resume(undisturbed))[1..]
  })
}

// ## What the tablet was told

// This runs many times, with a crash, a power loss or a bad disk at each write in turn.
test "whatever fails, what the tablet was told still stands" {
  with_server(() => {
    _ = check_what_was_told(() => simulate(() => send("a", flown(1)) + send("a", battery(1, 100))))
  })
}

// This runs many times, with a crash, a power loss or a bad disk at each write in turn.
test "whatever fails, a wind and a landing that were answered still stand" {
  with_server(() => {
    first = send("a", plan(long_field(), full_box))
    heard = simulate(() => send("a", wind(500)) + send("a", landed(1, 3)))
    resumed = send_and_wait("b", resume(id_in(first)))
    flights = held_after(resumed)

    if heard.any(it => it is :replan(_)) {
      expect flights.all(it => it.is_flown or it.wind == eastward(500))
    }

    expect flights_in(heard).all(it => not it.is_flown or flights.has(it))
    some(:done(done)) = resumed.last() else panic("the plan didn't end")
    expect (flights.flat_map(own_strips) + done.unreachable.map(it => it.strip)).sorted()
      == List.filled_by(23, i => i)
  })
}

test "what a tablet was told stands if it resumes while a slow disk holds up the replan" {
  with_server(() => {
    _ = check_what_was_told(() => {
      heard = mark_and_report_slowly(1_500ms)
      expect brief(heard) == ["flown 1", "withdrawn [2, 3]"]
      heard
    })
  })
}

test "what a tablet was told stands if its dropped call's report is saved after it resumes" {
  with_server(() => {
    resumed = check_what_was_told(() => {
      heard = mark_and_report_slowly(100ms)
      close("a")
      heard
    })

    expect brief(resumed).first_items(6) == meadow_reply + ["withdrawn [2, 3]"]
  })
}
