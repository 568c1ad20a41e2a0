// Several calls at once.
import tasks
import server/scenarios { close, set_disk_fault }
import /test/reading { flights_in, strips_of }
import ../flight { Flight }
import ../main { with_server }
import ../protocol { Event }
import ../samples { eastward }
import ../tablet { held_after }
import ./calls { listen, send, send_and_wait }
import ./fields { meadow_reply, recall_flight_2 }
import ./replies { brief, error_code, id_in, winds_in }
import ./requests { battery, flown, landed, meadow_plan, resume, wind }

with scenarios

// Has call "a" send a line, and call "b" send another after that delay, while the disk is slow.
// Returns all that each of them hears.
fn send_overlapping(first: Str, delay: Duration, second: Str) -> (List<Event>, List<Event>) {
  set_disk_fault(:slow(1s), optional: true)  // Nothing is written if both are refused.
  heard = tasks.all(
    () => send_and_wait("a", first),
    () => {
      _ = tasks.sleep(delay)
      send_and_wait("b", second)
    },
  )

  set_disk_fault(:ok)
  heard
}

// What each of two calls was refused, and the plan that they left.
data Outcome { refusals: (List<Text>, List<Text>), flights: List<Flight> }

// Opens a new survey on calls "a" and "b". `talk` returns what each of them hears.
fn outcome_of(talk: fn() -> (List<Event>, List<Event>)) -> Outcome {
  id = id_in(send("a", meadow_plan))
  _ = send("b", resume(id))
  (a, b) = talk()
  flights = flights_in(send("c", resume(id)))
  for call in ["a", "b", "c"] { close(call) }
  Outcome {
    refusals: (a.filter_map(it => error_code([it])), b.filter_map(it => error_code([it]))),
    flights,
  }
}

// Flight 4 only exists after some replans, and battery 4 is a new one. Battery 0 has the next
// flight, and loses it if it's too short, or in the stronger wind.
fn each_report() -> Text {
  each(
    flown(1),
    flown(2),
    flown(4),
    battery(0, 600),
    battery(0, 100),
    battery(1, 100),
    battery(4, 300),
    wind(100),
    wind(700),
    wind(1_000),
    landed(1, 1),
    landed(2, 0),
  )
}

test "fields that are planned at once each get a survey of their own" {
  with_server(() => {
    replies = simulate(only: [], () => tasks.map_index(3, i => send("field-{i}", meadow_plan)))
    expect replies.all(events => brief(events) == meadow_reply)
    expect Set.of(replies.map(events => id_in(events))).size == 3
  })
}

test "another call with the same survey is told when its flights are withdrawn" {
  with_server(() => {
    _ = send("b", resume(id_in(send("a", meadow_plan))))
    told = send("a", flown(1)) + send("a", battery(1, 100))
    expect listen("b") == told
  })
}

test "calls that report at once end up with one plan, and a confirmed flight is in it" {
  with_server(() => {
    first = send("a", meadow_plan)
    id = id_in(first)
    (for_b, for_c) = (send("b", resume(id)), send("c", resume(id)))
    (a, b, c) = simulate(
      only: [],
      () => tasks.all(
        () => send("a", flown(2)),
        () => send("b", battery(1, 100)),
        () => send("c", battery(0, 600)),
      ),
    )

    truth = held_after(send("d", resume(id)))
    expect held_after(first + a + listen("a")) == truth
    expect held_after(for_b + b + listen("b")) == truth
    expect held_after(for_c + c + listen("c")) == truth
    expect truth.flat_map(strips_of).sorted() == [0, 1, 2, 3, 4]

    // Either the mark or the short battery came first, and the other was refused.
    was_marked = brief(a).has("flown 2")
    expect was_marked == truth.has(Flight { ..flights_in(first)[1], is_flown: true })
    expect was_marked == brief(b).has("battery_flown")
    expect was_marked != brief(a).has("no_such_flight")
  })
}

// In some orders, a call that's helping with one wind's plan finds that there's already another.
test "calls that send several winds and a landing at once end up with one plan" {
  with_server(() => {
    id = id_in(send("opener", meadow_plan))
    calls = ["a", "b", "c"]
    opened = calls.map(call => send(call, resume(id)))
    lines = ["{wind(500)}\n{wind(100)}", "{wind(-300)}\n{wind(100)}", landed(1, 1)]
    heard = simulate(only: [], () => tasks.map_index(3, i => send(calls[i], lines[i])))

    truth = send("d", resume(id))
    expect winds_in(truth)[0] == eastward(100)
    for i, call in calls {
      expect held_after(opened[i] + heard[i] + listen(call)) == held_after(truth)
    }
  })
}

// ## While a report is being saved

test "a flight that comes out the same can be marked while another call's report is being saved" {
  with_server(() => {
    _ = send("b", resume(id_in(send("a", meadow_plan))))
    (_, b) = send_overlapping(battery(3, 100), 10ms, flown(1))
    expect brief(b) == ["withdrawn [1, 2, 3]"] + meadow_reply[1..] + ["flown 1"]
  })
}

test "two calls' reports that overlap end as they would in one order or the other" {
  (first, second) = (each_report(), each_report())
  with_server(() => {
    a_then_b = outcome_of(() => (send("a", first), send("b", second)))
    b_then_a = outcome_of(() => {
      b = send("b", second)
      (send("a", first), b)
    })

    for delay in [0ms, 500ms, 1_500ms, 2_500ms] {
      overlapped = outcome_of(() => send_overlapping(first, delay, second))
      expect overlapped == a_then_b or overlapped == b_then_a
    }
  })
}

test "a withdrawn flight's landing races other news of its battery, and just one comes first" {
  rival = each(flown(5), battery(1, 600), landed(5, 1), landed(2, 1))
  (delay, is_first) = (each(0ms, 500ms, 1_500ms, 2_500ms), each(true, false))
  with_server(() => {
    id = id_in(recall_flight_2())
    before = send("b", resume(id))
    (a, b) = if is_first {
      send_overlapping(landed(2, 3), delay, rival)
    } else {
      send_overlapping(rival, delay, landed(2, 3))
    }

    resumed = send("c", resume(id))
    truth = held_after(resumed)
    expect held_after(before + a) == truth and held_after(before + b) == truth

    // A report of its battery is refused after the landing, but doesn't stop one that follows.
    was_shortened = resumed is [:survey(opened), ..] and opened.battery_seconds[1] == 600
    expect (a + b).count(it => it is :error(_)) == if was_shortened { 0 } else { 1 }

    was_refused = (if is_first { a } else { b }).any(it => it is :error(_))
    expect was_refused != truth.any(it => it.number == 2 and it.strips_flown == 3)
  })
}
