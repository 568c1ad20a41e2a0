// Reporting that a flight has landed.
import server/scenarios { write_bytes }
import /test/reading { flights_in }
import ../flight { Flight }
import ../main { with_server }
import ../samples { calm, eastward }
import ./calls { accepted, events_in, listen, restart, restart_and_resume, send }
import ./fields { full_box, long_field, recall_flight_2, replan_long_field }
import ./replies { brief, ends_in, error_code, id_in, shared_out, winds_in }
import ./requests { battery, flown, landed, plan, resume, wind }

with scenarios

// ## A flight that's in the plan

test "a flight that lands early keeps the strips that it photographed, and gives up the rest" {
  with_server(() => {
    first = send("a", plan(long_field(), full_box))
    replanned = send("a", landed(1, 5))
    expect brief(replanned) == [
      "withdrawn [1, 2, 3, 4]",
      "flight 1 on 0: [0, 1, 2, 3, 4, 5, 6, 7], landed after 5",
      "flight 2 on 1: [8, 9, 10, 11, 12, 13, 14]",
      "flight 5 on 2: [5, 6, 7, 15, 16, 17]",
      "flight 6 on 3: [18, 19, 20, 21, 22]",
      "done, leaving []",
    ]
    expect flights_in(replanned)[..2]
      == [Flight { ..flights_in(first)[0], is_flown: true, strips_flown: 5 }, flights_in(first)[1]]
    expect error_code(send("a", battery(0, 600))) == "battery_flown"
    expect brief(send("a", flown(1))) == ["flown 1"]

    restart()
    resumed = write_bytes("b", "{resume(id_in(first))}\n", 10s).bytes()
    expect events_in(resumed)[1..] == replanned[1..]
    expect resumed.utf8_lossy().count("strips_flown") == 1
  })
}

test "a landed flight is sent ahead of an earlier one that's still to fly, and only once" {
  with_server(() => {
    first = flights_in(send("a", plan(long_field(), full_box)))
    replanned = send("a", landed(4, 2))
    expect brief(replanned)[..2]
      == ["withdrawn [1, 2, 3, 4]", "flight 4 on 3: [21, 22], landed after 2"]
    expect flights_in(replanned)[1..] == first[..3]

    later = send("a", wind(0))
    expect brief(later)[0] == "withdrawn [1, 2, 3]" and flights_in(later) == first[..3]
  })
}

test "a landing with no next flight has one made afresh, while there's a battery for it" {
  with_server(() => {
    _ = send("a", plan(long_field(), full_box))
    for number in 1..=3 { _ = send("a", flown(number)) }
    expect brief(send("a", landed(4, 0))) == [
      "withdrawn [4]",
      "flight 4 on 3: [21, 22], landed after 0",
      "flight 5 on 4: [21, 22]",
      "done, leaving []",
    ]
    expect shared_out(send("a", landed(5, 1)))
      == ["withdrawn [5]", "flight 5 on 4: [21, 22], landed after 1", "done, leaving [22]"]
    expect brief(send("a", battery(5, 1_200)))
      == ["withdrawn []", "flight 6 on 5: [22]", "done, leaving []"]
  })
}

test "a landing needs an unflown flight and a count that it could have, or changes nothing" {
  with_server(() => {
    expect error_code(send("a", landed(1, 0))) == "no_survey"
    id = id_in(send("a", plan(long_field(), full_box)))
    _ = send("a", flown(1))
    before = send("b", resume(id))
    expect error_code(send("a", landed(9, 99))) == "no_such_flight"
    expect error_code(send("a", landed(1, 99))) == "already_flown"
    for count in [8, -1] {
      expect error_code(send("a", landed(2, count))) == "bad_count"
    }

    expect send("c", resume(id)) == before and listen("b").is_empty()

    replanned = send("a", landed(2, 7))
    expect listen("b") == replanned
    expect error_code(send("b", landed(2, 7))) == "already_flown"
  })
}

// ## A flight that has left the plan

test "a next flight that the wind withdrew can't be marked, but can land, even after a restart" {
  with_server(() => {
    first = recall_flight_2()
    _ = restart_and_resume("b", id_in(first))
    expect error_code(send("b", flown(2))) == "no_such_flight"

    replanned = send("b", landed(2, 3))
    expect brief(replanned) == [
      "withdrawn [5, 6, 7, 8]",
      "flight 2 on 1: [8, 9, 10, 11, 12, 13, 14], landed after 3",
      "flight 9 on 2: [11, 12, 13, 14, 15]",
      "flight 10 on 3: [16, 17, 18, 19]",
      "flight 11 on 4: [20, 21, 22]",
      "done, leaving []",
    ]
    expect flights_in(replanned)[0]
      == Flight { ..flights_in(first)[1], is_flown: true, strips_flown: 3 }
    expect winds_in(replanned) == [eastward(500), calm] + List.filled(3, eastward(500))
    expect ends_in(replanned)[0] == 907_632
    expect brief(send("b", flown(2))) == ["flown 2"]

    expect restart_and_resume("c", id_in(first))[2..] == replanned[1..]
  })
}

test "a withdrawn flight can land with all of its strips, after refusals and a repeated mark" {
  with_server(() => {
    _ = recall_flight_2()
    expect [landed(2, 8), battery(0, 600), flown(1)].flat_map(it => brief(send("a", it)))
      == ["bad_count", "battery_flown", "flown 1"]
    expect brief(send("a", landed(2, 7)))[2..]
      == ["flight 9 on 2: [15, 16, 17, 18]", "flight 10 on 3: [19, 20, 21, 22]", "done, leaving []"]
  })
}

test "a withdrawn flight can land after any report or mark, until a flown flight has its battery" {
  (line, refusal) = each<(Text, Text?)>(
    (battery(4, 1_200), none),
    (wind(500), none),
    (wind(900), none),
    (wind(1_000), none),
    (landed(6, 1), none),
    (flown(6), none),
    (landed(5, 0), "no_such_flight"),
    (flown(5), "no_such_flight"),
  )
  with_server(() => {
    _ = recall_flight_2()
    expect error_code(send("a", line)) is none
    expect error_code(send("a", landed(2, 3))) == refusal
  })
}

test "a withdrawn flight lands with the wind and the times that it was last sent with" {
  with_server(() => {
    last_sent = flights_in(replan_long_field(full_box, wind(122)).1)[0]
    expect flights_in(send("a", wind(900))).is_empty()
    expect flights_in(send("a", landed(2, 1)))
      == [Flight { ..last_sent, is_flown: true, strips_flown: 1 }]
  })
}

test "a withdrawn flight can land after more winds, a battery report and a restart" {
  with_server(() => {
    first = recall_flight_2()
    _ = accepted([wind(500), wind(600), battery(4, 1_100)])
    _ = restart_and_resume("b", id_in(first))
    expect error_code(send("b", flown(2))) == "no_such_flight"

    replanned = send("b", landed(2, 3))
    expect brief(replanned)[1..] == [
      "flight 2 on 1: [8, 9, 10, 11, 12, 13, 14], landed after 3",
      "flight 13 on 2: [11, 12, 13, 14]",
      "flight 14 on 3: [15, 16, 17, 18]",
      "flight 15 on 4: [19, 20, 21, 22]",
      "done, leaving []",
    ]
    expect flights_in(replanned)[0]
      == Flight { ..flights_in(first)[1], is_flown: true, strips_flown: 3 }
    expect winds_in(replanned)[1] == calm and ends_in(replanned)[0] == 907_632
  })
}

test "a flight can land after its battery is reported short, and the survey still resumes" {
  with_server(() => {
    first = send("a", plan(long_field(), full_box))
    shortened = send("a", battery(0, 700))
    expect brief(shortened)[1] == "flight 5 on 0: [0, 1, 2, 3]" and flights_in(shortened).size == 4

    replanned = send("a", landed(1, 3))
    expect brief(replanned) == [
      "withdrawn [5, 6, 7, 8]",
      "flight 1 on 0: [0, 1, 2, 3, 4, 5, 6, 7], landed after 3",
      "flight 9 on 1: [3, 4, 5, 6, 7, 8, 9]",
      "flight 10 on 2: [10, 11, 12, 13, 14, 15, 16]",
      "flight 11 on 3: [17, 18, 19, 20, 21, 22]",
      "done, leaving []",
    ]
    expect ends_in(replanned)[0] == 908_517

    resumed = restart_and_resume("b", id_in(first))
    expect resumed[1..] == replanned[1..]
    expect resumed is [:survey(opened), ..] and opened.battery_seconds[0] == 700
    expect error_code(send("b", landed(5, 0))) == "no_such_flight"
  })
}

test "a flight can land after its battery is reported as flat, which spends that battery" {
  with_server(() => {
    id = id_in(send("a", plan(long_field(), full_box)))
    expect flights_in(send("a", battery(0, 0))).map(it => (it.number, it.battery))
      == [(5, 1), (6, 2), (7, 3), (8, 4)]
    expect error_code(send("a", landed(1, -1))) == "bad_count"

    replanned = send("a", landed(1, 8))
    expect brief(replanned)[1..] == [
      "flight 1 on 0: [0, 1, 2, 3, 4, 5, 6, 7], landed after 8",
      "flight 9 on 1: [8, 9, 10, 11, 12, 13, 14]",
      "flight 10 on 2: [15, 16, 17, 18, 19, 20]",
      "flight 11 on 3: [21, 22]",
      "done, leaving []",
    ]

    resumed = restart_and_resume("b", id)
    expect resumed[1..] == replanned[1..]
    expect resumed is [:survey(opened), ..] and opened.battery_seconds[0] == 0
    expect error_code(send("b", battery(0, 1_200))) == "battery_flown"
  })
}

test "a flight can land though the one before it wasn't marked in time" {
  with_server(() => {
    expect brief(accepted([
      plan(long_field(), full_box),
      wind(500),
      landed(1, 8),
      landed(2, 3),
    ]))[1..]
      == [
        "flight 2 on 1: [8, 9, 10, 11, 12, 13, 14], landed after 3",
        "flight 14 on 2: [11, 12, 13, 14, 15]",
        "flight 15 on 3: [16, 17, 18, 19]",
        "flight 16 on 4: [20, 21, 22]",
        "done, leaving []",
      ]
  })
}

test "a flight can land though a later one has its path, which then can't" {
  with_server(() => {
    first = send("a", plan(long_field(), full_box))
    again = flights_in(accepted([battery(0, 700), battery(0, 1_200)]))[0]
    expect again == Flight { ..flights_in(first)[0], number: 9 }
    _ = restart_and_resume("b", id_in(first))
    expect error_code(send("b", flown(1))) == "no_such_flight"

    expect brief(send("b", landed(1, 8))) == [
      "withdrawn [9, 10, 11, 12]",
      "flight 1 on 0: [0, 1, 2, 3, 4, 5, 6, 7], landed after 8",
      "flight 10 on 1: [8, 9, 10, 11, 12, 13, 14]",
      "flight 11 on 2: [15, 16, 17, 18, 19, 20]",
      "flight 12 on 3: [21, 22]",
      "done, leaving []",
    ]
    expect error_code(send("b", landed(1, 8))) == "already_flown"
    expect error_code(send("b", landed(9, 0))) == "no_such_flight"
  })
}

test "a landing can't have a flown flight's battery, or count one of its strips" {
  with_server(() => {
    _ = recall_flight_2()
    _ = send("a", flown(6))
    expect error_code(send("a", landed(3, 0))) == "no_such_flight"
    expect error_code(send("a", landed(2, 6))) == "bad_count"
    expect brief(send("a", landed(2, 5))) == [
      "withdrawn [5, 7, 8]",
      "flight 2 on 1: [8, 9, 10, 11, 12, 13, 14], landed after 5",
      "flight 7 on 3: [18, 19, 20, 21]",
      "flight 8 on 4: [22]",
      "done, leaving []",
    ]
  })
}

// ## The limit of ten on each battery

// Plans the long field, and then has each of so many reports replace battery 0's flight.
fn replace_first_flight(times: Size) {
  _ = send("a", plan(long_field(), full_box))
  _ = accepted(List.filled_by(times, i => battery(0, if i % 2 == 0 { 700 } else { 1_200 })))
}

test "the last ten flights to leave a battery can land" {
  with_server(() => {
    replace_first_flight(10)
    expect brief(send("a", landed(1, 3)))[1..] == [
      "flight 1 on 0: [0, 1, 2, 3, 4, 5, 6, 7], landed after 3",
      "flight 45 on 1: [3, 4, 5, 6, 7, 8, 9]",
      "flight 46 on 2: [10, 11, 12, 13, 14, 15, 16]",
      "flight 47 on 3: [17, 18, 19, 20, 21, 22]",
      "done, leaving []",
    ]
  })
}

test "an eleventh flight to leave a battery pushes out the first, and only that one" {
  with_server(() => {
    replace_first_flight(11)
    expect error_code(send("a", landed(1, 3))) == "no_such_flight"
    expect error_code(send("a", landed(5, 3))) is none
  })
}

test "a flight that comes back with its number hasn't left, and pushes out none" {
  with_server(() => {
    replace_first_flight(10)
    _ = accepted([wind(0), battery(0, 1_200), battery(4, 600), landed(1, 3)])
  })
}
