// Reporting the wind.
import server/scenarios
import /test/reading { flights_in }
import ../drone { Wind }
import ../flight { Flight, Reason }
import ../main { with_server }
import ../protocol
import ../samples { box, calm, eastward, meadow }
import ../site { Site }
import ./calls { listen, restart_and_resume, send }
import ./fields {
  full_box, is_out_of_range_from, long_field, replan_for_500, replan_long_field, tired_box,
  tired_reply,
}
import ./replies { brief, ends_in, error_code, id_in, winds_in }
import ./requests { battery, flown, landed, meadow_plan, plan, resume, wind }

with scenarios

test "a survey, a replan and each flight say which wind they're for" {
  with_server(() => {
    breezy = meadow_plan.replace(`"to_north_cm_s":0`, `"to_north_cm_s":-50`)
    events = send("a", breezy) + send("a", battery(3, 100))
    expect winds_in(events) == List.filled(8, Wind { to_east_cm_s: 0, to_north_cm_s: -50 })
  })
}

test "a rising wind replans what hasn't been flown, and a flown flight stays as it was" {
  with_server(() => {
    first = send("a", plan(long_field(), full_box))
    replanned = (send("a", flown(1)) + send("a", wind(500)))[1..]
    expect brief(replanned) == replan_for_500 and ends_in(replanned)[0] == 893_886
    expect winds_in(replanned) == List.filled(5, eastward(500))

    resumed = restart_and_resume("b", id_in(first))
    expect flights_in(resumed)
      == [Flight { ..flights_in(first)[0], is_flown: true }] + flights_in(replanned)
    expect winds_in(resumed)[..2] == [eastward(500), calm] and ends_in(resumed)[0] == 908_517
    expect (first[0], resumed[0]) is (:survey(was), :survey(now))
      and now == protocol.Opened { ..was, wind: eastward(500) }
  })
}

test "flights that still fit the wind keep their numbers and paths, with new times" {
  with_server(() => {
    (first, replanned) = replan_long_field(full_box, wind(122))
    expect brief(replanned)[0] == "withdrawn [2, 3, 4]" and ends_in(replanned)[0] == 919_986
    expect winds_in(replanned) == List.filled(4, eastward(122))
    for i, now in flights_in(replanned) {
      was = first[i + 1]
      expect now.number == was.number and now.battery == was.battery and now.route != was.route
      expect now.route.map(it => (it.at, it.strip)) == was.route.map(it => (it.at, it.strip))
    }
  })
}

test "a next flight that would just touch its reserve is made afresh" {
  with_server(() => {
    expect brief(replan_long_field(full_box, wind(123)).1) == [
      "withdrawn [2, 3, 4]",
      "flight 5 on 1: [8, 9, 10, 11, 12, 13]",
      "flight 6 on 2: [14, 15, 16, 17, 18, 19]",
      "flight 7 on 3: [20, 21, 22]",
      "done, leaving []",
    ]
  })
}

// The tired box's next flight has far strips, which a fresh one wouldn't.
test "a report of the same wind is answered with the same flights" {
  with_server(() => {
    (first, replanned) = replan_long_field(tired_box, wind(0))
    expect brief(replanned) == ["withdrawn [2, 3, 4, 5]"] + tired_reply[2..]
    expect flights_in(replanned) == first[1..]
  })
}

test "strips are out of range in a gale, and are planned again once it's calm" {
  with_server(() => {
    (_, in_gale) = replan_long_field(full_box, wind(900))
    expect in_gale is [:replan(_), :done(done)]
      and done.unreachable.map(it => (it.strip, it.reason))
        == List.filled_by(15, i => (8 + i, Reason.out_of_range))
    expect brief(send("a", wind(0))) == [
      "withdrawn []",
      "flight 5 on 1: [8, 9, 10, 11, 12, 13, 14]",
      "flight 6 on 2: [15, 16, 17, 18, 19, 20]",
      "flight 7 on 3: [21, 22]",
      "done, leaving []",
    ]
  })
}

test "a wind is 50 m/s at most on each axis, and one that's refused changes nothing" {
  with_server(() => {
    expect error_code(send("a", wind(500))) == "no_survey"
    id = id_in(send("a", plan(long_field(), full_box)))
    _ = send("a", flown(1))
    before = send("b", resume(id))
    expect error_code(send("a", wind(5_001))) == "bad_request"
    expect send("c", resume(id)) == before and listen("b").is_empty()
  })
}

// ## A wind that the drone can't outrun

test "a gale grounds the survey, through other reports and a restart, until it's calm" {
  with_server(() => {
    id = id_in(send("a", plan(long_field(), full_box)))
    _ = send("b", resume(id))
    grounded = send("a", wind(1_000))
    expect grounded is [:replan(replan), _]
      and replan.withdrawn == [1, 2, 3, 4]
      and replan.wind == eastward(1_000)
    expect is_out_of_range_from(0, grounded) and listen("b") == grounded

    after_landing = send("a", landed(1, 3))
    expect flights_in(after_landing).map(it => it.is_flown) == [true]
    expect flights_in(send("a", battery(5, 1_200))).is_empty()

    resumed = restart_and_resume("c", id)
    expect winds_in(resumed) == [eastward(1_000), calm]
    expect flights_in(resumed) == flights_in(after_landing) and is_out_of_range_from(3, resumed)
    expect brief(send("c", wind(0))) == [
      "withdrawn []",
      "flight 5 on 1: [3, 4, 5, 6, 7, 8, 9]",
      "flight 6 on 2: [10, 11, 12, 13, 14, 15, 16]",
      "flight 7 on 3: [17, 18, 19, 20, 21, 22]",
      "done, leaving []",
    ]
  })
}

test "a strip that's blocked is still blocked in a gale" {
  with_server(() => {
    before = send("a", plan(Site { ..meadow(), obstacles: [box(180, 20, 220, 60)] }))
    expect brief(before).last() == "done, leaving [2, 5]"
    expect send("a", wind(-5_000)) is [:replan(_), :done(done)]
      and done.unreachable.map(it => it.reason)
        == List.filled_by(9, i => if i is 2 | 5 { :blocked } else { Reason.out_of_range })
  })
}
