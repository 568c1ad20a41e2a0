// Surveys that earlier servers saved. Each folder in test/ is as such a server left it.
import server/scenarios
import /test/reading { flights_in }
import ../drone { Wind }
import ../flight { Flight }
import ../main { with_folder, with_survey }
import ../planning { planned }
import ../samples { box, calm, eastward, hedged, meadow }
import ../site { Site }
import ../survey { Survey }
import ./calls { accepted, listen, restart_and_resume, send }
import ./fields { is_out_of_range_from, long_field, replan_for_500, tired_box }
import ./replies { brief, ends_in, error_code, shared_out, winds_in }
import ./requests { battery, landed, resume, wind }

with scenarios

// ## Surveys that the tests make

// The tired box's survey as it was before strips were shared, when it had only so many flights.
fn saved_in_listed_order(flight_count: Int) -> Survey {
  site = long_field()
  good = planned(site, [1_200, 1_200, 1_200], longest_cm: 115_000.0)
  var survey = Survey(site, 90, good.strips, tired_box)
  for flight in good.flights[..flight_count] { survey.add_flight(flight.battery, flight.route) }
  survey
}

test "a saved survey keeps its direction, its strips and its flown flight" {
  var saved = planned(hedged(149, 189, 20), List.filled(8, 1_200), bearing: 90)
  saved.mark_flown(1)
  expect saved.strips.size == 26 and saved.flights.map(it => it.is_flown) == [true]

  with_survey(saved, id => {
    before = send("a", resume(id))
    expect brief(send("a", battery(1, 600))) == ["withdrawn []", brief(before)[2]]
    for events in [before, send("b", resume(id))] {
      [:survey(opened), ..] = events else panic("no survey was opened")
      expect opened.bearing_degrees == 90 and opened.strips == saved.strips
      expect flights_in(events) == saved.flights
    }
  })
}

test "a survey that was saved with its launch point inside an obstacle isn't resumed" {
  wood = box(-500, -500, 500, 500)
  saved = Survey(Site { ..meadow(), obstacles: [wood + wood] }, 90, [], [600])
  with_survey(saved, id => { expect error_code(send("a", resume(id))) == "launch_blocked" })
}

test "a survey that was finished in the listed order keeps its flights until its next report" {
  var saved = saved_in_listed_order(3)
  saved.finish(List.filled(23, :out_of_batteries))
  with_survey(saved, id => {
    resumed = send("a", resume(id))
    expect flights_in(resumed) == saved.flights
    expect shared_out(resumed)[2..] == [
      "flight 2 on 1: [8, 9, 10, 11, 12, 13, 14]",
      "flight 3 on 2: [15, 16, 17, 18, 19, 20]",
      "done, leaving [21, 22]",
    ]

    replanned = send("a", battery(4, 400))
    expect flights_in(replanned)[0] == saved.flights[0]
    expect shared_out(replanned) == [
      "withdrawn [1, 2, 3]",
      "flight 1 on 0: [0, 1, 2, 3, 4, 5, 6, 7]",
      "flight 4 on 1: [10, 11, 12, 13, 14, 15, 16]",
      "flight 5 on 2: [17, 18, 19, 20, 21, 22]",
      "flight 6 on 3: [8]",
      "flight 7 on 4: [9]",
      "done, leaving []",
    ]
  })
}

test "a survey that was begun in the listed order keeps its flights, and shares the rest" {
  saved = saved_in_listed_order(2)
  with_survey(saved, id => {
    resumed = send("a", resume(id))
    expect flights_in(resumed)[..2] == saved.flights
    expect shared_out(resumed)[3..] == [
      "flight 3 on 2: [17, 18, 19, 20, 21, 22]",
      "flight 4 on 3: [15]",
      "flight 5 on 4: [16]",
      "done, leaving []",
    ]
  })
}

// ## Before winds could be reported

// The server wrote this folder before a flight had a wind. It has two surveys of the long field,
// each with five batteries of 1,200 s, and flight 1 marked.
const before_winds: [(Str, [u8])] = embed "../../test/before_winds/"
const calm_id = "06649f10ffb4b8fc29be474c666f6b87"
const windy_id = "06649f10ffc070fdd5400029e6608ed4"
const windy_site_wind = Wind { to_east_cm_s: 300, to_north_cm_s: -200 }

test "a survey that an earlier server saved resumes with its flights, in its site's wind" {
  with_folder(before_winds, () => {
    in_calm = send("a", resume(calm_id))
    expect winds_in(in_calm) == List.filled(5, calm)
    expect ends_in(in_calm) == [908_517, 907_632, 761_513, 347_505]

    in_wind = send("b", resume(windy_id))
    expect winds_in(in_wind) == List.filled(5, windy_site_wind)
    expect ends_in(in_wind) == [918_466, 916_552, 854_152, 632_840]
  })
}

test "an earlier server's survey takes a wind, which reaches every call and every later plan" {
  with_folder(before_winds, () => {
    for call in ["a", "b"] { _ = send(call, resume(calm_id)) }
    replanned = send("a", wind(500))
    expect brief(replanned) == replan_for_500 and listen("b") == replanned

    later = send("b", battery(2, 800))
    expect brief(later)[2..] == [
      "flight 9 on 2: [13, 14]",
      "flight 10 on 3: [15, 16, 17, 18]",
      "flight 11 on 4: [19, 20, 21, 22]",
      "done, leaving []",
    ]
    expect later[1] == replanned[1] and listen("a") == later
    expect winds_in(later) == List.filled(5, eastward(500))
  })
}

test "an earlier server's flights land in the wind that they were planned for" {
  is_recalled = each(false, true)
  with_folder(before_winds, () => {
    before = flights_in(send("a", resume(windy_id)))
    if is_recalled {
      expect flights_in(send("a", wind(900))).all(it => it.number != 2)
    }

    _ = send("a", landed(2, 3))
    _ = send("a", wind(-700))

    expect flights_in(restart_and_resume("b", windy_id))[..2]
      == [before[0], Flight { ..before[1], is_flown: true, strips_flown: 3 }]
  })
}

// ## Before run-ups

// The server wrote this folder before a drone had a run-up. It has one survey, of a field of 400 m
// by 40 m, with one battery of 1,200 s.
const before_run_ups: [(Str, [u8])] = embed "../../test/before_run_ups/"

test "a survey that was saved before there were run-ups has none, even in a replan" {
  with_folder(before_run_ups, () => {
    resumed = send("a", resume("06649f987476b8b2eb023ced630fd9ad"))
    expect ends_in(resumed) == [121_005]
    expect flights_in(send("a", battery(0, 1_000))) == flights_in(resumed)
  })
}

// ## When only one withdrawn flight could land

// The server wrote this folder when only one withdrawn flight could land. It has one survey, as
// `recall_flight_2` leaves it.
const one_recalled: [(Str, [u8])] = embed "../../test/one_recalled/"
const one_recalled_id = "0664a130a43cb0cc6a6a15284e3a62a9"

test "a flight that could land when an earlier server saved it still can" {
  with_folder(one_recalled, () => {
    resumed = send("a", resume(one_recalled_id))
    expect brief(resumed)[1..] == ["flight 1 on 0: [0, 1, 2, 3, 4, 5, 6, 7]"] + replan_for_500[1..]
    expect brief(accepted([wind(500), landed(2, 3)]))[1..] == [
      "flight 2 on 1: [8, 9, 10, 11, 12, 13, 14], landed after 3",
      "flight 9 on 2: [11, 12, 13, 14, 15]",
      "flight 10 on 3: [16, 17, 18, 19]",
      "flight 11 on 4: [20, 21, 22]",
      "done, leaving []",
    ]
  })
}

test "the flight that an earlier server kept counts as the first of its battery's ten" {
  (reports, number, next_number) = each((9, 2, 45), (10, 5, 49))
  with_folder(one_recalled, () => {
    _ = send("a", resume(one_recalled_id))
    expect error_code(send("a", landed(3, 0))) == "no_such_flight"
    _ = accepted(List.filled_by(reports, i => battery(1, if i % 2 == 0 { 700 } else { 1_200 })))
    _ = restart_and_resume("b", one_recalled_id)
    if reports == 10 {
      expect error_code(send("b", landed(2, 3))) == "no_such_flight"
    }

    expect brief(send("b", landed(number, 3)))[2..] == [
      "flight {next_number} on 2: [11, 12, 13, 14, 15]",
      "flight {next_number + 1} on 3: [16, 17, 18, 19]",
      "flight {next_number + 2} on 4: [20, 21, 22]",
      "done, leaving []",
    ]
  })
}

test "the flight that an earlier server kept can land in a wind of exactly the airspeed" {
  with_folder(one_recalled, () => {
    _ = send("a", resume(one_recalled_id))
    grounded = send("a", `{"type":"wind","wind":{"to_east_cm_s":600,"to_north_cm_s":-800}}`)
    expect flights_in(grounded).is_empty() and is_out_of_range_from(8, grounded)
    _ = restart_and_resume("b", one_recalled_id)

    after_landing = send("b", landed(2, 3))
    expect flights_in(after_landing).map(it => (it.number, it.strips_flown)) == [(2, 3)]
    expect is_out_of_range_from(11, after_landing)
    expect brief(send("b", wind(0))) == [
      "withdrawn []",
      "flight 9 on 2: [11, 12, 13, 14, 15, 16, 17]",
      "flight 10 on 3: [18, 19, 20, 21, 22]",
      "done, leaving []",
    ]
  })
}

// ## In the middle of a replan

// Two servers wrote this folder. The first let only one withdrawn flight land, and the second let
// ten on each battery. It has four surveys of the long field, with flight 1 marked. Each was
// stopped after the first flight of its last replan.
const mid_replan: [(Str, [u8])] = embed "../../test/mid_replan/"

test "a replan that an earlier server began ends with the same numbers, and the same can land" {
  (id, numbers, able_to_land) = each<(Text, List<Int>, List<Int>)>(
    // The first server took a wind of 5 m/s.
    ("0664a263f9f0e0b14c1beb59984fcc5b", [1, 5, 6, 7, 8], [2, 5, 6, 7, 8]),
    // The first server took a report about the spare battery.
    ("0664a263fa0468af98b8d95ac9d769c4", [1, 2, 3, 4], [2, 3, 4]),
    // The first server took that wind, and the second a report that battery 3 is short.
    ("0664a130a43cb0cc6a6a15284e3a62a9", [1, 5, 6, 9, 10], [2, 5, 6, 7, 8, 9, 10]),
    // The second server took both.
    ("0664a263fb19c0273a3faf2eabd09579", [1, 5, 6, 9, 10], [2, 3, 4, 5, 6, 7, 8, 9, 10]),
  )
  with_folder(mid_replan, () => {
    expect flights_in(send("a", resume(id))).map(it => it.number) == numbers

    // The count is only looked at if the flight could land, and a refusal changes nothing.
    for number in 2..=11 {
      expect error_code(send("a", landed(number, -1)))
        == if able_to_land.has(number) { "bad_count" } else { "no_such_flight" }
    }

    _ = accepted([landed(2, 3)])
  })
}
