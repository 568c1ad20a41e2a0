// Marking flights, and reporting what a battery holds.
import server/scenarios
import /test/reading { flights_in }
import ../main { with_server }
import ../samples { meadow }
import ./calls { send }
import ./replies { brief, error_code }
import ./requests { battery, flown, meadow_plan, plan }

with scenarios

test "a flight can be marked as flown, in any order and more than once" {
  with_server(() => {
    expect error_code(send("a", flown(1))) == "no_survey"
    _ = send("a", meadow_plan)
    for number in [2, 1, 2] { expect brief(send("a", flown(number))) == ["flown {number}"] }
    for number in [0, 4] {
      expect error_code(send("a", flown(number))) == "no_such_flight"
    }
  })
}

test "a short battery replans just what hasn't been flown" {
  with_server(() => {
    _ = send("a", meadow_plan)
    _ = send("a", flown(1))
    expect brief(send("a", battery(1, 100)))
      == ["withdrawn [2, 3]", "flight 4 on 2: [2, 3]", "flight 5 on 3: [4]", "done, leaving []"]
    expect error_code(send("a", flown(2))) == "no_such_flight"
  })
}

test "a flight that's in the air during a replan can still be marked, if it came out the same" {
  with_server(() => {
    _ = send("a", meadow_plan)
    expect brief(send("a", battery(2, 100))) == [
      "withdrawn [1, 2, 3]",
      "flight 1 on 0: [0, 1]",
      "flight 2 on 1: [2, 3]",
      "flight 4 on 3: [4]",
      "done, leaving []",
    ]
    expect brief(send("a", flown(1))) == ["flown 1"]
  })
}

test "a battery that was passed over doesn't take the next flight's strips once it's charged" {
  with_server(() => {
    first = send("a", plan(meadow(), [100, 300, 300, 300]))
    replanned = send("a", battery(0, 600))
    expect brief(replanned) == [
      "withdrawn [1, 2, 3]",
      "flight 1 on 1: [0, 1]",
      "flight 4 on 0: [2, 3, 4]",
      "done, leaving []",
    ]
    expect flights_in(replanned)[0] == flights_in(first)[0]
    expect brief(send("a", flown(1))) == ["flown 1"]
  })
}

test "strips that are left for want of a battery are planned once one is added" {
  with_server(() => {
    _ = send("a", plan(meadow(), [300, 300, 300]))
    for number in [1, 2] { _ = send("a", flown(number)) }
    expect brief(send("a", battery(2, 0))) == ["withdrawn [3]", "done, leaving [4]"]
    expect brief(send("a", battery(3, 300)))
      == ["withdrawn []", "flight 4 on 3: [4]", "done, leaving []"]
  })
}

test "a report about a flown or unknown battery changes nothing" {
  with_server(() => {
    expect error_code(send("a", battery(0, 100))) == "no_survey"
    _ = send("a", meadow_plan)
    _ = send("a", flown(1))
    expect error_code(send("a", battery(0, 100))) == "battery_flown"
    for position in [-1, 5] {
      expect error_code(send("a", battery(position, 100))) == "no_such_battery"
    }

    expect brief(send("a", flown(2))) == ["flown 2"]
  })
}
