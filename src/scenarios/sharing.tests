// How the batteries share the long field's strips.
import server/scenarios
import /test/reading { flights_in }
import ../main { with_server }
import ./calls { send }
import ./fields { ample_box, long_field, replan_long_field, tired_box, tired_reply }
import ./replies { brief, shared_out }
import ./requests { battery, flown, plan }

with scenarios

test "tired batteries take the near strips if the listed order would leave some" {
  with_server(() => {
    expect shared_out(send("a", plan(long_field(), tired_box))) == tired_reply
  })
}

test "the listed order is kept if it finishes the field" {
  with_server(() => {
    expect shared_out(send("a", plan(long_field(), ample_box))) == [
      "23 strips",
      "flight 1 on 0: [0, 1, 2, 3, 4, 5, 6, 7]",
      "flight 2 on 1: [8, 9, 10, 11, 12, 13, 14]",
      "flight 3 on 2: [15, 16, 17, 18, 19, 20]",
      "flight 4 on 3: [21, 22]",
      "done, leaving []",
    ]
  })
}

test "the listed order is kept if shortest first would leave more" {
  with_server(() => {
    expect shared_out(send("a", plan(long_field(north: 500), [1_200, 1_200, 500, 500]))) == [
      "20 strips",
      "flight 1 on 0: [0, 1, 2, 3, 4, 5, 6, 7]",
      "flight 2 on 1: [8, 9, 10, 11, 12, 13, 14]",
      "flight 3 on 2: [15, 16]",
      "flight 4 on 3: [17, 18]",
      "done, leaving [19]",
    ]
  })
}

// ## In a replan

test "a replan shares the strips that the next flight leaves" {
  with_server(() => {
    (first, replanned) = replan_long_field(ample_box, battery(3, 400))
    expect shared_out(replanned) == [
      "withdrawn [2, 3, 4]",
      "flight 2 on 1: [8, 9, 10, 11, 12, 13, 14]",
      "flight 5 on 2: [17, 18, 19, 20, 21, 22]",
      "flight 6 on 3: [15]",
      "flight 7 on 4: [16]",
      "done, leaving []",
    ]
    expect flights_in(replanned)[0] == first[1]
  })
}

test "a next flight that has far strips keeps them when a tired battery turns out to be flat" {
  with_server(() => {
    (first, replanned) = replan_long_field(tired_box, battery(4, 0))
    expect shared_out(replanned) == [
      "withdrawn [2, 3, 4, 5]",
      "flight 2 on 1: [10, 11, 12, 13, 14, 15, 16]",
      "flight 6 on 2: [9, 17, 18, 19, 20, 21]",
      "flight 4 on 3: [8]",
      "done, leaving [22]",
    ]
    expect flights_in(replanned)[0] == first[1] and flights_in(replanned)[2] == first[3]
    expect brief(send("a", flown(2))) == ["flown 2"]
  })
}

test "a new battery lets the listed order finish, after the same next flight" {
  with_server(() => {
    (first, replanned) = replan_long_field(tired_box, battery(5, 1_200))
    expect shared_out(replanned) == [
      "withdrawn [2, 3, 4, 5]",
      "flight 2 on 1: [10, 11, 12, 13, 14, 15, 16]",
      "flight 6 on 2: [8, 9, 17, 18, 19, 20]",
      "flight 7 on 5: [21, 22]",
      "done, leaving []",
    ]
    expect flights_in(replanned)[0] == first[1]
  })
}

test "a report about the next flight's own battery has it start from the nearest strip" {
  with_server(() => {
    (_, replanned) = replan_long_field(tired_box, battery(1, 1_000))
    expect shared_out(replanned) == [
      "withdrawn [2, 3, 4, 5]",
      "flight 6 on 1: [8, 9, 10, 11, 12, 13]",
      "flight 7 on 2: [16, 17, 18, 19, 20, 21]",
      "flight 8 on 3: [14]",
      "flight 9 on 4: [15]",
      "done, leaving [22]",
    ]
  })
}
