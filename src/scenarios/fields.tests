// The fields that several scenarios plan, and what they get.
import /test/reading { flights_in }
import ../drone { Batteries }
import ../flight { Flight, Reason }
import ../protocol { Event }
import ../samples { box, meadow }
import ../site { Site }
import ./calls { send }
import ./replies { brief }
import ./requests { flown, plan, wind }

pub const meadow_reply: List<Text> = [
  "5 strips",
  "flight 1 on 0: [0, 1]",
  "flight 2 on 1: [2, 3]",
  "flight 3 on 2: [4]",
  "done, leaving []",
]

// ## The long field

// A field that's 1,000 m long, with a strip for each 25 m north.
pub fn long_field(north: Int = 575) -> Site {
  Site { ..meadow(), outline: box(0, 0, 1_000, north), picture_width_cm: 2_500 }
}

pub const full_box: Batteries = [1_200, 1_200, 1_200, 1_200, 1_200]
pub const ample_box: Batteries = [1_200, 1_200, 1_200, 1_200, 400]
pub const tired_box: Batteries = [1_200, 1_200, 1_200, 400, 400]

pub const tired_reply: List<Text> = [
  "23 strips",
  "flight 1 on 0: [0, 1, 2, 3, 4, 5, 6, 7]",
  "flight 2 on 1: [10, 11, 12, 13, 14, 15, 16]",
  "flight 3 on 2: [17, 18, 19, 20, 21, 22]",
  "flight 4 on 3: [8]",
  "flight 5 on 4: [9]",
  "done, leaving []",
]

pub const replan_for_500: List<Text> = [
  "withdrawn [2, 3, 4]",
  "flight 5 on 1: [8, 9, 10, 11, 12]",
  "flight 6 on 2: [13, 14, 15, 16, 17]",
  "flight 7 on 3: [18, 19, 20, 21]",
  "flight 8 on 4: [22]",
  "done, leaving []",
]

// Plans the long field, marks flight 1, and sends a report. Returns the first flights and the
// reply.
pub fn replan_long_field(batteries: Batteries, report: Str) -> (List<Flight>, List<Event>) {
  first = flights_in(send("a", plan(long_field(), batteries)))
  _ = send("a", flown(1))
  (first, send("a", report))
}

// Marks the long field's flight 1, and reports a wind that flight 2 doesn't fit. Returns the first
// plan.
pub fn recall_flight_2() -> List<Event> {
  first = send("a", plan(long_field(), full_box))
  _ = send("a", flown(1))
  expect brief(send("a", wind(500))) == replan_for_500
  first
}

// Returns whether the reply ends by listing just the strips from `first` on, all as out of range.
pub fn is_out_of_range_from(first: Int, events: [Event]) -> Bool {
  events.last() is some(:done(done))
    and done.unreachable.map(it => (it.strip, it.reason))
      == List.filled_by(23 - first, i => (first + i, Reason.out_of_range))
}
