// The messages of a call. Each is one line of JSON, whose "type" says which it is.
import json { Json }
import ./drone { Batteries, BatterySeconds, Wind }
import ./flight { Flight, Unreachable }
import ./geometry { Segment }
import ./refusal { Refusal }
import ./site { Site }

pub const max_line_size = 128 << 10

pub type Request =
  | plan(Plan)
  | resume(Resume)
  | flown(Flown)
  | battery(Battery)
  | wind(NewWind)
  | landed(Landed)

pub Request is Json { tag = :member("type") }

pub data Plan { site: Site, battery_seconds: Batteries }
pub data Resume { id: Text }
pub data Flown { flight: Int }
pub data Battery { battery: Int, seconds: BatterySeconds }
pub data NewWind { wind: Wind }
pub data Landed { flight: Int, strips_flown: Int }

pub type Event =
  | survey(Opened)
  | flight(Flight)
  | done(Done)
  | flown(Flown)
  | replan(Replan)
  | error(Problem)

pub Event is Json { tag = :member("type") }

pub data Opened {
  id: Text,
  bearing_degrees: Int,
  battery_seconds: Batteries,
  wind: Wind,
  strips: List<Segment>,
}

pub data Done { unreachable: List<Unreachable> }
pub data Replan { withdrawn: List<Int>, battery_seconds: Batteries, wind: Wind }
pub data Problem { code: Text, message: Text }

// An unknown name is an error, so that a misspelled clearance or reserve doesn't get the default.
pub fn parse(line: [u8]) -> Request fails json.Error { json.decode_strict<Request>(line) }

pub fn Event.line(self) -> Text { "{json.encode(self)}\n" }

pub fn problem(code: Str, message: Str) -> Event { :error(Problem { code, message }) }

pub fn refused(reason: Refusal) -> Event { problem(reason.name, reason.message) }
