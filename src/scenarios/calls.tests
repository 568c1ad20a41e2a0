// Talks to the simulated server. A call is known by a name, and its first line opens it.
import json
import server/scenarios { power_loss, set_disk_fault, start, write_bytes, write_bytes_until }
import ../protocol { Event }
import ./replies { error_code }
import ./requests { resume }

// Sends a line on the named call, which stays open, and returns the events that follow.
pub fn send(call: Str, line: Str) -> List<Event> {
  events_in(write_bytes(call, "{line}\n", 10s).bytes())
}

// Sends each line on call "a", where it has to be accepted. Returns the last reply.
pub fn accepted(lines: [Text]) -> List<Event> {
  var reply = List<Event>()
  for line in lines {
    reply = send("a", line)
    expect error_code(reply) is none
  }

  reply
}

// This is `send` for a slow disk. It listens through pauses, until it has heard that text.
pub fn send_until(call: Str, line: Str, text: Str) -> List<Event> {
  events_in(write_bytes_until(call, "{line}\n", 1m, it => it.bytes().contains(text)).bytes())
}

// This listens for the whole time, whatever it hears.
pub fn send_and_wait(call: Str, line: Str, patience: Duration = 1m) -> List<Event> {
  events_in(write_bytes_until(call, "{line}\n", patience, _ => false).bytes())
}

pub fn listen(call: Str) -> List<Event> { events_in(write_bytes(call, "", 1s).bytes()) }

pub fn events_in(bytes: [u8]) -> List<Event> {
  bytes.utf8_lossy().lines().map(line => json.decode_strict<Event>(line))
}

// Cuts the power, and starts the server again on a disk that works.
pub fn restart() {
  power_loss()
  set_disk_fault(:ok)
  start([])
}

pub fn restart_and_resume(call: Str, id: Str) -> List<Event> {
  restart()
  send(call, resume(id))
}
