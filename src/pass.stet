// The ways in which a strip may be flown, and how long each takes.
import ./airspace { Access, Airspace, RunUp }
import ./geometry { Point, Segment }

// One strip, flown in one of its two directions. A strip that's blocked has no passes. Its
// `entrance` and its `end` are the ends of its `line`, unless those are in a nook.
pub data Pass {
  strip: Size,
  line: Segment,
  run_up: RunUp,
  start: Access,     // the run-up's start if there's a way there, and otherwise the entrance
  entrance: Access,  // what the strip's nearness is judged by
  end: Access,
  ms: Int,
}

// Returns every pass that may be flown, in the order of the strips.
pub fn passes_over(airspace: Airspace, strips: [Segment]) -> List<Pass> {
  var passes = List<Pass>(), lane = List<(Pass, Pass)>()
  for strip, line in strips {
    (first, last) = airspace.entrances(line) else continue
    if lane.last() is some((before, _)) and before.line.to != line.from {
      passes.append(allowed(lane))
      lane.clear()
    }

    back = line.reversed()
    lane.push(
      (
        Pass(airspace, strip, line, airspace.run_up(line), first, last),
        Pass(airspace, strip, back, airspace.run_up(back), last, first),
      )
    )
  }

  passes + allowed(lane)
}

// Returns the passes that may be flown, given both for each of some strips that join end to end. If
// just one end of a strip has room for enough of a run-up, it's only flown from that end. But in a
// divided lane with room at neither end, that would have every strip flown outward from the middle.
fn allowed(lane: [(Pass, Pass)]) -> List<Pass> {
  if lane.is_empty() { return [] }

  is_hemmed_in = not lane[0].0.run_up.is_enough and not lane[lane.size - 1].1.run_up.is_enough
  var passes = List<Pass>()
  for (ahead, back) in lane {
    is_either_way = is_hemmed_in or ahead.run_up.is_enough == back.run_up.is_enough
    if is_either_way or ahead.run_up.is_enough { passes.push(ahead) }
    if is_either_way or back.run_up.is_enough { passes.push(back) }
  }

  passes
}

fn Pass.new(
  airspace: Airspace,
  strip: Size,
  line: Segment,
  run_up: RunUp,
  entrance: Access,
  end: Access,
) -> Pass {
  start = if run_up.start == line.from {
    entrance
  } else {
    airspace.access(run_up.start) else entrance
  }

  var pass = Pass { strip, line, run_up, start, entrance, end, ms: 0 }
  pass.ms = airspace.ms_along(pass.lead_in() + [line.to, end.place])
  pass
}

// Returns the points from the pass's start to its line's. If the run-up starts in a nook, the drone
// first backs along it.
pub fn Pass.lead_in(self) -> List<Point> {
  if @start.place == @run_up.start { return [@run_up.start, @line.from] }
  [@start.place, @line.from, @run_up.start, @line.from]
}

// Returns the pass as it's flown after another. One that carries straight on needs no run-up.
// Strips only share an end if they're in the same lane.
pub fn Pass.after(self, last: Pass, airspace: Airspace) -> Pass {
  if @line.from != last.line.to or last.end.place != last.line.to { return self }
  Pass(airspace, @strip, @line, RunUp { start: @line.from, is_enough: true }, @entrance, @end)
}

// Returns whether a drone that's at the pass's start at that time can fly it and get home.
pub fn Pass.fits(self, start_ms: Int, deadline_ms: Int) -> Bool {
  start_ms <= @latest_start_ms(deadline_ms)
}

pub fn Pass.latest_start_ms(self, deadline_ms: Int) -> Int { deadline_ms - @ms - @end.home_ms }

pub fn Pass.fits_alone(self, airspace: Airspace, deadline_ms: Int) -> Bool {
  @fits(airspace.site.drone.takeoff_ms() + @start.out_ms, deadline_ms)
}
