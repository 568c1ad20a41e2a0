// Chooses the direction of the strips, by trying many at once.
import cores
import ./airspace { Airspace }
import ./coverage
import ./drone { BatterySeconds }
import ./geometry { Segment }
import ./plane
import ./planner { Planner }
import ./site { Site }
import ./sweep

const sides_to_try = 6
const bearing_step = 10

// A sweep mustn't win by leaving ground out, so it has to photograph at least this share of what
// the most thorough one does.
const min_relative_coverage = 0.95

// However short the batteries are, a strip of this length isn't divided.
const undivided_cm = 50_000.0

pub data Candidate {
  bearing_degrees: Int,
  strips: List<Segment>,
  ms: Int,
  coverage: F64,  // the share of the field that's under the pictures of strips that aren't blocked
}

// Returns the quickest of the thorough sweeps, or none if every one has too many strips.
pub fn best(airspace: Frozen<Airspace>, battery: BatterySeconds) -> Candidate? {
  border = geometry.border(airspace.site.outline)
  candidates = cores
    .map(bearings(airspace.site), bearing => candidate(airspace, border, battery, bearing))
    .filter_map(it => it)
  most_thorough = try candidates.max_by(it => it.coverage)
  candidates
    .filter(it => it.coverage >= min_relative_coverage * most_thorough.coverage)
    .min_by(it => it.ms)
}

// A sweep along one of the field's long sides is usually best, so those come first and win ties.
fn bearings(site: Site) -> List<F64> {
  sides = geometry.sides(site.outline).sorted_by(side => -side.from.squared_distance(side.to))
  along_sides = sides.first_items(sides_to_try)
    .map(side => { (450.0 - plane.along(side).angle().to_degrees()) % 180.0 })

  var distinct = List<F64>()
  for bearing in along_sides + List.filled_by(180 / bearing_step, i => F64(i * bearing_step)) {
    distinct.push_unique(bearing)
  }

  distinct
}

// A sweep is timed as one flight over every strip, as if the battery never ran down. So the
// direction is settled, and the first flight can be sent, before the others are planned.
fn candidate(
  airspace: Frozen<Airspace>,
  border: [Segment],
  battery: BatterySeconds,
  bearing: F64,
) -> Candidate? {
  site = airspace.site
  strips = try sweep.strips(site, bearing, longest_strip_cm(site, battery))
  estimate = Planner(airspace, strips).estimate()
  Candidate {
    bearing_degrees: (bearing.round().to_int() else panic("a bearing is finite")) % 180,
    strips,
    ms: estimate.ms,
    coverage: if strips.is_empty() {
      0.0
    } else if site.obstacles.is_empty() {
      1.0  // The strips cover the field. A measurement would only show their rounding to the grid.
    } else {
      coverage.share(border, estimate.flown.map(id => strips[id]), bearing, site.picture_width_cm)
    },
  }
}

// A strip is never shared between flights. So none is longer than an eighth of what a battery can
// fly, or the near end of a long field would be lost along with its far end.
fn longest_strip_cm(site: Site, battery: BatterySeconds) -> F64 {
  moving_ms = site.drone.landing_deadline_ms(battery) - site.drone.takeoff_ms()
  max(undivided_cm, F64(moving_ms) / 1_000.0 * site.drone.round_trip_speed(site.wind) / 8.0)
}
