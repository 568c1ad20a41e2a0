import ./drone { Wind }
import ./model
import ./samples { at, box, calm, meadow, random_site }

const no_limit = Int.max_value()

fn among(obstacles: List<site.Corners>) -> Airspace { Airspace(Site { ..meadow(), obstacles }) }

fn metres_along(points: [Point]) -> F64 {
  var cm = 0.0
  for i in 1..points.size {
    cm += model.distance(model.spot(points[i - 1]), model.spot(points[i]))
  }

  cm / 100.0
}

fn keeps_clear(site: Site, points: [Point]) -> Bool {
  every i in 1..points.size {
    model.distance_to_obstacles(site, Segment { from: points[i - 1], to: points[i] })
      > F64(site.drone.clearance_cm)
  }
}

test "an open way is straight" {
  expect among([[at(50, 6)]]).way(at(0, 0), at(100, 0), no_limit)?.points == [at(0, 0), at(100, 0)]
}

test "a way goes around the nearer end of a wire, and is given up if it costs too much" {
  airspace = among([[at(50, -500), at(50, 45)]])
  way = airspace.way(at(0, 0), at(100, 0), no_limit) else panic("there's a way")
  expect keeps_clear(airspace.site, way.points)
  expect 141.0 < metres_along(way.points) < 147.0
  expect airspace.way(at(0, 0), at(100, 0), way.cost) is none
}

test "a way leads into the yard of a horseshoe, whichever way its corners are listed" {
  barn: List<Point> = [
    at(50, -40),
    at(150, -40),
    at(150, -20),
    at(70, -20),
    at(70, 20),
    at(150, 20),
    at(150, 40),
    at(50, 40),
    at(50, -40),
  ]
  airspace = among([if each(true, false) { barn } else { barn.reversed() }])
  points = airspace.way_out(airspace.access(at(90, 0)) else panic("the yard is open"))
  expect keeps_clear(airspace.site, points)
  expect metres_along(points) < 275.0
}

test "there's no way into an obstacle, its clearance or a pen" {
  pen = geometry.sides(box(100, 100, 200, 200)).map(side => site.Corners([side.from, side.to]))
  airspace = among(pen + [box(300, 0, 400, 100)])
  place = each(at(350, 50), at(296, 50), at(150, 150))
  expect airspace.access(place) is none
  expect airspace.way(at(0, 0), place, no_limit) is none
}

test "a gate is used if it's wider than the clearance on both sides" {
  half_width = each(4, 6)
  airspace =
    among([[at(50, -500), at(50, 100 - half_width)], [at(50, 100 + half_width), at(50, 500)]])
  way = airspace.way(at(0, 0), at(100, 0), no_limit) else panic("there's a way around the ends")
  expect (metres_along(way.points) < 250.0) == (half_width == 6)
}

// The way around the fence's north end is longer than by its east end, but is across the wind.
test "the way from the launch point is the quickest in the wind, and not the shortest" {
  site = Site { ..meadow(), obstacles: [[at(150, 20), at(-20, 20), at(-20, 200), at(-20, 20)]] }
  for (to_east_cm_s, goes_east) in [(0, true), (950, false)] {
    airspace = Airspace(Site { ..site, wind: Wind { to_east_cm_s, to_north_cm_s: 0 } })
    points = airspace.way_out(airspace.access(at(0, 40)) else panic("there's a way"))
    expect points.any(it => it.x > at(150, 20).x) == goes_east
  }
}

// `access` and `way` are separate searches, so each checks the other.
test "both searches find equally cheap ways, which keep clear" (seed: u32, is_calm: Bool) {
  site = random_site(seed)
  airspace = Airspace(if is_calm { Site { ..site, wind: calm } } else { site })
  for place in airspace.site.outline {
    (access, way) = (airspace.access(place), airspace.way(place, airspace.site.launch, no_limit))
    expect (access is none) == (way is none)
    if is_calm { expect access?.cost == way?.cost }
    if access is some(found) and way is some(back) {
      // In a wind, one is the cheapest and the other is the quickest, to the rounding of each leg.
      points = airspace.way_out(found)
      expect back.cost <= found.cost and found.cost == airspace.way_through(points).cost
      expect found.home_ms <= airspace.ms_along(back.points) + 5 * (points.size + back.points.size)
      expect keeps_clear(airspace.site, points) and keeps_clear(airspace.site, back.points)
      expect found.out_ms == airspace.ms_along(points)
      expect found.home_ms == airspace.ms_along(points.reversed())
    }
  }
}

// `access` only starts from the launch point, so this moves that.
test "the quickest way between two places is as quick as from a launch point there" (seed: u32) {
  site = random_site(seed)
  airspace = Airspace(site)
  places = site.outline.filter(it => airspace.access(it) is not none)
  from = places.first() else return
  (reach, moved) = (airspace.reach(from), Airspace(Site { ..site, launch: from }))
  for place in places {
    points = airspace.quickest_way(reach, place, no_limit)?.points else panic("there's a way")
    ms = airspace.ms_along(points)
    expect points.first() == from and points.last() == place
    expect place == from or keeps_clear(site, points)
    expect airspace.quickest_way(reach, place, ms) is some(way)
      and airspace.ms_along(way.points) == ms
    expect airspace.quickest_way(reach, place, ms - 1) is none

    // A launch point that's near a wall has doorsteps, which other places don't.
    if moved.doorsteps(from).is_empty() {
      expect moved.access(place) is some(found) and ms <= found.out_ms
    }
  }
}
