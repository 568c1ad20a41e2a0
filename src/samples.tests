// Sites for the tests. Lengths here are in metres, unless their names say otherwise.
import math { tau }
import random
import ./drone { Drone, Wind }
import ./geometry { Point }
import ./site { Site }

pub fn at(x: Int, y: Int) -> Point { Point { x: 100 * x, y: 100 * y } }

pub fn box(west: Int, south: Int, east: Int, north: Int) -> List<Point> {
  [at(west, south), at(east, south), at(east, north), at(west, north)]
}

pub type Seconds = Int where 0 <= it <= 600  // for a battery that a random site can use up

pub const calm = Wind { to_east_cm_s: 0, to_north_cm_s: 0 }

pub fn eastward(cm_s: Int) -> Wind { Wind { to_east_cm_s: cm_s, to_north_cm_s: 0 } }

// A hedge or a wire that runs from south to north.
pub fn fence(x_cm: Int, south_cm: Int = -5_000, north_cm: Int = 15_000) -> site.Corners {
  [Point { x: x_cm, y: south_cm }, Point { x: x_cm, y: north_cm }]
}

// A field of 400 m by 100 m, with the launch point at its south-west corner.
pub fn meadow() -> Site {
  Site {
    outline: box(0, 0, 400, 100),
    obstacles: [],
    launch: at(0, 0),
    wind: calm,
    picture_width_cm: 2_000,
  }
}

// A rectangle with a hedge along each side, and the launch point inside it.
pub fn hedged(east: Int, north: Int, picture_width: Int) -> Site {
  outline = box(0, 0, east, north)
  Site {
    outline,
    obstacles: geometry.sides(outline).map(side => site.Corners([side.from, side.to])),
    launch: at(20, 20),
    wind: calm,
    picture_width_cm: 100 * picture_width,
  }
}

// The same site, with a run-up of any length. Some are tiny, and some are whole metres.
pub fn with_any_run_up(site: Site, seed: u32) -> Site {
  var rng = random.new(Int(seed) + 1)
  run_up_cm = [between(edit rng, 1, 150), 3_000, between(edit rng, 1, 10_000), 10_000][rng.below(4)]
  Site { ..site, drone: Drone { ..site.drone, run_up_cm } }
}

fn between(edit rng: random.Rng, low: Int, high: Int) -> Int { low + rng.below(high - low + 1) }

// A ragged ring, whose corners are up to `radius_cm` from the centre.
fn blob(edit rng: random.Rng, centre: Point, radius_cm: Int, corners: Size) -> List<Point> {
  List.filled_by(corners, i => {
    angle = tau * (F64(i) + 0.4 * rng.float()) / F64(corners)
    offset(centre, angle, F64(radius_cm) * (0.3 + 0.7 * rng.float()))
  })
}

fn anywhere(edit rng: random.Rng) -> Point {
  Point { x: between(edit rng, -25_000, 25_000), y: between(edit rng, -25_000, 25_000) }
}

// A ragged field among poles, wires and woods, which may overlap. It passes `Site.check`.
pub fn random_site(seed: u32) -> Site {
  var rng = random.new(seed)
  var site = Site {
    outline: blob(edit rng, at(0, 0), 30_000, between(edit rng, 3, 12)),
    obstacles: List.filled_by(between(edit rng, 0, 8), _ => {
      blob(edit rng, anywhere(edit rng), 9_000, between(edit rng, 1, 7))
    }),
    launch: anywhere(edit rng),
    wind: Wind {
      to_east_cm_s: between(edit rng, -550, 550),
      to_north_cm_s: between(edit rng, -550, 550),
    },
    picture_width_cm: between(edit rng, 1_500, 6_000),
    drone: Drone {
      airspeed_cm_s: between(edit rng, 800, 2_000),
      turn_seconds: between(edit rng, 0, 5),
      reserve_percent: between(edit rng, 0, 40),
      clearance_cm: [0, 1, 500, 1_234][rng.below(4)],
    },
  }

  while not site.has_clear_launch() { site.launch = anywhere(edit rng) }
  site.check()
  site
}

// A ragged or a rectangular field among other obstacles, with hedges along most of its sides. It
// passes `Site.check`.
pub fn random_hedged_site(seed: u32) -> Site {
  var rng = random.new(seed), site = random_site(seed)
  if rng.below(2) == 0 {
    site.outline = box(-40, -40, between(edit rng, 40, 250), between(edit rng, 40, 250))
  }

  if rng.below(2) == 0 { site.outline.reverse() }
  site.obstacles.truncate(rng.below(4))
  for side in geometry.sides(site.outline) {
    if rng.below(5) > 0 { site.obstacles.push([side.from, side.to]) }
  }

  site.launch = at(0, 0)
  while not site.has_clear_launch() { site.launch = anywhere(edit rng) }
  site.check()
  site
}

// A field that's crossed by one to three wires, which run far past it. It passes `Site.check`.
pub fn random_wired_site(seed: u32) -> Site {
  var rng = random.new(seed), site = random_site(seed)
  site.outline = box(-250, -100, 250, 100)
  site.picture_width_cm = between(edit rng, 700, 2_000)
  site.obstacles = List.filled_by(between(edit rng, 1, 3), _ => {
    (centre, angle) = (anywhere(edit rng), tau * (0.2 + 0.1 * rng.float()))
    site.Corners(
      [1.0, -1.0].map(way => offset(centre, angle, way * F64(between(edit rng, 50_000, 250_000))))
    )
  })

  while not site.has_clear_launch() { site.launch = anywhere(edit rng) }
  site.check()
  site
}

// A small field with rows of trees, and an awkward wood. Neighbors in a row are about twice the
// clearance apart, so there are nooks and narrow gaps between them. It passes `Site.check`.
pub fn random_wooded_site(seed: u32) -> Site {
  var rng = random.new(seed), site = random_site(seed)
  site.outline = box(0, 0, 120, 120)
  site.obstacles = [awkward_outline(edit rng, 900)]
  site.picture_width_cm = between(edit rng, 700, 2_000)
  site.drone.clearance_cm = 500
  for _ in 0..between(edit rng, 1, 3) {
    (x, y) = (rng.below(12_000), rng.below(12_000))
    (east, north) = (between(edit rng, 700, 1_050), between(edit rng, -300, 300))
    for i in -4..4 {
      site.obstacles.push([Point { x: x + i * east, y: y + i * north }])
    }
  }

  while not site.has_clear_launch() { site.launch = anywhere(edit rng) }
  site.check()
  site
}

pub type Surroundings = open | scattered | hedged | wooded

pub fn site_with_run_up(seed: u32, surroundings: Surroundings) -> Site {
  site = match surroundings {
    :open => Site { ..random_site(seed), obstacles: [] }
    :scattered => random_site(seed)
    :hedged => random_hedged_site(seed)
    :wooded => random_wooded_site(seed)
  }

  with_any_run_up(site, seed)
}

// Two poles, wires or sheds that are about twice the clearance apart, or less, so that there's a
// nook on each side of where they're nearest. That's close to the origin.
pub fn random_pair(edit rng: random.Rng, clearance_cm: Int) -> List<site.Corners> {
  (angle, gap) = (tau * rng.float(), F64(clearance_cm) * (1.0 + 1.2 * rng.float()))
  [angle, angle + tau / 2.0].map(away => {
    near = offset(at(0, 0), away, gap / 2.0)
    (slant, length) = (away + tau * (rng.float() - 0.5) / 2.0, 100.0 + 3_000.0 * rng.float())
    site.Corners(match rng.below(5) {
      0 => [near, offset(near, slant, length)]
      1 => [offset(near, away + tau / 4.0, length), offset(near, away - tau / 4.0, length)]
      2 => [near, offset(near, slant, length), offset(near, away, length)]
      else => [near]
    })
  })
}

pub fn offset(from: Point, angle: F64, cm: F64) -> Point {
  Point {
    x: from.x + ((cm * angle.cos()).to_int() else panic("it's finite")),
    y: from.y + ((cm * angle.sin()).to_int() else panic("it's finite")),
  }
}

// An outline that may touch itself, retrace its steps, have holes and go around ground twice. Its
// corners are on a grid of 7 by 7, with that spacing. It doesn't cross itself.
pub fn awkward_outline(edit rng: random.Rng, spacing_cm: Int) -> List<Point> {
  var corners = small_ring(edit rng, spacing_cm)
  for _ in 0..between(edit rng, 0, 12) {
    position = rng.below(corners.size)
    (corner, other) = (corners[position], small_ring(edit rng, spacing_cm))
    detour: List<Point> = match rng.below(12) {
      0 => corners[position..] + corners[..position]
      1 => [corner] + (corners[position + 1..] + corners[..position]).reversed()
      2 => [corner]
      3 => [corner, other[0]]
      4 | 5 => [corner, other[0], other[1]]
      else => [corner] + other + [other[0]]
    }

    longer = corners[..position] + detour + corners[position..]
    if longer.size <= 24 and not geometry.crosses_itself(longer) { corners = longer }
  }

  corners
}

fn small_ring(edit rng: random.Rng, spacing_cm: Int) -> List<Point> {
  loop {
    corners = List.filled_by(between(edit rng, 3, 5), _ => Point {
      x: spacing_cm * rng.below(7),
      y: spacing_cm * rng.below(7),
    })

    if not geometry.crosses_itself(corners) { return corners }
  }
}
