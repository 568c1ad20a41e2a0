import random
import ./model
import ./samples { at, awkward_outline, box, meadow }

fn bow_tie() -> List<Point> { [at(50, 50), at(90, 90), at(90, 50), at(50, 90)] }

test "an outline has to be a field's" {
  meadow().check()
  Site { ..meadow(), outline: box(0, 0, 9, 9) + [at(0, 0)] }.check()  // as GeoJSON closes a ring
  expect Site { ..meadow(), outline: bow_tie() }.check() fails :bad_outline
  expect Site { ..meadow(), outline: [at(0, 0), at(1, 1), at(5, 5)] }.check() fails :bad_outline
  expect Site { ..meadow(), outline: [at(0, 0)] }.check() fails :bad_outline
  expect Site { ..meadow(), obstacles: [bow_tie()] }.check() fails :bad_obstacle
}

// Otherwise the land within a boundary that's walked both ways would be left out, and not listed.
test "an outline that only retraces its steps encloses no ground" {
  boundary = box(0, 0, 400, 100) + [at(0, 0)]
  outline = boundary[..each(3..=5)]
  expect Site { ..meadow(), outline: outline + outline.reversed() }.check() fails :bad_outline
}

test "an outline of any shape is accepted just when it encloses some ground" (seed: u32) {
  var rng = random.new(seed)
  site = Site { ..meadow(), outline: awkward_outline(edit rng, 2_000) }
  if model.places_in(site.outline, 4_999).is_empty() {
    expect site.check() fails :bad_outline
  } else {
    site.check()
  }
}

test "every point has to be near the origin" {
  Site { ..meadow(), outline: box(-10_000, -10_000, 10_000, 10_000) }.check()
  expect Site { ..meadow(), outline: box(0, 0, 10_001, 9) }.check() fails :too_far
  expect Site { ..meadow(), obstacles: [[at(0, -10_001)]] }.check() fails :too_far
  expect Site { ..meadow(), launch: at(-10_001, 0) }.check() fails :too_far
}

test "the obstacles are limited" {
  barns = List<Corners>.filled(100, box(50, 50, 60, 60))
  Site { ..meadow(), obstacles: barns }.check()
  poles = List<Corners>.filled(101, [at(50, 50)])
  expect Site { ..meadow(), obstacles: poles }.check() fails :too_many_obstacles
  expect Site {
    ..meadow(),
    obstacles: [List.filled(401, at(50, 50))],
  }.check() fails :too_many_obstacles
}

test "the drone has to be faster than the wind" {
  Site { ..meadow(), wind: Wind { to_east_cm_s: 600, to_north_cm_s: -799 } }.check()
  gale = Wind { to_east_cm_s: 600, to_north_cm_s: -800 }
  expect Site { ..meadow(), wind: gale }.check() fails :too_windy
}

test "the launch point has to be clear" {
  Site { ..meadow(), obstacles: [[at(6, 0)]] }.check()
  expect Site { ..meadow(), obstacles: [[at(5, 0)]] }.check() fails :launch_blocked
  expect Site { ..meadow(), obstacles: [box(-50, -50, 50, 50)] }.check() fails :launch_blocked
}

test "a launch point is refused inside an obstacle whose corners are sent more than once" {
  wood = box(-50, -50, 50, 50)
  corners = each(wood + wood, (wood + wood).reversed(), wood + wood + wood)
  expect Site { ..meadow(), obstacles: [corners] }.check() fails :launch_blocked
}

test "a launch point may be in an obstacle's courtyard, or in a fence that's traced both ways" {
  wood = box(-50, -50, 50, 50) + [at(-50, -50)]
  yard = box(-20, -20, 20, 20) + [at(-20, -20)]
  Site { ..meadow(), obstacles: [wood + each(yard, wood).reversed()] }.check()
}

// Half of these launch points are level with a row of corners, where crossings are hard to count.
test "a launch point is refused just when it's in or near an obstacle, of any shape" (seed: u32) {
  var rng = random.new(seed)
  obstacles: List<Corners> = [awkward_outline(edit rng, 2_000), awkward_outline(edit rng, 2_000)]
  drone = Drone { clearance_cm: [0, 500][rng.below(2)] }
  for x in -10..=130 by 10 {
    for y in -10..=130 by 10 {
      site = Site { ..meadow(), obstacles, launch: at(x, y), drone }
      if model.is_clear_at(site, model.spot(site.launch)) {
        site.check()
      } else {
        expect site.check() fails :launch_blocked
      }
    }
  }
}
