import random
import ./geometry { Point }
import ./model
import ./samples { at, awkward_outline, box, meadow, random_site }
import ./site { Site }

// The share of a field that's under strips which run east, each as its start, end and y in metres.
fn share_under(outline: [Point], lanes: [(Int, Int, Int)]) -> F64 {
  strips = lanes.map(((start, end, y)) => Segment { from: at(start, y), to: at(end, y) })
  share(geometry.border(outline), strips, 90.0, 2_000)
}

fn is_about(found: F64, expected: F64) -> Bool { (found - expected).abs() < 1e-9 }

test "a strip's pictures are as long as it is, and one picture wide" {
  expect is_about(share_under(box(0, 0, 100, 100), [(20, 70, 50)]), 0.1)
  expect is_about(share_under([at(0, 0), at(100, 0), at(0, 100)], [(0, 90, 10)]), 0.35)
  expect share_under(box(0, 0, 100, 100), []) == 0.0
}

test "ground outside the outline counts for nothing" {
  expect is_about(share_under(box(0, 0, 100, 100), [(-50, 150, 0)]), 0.1)
  expect is_about(share_under(box(0, 0, 100, 100), [(0, 100, -10), (100, 200, 50)]), 0.0)
}

test "ground that's under two lanes counts once" {
  expect is_about(share_under(box(0, 0, 100, 100), [(0, 100, 29), (0, 50, 10)]), 0.295)
}

test "an outline that encloses nothing has nothing to photograph" {
  expect share_under([at(0, 0), at(100, 0), at(100, 100), at(100, 0)], [(0, 100, 0)]) == 0.0
}

// Sweeps the site, leaves out about a third of the strips, and measures the rest both ways.
fn compare_with_model(site: Site, bearing: F64, edit rng: random.Rng) {
  all = sweep.strips(site, bearing, 20_000.0) else panic("there are too many strips")
  strips = all.filter(_ => rng.below(3) > 0)
  found = share(geometry.border(site.outline), strips, bearing, site.picture_width_cm)
  expect (found - model.share_photographed(site, bearing, strips)).abs() <= 0.002
}

test "the share agrees with the model" (seed: u32, degrees: u8) {
  var rng = random.new(seed)
  compare_with_model(random_site(seed), F64(degrees), edit rng)
}

// On so coarse a grid, most outlines touch themselves or retrace their steps.
fn compare_on_coarse_grid(seed: u32, degrees: u8) {
  var rng = random.new(seed), outline = List<Point>()
  step = [1, 7, 40][rng.below(3)]
  while outline.is_empty() or geometry.crosses_itself(outline) {
    outline = List.filled_by(8, _ => at(step * rng.below(4), step * rng.below(4)))
  }

  site = Site { ..meadow(), outline, picture_width_cm: 100 * step }
  compare_with_model(site, F64(degrees), edit rng)
}

test "the share agrees with the model for an awkward outline" (seed: u32, degrees: u8) {
  compare_on_coarse_grid(seed, degrees)
}

test "the share agrees with the model where the lanes run along one of its slants" {
  compare_on_coarse_grid(3_594, 114)
}

test "the share agrees with the model for an outline with holes and laps" (seed: u32, degrees: u8) {
  var rng = random.new(seed)
  site = Site { ..meadow(), outline: awkward_outline(edit rng, 3_000) }
  compare_with_model(site, F64(degrees), edit rng)
}
