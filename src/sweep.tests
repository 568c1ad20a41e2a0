import random
import ./model { Spot }
import ./samples { at, awkward_outline, box, meadow, random_site }

const unlimited = 1e9

fn strip(from: Point, to: Point) -> Segment { Segment { from, to } }

fn cut_up(site: Site, bearing: F64, longest_cm: F64 = unlimited) -> List<Segment> {
  strips(site, bearing, longest_cm) else panic("there are too many strips")
}

test "a rectangle is swept in lanes of a picture's width" {
  expect cut_up(meadow(), 90.0) == [10, 30, 50, 70, 90].map(y => strip(at(0, y), at(400, y)))
  expect cut_up(meadow(), 0.0).size == 20
}

test "lanes overhang both sides equally, and a narrow field gets one" {
  expect cut_up(Site { ..meadow(), outline: box(0, 0, 400, 30) }, 90.0).map(it => it.from)
    == [at(0, 5), at(0, 25)]
  expect cut_up(Site { ..meadow(), outline: box(0, 0, 400, 2) }, 90.0)
    == [strip(at(0, 1), at(400, 1))]
}

test "a lane skips a bay in the outline" {
  horseshoe = [
    at(0, 0),
    at(90, 0),
    at(90, 40),
    at(60, 40),
    at(60, 20),
    at(30, 20),
    at(30, 40),
    at(0, 40),
  ]
  expect cut_up(Site { ..meadow(), outline: horseshoe }, 90.0)
    == [strip(at(0, 10), at(90, 10)), strip(at(0, 30), at(30, 30)), strip(at(60, 30), at(90, 30))]
}

test "a barn and its clearance make one blocked piece" {
  site = Site { ..meadow(), outline: box(0, 0, 400, 20), obstacles: [box(100, -50, 200, 50)] }
  expect cut_up(site, 90.0).map(it => (it.from.x, it.to.x))
    == [(0, 9_497), (9_497, 20_503), (20_503, 40_000)]
}

test "a long piece is divided evenly" {
  expect cut_up(Site { ..meadow(), outline: box(0, 0, 300, 20) }, 90.0, 12_000.0)
    == [0, 100, 200].map(x => strip(at(x, 10), at(x + 100, 10)))
}

test "the number of strips is limited" {
  narrow = Site { ..meadow(), picture_width_cm: 100 }
  expect cut_up(Site { ..narrow, outline: box(0, 0, 9, 2_000) }, 90.0).size == max_strips
  expect strips(Site { ..narrow, outline: box(0, 0, 9, 2_001) }, 90.0, unlimited) is none
}

test "the widest pictures of the largest field stay on the grid" {
  site = Site {
    ..meadow(),
    outline: box(-10_000, -10_000, 10_000, 10_000),
    picture_width_cm: 100_000,
  }

  expect cut_up(site, F64(each(0..180))).size >= 20
}

test "the strips cover the whole field" (seed: u32, degrees: u8) {
  (site, bearing) = (random_site(seed), F64(degrees))
  found = cut_up(site, bearing, 20_000.0)

  var places = site.outline.map(model.spot)
  for x in -30_000..30_000 by 1_999 {
    for y in -30_000..30_000 by 1_999 {
      place = Spot { x: F64(x), y: F64(y) }
      if model.is_inside(site.outline, place) { places.push(place) }
    }
  }

  for place in places {
    expect found.any(it => model.covers(it, bearing, site.picture_width_cm, place))
  }
}

test "a field whose corners are all sent twice is swept like any other" {
  twice = Site { ..meadow(), outline: box(0, 0, 400, 100) + box(0, 0, 400, 100) }
  expect cut_up(twice, 90.0) == cut_up(meadow(), 90.0)
}

test "the strips cover a field that touches itself or retraces its steps" (seed: u32, degrees: u8) {
  var rng = random.new(seed)
  site = Site {
    ..meadow(),
    outline: awkward_outline(edit rng, 5_000),
    obstacles: List.filled_by(rng.below(2), _ => awkward_outline(edit rng, 2_500)),
    launch: at(-50, 0),
    picture_width_cm: [1_000, 2_500, 3_333][rng.below(3)],
  }

  site.check() catch :bad_outline { return }
  places = model.places_in(site.outline, 997)
  for bearing in [0.0, 45.0, 90.0, F64(degrees)] {
    found = cut_up(site, bearing, 20_000.0)
    for place in places {
      expect found.any(it => model.covers(it, bearing, site.picture_width_cm, place))
    }
  }
}

// It's moved a centimetre at a time across the line where two lanes meet, at a bearing of 90.
test "the strips cover a spit of ground that's only 2 cm wide" {
  y = each(3_997..=4_001)
  spit =
    [(0, y + 2), (-10_000, y + 2), (-10_000, y), (0, y)].map(((x, north)) => Point { x, y: north })
  site = Site { ..meadow(), outline: box(0, 0, 400, 100) + spit }
  places = model.places_in(site.outline, 9_999)
  for degrees in 0..180 {
    found = cut_up(site, F64(degrees))
    for place in places {
      expect found.any(it => model.covers(it, F64(degrees), site.picture_width_cm, place))
    }
  }
}

test "a strip that's blocked anywhere is blocked all along" (seed: u32, degrees: u8) {
  site = random_site(seed)
  clearance = F64(site.drone.clearance_cm)
  for each_strip in cut_up(site, F64(degrees)) {
    if model.distance_to_obstacles(site, each_strip) > clearance + 0.01 { continue }
    for tenth in 0..=10 {
      place = model.along(each_strip, F64(tenth) / 10.0)
      point = Vector { x: place.x, y: place.y }.nearest_point()
      expect model.distance_to_obstacles(site, strip(point, point)) < clearance + 5.0
    }
  }
}
