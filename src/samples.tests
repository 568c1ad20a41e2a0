// Sites for the tests. Lengths here are in metres.
import ./drone { Wind }
import ./geometry { Point }
import ./site { Site }

pub fn at(x: Int, y: Int) -> Point { Point { x: 100 * x, y: 100 * y } }

pub fn box(west: Int, south: Int, east: Int, north: Int) -> List<Point> {
  [at(west, south), at(east, south), at(east, north), at(west, north)]
}

pub const calm = Wind { to_east_cm_s: 0, to_north_cm_s: 0 }

// A field of 400 m by 100 m, with the launch point at its south-west corner.
pub fn meadow() -> Site {
  Site {
    outline: box(0, 0, 400, 100),
    obstacles: [],
    launch: at(0, 0),
    wind: calm,
    picture_width_cm: 2_000,
  }
}
