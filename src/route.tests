import ./drone { Wind }
import ./samples { at, box, meadow }

// It takes 20 s to take off, 13 s each way and 40 s to land. That's 86 s, which is 80% of 107.5 s.
fn out_and_back() -> List<Waypoint> {
  [
    Waypoint { at: at(0, 0), ms: 20_000 },
    Waypoint { at: at(100, 0), ms: 33_000 },
    Waypoint { at: at(0, 0), ms: 46_000 },
  ]
}

test "a flight may not touch the reserve" {
  expect is_safe(meadow(), out_and_back())
  expect fits_battery(meadow().drone, 108, out_and_back())
  expect not fits_battery(meadow().drone, 107, out_and_back())
}

test "a flight has to start and end at the launch point" {
  var moved = out_and_back()
  moved[each(0, 2)].at = at(1, 0)
  expect not is_safe(meadow(), moved)
  expect not is_safe(meadow(), out_and_back()[..each(0..3)])
}

test "a schedule has to allow for the takeoff, each leg and the wind" {
  var hurried = out_and_back()
  hurried[each(0..3)].ms -= 1
  expect not is_safe(meadow(), hurried)

  breeze = Wind { to_east_cm_s: 1, to_north_cm_s: 0 }
  expect not is_safe(Site { ..meadow(), wind: breeze }, out_and_back())
}

test "a flight may not pass a pole, cross a wire or stay inside a wood" {
  expect is_safe(Site { ..meadow(), obstacles: [[at(50, 6)]] }, out_and_back())

  obstacles: List<site.Corners> = [
    [at(50, 5)],
    [at(50, -90), at(50, 90)],
    box(-500, -500, 500, 500),
  ]
  expect not is_safe(Site { ..meadow(), obstacles: [obstacles[each(0..3)]] }, out_and_back())
}
