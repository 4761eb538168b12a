import ./gelatin { Layer }
import ./geometry { up, xy }
import ./stress { Stress }

const rising = Tip { point: xy(200.0, 100.0), heading: up, drive: 120.0 }

fn easiest(tip: Tip, spot: Spot) -> Opening { easiest_opening(tip, spot) else panic("walled in") }

test "in unstressed gelatin, the easiest way is straight on" {
  way = easiest(rising, Spot { stress: Stress {} })
  expect way == Opening { to: xy(200.0, 101.0), stress: 128_000, strength: 100_000 }
}

test "a tip bends toward the grain" {
  side = each(-1.0, 1.0)
  way = easiest(rising, Spot { stress: Stress.favoring(xy(0.6 * side, 0.8), 40.0) })
  expect 0.02 < (way.to.x - 200.0) * side < 0.2
}

test "a tip that's against a stiff layer turns along it, unless it's driven very hard" {
  spot = Spot { stress: Stress {}, layer: Layer { left: 0.0, right: 400.0, y: 108.01 } }
  expect easiest(rising, spot).to.y.is_near(100.0, 0.01)
  expect easiest(Tip { ..rising, drive: 350.0 }, spot).to == xy(200.0, 101.0)
}

test "a tip that meets a wall turns up it" {
  tip = Tip { point: xy(3.01, 100.0), heading: xy(-1.0, 0.0), drive: 200.0 }
  expect easiest(tip, Spot { stress: Stress {} }).to.y.is_near(101.0, 0.01)
}

test "turn 10 is ten degrees to the left, turn 20 is forty, and so on for any heading" {
  heading = at_angle(each(0.0, 50.0, 90.0, 200.0, 270.0).to_radians())
  for turn in -30..=30 {
    way = opening(Tip { ..rising, heading }, Spot { stress: Stress {} }, turn) else panic("a wall")
    step = way.to - rising.point
    degrees = heading.cross(step).atan2(heading.dot(step)).to_degrees()
    expect step.length().is_near(1.0, 1e-9) and degrees.is_near(F64(turn * turn.abs()) / 10.0, 1e-9)
  }
}

// The stress, to the nearest tenth, on a tip that's driven by 120 in a stress of 20 sideways, -30
// upright and 10 of shear.
fn tenths_of_stress(heading: Vector, turn: Turn) -> Int {
  spot = Spot { stress: Stress { xx: 20.0, yy: -30.0, xy: 10.0 } }
  way = opening(Tip { ..rising, heading }, spot, turn) else panic("a wall")
  (Int(way.stress) + 50).floor_div(100)
}

// Each is the turn's share of the drive, plus the pull across the new heading, plus buoyancy.
test tenths_of_stress {
  up, 0             => 1480  // 120 + 20 + 8
  up, 10            => 1377  // 107.86 + 21.91 + 7.88
  up, -10           => 1308  // 107.86 + 15.07 + 7.88
  up, 30            => 437   // 73.69 - 30 + 0
  xy(1.0, 0.0), 0   => 900   // 120 - 30 + 0
  xy(1.0, 0.0), -10 => 567   // 107.86 - 25.07 - 26.05
  xy(0.0, -1.0), 0  => -100  // 120 + 20 - 150
}

test "a tip that's driven hard enough grows downward" {
  tip = Tip { ..rising, heading: xy(0.0, -1.0), drive: 500.0 }
  way = easiest(tip, Spot { stress: Stress {} })
  expect way == Opening { to: xy(200.0, 99.0), stress: 350_000, strength: 100_000 }
}

test "a tip that points into a corner has no way to grow" {
  side = each(-1.0, 1.0)
  tip = Tip { point: xy(200.0 + 197.0 * side, 3.0), heading: xy(0.6 * side, -0.8), drive: 500.0 }
  expect easiest_opening(tip, Spot { stress: Stress {} }) is none
}
