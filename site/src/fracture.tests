import ./gelatin { Layer }
import ./geometry { up, xy }
import ./stress { Stress }

const rising = Tip { point: xy(200.0, 100.0), heading: up, drive: 120.0 }

fn easiest(tip: Tip, spot: Spot) -> Opening { easiest_opening(tip, spot) else panic("walled in") }

test "in unstressed gelatin, the easiest way is straight on" {
  way = easiest(rising, Spot { stress: Stress {} })
  expect way == Opening { to: xy(200.0, 101.0), stress: 128_000, strength: 100_000 }
}

test "a tip bends toward the grain" {
  side = each(-1.0, 1.0)
  way = easiest(rising, Spot { stress: Stress.favoring(xy(0.6 * side, 0.8), 40.0) })
  expect 0.02 < (way.to.x - 200.0) * side < 0.2
}

test "a tip that's against a stiff layer turns along it, unless it's driven very hard" {
  spot = Spot { stress: Stress {}, layer: Layer { left: 0.0, right: 400.0, y: 108.01 } }
  expect easiest(rising, spot).to.y.is_near(100.0, 0.01)
  expect easiest(Tip { ..rising, drive: 350.0 }, spot).to == xy(200.0, 101.0)
}

test "a tip that meets a wall turns up it" {
  tip = Tip { point: xy(3.01, 100.0), heading: xy(-1.0, 0.0), drive: 200.0 }
  expect easiest(tip, Spot { stress: Stress {} }).to.y.is_near(101.0, 0.01)
}
