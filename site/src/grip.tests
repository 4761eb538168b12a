import ./geometry { up, xy }

const middle = xy(200.0, 100.0)

// The grip once the block has stopped ringing.
fn held(paddles: Paddles, thumb: Vector? = none) -> Grip {
  var grip = Grip {}
  for _ in 0..20 * ticks_per_second { grip.tick(paddles, thumb) }
  grip
}

fn runs_along(grip: Grip, line: Vector) -> Bool {
  grip.stress_at(middle).grain().dot(line.normalize_or_zero()).abs() > 0.98
}

test "the grain is upright at rest or stretched, and flat when squeezed" {
  expect runs_along(held(Paddles {}), up)
  expect runs_along(held(Paddles { left: -100, right: -100 }), up)
  expect runs_along(held(Paddles { left: 100, right: 100 }), up.perpendicular())
}

test "the grain climbs toward the paddle that pushes" {
  expect runs_along(held(Paddles { left: 100, right: -100 }), xy(-1.0, 1.0))
  expect runs_along(held(Paddles { left: -100, right: 100 }), xy(1.0, 1.0))
}

test "the grain points at a thumb, and a crack right under it is pressed shut" {
  offset = xy(60.0, 30.0)
  expect runs_along(held(Paddles {}, thumb: middle + offset), offset)
  expect held(Paddles {}, thumb: middle).stress_at(middle).pull_across(up) < -40.0
}

test "a jiggle pulls hard for a moment, and dies away" {
  var grip = Grip {}, hardest = 0.0
  grip.jiggle(1.0)
  for _ in 0..10 * ticks_per_second {
    grip.tick(Paddles {}, none)
    hardest = max(hardest, grip.stress_at(middle).pull_across(up))
  }

  expect hardest > 45.0
  expect grip.stress_at(middle).pull_across(up).is_near(8.0, 0.1)
}

// The most that the grip shears the middle of the block, over the next second.
fn hardest_shear(edit grip: Grip, thumb: Vector? = none) -> F64 {
  var hardest = 0.0
  for _ in 0..ticks_per_second {
    grip.tick(Paddles {}, thumb)
    hardest = max(hardest, (grip.stress_at(middle) - grip.steadied().stress_at(middle)).xy.abs())
  }

  hardest
}

test "a jiggle shears the block too, and a second one never cancels it" {
  var grip = Grip {}
  grip.jiggle(1.0)
  for _ in 0..each(0..30) { grip.tick(Paddles {}, none) }
  grip.jiggle(1.0)
  expect grip.bounce.speed.abs() > 20.0

  // A hard shake is a shear of 22, less what's damped on the way out.
  expect 19.0 < hardest_shear(edit grip) < 26.5
}

test "a thumb that scrubs shakes the block, and one that rests doesn't" {
  var grip = held(Paddles {}, thumb: middle)
  expect hardest_shear(edit grip, thumb: middle) < 0.01
  expect 1.0 < hardest_shear(edit grip, thumb: middle + xy(20.0, 0.0)) < 1.4
}
