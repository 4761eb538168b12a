import ./geometry { Vector, at_angle, xy }

// The stress at one point of the gelatin. Tension is positive, and the unit is a hundredth of what
// it takes to split plain gelatin.
pub data Stress { xx: F64 = 0.0, yy: F64 = 0.0, xy: F64 = 0.0 }
pub Stress is vector

// The same push from every side.
pub fn Stress.pressure(amount: F64) -> Stress { Stress { xx: -amount, yy: -amount } }

// A push along `line` with an equal pull across it, which draws cracks along that line.
pub fn Stress.favoring(line: Vector, amount: F64) -> Stress {
  difference = line.y * line.y - line.x * line.x
  Stress { xx: difference, yy: -difference, xy: -2.0 * line.x * line.y } * amount
}

// How hard this pulls apart the walls of a crack that runs along `heading`.
pub fn Stress.pull_across(self, heading: Vector) -> F64 {
  @xx * heading.y * heading.y + @yy * heading.x * heading.x - 2.0 * @xy * heading.x * heading.y
}

// The line along which a crack is pulled open hardest.
pub fn Stress.grain(self) -> Vector { at_angle((-2.0 * @xy).atan2(@yy - @xx) / 2.0) }

// How much harder a crack is pulled open along the grain than across it.
pub fn Stress.contrast(self) -> F64 { xy(@xx - @yy, 2.0 * @xy).length() }

test "no heading is pulled open harder than the grain, or less hard than across it" (
  sideways: i8,
  upright: i8,
  shear: i8,
  degrees: u8,
) {
  stress = Stress { xx: F64(sideways), yy: F64(upright), xy: F64(shear) }
  most = stress.pull_across(stress.grain())
  least = stress.pull_across(stress.grain().perpendicular())
  pull = stress.pull_across(at_angle(F64(degrees).to_radians()))
  expect least - 1e-9 <= pull <= most + 1e-9
  expect stress.contrast().is_near(most - least, 1e-9)
}

test "a stress that favors a line pulls it open, and presses shut the line across it" {
  line = xy(0.6, 0.8)
  expect Stress.favoring(line, 10.0).pull_across(line).is_near(10.0, 1e-9)
  expect Stress.favoring(line, 10.0).pull_across(line.perpendicular()).is_near(-10.0, 1e-9)
}
