// Where each point of the block appears in the picture, once it's been squeezed, leaned and shaken.
// The picture is measured in millimeters too, but from its top left corner, with y down.
import math { pi }
import ../geometry { Vector, block_height, block_width, xy }
import ../grip { Grip }

pub const picture_width = 520.0
pub const picture_height = 372.0

// Where the block's bottom left corner is.
pub const origin = xy(60.0, 304.0)

// How far the top of a paddle moves when it's pushed right in.
pub const paddle_travel = 22.0

pub data Shape {
  squeeze: F64 = 0.0,
  lean: F64 = 0.0,
  sway: F64 = 0.0,
  bounce: F64 = 0.0,
  thumb: Vector = Vector.zero(),
  press: F64 = 0.0,
}

// Gelatin is never quite still, so a faint quiver is added, which is only for show.
pub fn Shape.of(grip: Grip, seconds: F64) -> Shape {
  Shape {
    squeeze: grip.squeeze,
    lean: grip.lean,
    sway: grip.sway.offset + 0.05 * (7.0 * seconds).sin() * (0.9 * seconds).sin(),
    bounce: grip.bounce.offset + 0.05 * (9.0 * seconds).sin() * (0.7 * seconds).cos(),
    thumb: grip.thumb,
    press: grip.press,
  }
}

pub fn Shape.place(self, point: Vector) -> Vector {
  moved = point + @shift(point) + @dent(point)
  xy(origin.x + moved.x, origin.y - moved.y)
}

// The point of the block that's drawn at `place`, leaving aside the thumb's own dent.
pub fn Shape.point_under(self, place: Vector) -> Vector {
  moved = xy(place.x - origin.x, origin.y - place.y)
  var point = moved
  for _ in 0..8 { point = moved - @shift(point) }
  point
}

// The base is stuck to the stand and the sides to the paddles, so only the middle can ripple. The
// top corners droop a little.
fn Shape.shift(self, point: Vector) -> Vector {
  height = point.y / block_height
  side = 2.0 * point.x / block_width - 1.0
  middle = 1.0 - side * side
  tilt = paddle_travel * (@lean - side * @squeeze) + 5.0 * (@sway + 0.6 * side * @bounce)
  ripple = 5.0 * @sway * middle * (1.5 * pi * height).sin()
  heave =
    @squeeze * (3.0 + 9.0 * middle) - @bounce * (1.0 + 7.0 * middle) - 14.0 * @sway * side * middle
  droop = 7.0 * min(side.abs(), 1.0).powi(14) * min(height, 1.0).powi(5)
  xy(tilt * height - ripple, heave * height - droop)
}

fn Shape.dent(self, point: Vector) -> Vector {
  if @press < 0.01 { return Vector.zero() }
  offset = point - @thumb
  depth = @press * (-offset.length_squared() / 1100.0).exp() * min(point.y / 30.0, 1.0)
  (offset * 0.22 - xy(0.0, 9.0)) * depth
}

test "the pointer finds the point that's drawn under it, however the block is bent" (x: u8, y: u8) {
  shape = Shape { squeeze: each(-1.0, 1.0), lean: each(-1.0, 1.0), sway: 1.0, bounce: -1.0 }
  point = xy(F64(x) * 1.5, F64(y) * 0.9)
  expect (shape.point_under(shape.place(point)) - point).length() < 0.1
}
