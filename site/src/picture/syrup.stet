// A crack full of syrup, with each of its flecks of glitter.
import browser
import math { tau }
import ../crack { Crack }
import ../geometry { Vector, direction, xy }
import ./drawing { Pen, add_circle, fill, scatter, stroke, trace_line }
import ./shape { Shape }

// This is 1 if the head is straight above the tail, and 0 if they're level.
fn tilt(crack: Crack) -> F64 { crack.rise(:head) / crack.length() }

// Half the crack's width, `along` of the way from its tail at -1 to its head at 1. The syrup floats
// to the upper end, so a level crack is a lens and an upright one is a teardrop.
fn half_width(crack: Crack, along: F64) -> F64 {
  fullness = min(3.3 * F64(crack.cargo.syrup) / (crack.length() + 12.0), 4.6)
  0.2 + fullness * (1.0 - along * along).sqrt() * (1.0 + 0.5 * tilt(crack) * along).powi(2) * 0.8
}

// A point in the crack. `across` runs from -1 at one wall to 1 at the other.
fn point_in(crack: Crack, along: F64, across: F64) -> Vector {
  last = crack.path.size - 1
  millimeters = (along + 1.0) / 2.0 * crack.length()
  at = millimeters.to_int_clamped(0, last - 1)
  center = crack.path[at].mix(crack.path[at + 1], millimeters - F64(at))
  heading = direction(crack.path[max(at - 2, 0)], crack.path[min(at + 3, last)])
  center + heading.perpendicular() * (across * half_width(crack, along))
}

// The crack's outline, at some share of its full width.
fn outline(crack: Crack, shape: Shape, share: F64) -> List<Vector> {
  List.filled_by(120, i => {
    angle = tau * F64(i) / 120.0
    shape.place(point_in(crack, angle.cos(), if i < 60 { share } else { -share }))
  })
}

pub fn draw_crack(pen: Pen, shape: Shape, crack: Crack) {
  trace_line(pen, outline(crack, shape, 1.0))
  pen.close_path()
  if crack.has_syrup() {
    for width in [12.0, 8.0, 5.0, 2.5] { stroke(pen, "rgb(255 70 30 / 0.055)", width) }
  }

  fill(pen, "#a8071f")
  trace_line(pen, outline(crack, shape, 0.62))
  fill(pen, "#e5192f")
}

pub fn draw_glitter(pen: Pen, shape: Shape, crack: Crack, seconds: F64) {
  claim draw_fleck.calls.size == crack.cargo.glitter
  claim before draw_fleck(_, _, fleck, _) { fleck == draw_fleck.calls.size }

  for fleck in 0..crack.cargo.glitter {
    draw_fleck(pen, shape.place(fleck_point(crack, fleck, seconds)), fleck, seconds)
  }
}

// The syrup rolls over as it goes, up one wall and down the other.
pub fn fleck_point(crack: Crack, fleck: Int, seconds: F64) -> Vector {
  angle = tau * scatter(fleck, 4) + seconds * (0.4 + 0.6 * scatter(fleck, 5))
  swing = angle.cos() * (0.4 + 0.55 * scatter(fleck, 6))
  along = swing + 0.35 * tilt(crack) * (1.0 - swing * swing)
  point_in(crack, along, 0.75 * angle.sin() * scatter(fleck, 7).sqrt())
}

const glitter_colors: List<Text> = ["#fff7d1", "#ffd84d", "#ffffff", "#aef1ff"]

// Each fleck flashes now and then, as it catches the light.
pub fn draw_fleck(pen: Pen, place: Vector, fleck: Int, seconds: F64) {
  pen.begin_path()
  add_circle(pen, place, 0.48)
  fill(pen, glitter_colors[fleck % glitter_colors.size])

  phase = seconds * (1.5 + 2.0 * scatter(fleck, 8)) + tau * scatter(fleck, 9)
  ray = 45.0 * (phase.sin() - 0.93)
  if ray <= 0.0 { return }
  corners = [xy(ray, 0.0), xy(0.4, 0.4), xy(0.0, ray), xy(-0.4, 0.4)]
  trace_line(pen, corners.map(corner => place + corner) + corners.map(corner => place - corner))
  pen.fill()
}
