// Small helpers for drawing on a canvas.
import browser
import math { tau }
import ../geometry { Vector }

pub type Pen = CanvasRenderingContext2D

// The colors of a gradient, each with how far along it comes.
pub type Stops = [(F64, Str)]

pub fn linear(pen: Pen, from: Vector, to: Vector, stops: Stops) -> CanvasGradient {
  gradient = pen.create_linear_gradient(from.x, from.y, to.x, to.y)
  for (at, color) in stops { gradient.add_color_stop(at, color) }
  gradient
}

pub fn radial(pen: Pen, center: Vector, radius: F64, stops: Stops) -> CanvasGradient {
  gradient = pen.create_radial_gradient(center.x, center.y, 0, center.x, center.y, radius)
  for (at, color) in stops { gradient.add_color_stop(at, color) }
  gradient
}

// Begins a path that runs through the points.
pub fn trace_line(pen: Pen, points: [Vector]) {
  pen.begin_path()
  for point in points { pen.line_to(point.x, point.y) }
}

pub fn add_segment(pen: Pen, from: Vector, to: Vector) {
  pen.move_to(from.x, from.y)
  pen.line_to(to.x, to.y)
}

pub fn add_circle(pen: Pen, center: Vector, radius: F64) {
  pen.move_to(center.x + radius, center.y)
  pen.arc(center.x, center.y, radius, 0, tau)
}

pub fn stroke(pen: Pen, color: Str, width: F64) {
  pen.stroke_style = color
  pen.line_width = width
  pen.stroke()
}

pub fn fill(pen: Pen, color: Str) {
  pen.fill_style = color
  pen.fill()
}

pub fn fill_box(pen: Pen, corner: Vector, size: Vector, radius: F64) {
  pen.begin_path()
  pen.round_rect(corner.x, corner.y, size.x, size.y, radius)
  pen.fill()
}

// A number from 0 to 1 that looks random, but is always the same for the same arguments.
pub fn scatter(index: Int, salt: Int) -> F64 {
  ((F64(index) * 12.9898 + F64(salt) * 78.233).sin() * 43758.5453).floor_mod(1.0)
}
