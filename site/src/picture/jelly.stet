// The gelatin itself, with its bubbles, stiff layers and scars.
import browser
import math { pi }
import ../gelatin { Layer, layer_radius }
import ../geometry { Vector, at_angle, block_height, block_width, xy }
import ../scars { Scars, stitch_length }
import ./drawing { Pen, add_circle, add_segment, fill, linear, radial, scatter, stroke, trace_line }
import ./shape { Shape, origin }

// Points along a straight line in the block, as they appear.
pub fn placed_line(shape: Shape, from: Vector, to: Vector) -> List<Vector> {
  List.filled_by(61, i => shape.place(from.mix(to, F64(i) / 60.0)))
}

fn top_edge(shape: Shape) -> List<Vector> {
  placed_line(shape, xy(0.0, block_height), xy(block_width, block_height))
}

pub fn trace_front(pen: Pen, shape: Shape) {
  left = placed_line(shape, xy(0.0, 0.0), xy(0.0, block_height))
  right = placed_line(shape, xy(block_width, block_height), xy(block_width, 0.0))
  trace_line(pen, left + top_edge(shape) + right)
  pen.close_path()
}

// The top face is seen from a little above, so it narrows toward the back.
pub fn draw_top(pen: Pen, shape: Shape, is_lit: Bool) {
  front = top_edge(shape)
  center = front[front.size / 2].x
  back = front.reversed().map(place => xy(center + (place.x - center) * 0.93, place.y - 11.0))
  trace_line(pen, front + back)
  sheen = [(0.0, "#e9a24a"), (0.3, "#ffe9b4"), (0.55, "#f6c169"), (1.0, "#dd9140")]
  pen.fill_style = linear(pen, front[0], front[front.size - 1], sheen)
  pen.fill()
  if not is_lit { fill(pen, "rgb(40 45 85 / 0.85)") }
}

// The block is lit from behind.
pub fn draw_body(pen: Pen, shape: Shape) {
  light = [(0.0, "#fff4cf"), (0.45, "#ffdf92"), (0.8, "#f7b95a"), (1.0, "#e8943a")]
  pen.fill_style = radial(pen, shape.place(xy(190.0, 105.0)), 265.0, light)
  trace_front(pen, shape)
  pen.fill()

  // Strokes of many widths pile up into a soft, darker rim.
  for pass in 1..=10 {
    stroke(pen, "rgb(205 100 20 / 0.035)", 0.4 * F64(pass * pass) + 2.0)
  }
}

pub fn draw_bubbles(pen: Pen, shape: Shape) {
  pen.begin_path()
  for i in 0..70 {
    point = xy(scatter(i, 1) * block_width, scatter(i, 2).sqrt() * block_height)
    add_circle(pen, shape.place(point), 0.4 + 1.3 * scatter(i, 3).powi(3))
  }

  fill(pen, "rgb(255 255 255 / 0.5)")
  stroke(pen, "rgb(170 95 20 / 0.25)", 0.3)
}

pub fn draw_layer(pen: Pen, shape: Shape, layer: Layer) {
  left = xy(layer.left, layer.y)
  right = xy(layer.right, layer.y)
  edge = xy(0.0, layer_radius)
  trace_line(
    pen,
    placed_line(shape, left + edge, right + edge)
      + rounded_end(shape, right, pi / 2.0)
      + placed_line(shape, right - edge, left - edge)
      + rounded_end(shape, left, -pi / 2.0),
  )
  fill(pen, "rgb(52 168 128 / 0.62)")
  stroke(pen, "rgb(22 110 90 / 0.7)", 0.6)
  trace_line(pen, placed_line(shape, left + edge * 0.55, right + edge * 0.55))
  stroke(pen, "rgb(235 255 240 / 0.4)", 1.6)
}

fn rounded_end(shape: Shape, center: Vector, from: F64) -> List<Vector> {
  List.filled_by(13, i => shape.place(center + at_angle(from - pi * F64(i) / 12.0) * layer_radius))
}

pub fn draw_scars(pen: Pen, shape: Shape, scars: Scars, color: Str) {
  pen.begin_path()
  for stitch in scars.stitches() {
    half = stitch.heading * (stitch_length / 2.0)
    add_segment(pen, shape.place(stitch.point - half), shape.place(stitch.point + half))
  }

  stroke(pen, color, 0.8)
}

// The wet shine on the front face.
pub fn draw_gloss(pen: Pen, shape: Shape) {
  shine = [(0.0, "rgb(255 255 255 / 0.3)"), (1.0, "rgb(255 255 255 / 0)")]
  pen.fill_style = linear(pen, origin - xy(0.0, block_height), origin - xy(0.0, 70.0), shine)
  for (left, right) in [(42.0, 84.0), (92.0, 102.0)] {
    down = placed_line(shape, xy(left, block_height), xy(left - 30.0, 60.0))
    trace_line(pen, down + placed_line(shape, xy(right - 30.0, 60.0), xy(right, block_height)))
    pen.fill()
  }

  trace_line(pen, top_edge(shape))
  stroke(pen, "rgb(255 250 225 / 0.85)", 1.8)
}
