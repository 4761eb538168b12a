// What has come out of the top: a mound of syrup at each vent, with its fountain and its glitter.
import browser
import ../cargo { Cargo }
import ../geometry { Vector, block_height, block_width, column_of, right_edge, xy }
import ../spray { Speck, Spray, mound_reach }
import ./drawing { Pen, add_circle, add_segment, fill, linear, scatter, stroke, trace_line }
import ./shape { Shape, origin }
import ./syrup { draw_fleck }

const deepest = 27.0

// The depth of the syrup at each millimeter along the top. A mound spreads as it grows, and levels
// off so that it never leaves the picture.
fn depths(vents: Map<Int, Cargo>) -> List<F64> {
  var piled = List.filled(right_edge + 1, 0.0)
  for vent, spill in vents {
    size = F64(spill.syrup).sqrt()
    reach = mound_reach(spill.syrup)
    for x, edit depth in piled {
      out = F64(x - vent).abs() / reach
      if out < 1.0 { depth += 2.3 * size * (1.0 - out).powi(2) }
    }
  }

  List.filled_by(piled.size, x => deepest * (piled[x] / deepest).tanh() * rounding_at(x))
}

// Near a side, the deepest mound curves down to nothing in a quarter of a circle.
fn rounding_at(x: Int) -> F64 {
  past_the_bend = max(1.0 - F64(min(x, right_edge - x)) / deepest, 0.0)
  (1.0 - past_the_bend * past_the_bend).sqrt()
}

fn above_top(shape: Shape, x: F64, height: F64) -> Vector {
  shape.place(xy(x, block_height)) - xy(0.0, height)
}

pub fn draw_eruption(pen: Pen, shape: Shape, vents: Map<Int, Cargo>, spray: Spray, seconds: F64) {
  claim draw_fleck.calls.size == spray.flecks.size
  claim before draw_fleck(_, _, fleck, _) { fleck == draw_fleck.calls.size }

  piled = depths(vents)
  for vent, spill in vents { draw_dribbles(pen, shape, vent, spill.syrup) }

  // A drop is drawn as a streak, which is longer the faster it goes.
  pen.begin_path()
  for drop in spray.drops {
    depth = piled[column_of(drop.point.x)]
    place = above_top(shape, drop.point.x, 0.8 * depth + drop.point.y)
    add_segment(pen, place, place + xy(-drop.velocity.x, drop.velocity.y) * 0.03)
  }

  stroke(pen, "#f5304a", 2.4)
  draw_mounds(pen, shape, piled)
  for i, fleck in spray.flecks {
    draw_fleck(pen, fleck_place(shape, piled, fleck, i), i, seconds)
  }
}

// Each fleck lands at its own depth in the mound. One that's thrown too high stops at the picture's
// top edge.
fn fleck_place(shape: Shape, piled: [F64], fleck: Speck, index: Int) -> Vector {
  rest = scatter(index, 10) * max(piled[column_of(fleck.point.x)], 8.0)
  place = above_top(shape, fleck.point.x, rest + fleck.point.y)
  xy(place.x, max(place.y, 1.0))
}

fn draw_mounds(pen: Pen, shape: Shape, piled: [F64]) {
  skyline = List.filled_by(piled.size, x => above_top(shape, F64(x), piled[x]))
  hem = List.filled_by(piled.size, x => above_top(shape, F64(x), -min(piled[x], 2.2)))
  top = origin - xy(0.0, block_height)
  shading = [(0.0, "#ff5a52"), (0.6, "#d8142f"), (1.0, "#a8071f")]
  pen.fill_style = linear(pen, top - xy(0.0, 26.0), top, shading)
  trace_line(pen, skyline + hem.reversed())
  pen.fill()

  // The slopes that face left catch the light.
  pen.begin_path()
  for x in 1..piled.size {
    if piled[x] > 4.0 and piled[x] > piled[x - 1] + 0.1 {
      add_segment(pen, skyline[x - 1] + xy(0.6, 1.4), skyline[x] + xy(0.6, 1.4))
    }
  }

  stroke(pen, "rgb(255 205 195 / 0.6)", 0.9)
}

// Once there's enough syrup, it runs over the edge and down the front.
fn draw_dribbles(pen: Pen, shape: Shape, vent: Int, drops: Int) {
  for dribble in 0..4 {
    length = (F64(drops).sqrt() - 3.0 - 1.5 * F64(dribble)) * (0.9 + 1.3 * scatter(vent, dribble))
    if length <= 0.0 { continue }
    offset = (5.0 + 4.0 * F64(dribble)) * (if dribble % 2 == 0 { 1.0 } else { -1.0 })
    start = xy((F64(vent) + offset).clamp(3.0, block_width - 3.0), block_height - 1.0)
    end = shape.place(start - xy(0.0, length))
    trace_line(pen, [shape.place(start), end])
    stroke(pen, "#b00a23", 2.2)
    pen.begin_path()
    add_circle(pen, end, 1.7)
    fill(pen, "#b00a23")
  }
}
