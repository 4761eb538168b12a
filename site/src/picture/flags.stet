// The two flags that mark where glitter has to come out.
import ../geometry { block_height, xy }
import ../goal { Target }
import ./drawing { Pen, fill, stroke, trace_line }
import ./jelly { placed_line }
import ./shape { Shape }

pub fn draw_flags(pen: Pen, shape: Shape, target: Target, is_reached: Bool) {
  color = if is_reached { "#52e0a0" } else { "#4fb8ff" }
  (from, to) = (xy(F64(target.from), block_height), xy(F64(target.to), block_height))
  trace_line(pen, placed_line(shape, from, to))
  stroke(pen, color, 3.5)
  for (point, outward) in [(from, -1.0), (to, 1.0)] {
    foot = shape.place(point)
    top = foot + xy(6.0 * shape.sway, -36.0)
    trace_line(pen, [top, top + xy(16.0 * outward, 5.5 + 3.0 * shape.bounce), top.mix(foot, 0.33)])
    fill(pen, color)
    trace_line(pen, [foot, top])
    stroke(pen, "#f6ead8", 1.3)
  }
}
