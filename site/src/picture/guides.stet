// What's drawn over the block while designing: a grid, the handles and the bin.
import browser
import ../design { Design, Slab }
import ../geometry { Vector, xy }
import ../handles { Hit, bin_place }
import ./drawing { Pen, add_circle, add_segment, fill, stroke, trace_line }
import ./shape { Shape, origin }
import ./tools { draw_knob }

fn placed(x: Int, y: Int) -> Vector { Shape {}.place(xy(F64(x), F64(y))) }

pub fn draw_guides(pen: Pen, design: Design, in_hand: Hit?, is_over_bin: Bool) {
  pen.save()
  pen.text_align = :center
  pen.text_baseline = :middle
  draw_grid(pen)
  for at, slab in design.setup.layers { draw_layer_handles(pen, at, slab, in_hand) }
  if design.setup.aim is some(aim) {
    draw_handle(pen, placed(aim.from, 253), in_hand == some(:handle(:left_flag)))
    draw_handle(pen, placed(aim.to, 253), in_hand == some(:handle(:right_flag)))
  }

  if not design.setup.layers.is_empty() { draw_bin(pen, is_over_bin) }
  pen.restore()
}

// The lines are 5 cm apart. The stand's ruler has the places along, and this adds the heights.
fn draw_grid(pen: Pen) {
  pen.begin_path()
  for x in 50..400 by 50 { add_segment(pen, placed(x, 0), placed(x, 240)) }
  for y in 50..240 by 50 { add_segment(pen, placed(0, y), placed(400, y)) }
  stroke(pen, "rgb(150 85 20 / 0.2)", 0.5)

  pen.fill_style = "#d9c6cc"
  pen.font = "8px system-ui, sans-serif"
  for y in 50..240 by 50 {
    pen.fill_text("{y / 10} cm", origin.x - 24.0, placed(0, y).y)
  }
}

fn draw_layer_handles(pen: Pen, at: Int, slab: Slab, in_hand: Hit?) {
  draw_handle(pen, placed(slab.left, slab.y), in_hand == some(:handle(:left_end(at))))
  draw_handle(pen, placed(slab.right, slab.y), in_hand == some(:handle(:right_end(at))))

  // The number matches the layer's row in the panel.
  middle = placed(slab.left, slab.y).mix(placed(slab.right, slab.y), 0.5)
  pen.begin_path()
  add_circle(pen, middle, 6.0)
  fill(pen, "#1c7a5f")
  if in_hand == some(:handle(:layer(at))) { stroke(pen, "#fff", 1.2) }
  pen.fill_style = "#fff"
  pen.font = "bold 8.5px system-ui, sans-serif"
  pen.fill_text("{at + 1}", middle.x, middle.y + 0.5)
}

fn draw_handle(pen: Pen, center: Vector, is_in_hand: Bool) {
  draw_knob(pen, center, if is_in_hand { 8.0 } else { 6.5 })
}

fn draw_bin(pen: Pen, is_open: Bool) {
  pen.begin_path()
  add_circle(pen, bin_place, if is_open { 19.0 } else { 15.0 })
  fill(pen, if is_open { "#d81e3a" } else { "#3a2832" })
  for line in [
    [xy(-5.5, -4.0), xy(-4.5, 7.5), xy(4.5, 7.5), xy(5.5, -4.0)],
    [xy(-2.5, -4.5), xy(-2.0, -7.5), xy(2.0, -7.5), xy(2.5, -4.5)],
  ] {
    trace_line(pen, line.map(corner => bin_place + corner))
    add_segment(pen, bin_place + xy(-7.5, -4.3), bin_place + xy(7.5, -4.3))
    stroke(pen, "#f3dfd0", 1.3)
  }
}
