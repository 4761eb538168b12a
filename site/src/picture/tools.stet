// The paddles, the syringe and the thumb.
import browser
import math { tau }
import ../bench { Bench }
import ../crack { needle_height }
import ../geometry { Vector, direction, xy }
import ../parts { Side, needle_place, syringe_place }
import ./drawing {
  Pen, add_circle, add_segment, fill, fill_box, linear, radial, scatter, stroke, trace_line,
}
import ./shape { Shape, origin }

// A paddle is hinged to the stand. Unless it's locked, it has a knob to drag it by.
pub fn draw_paddle(pen: Pen, shape: Shape, side: Side, is_free: Bool) {
  outward = xy(-3.5 * side.inward, 0.0)
  hinge = shape.place(xy(side.x, 0.0)) + outward - xy(0.0, 3.0)
  neck = shape.place(xy(side.x, 150.0)) + outward
  top = hinge + direction(hinge, neck) * 212.0
  knob = neck + outward * 5.0

  if is_free {
    trace_line(pen, [neck, knob])
    stroke(pen, "#6b7485", 4.5)
    draw_knob(pen, knob, 10.0)
  }

  trace_line(pen, [hinge, top])
  stroke(pen, "#76849b", 7.0)
  stroke(pen, "#b4c2d6", 3.6)
  pen.begin_path()
  add_circle(pen, hinge, 5.0)
  fill(pen, "#56607a")
}

// The arrows on a knob show that it slides sideways.
pub fn draw_knob(pen: Pen, center: Vector, radius: F64) {
  pen.fill_style =
    radial(pen, center - xy(2.0, 3.0), 1.6 * radius, [(0.0, "#f4f8ff"), (1.0, "#8796b0")])
  pen.begin_path()
  add_circle(pen, center, radius)
  pen.fill()
  for way in [-1.0, 1.0] {
    arrow = [xy(0.28 * way, -0.3), xy(0.58 * way, 0.0), xy(0.28 * way, 0.3)]
    trace_line(pen, arrow.map(corner => center + corner * radius))
    stroke(pen, "#2c3348", 1.4)
  }
}

const barrel = xy(90.0, 17.0)
const nozzle = syringe_place - xy(barrel.x + 10.0, 0.0)

// A tube runs from the syringe to the needle, which slides along the stand.
pub fn draw_needle(pen: Pen, bench: Bench, is_free: Bool) {
  hub = needle_place(bench.needle_x)
  trace_tube(pen, hub)
  stroke(pen, "rgb(255 240 235 / 0.28)", 4.4)
  stroke(pen, if bench.is_pumping() { "#ff3b4c" } else { "#a8102a" }, 2.2)

  trace_line(pen, [xy(hub.x, origin.y), xy(hub.x, origin.y - needle_height)])
  stroke(pen, "#5d6678", 1.6)
  pen.fill_style = "#76849b"
  fill_box(pen, hub - xy(4.0, 8.0), xy(8.0, 11.0), 1.5)
  if is_free { draw_knob(pen, hub, 8.0) }
}

// When the needle is past the nozzle, the tube doubles back above the syringe.
fn trace_tube(pen: Pen, hub: Vector) {
  overshoot = max(hub.x - nozzle.x + 20.0, 0.0)
  leaving = nozzle - xy(45.0, 0.0)
  arriving = hub + xy(-1.1 * overshoot, 34.0 - min(overshoot, 32.0))
  pen.begin_path()
  pen.move_to(nozzle.x, nozzle.y)
  pen.bezier_curve_to(leaving.x, leaving.y, arriving.x, arriving.y, hub.x, hub.y)
}

pub fn draw_syringe(pen: Pen, bench: Bench) {
  corner = syringe_place - xy(barrel.x, barrel.y / 2.0)
  filled = (barrel.x - 5.0) * F64(bench.syringe.syrup) / F64(max(bench.supply.syrup, 1))
  pen.fill_style = "rgb(255 240 235 / 0.2)"
  fill_box(pen, nozzle - xy(0.0, 2.5), xy(10.0, 5.0), 1.0)
  fill_box(pen, corner, barrel, 2.5)

  shading = [(0.0, "#f0304a"), (0.5, "#cf1230"), (1.0, "#7e0619")]
  pen.fill_style = linear(pen, corner, corner + xy(0.0, barrel.y), shading)
  fill_box(pen, corner + xy(0.5, 1.0), xy(filled, barrel.y - 2.0), 1.5)
  pen.begin_path()
  for fleck in 0..(filled / 2.0).to_int_clamped(0, 99) {
    add_circle(pen, corner + xy(2.0 * F64(fleck) + 1.5, 3.0 + 11.0 * scatter(fleck, 1)), 0.45)
  }

  fill(pen, "#ffe89a")
  draw_plunger(pen, corner + xy(filled + 0.5, 0.0))
  draw_barrel_marks(pen, corner)
}

fn draw_plunger(pen: Pen, corner: Vector) {
  pen.fill_style = "#b4c2d6"
  fill_box(pen, corner + xy(2.0, 6.0), xy(barrel.x + 2.0, 5.0), 1.0)
  fill_box(pen, corner + xy(barrel.x + 2.0, -1.5), xy(4.0, barrel.y + 3.0), 2.0)
  pen.fill_style = "#1c1822"
  fill_box(pen, corner + xy(0.0, 1.0), xy(4.0, barrel.y - 2.0), 1.0)
}

fn draw_barrel_marks(pen: Pen, corner: Vector) {
  pen.begin_path()
  for mark in 1..10 {
    top = corner + xy(8.5 * F64(mark), 0.6)
    add_segment(pen, top, top + xy(0.0, 4.5))
  }

  stroke(pen, "rgb(255 255 255 / 0.7)", 0.5)
  trace_line(pen, [corner + xy(barrel.x, -3.5), corner + xy(barrel.x, barrel.y + 3.5)])
  stroke(pen, "#e9e2ea", 2.4)
}

// A thumb shows as its print, in a dimple.
pub fn draw_thumb(pen: Pen, shape: Shape) {
  if shape.press < 0.02 { return }
  center = Shape { ..shape, press: 0.0 }.place(shape.thumb)
  pen.global_alpha = shape.press
  dimple = [
    (0.0, "rgb(255 205 180 / 0.85)"),
    (0.42, "rgb(226 130 90 / 0.7)"),
    (0.55, "rgb(150 65 20 / 0.28)"),
    (1.0, "rgb(150 65 20 / 0)"),
  ]
  pen.fill_style = radial(pen, center, 30.0, dimple)
  pen.begin_path()
  add_circle(pen, center, 30.0)
  pen.fill()
  for ridge in 1..=7 {
    radius = 1.65 * F64(ridge)
    start = tau * scatter(ridge, 2)
    pen.begin_path()
    pen.ellipse(center.x, center.y, radius, 1.25 * radius, 0.35, start, start + 0.9 * tau)
    stroke(pen, "rgb(130 50 30 / 0.5)", 0.6)
  }

  pen.global_alpha = 1
}
