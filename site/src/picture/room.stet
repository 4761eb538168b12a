// The dark room behind the block, and the lit stand under it.
import browser
import ../geometry { block_width, xy }
import ./drawing { Pen, add_segment, fill_box, linear, radial, stroke }
import ./shape { origin, picture_height, picture_width }

pub fn draw_room(pen: Pen, is_lit: Bool) {
  glow = [(0.0, "#6a3a2c"), (0.62, if is_lit { "#3a1f27" } else { "#1e1a33" }), (1.0, "#190f18")]
  pen.fill_style = radial(pen, xy(picture_width / 2.0, 200.0), 340.0, glow)
  pen.fill_rect(0, 0, picture_width, picture_height)
}

pub fn draw_stand(pen: Pen) {
  pen.fill_style = "#120a11"
  for x in [origin.x - 14.0, origin.x + block_width + 6.0] {
    fill_box(pen, xy(x, origin.y), xy(8.0, picture_height), 0.0)
  }

  steel = [(0.0, "#ffe2ae"), (0.12, "#77606a"), (1.0, "#382a35")]
  pen.fill_style = linear(pen, origin, origin + xy(0.0, 15.0), steel)
  fill_box(pen, origin - xy(26.0, 0.0), xy(block_width + 52.0, 15.0), 2.5)
  draw_ruler(pen)
}

fn draw_ruler(pen: Pen) {
  pen.begin_path()
  for centimeters in 0..=40 {
    top = origin + xy(10.0 * F64(centimeters), 2.0)
    add_segment(pen, top, top + xy(0.0, if centimeters % 5 == 0 { 4.0 } else { 2.0 }))
  }

  stroke(pen, "#f3dfd0", 0.4)
  pen.fill_style = "#f3dfd0"
  pen.font = "5.5px system-ui, sans-serif"
  pen.text_align = :center
  for centimeters in 0..=40 by 5 {
    label = if centimeters == 40 { "40 cm" } else { "{centimeters}" }
    pen.fill_text(label, origin.x + 10.0 * F64(centimeters), origin.y + 12.3)
  }
}
