// Short strokes along the way that a crack would run. They show only where the block is stressed.
import browser
import ../geometry { xy }
import ../grip { Grip }
import ./drawing { Pen, add_segment, stroke }
import ./shape { Shape }

const spacing = 20.0

pub fn draw_grain(pen: Pen, shape: Shape, grip: Grip) {
  effort = grip.squeeze.abs() + grip.lean.abs() + grip.press
  if effort < 0.02 { return }

  pen.begin_path()
  for row in 0..12 {
    for column in 0..20 {
      point = xy(F64(column) + 0.5, F64(row) + 0.5) * spacing
      stress = grip.stress_at(point)
      half = stress.grain() * min(1.5 + stress.contrast() / 20.0, 5.5)
      add_segment(pen, shape.place(point - half), shape.place(point + half))
    }
  }

  stroke(pen, "rgb(160 90 20 / {min(2.0 * effort, 0.3).to_fixed(2)})", 0.7)
}
