// The block as it looks between crossed polarizing filters. Stress twists each color of light by a
// different amount, so unstressed gelatin is dark, and the rest has rainbow contours.
import math { pi }
import ../block { Block }
import ../crack { End }
import ../fracture { Tip }
import ../gelatin { Gelatin }
import ../geometry { Vector, xy }
import ../stress { Stress }
import ./shape { Shape }

// The fringes are worked out on a grid of cells that covers wherever the block can lean.
pub const corner = xy(20.0, 34.0)
pub const cell_size = 2.5
pub const columns = 192
pub const rows = 108

// Finding the point under a cell is slow, so it's only done at the ends of each run of cells.
const run_length = 8

// Four bytes for each cell, as in the browser's ImageData.
pub fn fringe_pixels(block: Block, shape: Shape) -> List<u8> {
  tips = block.pockets.flat_map(pocket => End.all.map(end => pocket.crack.tip(end)))
  gelatin = Gelatin { layers: block.gelatin.layers, grip: block.gelatin.grip.steadied() }
  var pixels = List<u8>()
  for row in 0..rows {
    var from = point_under(shape, 0, row)
    nearby =
      tips.filter(tip => tip.drive > 20.0 and (tip.point.y - from.y).abs() < tip_reach + 20.0)
    for column in 0..columns by run_length {
      to = point_under(shape, column + run_length, row)
      for cell in 0..run_length {
        point = from.mix(to, F64(cell) / F64(run_length))
        var stress = gelatin.stress_at(point)
        for tip in nearby { stress += stress_around(tip, point) }
        pixels.extend(color_of(stress))
      }

      from = to
    }
  }

  pixels
}

fn point_under(shape: Shape, column: Int, row: Int) -> Vector {
  shape.point_under(corner + xy(F64(column) + 0.5, F64(row) + 0.5) * cell_size)
}

const tip_reach = 70.0

// A tip wears two lobes of stress, like a butterfly's wings. They're drawn from its drive, but
// other cracks don't feel them.
fn stress_around(tip: Tip, point: Vector) -> Stress {
  offset = point - tip.point
  away = offset.length() + 0.5
  if away > tip_reach { return Stress {} }
  spoke = offset / away
  fade = 1.0 - away / tip_reach
  lobe = spoke.cross(tip.heading).abs()
  Stress.favoring(spoke, 1.1 * tip.drive * lobe * fade * fade / away.sqrt())
}

// The light is held back by 14 nanometers for each unit of contrast in the stress.
const colors = List.filled_by(1200, quarters => interference(3.5 * F64(quarters)))

fn color_of(stress: Stress) -> [u8; 4] {
  colors[(4.0 * stress.contrast()).to_int_clamped(0, colors.size - 1)]
}

fn interference(delay: F64) -> [u8; 4] {
  [brightness(delay, 620.0), brightness(delay, 540.0), brightness(delay, 455.0), 255]
}

// Long delays wash out toward gray, since no light is of just one wavelength.
fn brightness(delay: F64, wavelength: F64) -> u8 {
  purity = (-delay / 3500.0).exp()
  level = 0.5 - 0.5 * purity * (2.0 * pi * delay / wavelength).cos()
  u8((14.0 + 240.0 * level.pow(1.3)).to_int_clamped(0, 255))
}

test "no stress is dark, and more goes through white and orange to blue" {
  shades = [0.0, 18.0, 28.0, 44.0].map(xx => color_of(Stress { xx }))
  expect shades[0] == [14, 14, 14, 255]
  expect shades[1].all(level => level > 200)
  expect shades[2][0] > 170 and shades[2][2] < 60
  expect shades[3][0] < 60 and shades[3][2] > 170
}
