// The parts of the bench that a pointer can take hold of, and where they are in the picture.
import ./geometry { Vector, block_height, block_width, distance, xy }
import ./picture/shape { Shape, origin }

pub table Side | x: F64      | inward: F64 {
  left         | 0.0         | 1.0
  right        | block_width | -1.0
}

pub type Part = gelatin | paddle(Side) | needle | plunger

// The middle of the syringe, which lies under the stand, and how far it reaches each way.
pub const syringe_place = origin + xy(290.0, 52.0)
const syringe_reach = xy(110.0, 13.0)

pub fn needle_place(needle_x: Int) -> Vector { origin + xy(F64(needle_x), 23.0) }

// `place` is in the picture. The targets are generous, for the sake of fingers.
pub fn part_at(place: Vector, shape: Shape, needle_x: Int) -> Part? {
  if distance(place, needle_place(needle_x)) < 20.0 { return some(:needle) }
  from_syringe = (place - syringe_place).abs()
  if from_syringe.x < syringe_reach.x and from_syringe.y < syringe_reach.y { return some(:plunger) }

  point = shape.point_under(place)
  if point.y < 0.0 or point.y > block_height + 25.0 { return none }
  if point.x < 4.0 { return some(:paddle(:left)) }
  if point.x > block_width - 4.0 { :paddle(:right) } else { :gelatin }
}

// The point of the block that's nearest to a place in the picture.
pub fn thumb_point(place: Vector, shape: Shape) -> Vector { within_block(shape.point_under(place)) }

pub fn within_block(point: Vector) -> Vector {
  point.max(Vector.zero()).min(xy(block_width, block_height))
}

test "each part is found where it's drawn" {
  places = [xy(260.0, 200.0), xy(40.0, 150.0), xy(480.0, 150.0), xy(210.0, 330.0), xy(350.0, 356.0)]
  found = places.filter_map(place => part_at(place, Shape {}, 150))
  expect found == [:gelatin, :paddle(:left), :paddle(:right), :needle, :plunger]
  expect part_at(xy(260.0, 10.0), Shape {}, 150) is none
}

test "a paddle is found where it has been pushed to" {
  expect part_at(xy(75.0, 90.0), Shape {}, 150) is some(:gelatin)
  expect part_at(xy(75.0, 90.0), Shape { squeeze: 1.0 }, 150) is some(:paddle(:left))
}
