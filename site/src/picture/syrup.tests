import ../crack { crack_along }
import ../geometry { at_angle, distance }

type Length = Int where 1 <= it <= 100
type Drops = Int where 2 <= it <= 1200

test "each fleck of any crack is within its outline, at a place of its own" (
  length: Length,
  drops: Drops,
  degrees: u8,
  ticks: u16,
) {
  heading = at_angle((F64(degrees) * 1.5).to_radians())
  crack = crack_along(xy(200.0, 120.0), [(heading, length)], drops)
  points =
    List.filled_by(crack.cargo.glitter, fleck => fleck_point(crack, fleck, F64(ticks) / 60.0))
  expect Set.of(points.map(point => "{point.x} {point.y}")).size == points.size
  for point in points {
    offset = point - crack.point(:tail)
    along = 2.0 * offset.dot(heading) / crack.length() - 1.0
    expect along.abs() < 1.0
      and offset.dot(heading.perpendicular()).abs() < half_width(crack, along)
  }
}
