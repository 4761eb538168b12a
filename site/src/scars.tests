import ./geometry { at_angle, up, xy }

fn scarred(stitches: [Stitch]) -> Scars {
  var scars = Scars()
  for stitch in stitches { scars.add(stitch) }
  scars
}

fn upright_at(x: F64, y: F64) -> Stitch { Stitch { point: xy(x, y), heading: up } }

// A place in a patch 16 mm wide, which is small enough for stitches to crowd each other.
fn in_patch(x: u8, y: u8) -> Vector { xy(42.0 + F64(x) / 16.0, 42.0 + F64(y) / 16.0) }

test "the squares find the same stitches as a look at every one would" (
  marks: List<(u8, u8, u8)>,
  x: u8,
  y: u8,
) {
  var scars = Scars()
  for (across, along, degrees) in marks {
    scars.add(Stitch {
      point: in_patch(across, along),
      heading: at_angle(F64(degrees).to_radians()),
    })
  }

  point = in_patch(x, y)
  plainly = scars.stitches().filter(stitch => (stitch.point - point).length() < 5.0)
  found = scars.near(point)
  expect found.size == plainly.size and plainly.all(stitch => found.has(stitch))
}

test "a scar is felt from 4.9 mm away on every side, and not from 5.1" {
  side = at_angle(F64(45 * each(0..8)).to_radians())
  scars = scarred([upright_at(52.5, 52.5)])
  expect scars.near(xy(52.5, 52.5) + side * 4.9).size == 1
  expect scars.near(xy(52.5, 52.5) + side * 5.1).is_empty()
}

test "a crack that crosses a scar leaves its own, and one that runs back down it doesn't" {
  first = upright_at(50.0, 50.0)
  expect scarred([first, Stitch { ..first, heading: xy(1.0, 0.0) }]).stitches().size == 2
  expect scarred([first, Stitch { ..first, heading: up * -1.0 }]).stitches() == [first]
}

test "a trail leads onto the nearest scar ahead, and never back to one that's been passed" {
  scars = scarred([upright_at(47.0, 52.0), upright_at(51.0, 52.0)])
  trail = scars.trail_from(xy(50.0, 50.0), up) else panic("no trail")
  expect trail.closeness.is_near(1.0 - 1.0 / 25.0, 1e-9)
  expect (trail.heading.x / trail.heading.y).is_near(1.0 / 8.0, 1e-9)
  expect scars.trail_from(xy(50.0, 53.0), up) is none
}
