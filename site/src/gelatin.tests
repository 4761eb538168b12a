import ./geometry { at_angle, up }
import ./grip { Paddles }
import ./scars { Stitch }

test "a layer is stiff, with a seam under it and round its ends, and none on top" {
  gelatin = Gelatin { layers: [Layer { left: 100.0, right: 200.0, y: 100.0 }] }
  upward = [88.0, 90.0, 93.0, 107.0, 109.0].map(y => gelatin.material_at(xy(150.0, y)))
  expect upward == [:soft, :seam, :stiff, :stiff, :soft]
  outward = [207.0, 209.0, 212.0].map(x => gelatin.material_at(xy(x, 100.0)))
  expect outward == [:stiff, :seam, :soft]
}

fn with_upright_scar() -> Gelatin {
  var gelatin = Gelatin {}
  for y in 0..100 {
    gelatin.scars.add(Stitch { point: xy(50.0, F64(y)), heading: up })
  }

  gelatin
}

fn strength_at(gelatin: Gelatin, point: Vector, heading: Vector) -> F64 {
  gelatin.spot_at(point, heading).strength(point, heading)
}

test "a scar is weak along its length, either way, but not across it or away from it" {
  gelatin = with_upright_scar()
  expect strength_at(gelatin, xy(50.0, 41.0), up).is_near(78.0, 1e-6)
  expect strength_at(gelatin, xy(50.0, 41.0), up * -1.0).is_near(78.0, 1e-6)
  expect strength_at(gelatin, xy(50.0, 41.0), xy(1.0, 0.0)).is_near(100.0, 1e-6)
  expect strength_at(gelatin, xy(56.0, 41.0), up) == 100.0
}

test "scarring a line again adds nothing to it" {
  var gelatin = with_upright_scar()
  for y in 0..99 {
    gelatin.scars.add(Stitch { point: xy(50.5, F64(y)), heading: up })
  }

  expect gelatin.scars.stitches().size == 50
}

test "a scar helps less from further off" {
  gelatin = with_upright_scar()

  // From 3 mm away, it takes 16/25 of its 22 off a step that heads onto it.
  onto = xy(-3.0, 8.0).normalize_or_zero()
  expect strength_at(gelatin, xy(53.0, 41.0), onto).is_near(85.92, 1e-6)
}

test "however many scars cross, gelatin keeps 78% of its strength, and gains none" (
  marks: List<(u8, u8, u8)>,
  degrees: u16,
) {
  var gelatin = Gelatin {}
  for (x, y, slant) in marks {
    point = xy(46.0 + F64(x) / 32.0, 46.0 + F64(y) / 32.0)
    gelatin.scars.add(Stitch { point, heading: at_angle(F64(slant).to_radians()) })
  }

  strength = strength_at(gelatin, xy(50.0, 50.0), at_angle(F64(degrees).to_radians()))
  expect 78.0 - 1e-9 <= strength <= 100.0
}

const low = Layer { left: 100.0, right: 200.0, y: 80.0 }
const high = Layer { left: 150.0, right: 300.0, y: 170.0 }

test "a tip feels every layer, whichever was poured first" {
  gelatin = Gelatin { layers: if each(true, false) { [low, high] } else { [high, low] } }
  y = each(low.y, high.y)
  upward = [-12.0, -10.0, 0.0, 9.0].map(offset => strength_at(gelatin, xy(175.0, y + offset), up))
  expect upward == [100.0, 32.0, 160.0, 100.0]

  // Just above each end, a layer adds 68 to the block's own slump of 8.
  for corner in [xy(93.0, 91.0), xy(207.0, 91.0), xy(143.0, 181.0), xy(307.0, 181.0)] {
    expect gelatin.spot_at(corner, up).stress.xx.is_near(76.0, 0.5)
  }
}

test "a stiff layer bears 145 of a full squeeze or stretch, and soft gelatin 50" {
  squeeze = each(-1.0, 1.0)
  gelatin = Gelatin {
    layers: [Layer { left: -60.0, right: 460.0, y: 100.0 }],
    grip: Grip { squeeze },
  }

  spot = gelatin.spot_at(xy(200.0, 91.5), up)
  expect spot.stress_at(xy(200.0, 92.5)).xx.is_near(8.0 - 145.0 * squeeze, 0.01)
  expect spot.stress_at(xy(201.0, 91.5)).xx.is_near(8.0 - 50.0 * squeeze, 0.01)
}

test "a tip feels the hands' whole stress where it stands, and a slight shear from uneven setting" (
  x: u8,
  y: u8,
) {
  var grip = Grip {}
  grip.jiggle(1.0)
  for _ in 0..5 {
    grip.tick(Paddles { left: 80, right: -20 }, xy(120.0, 100.0))
  }

  point = xy(F64(x), F64(y))
  rest = Gelatin { grip }.spot_at(point, up).stress - grip.stress_at(point)
  expect rest.xx == 0.0 and rest.yy == 0.0 and rest.xy.abs() <= 2.4 + 1e-9
}
