import ./geometry { up }
import ./scars { Stitch }

test "a layer is stiff, with a seam under it and round its ends, and none on top" {
  gelatin = Gelatin { layers: [Layer { left: 100.0, right: 200.0, y: 100.0 }] }
  upward = [88.0, 90.0, 93.0, 107.0, 109.0].map(y => gelatin.material_at(xy(150.0, y)))
  expect upward == [:soft, :seam, :stiff, :stiff, :soft]
  outward = [207.0, 209.0, 212.0].map(x => gelatin.material_at(xy(x, 100.0)))
  expect outward == [:stiff, :seam, :soft]
}

fn with_upright_scar() -> Gelatin {
  var gelatin = Gelatin {}
  for y in 0..100 {
    gelatin.scars.add(Stitch { point: xy(50.0, F64(y)), heading: up })
  }

  gelatin
}

fn strength_at(gelatin: Gelatin, point: Vector, heading: Vector) -> F64 {
  gelatin.spot_at(point, heading).strength(point, heading)
}

test "a scar is weak along its length, either way, but not across it or away from it" {
  gelatin = with_upright_scar()
  expect strength_at(gelatin, xy(50.0, 41.0), up).is_near(78.0, 1e-6)
  expect strength_at(gelatin, xy(50.0, 41.0), up * -1.0).is_near(78.0, 1e-6)
  expect strength_at(gelatin, xy(50.0, 41.0), xy(1.0, 0.0)).is_near(100.0, 1e-6)
  expect strength_at(gelatin, xy(56.0, 41.0), up) == 100.0
}

test "scarring a line again adds nothing to it" {
  var gelatin = with_upright_scar()
  for y in 0..99 {
    gelatin.scars.add(Stitch { point: xy(50.5, F64(y)), heading: up })
  }

  expect gelatin.scars.stitches().size == 50
}
