import ./crack { crack_along }
import ./gelatin { Layer }
import ./geometry { Vector, xy }

// Its seam is from 129 to 132 mm up.
const under_a_lid = Gelatin { layers: [Layer { left: 0.0, right: 400.0, y: 140.0 }] }

const leftward = xy(-1.0, 0.0)
const rightward = xy(1.0, 0.0)

test "a sill that has doubled back is no longer for it" {
  hairpin = [(leftward, 110), (xy(0.0, -1.0), 1), (rightward, 90)]
  expect sill_length(crack_along(xy(210.5, 131.5), hairpin, 90), under_a_lid) == 110
}

type Leg = Int where -40 <= it <= 40

test "however a sill winds, it's as long as the stretch of the layer that it lies under" (
  legs: [Leg; 4],
) {
  var route: List<(Vector, Int)> = [(rightward, 1)]
  for at, leg in legs {
    route.push((xy(0.0, if at % 2 == 0 { -1.0 } else { 1.0 }), 1))
    route.push((if leg < 0 { leftward } else { rightward }, leg.abs()))
  }

  sill = crack_along(xy(200.5, 131.5), route, 90)
  places = sill.path.map(point => point.x).sorted()
  width = places[places.size - 1] - places[0]
  expect F64(sill_length(sill, under_a_lid)) == width
}
