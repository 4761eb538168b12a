import ./crack { crack_along }
import ./gelatin { Layer }
import ./geometry { xy }

// Its seam is from 129 to 132 mm up.
const under_a_lid = Gelatin { layers: [Layer { left: 0.0, right: 400.0, y: 140.0 }] }

const leftward = xy(-1.0, 0.0)
const rightward = xy(1.0, 0.0)

test "a sill that has doubled back is no longer for it" {
  hairpin = [(leftward, 110), (xy(0.0, -1.0), 1), (rightward, 90)]
  expect sill_length(crack_along(xy(210.5, 131.5), hairpin, 90), under_a_lid) == 110
}
