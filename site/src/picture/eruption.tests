import ../block { Spurt }
import ../grip { Grip, Paddles, tick_seconds }
import ./shape { picture_height, picture_width }

// Where each fleck that has erupted belongs in the picture.
pub fn places_on_top(shape: Shape, vents: Map<Int, Cargo>, spray: Spray) -> List<Vector> {
  piled = depths(vents)
  List.filled_by(spray.flecks.size, i => fleck_place(shape, piled, spray.flecks[i], i))
}

// Runs a fountain for two seconds, over a mound of so many drops.
fn expect_flecks_in_picture(vent: Int, drops: Size, paddles: Paddles, jiggles: [u8]) {
  var vents = Map<Int, Cargo>(), grip = Grip {}, spray = Spray()
  vents[vent] = Cargo.mixed(drops)
  for tick in 0..120 {
    if jiggles.any(at => at == tick) { grip.jiggle(1.0) }
    grip.tick(paddles, none)
    if tick % 2 == 0 {
      spray.add(Spurt { vent, drop: Cargo { syrup: 1, glitter: 1 } })
    }

    spray.tick()
    for place in places_on_top(Shape.of(grip, F64(tick) * tick_seconds), vents, spray) {
      expect 0.5 <= place.x <= picture_width - 0.5 and 0.5 <= place.y <= picture_height - 0.5
    }
  }
}

test "the fountain over a deep mound on a squeezed block keeps its flecks in the picture" {
  expect_flecks_in_picture(200, 240, Paddles { left: 100, right: 100 }, [])
}

type Vent = Int where 3 <= it <= 397
type Spilled = Int where 0 <= it <= 1200

test "any fountain keeps its flecks in the picture, however the block is handled" (
  vent: Vent,
  drops: Spilled,
  paddles: Paddles,
  jiggles: List<u8>,
) {
  set_time_limit(120s)
  expect_flecks_in_picture(vent, drops, paddles, jiggles)
}
