import ../block { Spurt }
import ../grip { Grip, Paddles, tick_seconds }
import ./shape { picture_height, picture_width }

// Where each fleck that has erupted belongs in the picture.
pub fn places_on_top(shape: Shape, vents: Map<Int, Cargo>, spray: Spray) -> List<Vector> {
  piled = depths(vents)
  List.filled_by(spray.flecks.size, i => fleck_place(shape, piled, spray.flecks[i], i))
}

// Runs a fountain for two seconds, over a mound of so many drops.
fn expect_flecks_in_picture(vent: Int, drops: Size, paddles: Paddles, jiggles: [u8]) {
  var vents = Map<Int, Cargo>(), grip = Grip {}, spray = Spray()
  vents[vent] = Cargo.mixed(drops)
  for tick in 0..120 {
    if jiggles.any(at => at == tick) { grip.jiggle(1.0) }
    grip.tick(paddles, none)
    if tick % 2 == 0 {
      spray.add(Spurt { vent, drop: Cargo { syrup: 1, glitter: 1 } })
    }

    spray.tick()
    for place in places_on_top(Shape.of(grip, F64(tick) * tick_seconds), vents, spray) {
      expect 0.5 <= place.x <= picture_width - 0.5 and 0.5 <= place.y <= picture_height - 0.5
    }
  }
}

test "the fountain over a deep mound on a squeezed block keeps its flecks in the picture" {
  expect_flecks_in_picture(200, 240, Paddles { left: 100, right: 100 }, [])
}

type Vent = Int where 3 <= it <= 397
type Spilled = Int where 0 <= it <= 1200

test "any fountain keeps its flecks in the picture, however the block is handled" (
  vent: Vent,
  drops: Spilled,
  paddles: Paddles,
  jiggles: List<u8>,
) {
  set_time_limit(120s)
  expect_flecks_in_picture(vent, drops, paddles, jiggles)
}

test "a full syringe by a side leaves a mound that rounds off, and glitter that thins out across it" {
  vent = each(20, 380)
  var vents = Map<Int, Cargo>(), spray = Spray(), syringe = Cargo.mixed(1200)
  vents[vent] = copy syringe
  for tick in 0..2700 {
    if tick % 2 == 0 { spray.add(Spurt { vent, drop: syringe.drip() }) }
    spray.tick()
  }

  // Both of these are measured in from that side.
  piled = if vent == 20 { depths(vents) } else { depths(vents).reversed() }
  places = spray.flecks.map(it => if vent == 20 { it.point.x } else { block_width - it.point.x })
  expect piled[0] == 0.0 and piled[25] > 25.0
  expect every x in 1..25 { piled[x] - piled[x - 1] > piled[x + 1] - piled[x] > 0.0 }

  bands = List.filled_by(5, band => places.count(x => (x / 25.0).floor() == F64(band)))
  expect every band in 1..5 { bands[band - 1] > bands[band] > bands[band - 1] / 8 }
  expect places.size == 600 and places.all(x => piled[column_of(x)] > 0.0)
  expect places.count(x => x < 4.0) < 20
}
