import ./crack { crack_along, needle_height }
import ./gelatin { Layer }
import ./geometry { Vector, up, xy }
import ./grip { Paddles, ticks_per_second }

fn tick(edit block: Block, count: Int, paddles: Paddles, thumb: Vector?, pumping_at: F64?) {
  block.gelatin.grip.tick(paddles, thumb)
  block.move_cracks(pumping_at)
  if count % 2 == 0 { _ = block.erupt() }
}

fn pump(edit block: Block, drops: Size, x: F64 = 200.0) {
  var syringe = Cargo.mixed(drops)
  for count in 0..2 * drops {
    if count % 2 == 0 { block.inject(x, syringe.drip()) }
    tick(edit block, count, Paddles {}, none, x)
  }
}

fn run(edit block: Block, seconds: Int, paddles: Paddles = Paddles {}, thumb: Vector? = none) {
  for count in 0..seconds * ticks_per_second { tick(edit block, count, paddles, thumb, none) }
}

fn only_crack(block: Block) -> Crack {
  [pocket] = block.pockets else panic("there are {block.pockets.size} cracks")
  pocket.crack
}

// Where a shot of 60 drops comes out.
fn vent_after(edit block: Block, paddles: Paddles = Paddles {}, needle_x: F64 = 200.0) -> Int {
  var known = block.vents
  pump(edit block, 60, x: needle_x)
  run(edit block, 20, paddles: paddles)
  [vent] =
    block.vents.keys().filter(x => known.get(x) != block.vents.get(x)) else panic("no one vent")
  vent
}

const shelf = Layer { left: 140.0, right: 280.0, y: 130.0 }

test "a crack pinches shut behind as it rises, and leaves a scar from the needle to the vent" {
  var block = Block(Gelatin {})
  pump(edit block, 60)
  expect only_crack(block).point(:tail) == xy(200.0, needle_height)
  run(edit block, 3)
  expect only_crack(block).point(:tail).y > 90.0 and 50.0 < only_crack(block).length() < 70.0
  expect block.inside() == Cargo { syrup: 60, glitter: 30 } and block.erupted() == Cargo {}

  run(edit block, 8)
  expect block.pockets.is_empty() and block.erupted() == Cargo { syrup: 60, glitter: 30 }
  heights = block.gelatin.scars.stitches().map(stitch => stitch.point.y).sorted()
  expect heights[0] == needle_height and heights[heights.size - 1] > 236.0
  expect every i in 1..heights.size { heights[i] - heights[i - 1] < 2.5 }
}

test "a small shot stalls until another joins it" {
  var block = Block(Gelatin {})
  pump(edit block, 14)
  run(edit block, 20)
  expect only_crack(block).point(:head).y < 50.0
  pump(edit block, 14)
  run(edit block, 20)
  expect block.erupted() == Cargo { syrup: 28, glitter: 14 }
}

test "a crack bends toward the paddle that pushes" {
  var untouched = Block(Gelatin {}), left = Block(Gelatin {}), right = Block(Gelatin {})
  expect 190 < vent_after(edit untouched) < 210
  expect vent_after(edit left, paddles: Paddles { left: 50, right: -50 }) < 110
  expect vent_after(edit right, paddles: Paddles { left: -50, right: 50 }) > 290
}

test "a hard squeeze lays a crack flat, and a stretch stands it up again" {
  var block = Block(Gelatin {})
  pump(edit block, 60)
  run(edit block, 15, paddles: Paddles { left: 100, right: 100 })
  expect only_crack(block).rise(:head) < 0.3 * only_crack(block).length()
  run(edit block, 20, paddles: Paddles { left: -100, right: -100 })
  expect block.erupted().syrup == 60
}

test "a crack curves toward a thumb, and is held there" {
  var block = Block(Gelatin {})
  pump(edit block, 60)
  run(edit block, 15, thumb: xy(280.0, 150.0))
  expect (only_crack(block).point(:head) - xy(280.0, 150.0)).length() < 15.0
}

test "syrup spreads both ways under a stiff layer, and more of it escapes round the end" {
  var block = Block(Gelatin { layers: [shelf] })
  pump(edit block, 60)
  run(edit block, 10)
  sill = only_crack(block)
  expect sill.path.all(point => 119.0 < point.y < 122.0)
  expect sill.path.any(point => point.x < 160.0) and sill.path.any(point => point.x > 240.0)

  pump(edit block, 40)
  run(edit block, 25)
  expect block.erupted().syrup > 50 and block.vents.keys().all(x => x < 145 or x > 275)
}

test "stretching the block lets a crack split a stiff layer" {
  var block = Block(Gelatin { layers: [shelf] })
  expect 190 < vent_after(edit block, paddles: Paddles { left: -100, right: -100 }) < 210
}

test "stretching the block lets a sill break out through its roof" {
  var block = Block(Gelatin { layers: [Layer { left: 0.0, right: 400.0, y: 130.0 }] })
  pump(edit block, each(30, 150, 600))
  run(edit block, 15)
  expect block.erupted().is_empty()
  run(edit block, 40, paddles: Paddles { left: -100, right: -100 })
  expect block.inside().is_empty()
}

test "a later crack follows a scar with no steering, and one that starts far from it doesn't" {
  var block = Block(Gelatin {})
  steered = vent_after(edit block, paddles: Paddles { left: -25, right: 25 })
  expect steered > 260
  expect (vent_after(edit block) - steered).abs() <= 5
  expect 90 < vent_after(edit block, needle_x: 100.0) < 110
}

test "syrup goes into the crack that's on the needle, and one a millimeter away gets none" {
  var block = Block(Gelatin {})
  for x in [200.0, 201.0, 200.0, 160.0] { block.inject(x, Cargo.mixed(2)) }
  expect block.pockets.map(pocket => (pocket.crack.point(:tail).x, pocket.crack.cargo.syrup))
    == [(200.0, 4), (201.0, 2), (160.0, 2)]
}

test "a crack that has left the needle behind gets no more from it" {
  var block = Block(Gelatin {})
  pump(edit block, 60)
  run(edit block, 3)
  block.inject(200.0, Cargo.mixed(2))
  expect block.pockets.map(pocket => pocket.crack.cargo.syrup) == [60, 2]
}

// A block with two cracks: an upright one, and a fresh nick of 4 drops that's `gap` to its side.
fn nick_beside_a_crack(gap: F64) -> Block {
  var block = Block(Gelatin {})
  pump(edit block, 14)
  block.inject(200.0 + gap, Cargo.mixed(4))
  block
}

test "a crack drains into a higher one that it meets, a drop a tick, and not across a gap" {
  gap = each(-3.0, -2.0, 2.0, 3.0)
  var block = nick_beside_a_crack(gap)
  for _ in 0..2 { block.move_cracks(200.0) }
  held = block.pockets.map(pocket => (pocket.crack.cargo.syrup, pocket.crack.cargo.glitter))
  expect held == if gap.abs() < 2.5 { [(16, 8), (2, 1)] } else { [(14, 7), (4, 2)] }
}

test "a jiggle spreads a stalled sill at its tail as well as its head" {
  var block = Block(Gelatin { layers: [Layer { left: 0.0, right: 400.0, y: 130.0 }] })
  pump(edit block, 60)
  run(edit block, 15)
  stalled = only_crack(block)
  run(edit block, 3)
  expect only_crack(block) == stalled

  block.gelatin.grip.jiggle(1.0)
  run(edit block, 3)
  for end in End.all {
    expect (only_crack(block).point(end).x - 200.0).abs()
      > (stalled.point(end).x - 200.0).abs() + 1.5
  }
}

test "a pumping needle holds open its own crack, and no other" {
  var block = Block(Gelatin {})
  pump(edit block, 60)
  var elsewhere = copy block
  for _ in 0..ticks_per_second {
    block.move_cracks(200.0)
    elsewhere.move_cracks(100.0)
  }

  expect only_crack(block).point(:tail).y == needle_height
  expect only_crack(elsewhere).point(:tail).y > 30.0
}

test "a tail closes until the syrup presses on it by 6, and no further" {
  var block = Block(Gelatin {})
  pump(edit block, 60)
  var crack = only_crack(block), gelatin = Gelatin {}
  while crack.grow(:head, gelatin) is :grew(_) {}
  var longer = crack
  for _ in 0..100 {
    if crack.drive(:tail) < 6.0 { longer = crack }
    close_behind(edit crack, edit gelatin)
  }

  expect crack.drive(:tail) >= 6.0 and crack.path == longer.path[1..]
}

const lid = Layer { left: 0.0, right: 400.0, y: 130.0 }

fn holding(cracks: [Crack]) -> Block {
  var block = Block(Gelatin { layers: [lid] })
  for crack in cracks {
    block.pockets.push(Pocket { crack })
    block.injected.add(crack.cargo)
  }

  block
}

test "a sill whose head has dipped and come back up goes on spreading there" {
  (leftward, down) = (xy(-1.0, 0.0), xy(0.0, -1.0))
  legs = [(leftward, 60), (down, 3), (leftward, 1), (up, 2)]
  var block = holding([crack_along(xy(396.5, 121.9999), legs, 120)])
  run(edit block, 15)
  expect only_crack(block).path.any(point => point.x < 280.0)
}

test "a crack drains into a higher one whose end has run into its side" {
  sill = crack_along(xy(170.0, 60.0), [(xy(1.0, 0.0), 60)], 40)
  dike = crack_along(xy(200.0, 61.0), [(up, 20)], 20)
  var block = holding([sill, dike])
  for _ in 0..2 { block.move_cracks(none) }
  expect block.pockets.map(pocket => pocket.crack.cargo.syrup) == [38, 22]
}

test "a drop of syrup starts a stuck crack's three seconds again" {
  var block = Block(Gelatin {})
  pump(edit block, 4)
  run(edit block, 10)
  head = only_crack(block).point(:head)
  expect block.pockets[0].is_stuck()
  block.inject(200.0, Cargo.mixed(1))
  run(edit block, 2)
  expect not block.pockets[0].is_stuck()
  run(edit block, 1)
  expect block.pockets[0].is_stuck() and (only_crack(block).point(:head) - head).length() <= 2.0
}
