import ./crack { End, needle_height }
import ./gelatin { Layer }
import ./geometry { block_height, distance, xy }
import ./grip { Push, ticks_per_second }

pub fn run(edit bench: Bench, seconds: F64) {
  for _ in 0..(seconds * F64(ticks_per_second)).round().to_int_clamped(0, 9999) { _ = bench.tick() }
}

test "a tap gives one shot, and holding the plunger gives 30 drops a second" {
  var bench = Bench(Gelatin {}, 200, 200)
  bench.shoot()
  run(edit bench, 2.0)
  expect bench.block.injected == Cargo { syrup: 30, glitter: 15 }

  bench.shoot()
  bench.is_plunger_held = true
  run(edit bench, 3.0)
  bench.is_plunger_held = false
  run(edit bench, 1.0)
  expect bench.syringe == Cargo { syrup: 80, glitter: 40 }
}

test "the syringe gives what it has left, and stops" {
  var bench = Bench(Gelatin {}, 20, 200)
  bench.shoot()
  bench.is_plunger_held = true
  run(edit bench, 2.0)
  expect bench.block.injected.syrup == 20 and not bench.is_pumping()
}

test "the needle only moves between shots" {
  var bench = Bench(Gelatin {}, 200, 200)
  bench.shoot()
  bench.move_needle(100)
  expect bench.needle_x == 200
  run(edit bench, 1.0)
  bench.move_needle(100)
  expect bench.needle_x == 100
}

fn shoot_and_settle(edit bench: Bench) {
  bench.shoot()
  run(edit bench, 50.0)
}

const one_shot = Cargo { syrup: 30, glitter: 15 }

test "a second shot goes where a paddle steers it after healing, and otherwise follows the first" {
  var bench = Bench(Gelatin {}, 1200, 150)
  expect not bench.block.can_heal()
  shoot_and_settle(edit bench)
  bench.paddles.right = 25
  run(edit bench, 1.0)
  expect bench.block.can_heal()

  var unhealed = copy bench
  shoot_and_settle(edit unhealed)
  expect unhealed.block.vents.keys() == [152] and unhealed.block.erupted().syrup == 60

  bench.heal()
  expect not bench.block.can_heal() and bench.block.gelatin.scars.stitches().is_empty()
  shoot_and_settle(edit bench)
  expect bench.block.vents.keys() == [152, 256]
    and bench.block.vents.values() == [one_shot, one_shot]
  expect bench.syringe.syrup == 1140
}

test "a sill outlasts healing with all that it holds, and can still be made to erupt" {
  var bench = Bench(Gelatin { layers: [Layer { left: 0.0, right: 400.0, y: 130.0 }] }, 30, 200)
  shoot_and_settle(edit bench)
  pooled = copy bench.block.pockets
  bench.heal()
  expect bench.block.pockets == pooled and bench.block.inside() == one_shot
  expect bench.block.gelatin.scars.stitches().is_empty() and not bench.block.can_heal()

  bench.paddles = Paddles { left: -100, right: -100 }
  run(edit bench, 40.0)
  expect bench.block.erupted() == one_shot
}

test "a crack that has emptied but not yet closed is healed too, and leaves no scar afterward" {
  var bench = Bench(Gelatin {}, 30, 200)
  bench.shoot()
  while bench.block.erupted() != one_shot and bench.seconds() < 50.0 { _ = bench.tick() }
  expect bench.block.pockets.size == 1
  bench.heal()
  run(edit bench, 1.0)
  expect bench.block.pockets.is_empty() and bench.block.gelatin.scars.stitches().is_empty()
}

test "healing at every tick of a shot spills none of it" {
  var bench = Bench(Gelatin {}, 60, 200)
  bench.shoot()
  for _ in 0..20 * ticks_per_second {
    _ = bench.tick()
    bench.heal()
  }

  expect bench.block.erupted() == one_shot and bench.syringe == one_shot
}

type Move = shoot | jiggle | paddles(Push, Push) | thumb(u8, u8) | lift_thumb | needle(NeedleX)

fn make(edit bench: Bench, move: Move) {
  match move {
    :shoot => bench.shoot()
    :jiggle => bench.jiggle()
    :paddles(left, right) => bench.paddles = Paddles { left, right }
    :thumb(x, y) => bench.thumb = xy(F64(x) * 400.0 / 255.0, F64(y) * 240.0 / 255.0)
    :lift_thumb => bench.thumb = none
    :needle(x) => bench.move_needle(x)
  }
}

test "however it's handled, cracks stay whole and in the block, and syrup only leaves by the top" (
  moves: [Move; 8],
) {
  set_time_limit(120s)
  layers = [Layer { left: 60.0, right: 250.0, y: 110.0 }]
  var bench = Bench(Gelatin { layers }, 300, 200)
  for move in moves {
    make(edit bench, move)
    bench.shoot()
    run(edit bench, 1.5)
    for pocket in bench.block.pockets {
      path = pocket.crack.path
      expect path.all(point => 3.0 <= point.x <= 397.0 and 3.0 <= point.y < block_height + 1.0)
      expect every i in 1..path.size { distance(path[i - 1], path[i]).is_near(1.0, 1e-6) }
    }

    stitches = bench.block.gelatin.scars.stitches()
    for x, _ in bench.block.vents {
      vent = xy(F64(x), block_height)
      expect stitches.any(stitch => distance(stitch.point, vent) < 4.0)
        or bench.block.pockets.any(pocket => pocket.crack.path.any(it => distance(it, vent) < 2.0))
    }
  }
}

test "four shots that stall apart each keep their own syrup and glitter" {
  var bench = Bench(Gelatin {}, 1200, 150)
  bench.paddles = Paddles { left: 100, right: 100 }
  run(edit bench, 1.0)
  for x in [50, 150, 250, 350] {
    bench.move_needle(x)
    bench.shoot()
    run(edit bench, 3.0)
  }

  run(edit bench, 17.0)
  expect bench.block.pockets.map(pocket => pocket.crack.cargo)
    == List.filled(4, Cargo { syrup: 30, glitter: 15 })
}

fn has_end_near(crack: Crack, points: [Vector]) -> Bool {
  End.all.any(end => points.any(point => distance(crack.point(end), point) < 5.0))
}

// Runs a tick. A crack that's clear of the others, the needle and the top has to keep all that it
// had, in itself or in a sheet that splits off it.
fn expect_no_jump(edit bench: Bench) {
  cracks = bench.block.pockets.map(pocket => pocket.crack)
  needle = xy(F64(bench.needle_x), needle_height)
  _ = bench.tick()
  for crack in cracks {
    ends = End.all.map(end => crack.point(end))
    met = cracks.count(other => has_end_near(crack, other.path) or has_end_near(other, crack.path))
    if met > 1 or has_end_near(crack, [needle]) or ends.any(end => end.y > 238.0) { continue }
    var kept = Cargo {}
    for pocket in bench.block.pockets {
      if ends.any(end => distance(end, pocket.crack.point(:tail)) < 2.5) {
        kept.add(pocket.crack.cargo)
      }
    }

    expect kept == crack.cargo
  }
}

test "however many cracks there are, syrup never jumps to or from one that has met no other" (
  shots: [(NeedleX, Move); 8],
) {
  set_time_limit(120s)
  var bench = Bench(Gelatin { layers: [Layer { left: 60.0, right: 250.0, y: 110.0 }] }, 600, 200)
  for (needle_x, move) in shots {
    bench.move_needle(needle_x)
    make(edit bench, move)
    bench.shoot()
    for _ in 0..90 { expect_no_jump(edit bench) }
  }
}

test "however it's handled, it can heal just when that changes something, and healing loses nothing" (
  turns: [(Move, u8); 8],
) {
  set_time_limit(120s)
  var bench = Bench(Gelatin { layers: [Layer { left: 60.0, right: 250.0, y: 110.0 }] }, 300, 200)
  bench.shoot()
  for (move, ticks) in turns {
    make(edit bench, move)
    for _ in 0..ticks { _ = bench.tick() }
    unhealed = copy bench
    bench.heal()
    expect unhealed.block.can_heal() == (bench != unhealed) and not bench.block.can_heal()
    expect bench.block.inside() == unhealed.block.inside()
    expect bench.block.gelatin.scars.stitches().is_empty()
  }
}
