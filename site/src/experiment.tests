import ./bench { run }
import ./goal { Outcome }
import ./grip { Paddles }

fn start(experiment: Experiment, shots: Int, needle_x: NeedleX? = none) -> Bench {
  var bench = experiment.pour()
  bench.move_needle(needle_x else experiment.needle_x)
  for _ in 0..shots { bench.shoot() }
  bench
}

fn outcome(experiment: Experiment, bench: Bench) -> Outcome { goal_of(experiment).outcome(bench) }

const stretch = Paddles { left: -100, right: -100 }

test "no experiment is solved just by injecting" {
  experiment = Experiment.all[each(0..Experiment.all.size)]
  var bench = start(experiment, each(1, 2, 3, 8))
  for _ in 0..40 {
    run(edit bench, 1.0)
    expect outcome(experiment, bench) != :reached
  }
}

test "Steer is solved by pushing the right paddle part of the way in" {
  var bench = start(:steer, each(1, 2, 3))
  bench.paddles.right = 40
  run(edit bench, 25.0)
  expect outcome(:steer, bench) == :reached
}

test "Thumb is solved by pressing under the flags, and letting go" {
  var bench = start(:thumb, each(1, 2, 3))
  bench.thumb = xy(135.0, 215.0)
  run(edit bench, 20.0)
  bench.thumb = none
  run(edit bench, 10.0)
  expect outcome(:thumb, bench) == :reached
}

test "Sill is solved by filling it from under the middle of the layer" {
  var bench = start(:sill, 6, needle_x: each(200, 215, 230))
  var longest = 0
  for _ in 0..80 {
    run(edit bench, 0.2)
    longest = max(longest, Goal.sill(20).progress(bench.block))
  }

  expect 20 <= longest <= 27
}

test "Lid is solved by stretching, even after the syrup has pooled" {
  var bench = start(:lid, each(2, 6))
  run(edit bench, each(0.0, 15.0))
  bench.paddles = stretch
  run(edit bench, 25.0)
  expect outcome(:lid, bench) == :reached
}

test "Shake is solved by jiggling again and again" {
  var bench = start(:shake, 1)
  for _ in 0..30 {
    bench.jiggle()
    run(edit bench, 1.0)
  }

  expect outcome(:shake, bench) == :reached
}

test "Scars is solved from the foot of one scar, and not from the others or from under the flags" {
  needle_x: NeedleX = each(70, 112, 118, 165, 245, 360)
  var bench = start(:scars, each(1, 2), needle_x: needle_x)
  run(edit bench, 25.0)
  expect (outcome(:scars, bench) == :reached) == (needle_x is 112 | 118)
}

test "after a miss has healed, the next shot comes out between the flags of Steer or Scars" {
  (experiment, push, needle_x, vents) =
    each((Experiment.steer, 40, 150, [152, 311]), (Experiment.scars, 0, 115, [42, 245]))
  var bench = start(experiment, 1)
  run(edit bench, 50.0)
  bench.heal()
  bench.paddles.right = push
  bench.move_needle(needle_x)
  run(edit bench, 1.0)
  bench.shoot()
  run(edit bench, 50.0)
  expect bench.block.vents.keys() == vents and outcome(experiment, bench) == :reached
}

test "healing leaves Scars with just its old scars, even after a crack has crossed or followed one" {
  var bench = start(:scars, 1, needle_x: each(40, 70, 115, 140, 245))
  run(edit bench, 50.0)
  poured = Experiment.scars.pour().block.gelatin.scars
  expect bench.block.can_heal() == (bench.block.gelatin.scars.stitches() != poured.stitches())
  bench.heal()
  expect bench.block.gelatin.scars == poured and not bench.block.can_heal()
}

test "Diamonds is solved by leading a crack between the layers, and then stretching" {
  var bench = start(:diamonds, 4)
  bench.paddles.right = 80
  bench.thumb = xy(300.0, 150.0)
  while not bench.block.pockets.any(pocket => pocket.crack.point(:head).x > 280.0)
      and bench.seconds() < 30.0 {
    run(edit bench, 0.2)
  }

  bench.thumb = none
  bench.paddles = stretch
  run(edit bench, 15.0)
  expect outcome(:diamonds, bench) == :reached
}

test "a goal is out of reach just when too little glitter is left" {
  // Each shot has 15 flecks, and misses. The fifth is the syringe's last.
  var bench = start(:steer, 4)
  run(edit bench, 20.0)
  expect outcome(:steer, bench) == :open
  bench.shoot()
  run(edit bench, 3.0)
  expect outcome(:steer, bench) == :open
  run(edit bench, 20.0)
  expect outcome(:steer, bench) == :out_of_reach
}

fn tools_in(experiment: Experiment) -> List<Tool> {
  Tool.all.filter(tool => allows(experiment, tool))
}

test tools_in {
  :steer    => [:paddles]
  :thumb    => [:thumb]
  :sill     => [:needle]
  :lid      => [:paddles]
  :shake    => [:thumb]
  :scars    => [:needle]
  :diamonds => [:paddles, :thumb]
}

test "two short sills don't add up to a long one" {
  var bench = start(:sill, 1, needle_x: 140)
  run(edit bench, 15.0)
  first = Goal.sill(20).progress(bench.block)
  bench.move_needle(290)
  bench.shoot()
  run(edit bench, 15.0)
  expect bench.block.pockets.size == 2 and first >= 4
  expect Goal.sill(20).progress(bench.block) <= first + 1
}

test "a sill is out of reach once all the syrup has erupted, and not while some is inside" {
  var bench = start(:sill, 8)
  run(edit bench, 8.0)
  expect bench.syringe.is_empty() and outcome(:sill, bench) == :open
  run(edit bench, 20.0)
  expect outcome(:sill, bench) == :out_of_reach
}

// Fills one sill and lets it settle, and then another.
fn two_sills(first_x: NeedleX, first_shots: Int, second_x: NeedleX, second_shots: Int) -> Bench {
  var bench = start(:sill, first_shots, needle_x: first_x)
  run(edit bench, 15.0)
  bench.move_needle(second_x)
  for _ in 0..second_shots { bench.shoot() }
  run(edit bench, 45.0)
  bench
}

test "a sill that spreads into another makes one sill with it" {
  bench = two_sills(190, 1, 240, 1)
  expect bench.block.pockets.map(pocket => pocket.crack.cargo.syrup) == [60]
}

type UnderLayer = Int where 120 <= it <= 310
type Shots = Int where 1 <= it <= 3

test "any two sills end up apart or as one, and lie still" (
  first: (UnderLayer, Shots),
  second: (UnderLayer, Shots),
) {
  set_time_limit(120s)
  var bench = two_sills(first.0, first.1, second.0, second.1)
  cracks = bench.block.pockets.map(pocket => pocket.crack)
  expect cracks.all(crack => cracks.count(other => crack.touches(other)) == 1)
  run(edit bench, 1.0)
  expect bench.block.pockets.map(pocket => pocket.crack) == cracks
}
