import ./bench { NeedleX, run }
import ./experiment { Experiment, Recipe }
import ./gelatin { Layer }
import ./grip { Paddles, ticks_per_second }

pub const ledge: Design = Draft {
  title: "Ledge",
  question: "Is <b>this</b> a way in? 50% & más",
  setup: Setup {
    layers: [Slab { left: 0, right: 250, y: 120 }],
    drops: 120,
    needle_x: 150,
    locks: Locks { paddles: true, thumb: true, needle: false },
    aim: Aim { flecks: 40, from: 240, to: 280 },
  },
}

pub fn changed(design: Design, change: fn(edit Draft)) -> Draft {
  var draft: Draft = design
  change(edit draft)
  draft
}

// Layers right across the block, as close together as they can be.
pub fn stack_of(layers: Size) -> List<Slab> {
  List.filled_by(layers, i => Slab { left: 0, right: 400, y: 30 + 25 * i })
}

fn fault_of_second_layer(left: Int, right: Int, y: Int) -> Fault? {
  fault_in(changed(ledge, it => it.setup.layers.push(Slab { left, right, y })))
}

test fault_of_second_layer {
  200, 400, 145 => none
  200, 400, 140 => some(:layers_close)
  200, 400, 95  => none
  200, 400, 100 => some(:layers_close)
  275, 400, 120 => none
  270, 400, 120 => some(:layers_close)
  0, 20, 30     => none
  0, 15, 30     => some(:layer_short)
  100, 50, 30   => some(:layer_short)
  -5, 20, 30    => some(:layer_outside)
  380, 405, 30  => some(:layer_outside)
  0, 20, 25     => some(:layer_height)
  0, 20, 220    => none
  0, 20, 225    => some(:layer_height)
  0, 22, 30     => some(:not_by_halves)
}

fn fault_of_goal(drops: Int, flecks: Int, from: Int, to: Int) -> Fault? {
  fault_in(changed(ledge, it => it.setup = Setup {
    ..it.setup,
    drops,
    aim: Aim { flecks, from, to },
  }))
}

test fault_of_goal {
  80, 40, 240, 280  => none
  79, 40, 240, 280  => some(:too_few_flecks)
  10, 1, 0, 10      => none
  9, 1, 0, 10       => some(:drops)
  1200, 600, 0, 400 => none
  1201, 600, 0, 400 => some(:drops)
  80, 0, 240, 280   => some(:no_flecks)
  80, 40, 240, 245  => some(:flags_close)
  80, 40, 240, 405  => some(:flag_outside)
}

test "a seventh layer is one too many" {
  expect fault_in(changed(ledge, it => it.setup.layers = stack_of(6))) is none
  expect fault_in(changed(ledge, it => it.setup.layers = stack_of(7))) is some(:too_many_layers)
}

test "words are counted in characters, however many bytes those take" {
  letter = each("a", "á", "🌋")
  expect fault_in(Draft { ..ledge, title: letter.repeat(40), question: letter.repeat(200) }) is none
  expect fault_in(Draft { ..ledge, title: letter.repeat(each(0, 41)) }) is some(:title)
  expect fault_in(Draft { ..ledge, question: letter.repeat(201) }) is some(:question)
}

test "numbers too large to subtract are refused like any others" {
  huge = each(Int.max_value(), Int.min_value())
  expect fault_of_second_layer(huge, -1 - huge, huge) is some(:layer_outside)
  expect fault_of_goal(80, huge, huge, -1 - huge) is some(:flag_outside)
}

fn with_layer(left: Int, right: Int, y: Int, drops: Int, needle_x: Int) -> Design {
  setup = Setup { ..first_design.setup, layers: [Slab { left, right, y }], drops, needle_x }
  Draft { ..first_design, setup }
}

test "a layer is measured as Shelf's is, and an end at a side runs on through it" {
  expect with_layer(230, 350, 140, 1200, 150).pour() == Recipe.shelf.pour()
  expect ledge.pour().block.gelatin.layers == [Layer { left: -60.0, right: 250.0, y: 120.0 }]
  expect with_layer(5, 400, 30, 10, 20).pour().block.gelatin.layers
    == [Layer { left: 5.0, right: 460.0, y: 30.0 }]
}

test "flags at the two sides are still flags" {
  design: Design = changed(ledge, it => it.setup.aim = Aim { flecks: 1, from: 0, to: 400 })
  expect design.goal()?.flags() is some(Target { from: 0, to: 400, .. })
}

fn play(design: Design, needle_x: NeedleX, shots: Int) -> Bench {
  var bench = design.pour()
  bench.move_needle(needle_x)
  for _ in 0..shots { bench.shoot() }
  run(edit bench, 50.0)
  bench
}

fn spills(bench: Bench) -> List<(Int, Int, Int)> {
  bench.block.vents.map((vent, spill) => (vent, spill.syrup, spill.glitter))
}

test "Ledge holds its syrup from 15 cm, and spills it all at 26.1 from 20" {
  expect play(ledge, 150, 4).block.inside() == Cargo { syrup: 120, glitter: 60 }
  expect spills(play(ledge, 200, 4)) == [(261, 120, 60)]
}

test "the first design with 45 drops spills them all at 15.3" {
  expect spills(play(changed(first_design, it => it.setup.drops = 45), 150, 2)) == [(153, 45, 22)]
}

test "a design that's laid out as Lid is plays as Lid does, tick for tick" {
  set_time_limit(120s)
  is_stretched = each(false, true)
  var benches = [with_layer(0, 400, 165, 180, 200).pour(), Experiment.lid.pour()]
  for tick in 0..51 * ticks_per_second {
    for edit bench in benches {
      if is_stretched { bench.paddles = Paddles { left: -100, right: -100 } }
      if tick == ticks_per_second {
        for _ in 0..3 { bench.shoot() }
      }

      _ = bench.tick()
    }

    expect benches[0] == benches[1]
  }

  expect benches[0].block.injected.syrup == 90
  expect spills(benches[0]) == if is_stretched { [(201, 90, 45)] } else { [] }
}

type Halves = Int where 0 <= it <= 80

test "any design can be played to the last drop" (
  slabs: [(Halves, Halves, Halves); 12],
  needle_x: NeedleX,
  paddles: Paddles,
) {
  set_time_limit(120s)
  var design: Design = changed(first_design, it => it.setup.drops = 120)
  for (from, to, height) in slabs {
    slab = Slab { left: 5 * min(from, to), right: 5 * max(from, to), y: 30 + 5 * (height % 39) }
    design = Design.of(changed(design, it => it.setup.layers.push(slab))) else continue
  }

  var bench = design.pour()
  bench.move_needle(needle_x)
  bench.paddles = paddles
  bench.is_plunger_held = true
  run(edit bench, 12.0)
  expect bench.block.inside().syrup + bench.block.erupted().syrup == 120
  expect bench.block.inside().glitter + bench.block.erupted().glitter == 60
}
