// The experiments, and how the bench is laid out for each.
import ./bench { Bench, NeedleX }
import ./gelatin { Gelatin, Layer }
import ./geometry { Vector, block_height, direction, right_edge, xy }
import ./goal { Goal, Target, whole_top }
import ./grip { ticks_per_second }
import ./scars { Scars, Stitch }

pub table Experiment | title: Str  | drops: Size | needle_x: NeedleX {
  free_play          | "Free play" | 1200        | 150
  steer              | "Steer"     | 150         | 150
  thumb              | "Thumb"     | 150         | 270
  sill               | "Sill"      | 220         | 40
  lid                | "Lid"       | 180         | 200
  shake              | "Shake"     | 18          | 200
  scars              | "Scars"     | 120         | 40
  diamonds           | "Diamonds"  | 240         | 90
}

pub fn Experiment.next(self) -> Experiment? { Experiment.all.get(Int(self) + 1) }

pub type Tool = paddles | thumb | needle

// Every experiment allows injecting and jiggling.
pub table allows(experiment: Experiment, tool: Tool) -> Bool {
  :free_play       | _                  => true
  :steer or :lid   | :paddles           => true
  :thumb or :shake | :thumb             => true
  :sill or :scars  | :needle            => true
  :diamonds        | :paddles or :thumb => true
  _                | _                  => false
}

pub table goal_of(experiment: Experiment) -> Goal? {
  :free_play => none
  :steer     => some(:spill(15, Target { from: 270, to: 330 }))
  :thumb     => some(:spill(15, Target { from: 110, to: 150 }))
  :sill      => some(:sill(20))
  :lid       => some(:spill(20, whole_top))
  :shake     => some(:spill(8, whole_top))
  :scars     => some(:spill(15, Target { from: 230, to: 260 }))
  :diamonds  => some(:spill(50, Target { from: 280, to: 320 }))
}

// The ways that a block can be poured for free play.
pub table Recipe | title: Str {
  plain          | "Plain"
  shelf          | "Shelf"
  steps          | "Steps"
  cake           | "Layer cake"
}

fn layer(left: F64, right: F64, y: F64) -> Layer { Layer { left, right, y } }
fn whole_layer(y: Int) -> Layer { layer_across(0, right_edge, y) }

// An end that's at a side runs on through it, so that no crack can get round.
pub fn layer_across(left: Int, right: Int, y: Int) -> Layer {
  layer(
    if left == 0 { -60.0 } else { F64(left) },
    if right == right_edge { 460.0 } else { F64(right) },
    F64(y),
  )
}

table layers_for(experiment: Experiment, recipe: Recipe) -> List<Layer> {
  :free_play | :shelf => [layer(230.0, 350.0, 140.0)]
  :free_play | :steps => [layer(100.0, 180.0, 75.0), layer(160.0, 260.0, 135.0), layer(60.0, 120.0, 175.0), layer(250.0, 330.0, 195.0)]
  :free_play | :cake  => [whole_layer(100), whole_layer(180)]
  :sill      | _      => [layer(90.0, 340.0, 140.0)]
  :lid       | _      => [whole_layer(165)]
  :scars     | _      => [layer(205.0, 320.0, 75.0)]
  :diamonds  | _      => [layer(-60.0, 115.0, 90.0), layer(170.0, 460.0, 190.0)]
  _          | _      => []
}

pub fn lay_out(experiment: Experiment, recipe: Recipe) -> Bench {
  var gelatin = Gelatin { layers: layers_for(experiment, recipe) }
  if experiment == :scars {
    for (bottom, top) in [(70.0, 130.0), (115.0, 245.0), (165.0, 55.0), (360.0, 300.0)] {
      add_old_scar(edit gelatin.scars, bottom, top)
    }
  }

  Bench(gelatin, experiment.drops, experiment.needle_x)
}

// The page opens with a crack already on its way, so that there's something to steer.
pub fn opening_bench() -> Bench {
  var bench = lay_out(:free_play, :shelf)
  bench.shoot()
  bench.shoot()
  for _ in 0..2 * ticks_per_second { _ = bench.tick() }
  bench
}

// An old scar is an S that's upright at the bottom and the top.
fn add_old_scar(edit scars: Scars, bottom_x: F64, top_x: F64) {
  for step in 30..1000 {
    point = on_old_scar(bottom_x, top_x, step)
    scars.add(Stitch { point, heading: direction(point, on_old_scar(bottom_x, top_x, step + 1)) })
  }
}

fn on_old_scar(bottom_x: F64, top_x: F64, step: Int) -> Vector {
  share = F64(step) / 1000.0
  bend = max(share - 0.1, 0.0) / 0.9
  xy(bottom_x + (top_x - bottom_x) * bend * bend * (3.0 - 2.0 * bend), share * block_height)
}
