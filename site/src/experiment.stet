// The experiments and free play's recipes, and how the bench is laid out for each.
import ./bench { Bench, NeedleX }
import ./gelatin { Gelatin, Layer }
import ./geometry { Vector, block_height, direction, right_edge, xy }
import ./goal { Goal, Target, whole_top }
import ./scars { Scars, Stitch }

pub table Experiment | title: Str | drops: Size | needle_x: NeedleX {
  steer              | "Steer"    | 150         | 150
  thumb              | "Thumb"    | 150         | 270
  sill               | "Sill"     | 220         | 40
  lid                | "Lid"      | 180         | 200
  shake              | "Shake"    | 18          | 200
  scars              | "Scars"    | 120         | 40
  diamonds           | "Diamonds" | 240         | 90
}

pub fn Experiment.next(self) -> Experiment? { Experiment.all.get(Int(self) + 1) }

pub type Tool = paddles | thumb | needle

// Every experiment allows injecting and jiggling.
pub table allows(experiment: Experiment, tool: Tool) -> Bool {
  :steer or :lid   | :paddles           => true
  :thumb or :shake | :thumb             => true
  :sill or :scars  | :needle            => true
  :diamonds        | :paddles or :thumb => true
  _                | _                  => false
}

pub table goal_of(experiment: Experiment) -> Goal {
  :steer    => :spill(15, Target { from: 270, to: 330 })
  :thumb    => :spill(15, Target { from: 110, to: 150 })
  :sill     => :sill(20)
  :lid      => :spill(20, whole_top)
  :shake    => :spill(8, whole_top)
  :scars    => :spill(15, Target { from: 230, to: 260 })
  :diamonds => :spill(50, Target { from: 280, to: 320 })
}

// The ways that a block can be poured for free play.
pub table Recipe | title: Str {
  plain          | "Plain"
  shelf          | "Shelf"
  steps          | "Steps"
  cake           | "Layer cake"
}

fn layer(left: F64, right: F64, y: F64) -> Layer { Layer { left, right, y } }
fn whole_layer(y: Int) -> Layer { layer_across(0, right_edge, y) }

// An end that's at a side runs on through it, so that no crack can get round.
pub fn layer_across(left: Int, right: Int, y: Int) -> Layer {
  layer(
    if left == 0 { -60.0 } else { F64(left) },
    if right == right_edge { 460.0 } else { F64(right) },
    F64(y),
  )
}

table recipe_layers(recipe: Recipe) -> List<Layer> {
  :plain => []
  :shelf => [layer(230.0, 350.0, 140.0)]
  :steps => [layer(100.0, 180.0, 75.0), layer(160.0, 260.0, 135.0), layer(60.0, 120.0, 175.0), layer(250.0, 330.0, 195.0)]
  :cake  => [whole_layer(100), whole_layer(180)]
}

const free_play_drops = 1200
const free_play_needle_x = 150

pub fn Recipe.pour(self) -> Bench {
  Bench(Gelatin { layers: recipe_layers(self) }, free_play_drops, free_play_needle_x)
}

table experiment_layers(experiment: Experiment) -> List<Layer> {
  :sill     => [layer(90.0, 340.0, 140.0)]
  :lid      => [whole_layer(165)]
  :scars    => [layer(205.0, 320.0, 75.0)]
  :diamonds => [layer(-60.0, 115.0, 90.0), layer(170.0, 460.0, 190.0)]
  else      => []
}

pub fn Experiment.pour(self) -> Bench {
  var gelatin = Gelatin { layers: experiment_layers(self) }
  if self == :scars {
    for (bottom, top) in [(70.0, 130.0), (115.0, 245.0), (165.0, 55.0), (360.0, 300.0)] {
      add_old_scar(edit gelatin.scars, bottom, top)
    }
  }

  Bench(gelatin, @drops, @needle_x)
}

// An old scar is an S that's upright at the bottom and the top.
fn add_old_scar(edit scars: Scars, bottom_x: F64, top_x: F64) {
  for step in 30..1000 {
    point = on_old_scar(bottom_x, top_x, step)
    scars.add(Stitch { point, heading: direction(point, on_old_scar(bottom_x, top_x, step + 1)) })
  }
}

fn on_old_scar(bottom_x: F64, top_x: F64, step: Int) -> Vector {
  share = F64(step) / 1000.0
  bend = max(share - 0.1, 0.0) / 0.9
  xy(bottom_x + (top_x - bottom_x) * bend * bend * (3.0 - 2.0 * bend), share * block_height)
}
