// Which experiment is on the bench, how it's going, and which have ever been solved.
import json { Json }
import storage
import widgets/toasts
import ./experiment { Experiment, Recipe, goal_of }
import ./goal { Outcome }
import ./hands
import ./lab
import ./sound

pub var recipe = Recipe.shelf

// A sill may drain away again, so these keep the best that this block has done.
pub var progress = 0
pub var outcome = Outcome.open

// Experiments are saved by name, so that adding or removing one loses nothing.
data Record { solved: List<Text> = [] }
Record is Json

live record = storage.slot("notebook", Record {})

pub fn is_solved(experiment: Experiment) -> Bool { @record.value.solved.has(experiment.name) }

pub fn begin(experiment: Experiment) {
  hands.let_go_of_everything()
  lab.set_up(experiment, @recipe)
  @progress = 0
  @outcome = :open
}

pub fn pour(chosen: Recipe) {
  @recipe = chosen
  begin(:free_play)
}

pub fn check_goal() {
  experiment = lab.experiment
  goal = goal_of(experiment) else return
  @progress = max(@progress, goal.progress(lab.bench.block))
  if @outcome != :open { return }
  @outcome = goal.outcome(lab.bench)
  if @outcome != :reached { return }
  sound.fanfare()
  toasts.show("Solved: {experiment.title}", kind: :success)
  @record.change(it => if not it.solved.has(experiment.name) { it.solved.push(experiment.name) })
}
