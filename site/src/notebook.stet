// Which experiments have ever been solved in this browser.
import json { Json }
import storage
import ./experiment { Experiment }

// Experiments are saved by name, so that adding or removing one loses nothing.
data Record { solved: List<Text> = [] }
Record is Json

live record = storage.slot("notebook", Record {})

pub fn is_solved(experiment: Experiment) -> Bool { @record.value.solved.has(experiment.name) }

pub fn note_solved(experiment: Experiment) {
  @record.change(it => if not it.solved.has(experiment.name) { it.solved.push(experiment.name) })
}
