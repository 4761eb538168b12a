// The run in progress: how it begins, and how near it has come to its goal.
import widgets/toasts
import ./experiment { Recipe }
import ./goal { Outcome }
import ./hands
import ./lab
import ./lesson { Lesson }
import ./notebook
import ./sound
import ./studio

pub var recipe = Recipe.shelf

// A sill may drain away again, so these keep the best that this block has done.
pub var progress = 0
pub var outcome = Outcome.open

// Meanwhile the bench is put away, and its clock stops.
pub var is_designing = false

tested claim if @is_designing {
  lab.bench.block.injected.is_empty() and not lab.bench.is_pumping()
}

pub fn begin(lesson: Lesson) {
  hands.let_go_of_everything()
  lab.set_up(lesson, @recipe)
  @progress = 0
  @outcome = :open
  @is_designing = false
}

pub fn pour(chosen: Recipe) {
  @recipe = chosen
  begin(:built_in(:free_play))
}

// Goes back to how the page is when it opens.
pub fn open_as_usual() {
  pour(:shelf)
  lab.set_up_opening()
}

// Pressing the button can be what ends an entry, which leaves no time to read its refusal.
pub fn try_design() {
  if studio.refusal is some(refusal) {
    toasts.show("Your last change wasn’t made. {refusal.reason}", kind: :warning)
  }

  begin(:own(studio.design))
}

pub fn go_to_design() {
  begin(:own(studio.design))
  studio.forget_refusal()
  @is_designing = true
}

pub fn check_goal() {
  lesson = lab.lesson
  goal = lesson.goal() else return
  @progress = max(@progress, goal.progress(lab.bench.block))
  if @outcome != :open { return }
  @outcome = goal.outcome(lab.bench)
  if @outcome != :reached { return }
  sound.fanfare()
  toasts.show("Solved: {lesson.title()}", kind: :success)
  match lesson {
    :built_in(experiment) => notebook.note_solved(experiment)
    :own(design) => studio.note_solved(design)
    :shared(_) => return
  }
}
