// The run in progress: how it begins, and how near it has come to its goal.
import widgets/toasts
import ./bench { Bench }
import ./experiment { Experiment }
import ./goal { Outcome }
import ./hands
import ./lab
import ./lesson { Lesson, opening_bench, opening_lesson }
import ./notebook
import ./sound
import ./studio

// Free play comes back with the recipe that it last had.
var last_free_play = opening_lesson

// A sill may drain away again, so these keep the best that this block has done.
pub var progress = 0
pub var outcome = Outcome.open

// Meanwhile the bench is put away, and its clock stops.
pub var is_designing = false

tested claim if @is_designing {
  lab.bench.block.injected.is_empty() and not lab.bench.is_pumping()
}

// Every run after the one that the page opens with starts here.
fn start(lesson: Lesson, take bench: Bench) {
  hands.let_go_of_everything()
  lab.set_up(lesson, bench)
  @progress = 0
  @outcome = :open
  @is_designing = false
  if lesson is :free_play(_) { @last_free_play = lesson }
}

// Begins a lesson with a fresh block.
pub fn begin(lesson: Lesson) { start(lesson, lesson.pour()) }

pub fn go_to_free_play() { begin(@last_free_play) }

pub fn go_on_from(experiment: Experiment) {
  if experiment.next() is some(next) { begin(:built_in(next)) } else { go_to_free_play() }
}

// Goes back to how the page is when it opens.
pub fn open_as_usual() { start(opening_lesson, opening_bench()) }

// Pressing the button can be what ends an entry, which leaves no time to read its refusal.
pub fn try_design() {
  if studio.refusal is some(refusal) {
    toasts.show("Your last change wasn’t made. {refusal.reason}", kind: :warning)
  }

  begin(:own(studio.design))
}

pub fn go_to_design() {
  begin(:own(studio.design))
  studio.forget_refusal()
  @is_designing = true
}

pub fn check_goal() {
  lesson = lab.lesson
  goal = lesson.goal() else return
  @progress = max(@progress, goal.progress(lab.bench.block))
  if @outcome != :open { return }
  @outcome = goal.outcome(lab.bench)
  if @outcome != :reached { return }
  sound.fanfare()
  toasts.show("Solved: {lesson.title()}", kind: :success)
  match lesson {
    :built_in(experiment) => notebook.note_solved(experiment)
    :own(design) => studio.note_solved(design)
    :free_play(_) | :shared(_) => return
  }
}
