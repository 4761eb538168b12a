// What's on the bench: free play, one of the page's experiments, or one that someone has designed.
import ./bench { Bench }
import ./design { Design }
import ./experiment { Experiment, Recipe, Tool, allows, goal_of }
import ./goal { Goal }
import ./grip { ticks_per_second }

// A lesson keeps its own copy of a design, so nothing that's done to the design changes a run.
pub type Lesson = free_play(Recipe) | built_in(Experiment) | own(Design) | shared(Design)

pub fn Lesson.title(self) -> Text {
  match self {
    :free_play(_) => "Free play"
    :built_in(experiment) => experiment.title
    :own(design) | :shared(design) => design.title
  }
}

pub fn Lesson.question(self) -> Text {
  match self {
    :free_play(_) | :built_in(_) => ""
    :own(design) | :shared(design) => design.question
  }
}

pub fn Lesson.goal(self) -> Goal? {
  match self {
    :free_play(_) => none
    :built_in(experiment) => goal_of(experiment)
    :own(design) | :shared(design) => design.goal()
  }
}

pub fn Lesson.allows(self, tool: Tool) -> Bool {
  match self {
    :free_play(_) => true
    :built_in(experiment) => allows(experiment, tool)
    :own(design) | :shared(design) => design.allows(tool)
  }
}

pub fn Lesson.pour(self) -> Bench {
  match self {
    :free_play(recipe) => recipe.pour()
    :built_in(experiment) => experiment.pour()
    :own(design) | :shared(design) => design.pour()
  }
}

pub const opening_lesson = Lesson.free_play(:shelf)

// The page opens with a crack already on its way, so that there's something to steer.
pub fn opening_bench() -> Bench {
  var bench = opening_lesson.pour()
  bench.shoot()
  bench.shoot()
  for _ in 0..2 * ticks_per_second { _ = bench.tick() }
  bench
}

test "free play has no goal, and allows every tool" (recipe: Recipe, tool: Tool) {
  lesson = Lesson.free_play(recipe)
  expect lesson.goal() is none and lesson.allows(tool)
}
