// What's on the bench: one of the page's own experiments, or one that someone has designed.
import ./bench { Bench }
import ./design { Design }
import ./experiment { Experiment, Recipe, Tool, allows, goal_of, lay_out }
import ./goal { Goal }

// A lesson keeps its own copy of a design, so nothing that's done to the design changes a run.
pub type Lesson = built_in(Experiment) | own(Design) | shared(Design)

pub fn Lesson.title(self) -> Text {
  match self {
    :built_in(experiment) => experiment.title
    :own(design) | :shared(design) => design.title
  }
}

pub fn Lesson.question(self) -> Text {
  match self {
    :built_in(_) => ""
    :own(design) | :shared(design) => design.question
  }
}

pub fn Lesson.goal(self) -> Goal? {
  match self {
    :built_in(experiment) => goal_of(experiment)
    :own(design) | :shared(design) => design.goal()
  }
}

pub fn Lesson.allows(self, tool: Tool) -> Bool {
  match self {
    :built_in(experiment) => allows(experiment, tool)
    :own(design) | :shared(design) => design.allows(tool)
  }
}

// Only free play goes by the recipe.
pub fn Lesson.pour(self, recipe: Recipe) -> Bench {
  match self {
    :built_in(experiment) => lay_out(experiment, recipe)
    :own(design) | :shared(design) => design.pour()
  }
}
