// The row of experiments, and the card that explains the one on the bench.
import icons { Icon }
import widgets/tabs
import ./experiment { Experiment, Recipe, goal_of }
import ./goal { Goal }
import ./lab
import ./notebook
import ./wording

pub view ExperimentTabs() {
  <tabs.Tabs
    id="experiments"
    aria-label="Experiments"
    items={Experiment.all}
    selected={lab.experiment}
    on.select={if value != lab.experiment { notebook.begin(value) }}
  >
    view label(choice) {
      {choice.title}
      if notebook.is_solved(choice) {
        <span class="solved">
          <Icon name={icons.check}/><span class="sr-only">"(solved)"</span>
        </span>
      }
    }
  </tabs.Tabs>
}

pub view Card() {
  <section class="brief {notebook.outcome.name}" aria-label="This experiment">
    <header>
      <h2>{lab.experiment.title}</h2>
      <button class="ghost small" on.click={notebook.begin(lab.experiment)}>
        <Icon name={icons.rotate_ccw}/>
        "Fresh block"
      </button>
    </header>
    <p aria-live="polite">
      match notebook.outcome {
        :open
          if lab.experiment == :free_play
            and lab.bench.syringe.is_empty() => "The syringe is empty. A fresh block comes with a full one."
        :open => "{wording.brief(lab.experiment)}"
        :reached => {
          <strong>"Solved. "</strong>
          {wording.moral(lab.experiment)}
        }
        :out_of_reach => if goal_of(lab.experiment) is some(goal) { {wording.describe_loss(goal)} }
      }
    </p>
    if goal_of(lab.experiment) is some(goal) { <Progress goal={goal}/> } else { <Recipes/> }
  </section>
}

view Progress(goal: Goal) {
  <div class="goal">
    <div>
      <span>{wording.describe_progress(goal, notebook.progress)}</span>
      <div class="bar">
        <div style.width="{min(100 * notebook.progress / goal.needed(), 100)}%"></div>
      </div>
    </div>
    if notebook.outcome == :reached {
      <button class="small" on.click={notebook.begin(lab.experiment.next() else :free_play)}>
        if lab.experiment.next() is none { "Play on" } else { "Next" }
        <Icon name={icons.arrow_right}/>
      </button>
    }
  </div>
}

view Recipes() {
  <div class="segmented" role="group" aria-label="Pour a new block">
    for recipe in Recipe.all {
      <button aria-pressed={recipe == notebook.recipe} on.click={notebook.pour(recipe)}>
        {recipe.title}
      </button>
    }
  </div>
}
