// The card that explains the lesson on the bench.
import icons { Icon }
import ./experiment { Recipe }
import ./goal { Goal }
import ./lab
import ./run
import ./sharing { CopyLinkButton, EditCopyButton }
import ./wording

pub view Card() {
  <section class="brief {run.outcome.name}" aria-label="This experiment">
    <header>
      <h2>{lab.lesson.title()}</h2>
      <button class="ghost small" on.click={run.begin(lab.lesson)}>
        <Icon name={icons.rotate_ccw}/>
        "Fresh block"
      </button>
    </header>
    <Brief/>
    if lab.lesson.goal() is some(goal) { <Progress goal={goal}/> }
    match lab.lesson {
      :free_play(recipe) => <Recipes chosen={recipe}/>
      :built_in(_) => {}
      :own(design) => <footer><DesignButton/><CopyLinkButton design={design}/></footer>
      :shared(design) => <footer><EditCopyButton design={design}/></footer>
    }
  </section>
}

// A design's question stays up however the run goes, since that's what the class is to answer.
view Brief() {
  <p aria-live="polite">
    <span class="question">{lab.lesson.question()}</span>
    match run.outcome {
      :open
        if lab.lesson.goal() is none
          and lab.bench.syringe.is_empty() => "The syringe is empty. A fresh block comes with a full one."
      :open => "{wording.introduce(lab.lesson)}"
      :reached => {
        <strong>"Solved. "</strong>
        if lab.lesson is :built_in(experiment) { {wording.moral(experiment)} }
      }
      :out_of_reach => if lab.lesson.goal() is some(goal) { {wording.describe_loss(goal)} }
    }
  </p>
}

view DesignButton() {
  <button
    id="design"
    on.click={
      run.go_to_design()
      Window.focus("try-it")
    }
  >
    <Icon name={icons.pencil_ruler}/>"Design"
  </button>
}

view Progress(goal: Goal) {
  <div class="goal">
    <div>
      <span>{wording.describe_progress(goal, run.progress)}</span>
      <div class="bar">
        <div style.width="{min(100 * run.progress / goal.needed(), 100)}%"></div>
      </div>
    </div>
    if run.outcome == :reached and lab.lesson is :built_in(experiment) {
      <button class="small" on.click={run.go_on_from(experiment)}>
        if experiment.next() is none { "Play on" } else { "Next" }
        <Icon name={icons.arrow_right}/>
      </button>
    }
  </div>
}

view Recipes(chosen: Recipe) {
  <div class="segmented" role="group" aria-label="Pour a new block">
    for recipe in Recipe.all {
      <button aria-pressed={recipe == chosen} on.click={run.begin(:free_play(recipe))}>
        {recipe.title}
      </button>
    }
  </div>
}
