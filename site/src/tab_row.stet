// The row of tabs: free play, the experiments, "My block" and any design that came by a link.
import icons { Icon }
import widgets/tabs
import ./design { Design }
import ./experiment { Experiment }
import ./lab
import ./lesson { Lesson }
import ./notebook
import ./run
import ./sharing
import ./studio

type Tab = free_play | built_in(Experiment) | own | shared(Design)

table tab_of(lesson: Lesson) -> Tab {
  :free_play(_)         => :free_play
  :built_in(experiment) => :built_in(experiment)
  :own(_)               => :own
  :shared(design)       => :shared(design)
}

fn all_tabs() -> List<Tab> {
  var all: List<Tab> = [:free_play]
  for experiment in Experiment.all { all.push(:built_in(experiment)) }
  all.push(:own)
  if sharing.received is some(design) { all.push(:shared(design)) }
  all
}

fn select(tab: Tab) {
  if tab == tab_of(lab.lesson) { return }
  match tab {
    :free_play => run.go_to_free_play()
    :built_in(experiment) => run.begin(:built_in(experiment))
    :own => run.go_to_design()
    :shared(design) => run.begin(:shared(design))
  }
}

pub view TabRow() {
  <tabs.Tabs
    id="experiments"
    aria-label="Experiments"
    items={all_tabs()}
    selected={tab_of(lab.lesson)}
    on.select={select(value)}
  >
    view label(tab) {
      match tab {
        :free_play => "Free play"
        :built_in(it) => <Label title={it.title} is_solved={notebook.is_solved(it)}/>
        :own => <Label title="My block" is_solved={studio.is_solved}/>
        :shared(design) => <span class="shared">{design.title}</span>
      }
    }
  </tabs.Tabs>
}

view Label(title: Str, is_solved: Bool) {
  {title}
  if is_solved {
    <span class="solved"><Icon name={icons.check}/><span class="sr-only">"(solved)"</span></span>
  }
}
