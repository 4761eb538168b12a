// The row of tabs: free play, the experiments and "My block".
import icons { Icon }
import widgets/tabs
import ./experiment { Experiment }
import ./lab
import ./lesson { Lesson }
import ./notebook
import ./studio

type Tab = built_in(Experiment) | own

table tab_of(lesson: Lesson) -> Tab {
  :built_in(experiment) => :built_in(experiment)
  :own(_)               => :own
}

fn select(tab: Tab) {
  if tab == tab_of(lab.lesson) { return }
  match tab {
    :built_in(experiment) => notebook.begin(:built_in(experiment))
    :own => notebook.go_to_design()
  }
}

pub view TabRow() {
  <tabs.Tabs
    id="experiments"
    aria-label="Experiments"
    items={Experiment.all.map(it => Tab.built_in(it)) + [Tab.own]}
    selected={tab_of(lab.lesson)}
    on.select={select(value)}
  >
    view label(tab) {
      match tab {
        :built_in(it) => <Label title={it.title} is_solved={notebook.is_solved(it)}/>
        :own => <Label title="My block" is_solved={studio.is_solved}/>
      }
    }
  </tabs.Tabs>
}

view Label(title: Str, is_solved: Bool) {
  {title}
  if is_solved {
    <span class="solved"><Icon name={icons.check}/><span class="sr-only">"(solved)"</span></span>
  }
}
