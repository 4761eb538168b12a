import icons { Icon }
import widgets/tabs
import widgets/toasts
import ./card { Card, ExperimentTabs }
import ./controls { Controls }
import ./gauge { Caption, Gauge }
import ./ledger { Ledger }
import ./stage { Stage }

view Page() {
  <div class="lab dark">
    <header>
      <h1>"Magma in a Gelatin Block"</h1>
      <ExperimentTabs/>
    </header>
    <main>
      <tabs.Panel id="experiments" class="bench">
        <div class="stage"><Stage/><Toolbar/><Caption/></div>
        <div class="panel">
          <Card/>
          <Controls/>
          <Gauge/>
          <Ledger/>
        </div>
      </tabs.Panel>
    </main>
    <toasts.ToastList/>
  </div>
}

view Toolbar() {
  <div class="toolbar">
    <button class="small" aria-pressed={stage.shows_stress} on.click={stage.toggle_stress()}>
      <Icon name={icons.rainbow}/>
      "See the stress"
    </button>
  </div>
}
