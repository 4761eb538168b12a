import ./controls { Controls }
import ./ledger { Ledger }
import ./gauge { Caption, Gauge }
import ./stage { Stage }

view Page() {
  <div class="lab dark">
    <header>
      <h1>"Magma in a Gelatin Block"</h1>
    </header>
    <main>
      <div class="stage"><Stage/><Caption/></div>
      <div class="panel">
        <Controls/>
        <Gauge/>
        <Ledger/>
      </div>
    </main>
  </div>
}
