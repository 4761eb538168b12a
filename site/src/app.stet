import ./controls { Controls }
import ./ledger { Ledger }
import ./stage { Stage }

view Page() {
  <div class="lab dark">
    <header>
      <h1>"Magma in a Gelatin Block"</h1>
    </header>
    <main>
      <div class="stage"><Stage/></div>
      <div class="panel">
        <Controls/>
        <Ledger/>
      </div>
    </main>
  </div>
}
