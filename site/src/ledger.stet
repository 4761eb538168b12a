// Where all the syrup and glitter is.
import ./lab

pub view Ledger() {
  live injected = lab.bench.block.injected
  live inside = lab.bench.block.inside()
  live erupted = lab.bench.block.erupted()

  <section aria-label="The count">
    <div class="account syrup">
      <h2>"Drops of syrup" <span>"{lab.bench.syringe.syrup} in the syringe"</span></h2>
      <Sum injected={@injected.syrup} inside={@inside.syrup} erupted={@erupted.syrup}/>
    </div>
    <div class="account glitter">
      <h2>"Flecks of glitter" <span>"{lab.bench.syringe.glitter} in the syringe"</span></h2>
      <Sum injected={@injected.glitter} inside={@inside.glitter} erupted={@erupted.glitter}/>
    </div>
  </section>
}

view Sum(injected: Int, inside: Int, erupted: Int) {
  <div class="bar">
    <div class="inside" style.flex-grow={inside}></div>
    <div class="erupted" style.flex-grow={erupted}></div>
  </div>
  <p>
    <span><b>"{injected}"</b>" injected"</span>
    " = "
    <span><b>"{inside}"</b>" inside"</span>
    " + "
    <span class="erupted"><b>"{erupted}"</b>" erupted"</span>
  </p>
}
