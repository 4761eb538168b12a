import ./lab
import ./stage { Stage }

view Page() {
  <main class="dark">
    <h1>"Magma in a Gelatin Block"</h1>
    <Stage/>
    <button class="primary" on.click={lab.shoot()}>"Inject"</button>
  </main>
}
