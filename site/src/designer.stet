// The panel for designing "My block".
import icons { Icon }
import ./notebook

pub view Designer() {
  <section class="brief" aria-label="This design">
    <header><h2>"Design an experiment"</h2></header>
    <footer>
      <button
        id="try-it"
        class="primary"
        on.click={
          notebook.try_design()
          Window.focus("design")
        }
      >
        <Icon name={icons.play}/>"Try it"
      </button>
    </footer>
  </section>
}
