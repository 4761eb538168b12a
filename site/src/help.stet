import icons { Icon }
import widgets/dialog
import widgets/shortcuts
import ./keys

pub view Help(on.close) {
  <dialog.Dialog class="help" aria-labelledby="help-title" on.close={on.close()}>
    <header>
      <h2 id="help-title">"How it works"</h2>
      <button class="ghost icon" aria-label="Close" on.click={on.close()}>
        <Icon name={icons.x}/>
      </button>
    </header>
    <div class="help-columns">
      <div class="stack">
        <p>
          "Geology teachers do this with real gelatin. Magma doesn’t melt its way up. It splits the rock, and floats up the crack that it makes."
        </p>
        <p>
          "A crack grows only when the stress at its tip beats the gelatin there, and it turns whichever way opens most easily. More syrup means more stress."
        </p>
        <ul>
          <li><b>"Push one paddle in,"</b>" and cracks bend toward it."</li>
          <li><b>"Push both in,"</b>" and they stall or lie flat."</li>
          <li>
            <b>"Pull both out,"</b>" and they stand upright and can split a stiff green layer."
          </li>
          <li><b>"Press on the block,"</b>" and they head for your thumb."</li>
          <li><b>"Jiggle it"</b>" to shake a stalled crack loose."</li>
          <li>
            <b>"Heal it"</b>
            " to clear the cracks and scars that your shots have left. A crack with syrup in it stays open."
          </li>
          <li>
            <b>"See the stress"</b>" by polarized light. Each band of color is a step up in it."
          </li>
        </ul>
      </div>
      <div class="stack">
        <shortcuts.Sheet commands={keys.commands}/>
        <p class="muted">
          "With the focus on the block, the arrow keys move a thumb, and Escape lifts it."
        </p>
      </div>
    </div>
  </dialog.Dialog>
}
