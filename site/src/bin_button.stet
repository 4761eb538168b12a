// The button that removes a layer. That moves something else under the pointer, which the second
// half of a double click or tap has to leave alone.
import browser
import icons { Icon }
import ./geometry { Vector, distance }
import ./pointer { heard_in_window, place_in_window }
import ./studio

// Where in the window a pointer has pressed a bin, for half a second afterward.
var first_press: Vector? = none

// Stet drops a second click that lands on another control. Rows are known by their numbers, so it's
// the key that makes the next layer's bin another control.
pub view BinButton(at: Int) {
  <button
    key={studio.design.setup.layers.size}
    class="ghost icon small"
    aria-label="Remove layer {at + 1}"
    on.click={
      if event.click_count > 0 { @first_press = place_in_window(event) }
      studio.revise(:remove_layer(at))
      Window.focus("add-layer")
    }
  >
    <Icon name={icons.trash_2}/>
  </button>
}

// Before its click, a second press would still start a drag in the picture, or move the focus.
task ignore_second_press {
  restart on @first_press

  first = copy @first_press else return
  window.on_pointerdown(it => if is_near(it, first) { it.stop_propagation() }, capture: true)
  window.on_mousedown(it => if is_near(it, first) { it.prevent_default() })
  await sleep(500ms)
  @first_press = none
}

// How many pixels apart a finger's two taps may land.
const double_tap_reach = 30.0

fn is_near(press: MouseEvent, first: Vector) -> Bool {
  distance(first, heard_in_window(press)) < double_tap_reach
}
