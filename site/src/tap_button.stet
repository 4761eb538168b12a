// A button that takes a tap even while another finger is down, when a browser makes no click of it.
import ./geometry { Vector, distance }
import ./pointer { place_in_window }

// A finger that strays this many pixels is swiping.
const shortest_swipe = 15.0

pub view TapButton(on.press, children: view(), ...button) {
  // Where each finger that may yet tap came down.
  var fingers = Map<Int, Vector>()

  // A lone finger's tap is followed by a click, which mustn't press the button again.
  var was_touched = false

  fn forget(event: PointerEvent) { _ = @fingers.swap_remove(event.id) }

  // If the button itself heard moves, it would hold on to a mouse that's dragged off it, and be
  // clicked all the same.
  <span
    class="tap"
    on.pointermove={
      from = @fingers.get(event.id) else return
      if distance(from, place_in_window(event)) >= shortest_swipe { forget(event) }
    }
  >
    <button
      on.pointerdown={
        @was_touched = event.touch
        if event.touch { @fingers[event.id] = place_in_window(event) }
      }
      on.pointerup={if @fingers.swap_remove(event.id) is not none { on.press() }}
      on.pointercancel={forget(event)}
      on.click={if event.click_count == 0 or not @was_touched { on.press() }}
      ...
    >
      children()
    </button>
  </span>
}
