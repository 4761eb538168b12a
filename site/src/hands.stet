// What each pointer or key has hold of. Two fingers can work two parts at once.
import browser
import ./geometry { Vector, xy }
import ./lab
import ./parts { Part, part_at, thumb_point, within_block }
import ./pointer { place_in_picture }

// `from` is where the pointer went down, and `setting` is where the part was then.
data Grasp { part: Part, from: Vector, setting: Int }

var grasps = Map<Int, Grasp>()

// The key that's holding the plunger down, which it may share with a pointer.
var plunger_key: Text? = none

// Nothing else that's done takes a part out of a pointer's hand.
tested claim @grasps.all((_, grasp) => match grasp.part {
  :plunger => lab.bench.is_plunger_held
  :gelatin => lab.bench.thumb is not none
  else => true
})

// The part under the pointer, which decides the cursor.
pub var hovered: Part? = none

// How far a paddle is dragged, in the picture, to push it right in.
const full_push_drag = 26.0

fn part_under(event: PointerEvent) -> Part? {
  part = try part_at(place_in_picture(event), lab.current_shape(), lab.bench.needle_x)
  if is_free(part) { part } else { none }
}

table is_free(part: Part) -> Bool {
  :gelatin   => lab.can_use(:thumb)
  :paddle(_) => lab.can_use(:paddles)
  :needle    => lab.can_use(:needle)
  :plunger   => true
}

pub fn take_hold(event: PointerEvent) {
  if part_under(event) is some(part) { grab(event, part) }
}

fn is_held_by_pointer(part: Part) -> Bool { @grasps.any((_, grasp) => grasp.part == part) }

// A part can only be held by one pointer at a time.
pub fn grab(event: PointerEvent, part: Part) {
  if event.button != 0 or is_held_by_pointer(part) { return }
  setting = match part {
    :paddle(side) => lab.push_of(side)
    else => lab.bench.needle_x
  }

  @grasps[event.id] = Grasp { part, from: place_in_picture(event), setting }
  if part == :plunger { lab.press_plunger() }
  if part == :gelatin { drag(event) }
}

pub fn drag(event: PointerEvent) {
  grasp = @grasps.get(event.id) else {
    @hovered = part_under(event)
    return
  }

  moved = place_in_picture(event).x - grasp.from.x
  match grasp.part {
    :gelatin => lab.put_thumb(thumb_point(place_in_picture(event), lab.current_shape()))
    :needle => lab.move_needle(grasp.setting + moved.round().to_int_clamped(-999, 999))
    :paddle(side) => {
      push = F64(grasp.setting) + 100.0 * side.inward * moved / full_push_drag

      // Fives match the sliders, and make it easy to find rest again.
      lab.push_paddle(side, 5 * (push / 5.0).round().to_int_clamped(-99, 99))
    }
    :plunger => return
  }
}

pub fn let_go(event: PointerEvent) {
  if @grasps.swap_remove(event.id) is some(grasp) { release(grasp.part) }
}

// A key is known by its place, since Option, AltGr or a change of layout can rename it while it's
// down.
fn key_of(event: KeyEvent) -> Text { event.code }

test "a key is the same key when it comes up under another name" {
  pressed = key_of(KeyEvent { key: "i", code: "KeyI" })
  expect key_of(KeyEvent { key: each("I", "Dead", "í", "ш"), code: "KeyI" }) == pressed
  expect key_of(KeyEvent { key: "i", code: "KeyG" }) != pressed
}

pub fn hold_plunger(event: KeyEvent) {
  @plunger_key = key_of(event)
  lab.press_plunger()
}

pub fn lift_key(event: KeyEvent) {
  if @plunger_key is some(held) and held == key_of(event) {
    @plunger_key = none
    release(:plunger)
  }
}

// The arrow keys move the thumb from wherever it is, or else from the middle of the block. It then
// stays down with no key held, until Escape or until the block loses the focus.
pub fn move_thumb(event: KeyEvent) {
  step = match event.key {
    "ArrowLeft" => xy(-10.0, 0.0)
    "ArrowRight" => xy(10.0, 0.0)
    "ArrowUp" => xy(0.0, 10.0)
    "ArrowDown" => xy(0.0, -10.0)
    else => return
  }

  event.prevent_default()
  lab.put_thumb(within_block((lab.bench.thumb else xy(200.0, 120.0)) + step))
}

pub fn let_go_of_thumb() { release(:gelatin) }

// This listens on the window, since a tooltip keeps Escape from the canvas, and one shows while the
// pointer rests on a button.
task let_go_on_escape {
  window.on_keydown(it => if it.key == "Escape" { let_go_of_thumb() }, capture: true)
  await until false
}

// Stops a press on a button from taking the focus, which would lift the arrow keys' thumb.
pub fn keep_thumb_down(press: PointerEvent) {
  if lab.bench.thumb is not none { press.prevent_default() }
}

// Lets a part go, unless something still has hold of it.
fn release(part: Part) {
  if is_held_by_pointer(part) { return }
  if part == :gelatin { lab.lift_thumb() }
  if part == :plunger and @plunger_key is none { lab.release_plunger() }
}

pub fn let_go_of_everything() {
  @grasps = Map()
  @plunger_key = none
  release(:gelatin)
  release(:plunger)
}

// A button or a key that's let go in another window is never reported.
task let_go_on_leaving {
  loop {
    await Window.wait_for(["blur"])
    let_go_of_everything()
  }
}
