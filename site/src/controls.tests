// How the four buttons take a press, by mouse, finger and key.
import test_tabs { BrowserTab, becomes_true, css, role, wait }
import ./page {
  cm, color_at, give_shots, ledger, open_lab, open_touch_screen, press_times, put_finger, scrolled,
  settings, shows_thumb,
}

with test_tabs

test "the four buttons fit their panel at any width, and can be read and tapped" {
  set_time_limit(120s)
  tab = open_touch_screen(each(320, 390, 1280), 800)
  expect not tab.overflows_horizontally(css("html"))
  expect not tab.overflows_horizontally(css(".controls"))
  for name in ["Inject", "Jiggle", "Relax", "Heal"] {
    box = tab.bounding_box(name)
    expect box.width >= 44.0 and box.height >= 44.0 and not tab.overflows_horizontally(name)
  }

  tab.type("Left paddle", "50")
  for name in ["Inject", "Jiggle", "Relax"] { tab.tap(name) }
  wait(30s)
  expect ledger(tab, "syrup") == ["90", "0", "90"] and settings(tab)[0] == "at rest"
  tab.tap("Heal")
  expect tab.is_visible("Healed.")
}

fn tap_with_second_finger(tab: BrowserTab, name: Str) {
  tab.finger_down(name, 20.0, 20.0, finger: 2)
  tab.finger_up(finger: 2)
}

test "a second finger heals and relaxes the block, and the thumb stays down" {
  set_time_limit(120s)
  tab = open_touch_screen(390, 800)
  tab.tap("Plain")
  tab.tap("Inject")
  wait(50s)
  tab.type("Right paddle", "25")
  put_finger(tab, cm(24.0, 8.4))
  for name in ["Heal", "Relax"] { tap_with_second_finger(tab, name) }
  wait(1s)
  expect tab.is_visible("Healed.") and settings(tab)[..2] == ["at rest", "at rest"]
  expect shows_thumb(tab, cm(24.0, 8.4))
}

test "a second finger jiggles a stalled crack loose" {
  set_time_limit(120s)
  tab = open_touch_screen(390, 800)
  tab.tap("Shake")
  tab.tap("Inject")
  wait(10s)
  put_finger(tab, cm(39.0, 0.6))
  wait(3s)
  expect tab.is_visible("Stalled.")
  tap_with_second_finger(tab, "Jiggle")
  expect becomes_true(1s, () => tab.is_visible("Rising."))
}

test "a swipe that begins on a button scrolls the page, and doesn't press it" {
  tab = open_touch_screen(390, 800)
  tab.tap("Plain")
  tab.type("Right paddle", "25")
  tab.finger_down("Relax", 20.0, 20.0)
  tab.finger_move("Relax", 20.0, -180.0)
  tab.finger_up()
  expect scrolled(tab) > 100.0 and settings(tab)[1] == "25% in"
}

// A plain block on a touch screen, with something for each button to do.
fn open_with_work_to_do() -> BrowserTab {
  tab = open_touch_screen(390, 800)
  tab.tap("Plain")
  tab.tap("Inject")
  tab.type("Right paddle", "25")
  wait(15s)
  tab
}

// Whether the top of the block leaps up within half a second, as it does after a jiggle.
fn is_ringing(tab: BrowserTab) -> Bool {
  tab.set_frame_rate(20)
  has_leapt = becomes_true(500ms, () => color_at(tab, cm(20.0, 25.5)).r > 180)
  tab.set_frame_rate(4)
  has_leapt
}

// Whether a button has been pressed since `open_with_work_to_do`, and for Inject just once.
fn has_acted(tab: BrowserTab, name: Str) -> Bool {
  match name {
    "Inject" => {
      wait(3s)
      ledger(tab, "syrup")[0] == "60"
    }
    "Jiggle" => is_ringing(tab)
    "Relax" => settings(tab)[1] == "at rest"
    "Heal" => tab.is_disabled("Heal")
    else => panic("nothing says what {name} does")
  }
}

// These are read off the page, so that a button that's added later is tested too.
fn buttons(tab: BrowserTab) -> List<Text> { tab.texts(css(".actions button")) }

test "every button takes a tap and no swipe from a second finger, whatever the first is on" {
  set_time_limit(120s)
  tab = open_with_work_to_do()

  // These are the gelatin, a paddle, the needle and the bare room.
  put_finger(tab, each(cm(34.0, 3.4), cm(-2.0, 15.4), cm(15.0, -2.3), cm(20.0, 29.4)))
  wait(2s)
  for name in buttons(tab) {
    // Inject acts as soon as it's touched. This swipe ends where it began.
    if name != "Inject" {
      tab.finger_down(name, 20.0, 20.0, finger: 2)
      for to in [-60.0, 20.0] { tab.finger_move(name, 20.0, to, finger: 2) }
      tab.finger_up(finger: 2)
    }

    expect not has_acted(tab, name)
    tap_with_second_finger(tab, name)
    expect has_acted(tab, name)
  }
}

test "Jiggle, Relax and Heal take Enter, Space and a click, but no press that's called off" {
  set_time_limit(120s)
  tab = open_with_work_to_do()
  way = each("enter", "space", "click")
  for name in ["Jiggle", "Relax", "Heal"] {
    tab.right_click(name)
    tab.pointer_down()
    tab.hover(css(".caption"))
    tab.pointer_up()
    tab.pointer_down()
    tab.hover(name)
    tab.pointer_up()
    tab.finger_down(name, 20.0, 20.0)
    tab.cancel_touch()
    expect not has_acted(tab, name)
    if way == "click" { tab.click(name) } else { tab.press_in(name, way) }
    expect has_acted(tab, name)
  }
}

test "a crack that the arrow keys have pinned stays pinned through a click on Heal, until Escape" {
  set_time_limit(120s)
  tab = open_lab()
  give_shots(tab, 2)
  tab.focus(css("canvas"))
  press_times(tab, "left", 5)
  press_times(tab, "up", 3)
  wait(15s)
  expect tab.is_visible("Pinned.") and ledger(tab, "syrup") == ["60", "60", "0"]
  tab.click("Heal")
  wait(15s)
  expect tab.is_visible("Pinned.") and ledger(tab, "syrup") == ["60", "60", "0"]
  expect tab.is_disabled("Heal") and shows_thumb(tab, cm(15.0, 15.0))
  tab.press("escape")
  wait(15s)
  expect ledger(tab, "syrup") == ["60", "0", "60"]
}

fn press_by(tab: BrowserTab, name: Str, by_touch: Bool) {
  // A dimmed button can still be pressed, though `click` and `tap` would wait for it.
  if by_touch {
    tab.finger_down(name, 20.0, 20.0)
    tab.finger_up()
  } else {
    tab.point_at(name, 20.0, 20.0)
    tab.pointer_down()
    tab.pointer_up()
  }
}

test "no button lifts the arrow keys' thumb, dimmed or not, and the keys go on working it" {
  set_time_limit(120s)
  tab = open_with_work_to_do()
  by_touch = each(false, true)
  tab.focus(css("canvas"))
  press_times(tab, "left", 10)
  wait(2s)
  var x = 10.0
  for name in buttons(tab) {
    press_by(tab, name, by_touch)
    expect has_acted(tab, name)
    press_by(tab, name, by_touch)
    wait(3s)
    expect shows_thumb(tab, cm(x, 12.0))
    press_times(tab, "right", 5)
    x += 5.0
    wait(3s)
    expect shows_thumb(tab, cm(x, 12.0))
  }

  tab.press(each("escape", "tab"))
  wait(500ms)
  expect not shows_thumb(tab, cm(x, 12.0))
}

test "Escape lifts the thumb even while a button shows its tooltip" {
  tab = open_lab()
  tab.focus(css("canvas"))
  tab.press("left")
  tab.click("Jiggle")
  tab.hover("Heal")
  wait(3s)
  expect tab.is_visible(role(:tooltip)) and shows_thumb(tab, cm(19.0, 12.0))
  tab.press("escape")
  wait(500ms)
  expect not shows_thumb(tab, cm(19.0, 12.0))
}

test "with no thumb down, a click gives a button the focus as usual" {
  tab = open_lab()
  tab.focus(css("canvas"))
  for name in ["Jiggle", "Inject"] {
    tab.click(name)
    expect tab.is_focused(name)
  }
}
