import test_tabs { wait }
import ./page {
  cm, color_at, drag_between, ledger, move_finger, open_lab, open_touch_screen, point_at,
  put_finger, settings, shows_thumb,
}

with test_tabs

test "the paddles and the needle stay where they're dragged, up to their stops" {
  tab = open_lab()
  drag_between(tab, cm(-2.0, 15.4), cm(-0.7, 15.4))
  drag_between(tab, cm(42.0, 15.4), cm(45.5, 15.4))
  drag_between(tab, cm(15.0, -2.3), cm(-5.5, -2.3))
  point_at(tab, cm(20.0, 15.4))
  expect settings(tab) == ["50% in", "100% out", "2.0 cm"]
  tab.click("Relax")
  expect settings(tab) == ["at rest", "at rest", "2.0 cm"] and tab.is_disabled("Relax")
}

test "a paddle that's pushed in moves the side of the block" {
  tab = open_lab()
  wait(500ms)
  expect color_at(tab, cm(0.6, 22.2)).r > 200
  tab.type("Left paddle", "100")
  wait(3s)
  expect color_at(tab, cm(0.6, 22.2)).r < 100
}

test "the thumb follows the pointer while it's down" {
  tab = open_lab()
  point_at(tab, cm(18.0, 8.4))
  tab.pointer_down()
  wait(500ms)
  expect shows_thumb(tab, cm(18.0, 8.4))
  point_at(tab, cm(24.0, 8.4))
  wait(500ms)
  expect shows_thumb(tab, cm(24.0, 8.4)) and not shows_thumb(tab, cm(18.0, 8.4))
  tab.pointer_up()
  wait(500ms)
  expect not shows_thumb(tab, cm(24.0, 8.4))
}

test "two fingers work the thumb and a paddle at once, and a canceled touch lets go" {
  tab = open_touch_screen(1280, 800)
  put_finger(tab, cm(18.0, 8.4))
  put_finger(tab, cm(42.0, 15.4), finger: 2)
  move_finger(tab, cm(40.7, 15.4), finger: 2)
  tab.finger_up(finger: 2)
  wait(500ms)
  expect shows_thumb(tab, cm(18.0, 8.4)) and settings(tab)[1] == "50% in"
  tab.cancel_touch()
  wait(500ms)
  expect not shows_thumb(tab, cm(18.0, 8.4))
}

test "a second finger on a part that's already held does nothing" {
  tab = open_touch_screen(1280, 800)
  for at, place in [cm(18.0, 8.4), cm(24.0, 8.4), cm(-2.0, 15.4), cm(-2.0, 5.4)] {
    put_finger(tab, place, finger: at + 1)
  }

  move_finger(tab, cm(-0.7, 5.4), finger: 4)
  tab.finger_up(finger: 2)
  wait(500ms)
  expect shows_thumb(tab, cm(18.0, 8.4)) and settings(tab)[0] == "at rest"
}

test "the plunger stays down until both the button and the I key have let go" {
  tab = open_lab()
  wait(500ms)
  tab.hover("Inject")
  tab.pointer_down()
  tab.key_down("i")
  is_key_first = each(true, false)
  if is_key_first { tab.key_up("i") } else { tab.pointer_up() }
  wait(4s)
  if is_key_first { tab.pointer_up() } else { tab.key_up("i") }
  wait(2s)
  expect ledger(tab, "syrup")[0] == "120"
}

test "a thumb that a pointer holds stays down through Escape, or when the focus leaves" {
  tab = open_lab()
  point_at(tab, cm(18.0, 8.4))
  tab.pointer_down()
  tab.press(each("tab", "escape"))
  wait(500ms)
  expect shows_thumb(tab, cm(18.0, 8.4))
  tab.pointer_up()
  wait(500ms)
  expect not shows_thumb(tab, cm(18.0, 8.4))
}
