import test_tabs { BrowserTab, css, wait }
import ./page {
  color_at, ledger, open_lab, open_touch_screen, pixels, point_at, settings, shows_thumb,
}

with test_tabs

fn drag_across(tab: BrowserTab, from: F64, to: F64, y: F64) {
  point_at(tab, from, y)
  tab.pointer_down()
  point_at(tab, to, y)
  tab.pointer_up()
}

test "the paddles and the needle stay where they're dragged, up to their stops" {
  tab = open_lab()
  drag_across(tab, 40.0, 53.0, 150.0)
  drag_across(tab, 480.0, 515.0, 150.0)
  drag_across(tab, 210.0, 5.0, 327.0)
  point_at(tab, 260.0, 150.0)
  expect settings(tab) == ["50% in", "100% out", "2.0 cm"]
  tab.click("Relax")
  expect settings(tab) == ["at rest", "at rest", "2.0 cm"] and tab.is_disabled("Relax")
}

test "a paddle that's pushed in moves the side of the block" {
  tab = open_lab()
  wait(500ms)
  expect color_at(tab, 66.0, 82.0).r > 200
  tab.type("Left paddle", "100")
  wait(3s)
  expect color_at(tab, 66.0, 82.0).r < 100
}

test "the thumb follows the pointer while it's down" {
  tab = open_lab()
  point_at(tab, 240.0, 220.0)
  tab.pointer_down()
  wait(500ms)
  expect shows_thumb(tab, 240.0, 220.0)
  point_at(tab, 300.0, 220.0)
  wait(500ms)
  expect shows_thumb(tab, 300.0, 220.0) and not shows_thumb(tab, 240.0, 220.0)
  tab.pointer_up()
  wait(500ms)
  expect not shows_thumb(tab, 300.0, 220.0)
}

test "two fingers work the thumb and a paddle at once, and a canceled touch lets go" {
  tab = open_touch_screen(1280, 800)
  tab.finger_down(css("canvas"), pixels(tab, 240.0), pixels(tab, 220.0))
  tab.finger_down(css("canvas"), pixels(tab, 480.0), pixels(tab, 150.0), finger: 2)
  tab.finger_move(css("canvas"), pixels(tab, 467.0), pixels(tab, 150.0), finger: 2)
  tab.finger_up(finger: 2)
  wait(500ms)
  expect shows_thumb(tab, 240.0, 220.0) and settings(tab)[1] == "50% in"
  tab.cancel_touch()
  wait(500ms)
  expect not shows_thumb(tab, 240.0, 220.0)
}

test "a second finger on a part that's already held does nothing" {
  tab = open_touch_screen(1280, 800)
  for (finger, x, y) in [(1, 240.0, 220.0), (2, 300.0, 220.0), (3, 40.0, 150.0), (4, 40.0, 250.0)] {
    tab.finger_down(css("canvas"), pixels(tab, x), pixels(tab, y), finger: finger)
  }

  tab.finger_move(css("canvas"), pixels(tab, 53.0), pixels(tab, 250.0), finger: 4)
  tab.finger_up(finger: 2)
  wait(500ms)
  expect shows_thumb(tab, 240.0, 220.0) and settings(tab)[0] == "at rest"
}

test "the plunger stays down until both the button and the I key have let go" {
  tab = open_lab()
  wait(500ms)
  tab.hover("Inject")
  tab.pointer_down()
  tab.key_down("i")
  is_key_first = each(true, false)
  if is_key_first { tab.key_up("i") } else { tab.pointer_up() }
  wait(4s)
  if is_key_first { tab.pointer_up() } else { tab.key_up("i") }
  wait(2s)
  expect ledger(tab, "syrup")[0] == "120"
}

test "a thumb that a pointer holds stays down through Escape, or when the focus leaves" {
  tab = open_lab()
  point_at(tab, 240.0, 220.0)
  tab.pointer_down()
  tab.press(each("tab", "escape"))
  wait(500ms)
  expect shows_thumb(tab, 240.0, 220.0)
  tab.pointer_up()
  wait(500ms)
  expect not shows_thumb(tab, 240.0, 220.0)
}
