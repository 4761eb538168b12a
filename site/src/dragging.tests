import test_tabs { BrowserTab, css, wait }
import ./design { Aim, Slab, changed, first_design, ledge, stack_of }
import ./geometry { Vector }
import ./page {
  cm, color_at, drag_between, move_finger, open_touch_screen, point_at, put_finger, ticked_tabs,
}
import ./studio { kept, open_designer }

with test_tabs

fn shows_layer(tab: BrowserTab, place: Vector) -> Bool {
  wait(500ms)
  color = color_at(tab, place)
  color.g > color.r
}

test "layers are drawn, moved, lengthened and binned by dragging, and the picture follows" {
  set_time_limit(120s)
  tab = open_designer(first_design)
  drag_between(tab, cm(20.0, 8.0), cm(9.0, 8.4))
  expect kept(tab).setup.layers == [Slab { left: 90, right: 200, y: 80 }]
    and shows_layer(tab, cm(12.0, 8.0))
  drag_between(tab, cm(12.0, 8.0), cm(17.1, 11.9))
  expect kept(tab).setup.layers == [Slab { left: 140, right: 250, y: 120 }]
  expect shows_layer(tab, cm(17.0, 12.0)) and not shows_layer(tab, cm(12.0, 8.0))
  drag_between(tab, cm(14.0, 12.0), cm(-4.0, 15.0))
  expect kept(tab).setup.layers == ledge.setup.layers and tab.value("Layer 1 from") == "0.0"
  drag_between(tab, cm(17.0, 12.0), cm(43.6, -4.2))
  expect kept(tab).setup.layers.is_empty() and not shows_layer(tab, cm(17.0, 12.0))
}

test "flags are planted and moved by dragging, and so is the needle, even if it's locked" {
  tab = open_designer(changed(first_design, it => it.setup.locks.needle = true))
  drag_between(tab, cm(20.0, 25.0), cm(28.0, 25.0))
  drag_between(tab, cm(20.0, 26.0), cm(24.0, 20.0))
  drag_between(tab, cm(15.0, -2.3), cm(20.2, -2.3))
  expect kept(tab).setup.aim == Aim { flecks: 15, from: 240, to: 280 }
    and kept(tab).setup.needle_x == 200
  wait(500ms)
  expect [23.8, 24.2, 27.8, 28.2].map(x => color_at(tab, cm(x, 27.05)).b > 200)
    == [true, false, false, true]
}

test "a drag stops short of a limit, and says nothing" {
  tab = open_designer(ledge)
  drag_between(tab, cm(30.0, 12.0), cm(42.0, 12.0))
  drag_between(tab, cm(30.0, 12.0), cm(each(27.0, 5.0), 12.0))
  expect kept(tab).setup.layers[1] == Slab { left: 275, right: 400, y: 120 }
  expect tab.count(css(".refusal")) == 0
}

test "a seventh layer can't be drawn" {
  tab = open_designer(changed(first_design, it => it.setup.layers = stack_of(6)))
  drag_between(tab, cm(10.0, 21.0), cm(20.0, 21.0))
  expect kept(tab).setup.layers == stack_of(6) and tab.is_visible("A block has up to six layers.")
}

test "a tap, a slip of the hand or a drag against a limit changes nothing, and keeps the tick" {
  tab = open_designer(ledge, is_solved: true)
  for (x, y) in [(10.0, 12.3), (25.4, 12.0), (24.3, 26.0), (30.0, 5.0), (25.0, -5.2)] {
    drag_between(tab, cm(x, y), cm(x + 0.1, y - 0.1))
  }

  drag_between(tab, cm(0.0, 12.0), cm(-3.0, 12.0))
  expect kept(tab) == ledge and ticked_tabs(tab).has("My block (solved)")
}

test "a second finger does nothing, and a touch that's canceled over the bin removes nothing" {
  tab = open_touch_screen(1280, 800)
  tab.click("My block")
  tab.click("Add a layer")
  put_finger(tab, cm(20.0, 12.0))
  put_finger(tab, cm(4.0, 20.4), finger: 2)
  move_finger(tab, cm(14.0, 20.4), finger: 2)
  tab.finger_up(finger: 2)
  move_finger(tab, cm(43.6, -4.2))
  tab.cancel_touch()
  expect kept(tab).setup.layers == [Slab { left: 200, right: 400, y: 30 }]
}

test "a drag comes to nothing if another window removes its layer" {
  tab = open_designer(ledge)
  point_at(tab, cm(10.0, 12.0))
  tab.pointer_down()
  tab.store(:local, "design", studio.saved_text(first_design, false))
  point_at(tab, cm(43.6, -4.2))
  tab.pointer_up()
  expect kept(tab) == first_design
}
