import test_tabs { BrowserTab, css, wait }
import ./design { Aim, Slab, changed, first_design, ledge, stack_of }
import ./page { color_at, open_touch_screen, pixels, point_at, ticked_tabs }
import ./studio { kept, open_designer }

with test_tabs

// These places are in the block's centimeters.
fn point_in_block(tab: BrowserTab, at: (F64, F64)) {
  point_at(tab, 60.0 + 10.0 * at.0, 304.0 - 10.0 * at.1)
}

fn drag_in_block(tab: BrowserTab, from: (F64, F64), to: (F64, F64)) {
  point_in_block(tab, from)
  tab.pointer_down()
  point_in_block(tab, to)
  tab.pointer_up()
}

fn shows_layer(tab: BrowserTab, x: F64, y: F64) -> Bool {
  wait(500ms)
  color = color_at(tab, 60.0 + 10.0 * x, 304.0 - 10.0 * y)
  color.g > color.r
}

test "layers are drawn, moved, lengthened and binned by dragging, and the picture follows" {
  set_time_limit(120s)
  tab = open_designer(first_design)
  drag_in_block(tab, (20.0, 8.0), (9.0, 8.4))
  expect kept(tab).setup.layers == [Slab { left: 90, right: 200, y: 80 }]
    and shows_layer(tab, 12.0, 8.0)
  drag_in_block(tab, (12.0, 8.0), (17.1, 11.9))
  expect kept(tab).setup.layers == [Slab { left: 140, right: 250, y: 120 }]
  expect shows_layer(tab, 17.0, 12.0) and not shows_layer(tab, 12.0, 8.0)
  drag_in_block(tab, (14.0, 12.0), (-4.0, 15.0))
  expect kept(tab).setup.layers == ledge.setup.layers and tab.value("Layer 1 from") == "0.0"
  drag_in_block(tab, (17.0, 12.0), (43.6, -4.2))
  expect kept(tab).setup.layers.is_empty() and not shows_layer(tab, 17.0, 12.0)
}

test "flags are planted and moved by dragging, and so is the needle, even if it's locked" {
  tab = open_designer(changed(first_design, it => it.setup.locks.needle = true))
  drag_in_block(tab, (20.0, 25.0), (28.0, 25.0))
  drag_in_block(tab, (20.0, 26.0), (24.0, 20.0))
  drag_in_block(tab, (15.0, -2.3), (20.2, -2.3))
  expect kept(tab).setup.aim == Aim { flecks: 15, from: 240, to: 280 }
    and kept(tab).setup.needle_x == 200
  wait(500ms)
  expect [238.0, 242.0, 278.0, 282.0].map(x => color_at(tab, 60.0 + x, 33.5).b > 200)
    == [true, false, false, true]
}

test "a drag stops short of a limit, and says nothing" {
  tab = open_designer(ledge)
  drag_in_block(tab, (30.0, 12.0), (42.0, 12.0))
  drag_in_block(tab, (30.0, 12.0), (each(27.0, 5.0), 12.0))
  expect kept(tab).setup.layers[1] == Slab { left: 275, right: 400, y: 120 }
  expect tab.count(css(".refusal")) == 0
}

test "a seventh layer can't be drawn" {
  tab = open_designer(changed(first_design, it => it.setup.layers = stack_of(6)))
  drag_in_block(tab, (10.0, 21.0), (20.0, 21.0))
  expect kept(tab).setup.layers == stack_of(6) and tab.is_visible("A block has up to six layers.")
}

test "a tap, a slip of the hand or a drag against a limit changes nothing, and keeps the tick" {
  tab = open_designer(ledge, is_solved: true)
  for from in [(10.0, 12.3), (25.4, 12.0), (24.3, 26.0), (30.0, 5.0), (25.0, -5.2)] {
    drag_in_block(tab, from, (from.0 + 0.1, from.1 - 0.1))
  }

  drag_in_block(tab, (0.0, 12.0), (-3.0, 12.0))
  expect kept(tab) == ledge and ticked_tabs(tab).has("My block (solved)")
}

test "a second finger does nothing, and a touch that's canceled over the bin removes nothing" {
  tab = open_touch_screen(1280, 800)
  tab.click("My block")
  tab.click("Add a layer")
  tab.finger_down(css("canvas"), pixels(tab, 260.0), pixels(tab, 184.0))
  tab.finger_down(css("canvas"), pixels(tab, 100.0), pixels(tab, 100.0), finger: 2)
  tab.finger_move(css("canvas"), pixels(tab, 200.0), pixels(tab, 100.0), finger: 2)
  tab.finger_up(finger: 2)
  tab.finger_move(css("canvas"), pixels(tab, 496.0), pixels(tab, 346.0))
  tab.cancel_touch()
  expect kept(tab).setup.layers == [Slab { left: 200, right: 400, y: 30 }]
}

test "a drag comes to nothing if another window removes its layer" {
  tab = open_designer(ledge)
  point_in_block(tab, (10.0, 12.0))
  tab.pointer_down()
  tab.store(:local, "design", studio.saved_text(first_design, false))
  point_in_block(tab, (43.6, -4.2))
  tab.pointer_up()
  expect kept(tab) == first_design
}
