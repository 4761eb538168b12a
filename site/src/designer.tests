import test_tabs { BrowserTab, css, wait }
import ./design { Draft, changed, first_design, ledge, stack_of }
import ./page { brief, cm, ledger, open_page, pixels, scrolled, ticked_tabs }
import ./studio { kept, open_designer }

with test_tabs

fn reasons(tab: BrowserTab) -> List<Text> { tab.texts(css(".refusal")) }

fn enter(tab: BrowserTab, field: Str, text: Str) {
  tab.type(field, text)
  tab.press("enter")
}

fn tab_to(tab: BrowserTab, control: Str) {
  for _ in 0..30 {
    if tab.is_focused(control) { return }
    tab.press("tab")
  }

  panic("the Tab key never reaches {control}")
}

test "Ledge is designed by keyboard alone, sets off no shortcut, and is there after a reload" {
  set_time_limit(120s)
  tab = open_page()
  tab_to(tab, "Free play")
  tab.press("end")
  for (control, text) in [
    ("Title", "Ledge, piped in"),
    ("Title", "Ledge"),
    ("Question", "Is <b>this</b> a way in? 50% & más"),
    ("Add a layer", ""),
    ("Layer 1 from", "0"),
    ("Layer 1 to", "25"),
    ("Layer 1 up", "12"),
    ("Syringe", "120"),
    ("Lock the paddles", ""),
    ("Lock the thumb", ""),
    ("Spill glitter between two flags", ""),
    ("Flecks", "40"),
    ("Left flag", "24"),
    ("Right flag", "28"),
  ] {
    tab_to(tab, control)
    if text.is_empty() { tab.press("space") } else { tab.type(control, text) }
  }

  tab.press("tab")
  expect kept(tab) == ledge and tab.attribute("See the stress", "aria-pressed") == "false"

  tab.reload()
  tab.press_in("Free play", "end")
  fields = ["Title", "Layer 1 from", "Layer 1 to", "Layer 1 up", "Syringe", "Needle starts at"]
  expect fields.map(it => tab.value(it)) == ["Ledge", "0.0", "25.0", "12.0", "120", "15.0"]
  expect ["Flecks", "Left flag", "Right flag"].map(it => tab.value(it)) == ["40", "24.0", "28.0"]
  expect Tool.all.map(tool => tab.is_checked("Lock the {tool.name}")) == [true, true, false]
  expect tab.value("Question") == ledge.question
  tab_to(tab, "Try it")
  tab.press("enter")
  wait(2s)
  expect brief(tab) == "Is <b>this</b> a way in? 50% & más"
  expect ledger(tab, "syrup") == ["0", "0", "0"]
}

test "the tick outlasts new words and a refusal, but not a layer that's moved and moved back" {
  tab = open_designer(ledge, is_solved: true)
  tab.type("Title", "Overhang")
  tab.type("Question", "Why?")
  enter(tab, "Syringe", "1201")
  enter(tab, "Layer 1 up", "12")
  expect ticked_tabs(tab) == ["Steer (solved)", "My block (solved)"]
  for height in ["12.5", "12"] {
    enter(tab, "Layer 1 up", height)
    expect ticked_tabs(tab) == ["Steer (solved)"]
  }

  expect kept(tab).setup == ledge.setup
}

test "a change that would break a limit is refused with the reason, and its field goes back" {
  set_time_limit(120s)
  tab = open_designer(ledge)
  tab.click("Add a layer")
  for (field, text) in [
    ("Layer 2 from", "20"), ("Layer 2 to", "40"), ("Layer 2 up", "14.5"), ("Syringe", "80"),
  ] {
    enter(tab, field, text)
    expect reasons(tab).is_empty()
  }

  allowed = kept(tab)
  expect allowed.setup.layers[1] == Slab { left: 200, right: 400, y: 145 }
    and allowed.setup.drops == 80
  for (field, text, reason) in [
    ("Layer 2 up", "14", "Any two layers are at least 2.5 cm apart, in height or end to end."),
    (
      "Syringe",
      "79",
      "The syringe would hold fewer flecks than the goal. It has one in every two drops.",
    ),
    ("Needle starts at", "38.5", "The needle starts from 2 to 38 cm."),
    ("Left flag", "24.2", "Places go by halves of a centimeter."),
    ("Left flag", "27.5", "The right flag is at least 1 cm past the left one."),
  ] {
    before = tab.value(field)
    enter(tab, field, text)
    expect reasons(tab) == [reason] and tab.value(field) == before and kept(tab) == allowed
  }
}

test "a refusal that comes as a field is left doesn't make the click miss" {
  tab = open_designer(ledge)
  (field, text) = each(("Layer 1 from", "9000000000000000"), ("Question", "más ".repeat(99)))
  tab.type(field, text)
  tab.click("Lock the needle")
  expect kept(tab).setup.locks.needle and kept(tab).setup.layers == ledge.setup.layers
}

test "a title that's empty or too long is refused, and the last good one comes back" {
  tab = open_designer(ledge)
  tab.type("Title", "")
  expect reasons(tab) == ["A title has 1 to 40 characters."]
  tab.press("tab")
  expect tab.value("Title") == "Ledge"

  // Typing gets as far as the fortieth letter, and a paste is refused whole.
  is_typed = each(true, false)
  if is_typed { tab.type("Title", "a".repeat(41)) } else { tab.paste("Title", "a".repeat(41)) }
  tab.click("Try it")
  expect tab.texts(css(".brief h2")) == [if is_typed { "a".repeat(40) } else { "Ledge" }]
  expect tab.is_visible("Your last change wasn’t made. A title has 1 to 40 characters.")
}

test "a seventh layer is refused until one is removed" {
  tab = open_designer(changed(first_design, it => it.setup.layers = stack_of(6)))
  tab.click("Add a layer")
  expect reasons(tab) == ["A block has up to six layers."] and kept(tab).setup.layers.size == 6
  tab.press_in("Remove layer 2", "enter")
  tab.press("enter")
  expect reasons(tab).is_empty()
  expect kept(tab).setup.layers.map(slab => slab.y) == [30, 80, 105, 130, 155, 180]
}

test "five layers right across can leave no room for a sixth" {
  layers = [220, 50, 95, 140, 185].map(y => Slab { left: 0, right: 400, y })
  tab = open_designer(changed(first_design, it => it.setup.layers = layers))
  tab.click("Add a layer")
  expect reasons(tab) == ["There’s no room for another layer 2.5 cm from the rest."]
  expect kept(tab).setup.layers == layers
}

// Presses a control twice in one place, whatever has moved there by the second press.
fn press_twice(tab: BrowserTab, control: Str, by_touch: Bool) {
  if not by_touch { return tab.double_click(control) }
  tab.hover(control)
  box = tab.bounding_box(control)
  for _ in 0..2 {
    tab.finger_down(css("html"), box.x + box.width / 2.0, scrolled(tab) + box.y + box.height / 2.0)
    tab.finger_up()
    wait(100ms)
  }
}

fn heights(tab: BrowserTab) -> List<Int> { kept(tab).setup.layers.map(slab => slab.y) }

test "a double click or tap on a bin removes one layer, and a later click removes another" {
  set_time_limit(120s)
  tab = open_designer(first_design)
  for _ in 0..3 { tab.click("Add a layer") }
  before = kept(tab)
  expect heights(tab) == [120, 180, 60]
  press_twice(tab, "Remove layer 1", each(false, true))
  expect kept(tab) == changed(before, it => _ = it.setup.layers.remove(0))
  if each(false, true) {
    tab.reload()
    tab.click("My block")
  }

  expect ["Layer 1 up", "Layer 2 up"].map(it => tab.value(it)) == ["18.0", "6.0"]
  wait(1s)
  tab.click("Remove layer 1")
  expect heights(tab) == [60]
}

// What comes under the pointer depends on the row, the window and how far the page is scrolled. It
// may be another bin, "Add a layer", a field, a lock or the picture.
test "wherever a bin is, a double press removes its layer and does nothing else" {
  set_time_limit(120s)
  tab = open_designer(changed(ledge, it => it.setup.layers = stack_of(6)))
  (width, height) = each((1280, 800), (390, 800), (568, 320))
  tab.resize(width, height)
  by_touch = each(false, true)
  from_top = each(0.0, F64(height) - 40.0)
  for at in [5, 0, 2, 2, 0, 0] {
    bin = "Remove layer {at + 1}"
    tab.scroll_by(css("html"), 0.0, tab.bounding_box(bin).y - from_top)
    before = kept(tab)
    press_twice(tab, bin, by_touch)
    expect kept(tab) == changed(before, it => _ = it.setup.layers.remove(at))
    expect tab.is_focused("Add a layer") and reasons(tab).is_empty()
    wait(1s)
  }
}

test "the second half of a double tap on a bin doesn't drag a layer that has come under it" {
  design = changed(ledge, it => it.setup.layers = stack_of(6))
  tab = open_designer(design)
  tab.resize(320, 600)
  tab.scroll_by(css("html"), 0.0, tab.bounding_box("Remove layer 6").y - 300.0)
  bin = tab.bounding_box("Remove layer 6")
  tab.finger_down("Remove layer 6", 1.0, 1.0)
  tab.finger_up()

  // The highest layer that is left is 13 cm up.
  layer_y = pixels(tab, cm(0.0, 13.0)).y
  tab.scroll_by(css("html"), 0.0, tab.bounding_box(css("canvas")).y + layer_y - bin.y)
  x = bin.x - tab.bounding_box(css("canvas")).x
  is_later = each(false, true)
  if is_later { wait(1s) }
  tab.finger_down(css("canvas"), x, layer_y)
  tab.finger_move(css("canvas"), x, layer_y - 20.0)
  tab.finger_up()
  expect heights(tab) == [30, 55, 80, 105, if is_later { 165 } else { 130 }]
}

test "separate clicks on a bin remove a layer each, however quick, and so do keys" {
  tab = open_designer(changed(ledge, it => it.setup.layers = stack_of(6)))
  for _ in 0..2 { tab.click("Remove layer 1") }
  for _ in 0..2 { tab.press_in("Remove layer 1", "enter") }
  expect heights(tab) == [130, 155]
}

test "the arrow keys move a whole layer, or one end of it, by halves" {
  tab = open_designer(ledge)
  tab.focus("Move layer 1 by the arrow keys")
  for key in ["right", "right", "down", "left"] { tab.press(key) }
  tab.press_in("Layer 1 to", "up")
  expect kept(tab).setup.layers == [Slab { left: 5, right: 260, y: 115 }]
}

test "the designer fits a phone, a tablet and a laptop, at its fullest" {
  design = changed(ledge, it => it.setup.layers = stack_of(6))
  tab = open_designer(Draft { ..design, title: "W".repeat(40), question: "W".repeat(200) })
  tab.resize(each(340, 860, 1280), 720)
  expect not tab.overflows_horizontally(css("html"))
    and not tab.overflows_horizontally("Layer 6 to")
  tab.click("Try it")
  expect not tab.overflows_horizontally(css("html"))
}

test "random clicking in the designer breaks nothing" {
  set_time_limit(120s)
  open_designer(ledge).run_random_steps(40)
}
