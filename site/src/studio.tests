import json
import test_tabs { BrowserTab, css, open_blank_tab, wait }
import ./design { changed, ledge, stack_of }
import ./page {
  brief, caption, cm, color_at, give_shots, goal_text, ledger, load, open_lab, settings,
  shows_syrup, ticked_tabs,
}

with test_tabs

// Opens the page in a browser that has solved Steer, and has this text for its design.
fn open_with_saved(text: Str) -> BrowserTab {
  tab = open_blank_tab()
  tab.store(:local, "notebook", `{"solved":["steer"]}`)
  tab.store(:local, "design", text)
  load(tab)
  tab
}

pub fn saved_text(design: Design, is_solved: Bool) -> Text {
  var own = OwnDesign(design)
  if is_solved { own.note_solved(design) }
  json.encode(own)
}

pub fn open_designer(design: Design, is_solved: Bool = false) -> BrowserTab {
  tab = open_with_saved(saved_text(design, is_solved))
  tab.click(css("[role=tab]", showing: "My block"))
  tab
}

// The design that the browser has.
pub fn kept(tab: BrowserTab) -> Design {
  json.decode<OwnDesign>(tab.stored(:local, "design") else panic("nothing is saved")).design
}

test "a design plays like any experiment, and reaching its goal ticks the tab for good" {
  set_time_limit(120s)
  tab = open_designer(ledge)
  tab.click("Try it")
  expect tab.texts(css(".brief h2")) == ["Ledge"] and brief(tab) == ledge.question
  expect settings(tab) == ["locked", "locked", "15.0 cm"] and tab.count(css(".brief b")) == 0
  give_shots(tab, 4)
  wait(50s)
  expect ledger(tab, "syrup") == ["120", "120", "0"] and ledger(tab, "glitter") == ["60", "60", "0"]
  expect tab.is_visible("Pooled.") and ticked_tabs(tab) == ["Steer (solved)"]

  tab.click("Fresh block")
  tab.type("Needle", "200")
  give_shots(tab, 4)
  wait(50s)
  expect ledger(tab, "syrup") == ["120", "0", "120"] and ledger(tab, "glitter") == ["60", "0", "60"]
  expect goal_text(tab) == ["Flecks between flags: 60 (goal 40)"]
  expect tab.is_visible("Solved.") and not tab.is_visible("Next")
  expect ticked_tabs(tab) == ["Steer (solved)", "My block (solved)"]
  tab.reload()
  expect ticked_tabs(tab) == ["Steer (solved)", "My block (solved)"]
}

test "a design with no question is introduced by its goal, and has no moral" {
  set_time_limit(120s)
  tab = open_lab()
  tab.click("My block")
  tab.click("Try it")
  expect brief(tab) == "Inject syrup, and see where it goes."
  tab.click("Design")
  tab.click("Spill glitter between two flags")
  tab.click("Try it")
  expect brief(tab) == "Spill the glitter between the flags."
  give_shots(tab, 1)
  wait(50s)
  expect goal_text(tab) == ["Flecks between flags: 15 (goal 15)"] and brief(tab) == "Solved."
}

test "going back to the design throws the run away, even while Inject is held" {
  set_time_limit(120s)
  tab = open_designer(changed(first_design, it => it.setup.drops = 45))
  tab.click("Try it")
  wait(500ms)
  unscarred = color_at(tab, cm(15.0, 2.4))
  give_shots(tab, 2)
  wait(50s)
  expect ledger(tab, "syrup") == ["45", "0", "45"] and ledger(tab, "glitter") == ["22", "0", "22"]
  expect caption(tab) == "All out. The cracks have closed, and the syringe is empty."
  expect shows_syrup(tab, cm(15.3, 24.1)) and color_at(tab, cm(15.0, 2.4)).g < unscarred.g - 20

  tab.click("Fresh block")
  tab.hover("Inject")
  tab.pointer_down()
  wait(750ms)
  expect tab.count(css(".pumping")) == 1
  tab.press_in("Design", "enter")
  tab.key_down("i")
  wait(1s)
  expect tab.is_focused("Try it") and not shows_syrup(tab, cm(15.0, 1.6))
  tab.press("enter")
  tab.key_repeat("i")
  wait(2s)
  expect ledger(tab, "syrup") == ["0", "0", "0"] and tab.is_visible("45 in the syringe")
  expect tab.count(css(".pumping")) == 0 and tab.is_visible("Ready.")
  expect not shows_syrup(tab, cm(15.3, 24.1)) and color_at(tab, cm(15.0, 2.4)).g > unscarred.g - 5
}

test "a run keeps its layers when another window changes the design, and doesn't tick the new one" {
  set_time_limit(120s)
  tab = open_designer(ledge)
  tab.click("Try it")
  tab.type("Needle", "200")
  give_shots(tab, 4)
  wait(2s)
  tab.store(:local, "design", saved_text(changed(ledge, it => it.setup.layers = []), false))
  wait(48s)
  expect tab.is_visible("Solved.") and ticked_tabs(tab) == ["Steer (solved)"]
}

test "a saved design that's cut short, unreadable or past a limit gives way to the first" {
  set_time_limit(120s)
  good = saved_text(ledge, true)
  seven_layers = json.encode(stack_of(7))
  tab = open_with_saved(
    each(
      good[..good.size - 1],
      "[]",
      good.replace(`"drops":120`, `"drops":1201`),
      good.replace(json.encode(ledge.setup.layers), seven_layers),
    )
  )
  expect ticked_tabs(tab) == ["Steer (solved)"]
  tab.click("My block")
  tab.click("Try it")
  expect tab.texts(css(".brief h2")) == ["My block"] and tab.is_visible("300 in the syringe")
  expect settings(tab) == ["at rest", "at rest", "15.0 cm"] and tab.count(css(".goal")) == 0
}
