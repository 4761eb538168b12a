import json
import test_tabs { BrowserTab, css, open_blank_tab, open_tab, role, wait }
import ./design { Draft, Setup, changed, first_design, ledge, stack_of }
import ./experiment { Experiment }
import ./page {
  brief, cm, give_shots, ledger, load, open_page, point_at, selected_tab, settings, shows_thumb,
  ticked_tabs,
}
import ./studio { kept, open_designer }

with test_tabs

fn address_of(draft: Draft) -> Text { "/#{fragment_for(draft)}" }

fn all_that_is_saved(tab: BrowserTab) -> List<Text?> {
  tab.stored_keys(:local).map(key => tab.stored(:local, key))
}

const their_design: Design = changed(ledge, it => it.setup.layers = stack_of(2))
const both_ticks: List<Text> = ["Steer (solved)", "My block (solved)"]

test "a copied link opens in another browser, ready to play, and playing it saves nothing" {
  set_time_limit(120s)
  teacher = open_designer(ledge)
  teacher.click("Copy link")
  link = teacher.copied() else panic("nothing was copied")
  expect link.starts_with("http") and link.ends_with(address_of(ledge))
  teacher.close()

  tab = open_blank_tab(browser: "pupil")
  tab.store(:local, "notebook", `{"solved":["steer"]}`)
  tab.store(:local, "design", studio.saved_text(their_design, true))
  saved = all_that_is_saved(tab)
  load(tab, address: address_of(ledge))
  expect selected_tab(tab) == ["Ledge"] and brief(tab) == ledge.question
  expect ledger(tab, "syrup") == ["0", "0", "0"] and tab.is_visible("120 in the syringe")
  for key in ["a", "d", "s", "w"] {
    tab.press(key)
    expect tab.value("Left paddle") == "0" and tab.value("Right paddle") == "0"
  }

  point_at(tab, cm(18.0, 8.4))
  tab.pointer_down()
  wait(500ms)
  expect not shows_thumb(tab, cm(18.0, 8.4)) and settings(tab) == ["locked", "locked", "15.0 cm"]
  tab.pointer_up()

  for (needle, verdict) in [("350", "glitter missed the flags"), ("200", "Solved.")] {
    tab.click("Fresh block")
    tab.type("Needle", needle)
    give_shots(tab, 4)
    wait(50s)
    expect brief(tab).contains(verdict) and brief(tab).starts_with(ledge.question)
  }

  expect all_that_is_saved(tab) == saved and ticked_tabs(tab) == both_ticks
}

test "solving a link ticks nothing, even if it's the visitor's own design or has an experiment's name" {
  set_time_limit(120s)
  design: Design = Draft { ..ledge, title: "Lid", setup: Setup { ..ledge.setup, needle_x: 200 } }
  tab = open_designer(design)
  tab.visit(address_of(design))
  give_shots(tab, 4)
  wait(30s)
  expect tab.is_visible("Solved.") and ticked_tabs(tab) == ["Steer (solved)"]
}

test "a copy replaces the visitor's design only once they agree, and has no tick" {
  set_time_limit(120s)
  theirs = each(their_design, ledge)
  tab = open_designer(theirs, is_solved: true)
  tab.visit(address_of(ledge))
  tab.click("Edit a copy")
  tab.click("Keep mine")
  expect kept(tab) == theirs and ticked_tabs(tab) == both_ticks and selected_tab(tab) == ["Ledge"]
  tab.click("Edit a copy")
  tab.click("Replace mine")
  expect kept(tab) == ledge and ticked_tabs(tab) == ["Steer (solved)"]
  expect selected_tab(tab) == ["My block"] and tab.is_focused("Try it")

  // The link's own tab still has what the link holds.
  tab.type("Title", "Mine now")
  tab.click("Ledge")
  expect tab.texts(css(".brief h2")) == ["Ledge"]
}

fn expect_refused(tab: BrowserTab) {
  expect tab.has_text(role(:alert), "That link couldn’t be opened.")
  expect selected_tab(tab) == ["Free play"] and tab.count(css("[role=tab]")) == 9
  expect ledger(tab, "syrup") == ["60", "60", "0"]
}

test "a link that's cut short, can't be read or breaks a limit is refused, and the page opens as usual" {
  set_time_limit(120s)
  whole = address_of(ledge)
  tab = open_tab(
    each(
      whole[..whole.size - 1],
      whole[..100],
      "/#design=e",
      "/#design=%E0%A4%",
      address_of(changed(ledge, it => it.setup.layers = stack_of(7))),
      address_of(changed(ledge, it => it.setup.drops = 1201)),
    )
  )
  expect_refused(tab)
  tab.click("Dismiss")
  expect not tab.is_visible("That link couldn’t be opened.")
}

test "an address that's changed without a reload opens or is refused in the same way" {
  tab = open_page()
  tab.click("See the stress")
  expect not tab.is_visible("That link couldn’t be opened.")
  tab.visit(address_of(ledge))
  tab.click("Inject")
  wait(1s)
  tab.visit(address_of(ledge)[..100])
  expect_refused(tab)
  tab.back()
  expect selected_tab(tab) == ["Ledge"] and not tab.is_visible("That link couldn’t be opened.")
  tab.back()
  expect selected_tab(tab) == ["Free play"] and tab.count(css("[role=tab]")) == 9

  // A reload would have turned this off.
  expect tab.attribute("See the stress", "aria-pressed") == "true"
}

type StubbornCopier {}

StubbornCopier is Copier {
  fn write(self, _text: Str) -> Copier.write { :refused }
}

test "the address is shown if the browser won't copy it"
    with test_tabs, Copier = StubbornCopier {} {
  tab = open_designer(ledge)
  if each(false, true) { tab.click("Try it") }
  tab.click("Copy link")
  expect tab.value("Address").ends_with(address_of(ledge)) and tab.is_focused("Address")
  tab.click("Done")
  expect tab.count(role(:dialog)) == 0
}

test "the longest title's tab is in view on a phone, a tablet and a laptop, beside every tick" {
  tab = open_tab(address_of(Draft { ..first_design, title: "W".repeat(40) }))
  tab.store(:local, "notebook", json.fill(`{"solved": ?}`, Experiment.all.map(it => it.name)))
  tab.store(:local, "design", studio.saved_text(ledge, true))
  expect ticked_tabs(tab).size == 8
  width = each(340, 600, 860, 1280)
  tab.resize(width, 720)
  box = tab.bounding_box(css("[role=tab][aria-selected=true]"))
  expect box.x + box.width <= F64(width) and not tab.overflows_horizontally(css("html"))
}
