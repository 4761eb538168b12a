// Healing, as it's done on the page.
import test_tabs { BrowserTab, role, wait }
import ./design { Aim, Design, Locks, Setup, changed, first_design }
import ./page {
  brief, caption, cm, color_at, drag_between, give_shots, goal_text, ledger, open_lab, point_at,
  settings, shows_syrup, shows_thumb, ticked_tabs,
}
import ./studio { kept, open_designer }

with test_tabs

// Whether there's a mound at a place on top.
fn shows_mound(tab: BrowserTab, x: F64) -> Bool { shows_syrup(tab, cm(x, 24.4)) }

// Whether a line that's upright at `x` stands out from the gelatin on both sides, in the view that
// the page has. This looks low down, where a crack has hardly left the needle's line.
fn shows_scar(tab: BrowserTab, x: F64) -> Bool {
  redness = [-0.4, -0.06, 0.0, 0.06, 0.4].map(offset => {
    color = color_at(tab, cm(x + offset, 1.9))
    color.r - color.g
  })

  redness[1..4].any(it => it > max(redness[0], redness[4]) + 15)
}

fn shows_scar_in_each_view(tab: BrowserTab, x: F64) -> List<Bool> {
  List.filled_by(2, _ => {
    tab.click("See the stress")
    wait(500ms)
    shows_scar(tab, x)
  })
}

// A plain block that has had one shot, and then had its right paddle pushed in a little.
fn open_after_one_shot() -> BrowserTab {
  tab = open_lab()
  tab.click("Plain")
  expect tab.is_disabled("Heal")
  give_shots(tab, 1)
  wait(50s)
  expect shows_mound(tab, 15.2) and not tab.is_disabled("Heal")
  tab.type("Right paddle", "25")
  wait(1s)
  expect shows_scar_in_each_view(tab, 15.0) == [true, true]
  expect caption(tab) == "All out. The cracks have closed, but the next one may follow a scar."
  tab
}

test "Heal clears a scar and nothing else, so that a second shot leaves a mound of its own" {
  set_time_limit(120s)
  tab = open_after_one_shot()
  tab.click("Heal")
  expect caption(tab)
    == "Healed. The gelatin has knit together, so the next shot meets it unbroken."
  expect tab.is_disabled("Heal") and shows_scar_in_each_view(tab, 15.0) == [false, false]
  expect shows_mound(tab, 15.2) and settings(tab) == ["at rest", "25% in", "15.0 cm"]

  give_shots(tab, 1)
  wait(50s)
  expect [15.2, 20.4, 25.6].map(x => shows_mound(tab, x)) == [true, false, true]
  expect ledger(tab, "syrup") == ["60", "0", "60"] and ledger(tab, "glitter") == ["30", "0", "30"]
  expect tab.is_visible("1140 in the syringe")
}

test "without healing, the second shot comes out where the first did" {
  set_time_limit(120s)
  tab = open_after_one_shot()
  give_shots(tab, 1)
  wait(50s)
  expect shows_mound(tab, 15.2) and not shows_mound(tab, 25.6)
  expect ledger(tab, "syrup") == ["60", "0", "60"]
}

test "Steer is solved after healing a miss, and stays solved after healing again" {
  set_time_limit(120s)
  tab = open_lab()
  tab.click("Steer")
  give_shots(tab, 1)
  wait(50s)
  expect goal_text(tab) == ["Flecks between flags: 0 (goal 15)"]
  tab.press("h")
  tab.type("Right paddle", "40")
  wait(1s)
  give_shots(tab, 1)
  wait(50s)
  expect tab.is_visible("Solved.") and not tab.is_disabled("Heal")

  tab.press("h")
  wait(1s)
  expect tab.is_disabled("Heal") and goal_text(tab) == ["Flecks between flags: 15 (goal 15)"]
  expect tab.is_visible("Solved.") and ticked_tabs(tab) == ["Steer (solved)"]
}

test "in Scars, a shot's own scar heals, and the four old ones are still there to follow" {
  set_time_limit(120s)
  tab = open_lab()
  tab.click("Scars")
  feet = [4.0, 7.0, 11.5, 16.5, 36.0]
  expect tab.is_disabled("Heal")
  tab.type("Needle", "40")
  give_shots(tab, 1)
  wait(50s)
  expect shows_mound(tab, 4.2) and feet.all(x => shows_scar(tab, x))
  tab.click("Heal")
  wait(500ms)
  expect feet.map(x => shows_scar(tab, x)) == [false, true, true, true, true]
  expect tab.is_disabled("Heal")

  tab.type("Needle", "115")
  give_shots(tab, 1)
  wait(50s)
  expect shows_mound(tab, 24.5) and ticked_tabs(tab) == ["Scars (solved)"]
}

const all_locked: Design = changed(first_design, it => it.setup = Setup {
  layers: [],
  drops: 60,
  needle_x: 150,
  locks: Locks { paddles: true, thumb: true, needle: true },
  aim: Aim { flecks: 30, from: 140, to: 160 },
})

test "a design heals with every tool locked and its syringe empty, but not while it's designed" {
  set_time_limit(120s)
  tab = open_designer(all_locked)
  tab.press("h")
  expect tab.is_visible("Designing.") and not tab.is_visible("Heal") and kept(tab) == all_locked
  tab.press_in("Title", "end")
  tab.press("h")
  expect tab.value("Title") == "My blockh"

  tab.click("Try it")
  give_shots(tab, 1)
  wait(50s)
  tab.click("Heal")
  wait(500ms)
  expect tab.is_disabled("Heal") and goal_text(tab) == ["Flecks between flags: 15 (goal 30)"]
  drag_between(tab, cm(15.0, -2.3), cm(19.0, -2.3))
  expect tab.is_disabled("Needle") and tab.value("Needle") == "150"

  give_shots(tab, 1)
  wait(50s)
  expect goal_text(tab) == ["Flecks between flags: 30 (goal 30)"] and shows_scar(tab, 15.0)
  tab.click("Heal")
  wait(500ms)
  expect caption(tab) == "Healed. The gelatin has knit together, and the syringe is empty."
  expect not shows_scar(tab, 15.0) and ticked_tabs(tab) == ["Steer (solved)", "My block (solved)"]
}

test "a lost goal stays lost after healing, and a sill that has drained keeps its record" {
  set_time_limit(120s)
  tab = open_lab()
  tab.click("Sill")
  tab.type("Needle", "165")
  give_shots(tab, 8)
  wait(50s)
  (verdict, record) = (brief(tab), goal_text(tab))
  expect verdict.starts_with("The syrup escaped") and record != ["Longest sill: 0 cm (goal 20)"]
  tab.click("Heal")
  wait(1s)
  expect tab.is_visible("Healed.") and brief(tab) == verdict and goal_text(tab) == record
}

test "H takes neither the thumb nor the plunger out of a hand" {
  set_time_limit(120s)
  tab = open_lab()
  tab.click("Inject")
  wait(15s)
  point_at(tab, cm(8.0, 8.4))
  tab.pointer_down()
  tab.key_down("i")
  wait(500ms)
  tab.press("h")
  expect tab.is_disabled("Heal")
  wait(1.5s)
  expect shows_thumb(tab, cm(8.0, 8.4)) and ledger(tab, "syrup")[0] == "90"
}

const lid_caption = "Pooled. More syrup feeds a sill, and a hard stretch can break its roof."

test "a sill stays open and counted when its scar heals, and the caption says why for a while" {
  set_time_limit(120s)
  tab = open_lab()
  tab.click("Lid")
  tab.click("Inject")
  wait(15s)
  expect caption(tab) == lid_caption and shows_scar(tab, 20.0)
  tab.press("h")
  wait(3s)
  expect caption(tab) == "Pooled. A crack can’t heal while there’s syrup in it."
  expect shows_syrup(tab, cm(20.0, 15.7)) and not shows_scar(tab, 20.0)
  expect ledger(tab, "syrup") == ["30", "30", "0"] and ledger(tab, "glitter") == ["15", "15", "0"]

  // There's nothing left that would heal, so H does nothing.
  wait(2s)
  tab.press("h")
  expect tab.is_disabled("Heal") and caption(tab) == lid_caption
}

test "a fresh block's crack isn't said to have outlasted the last block's healing" {
  tab = open_lab()
  tab.click("Inject")
  wait(3s)
  tab.press("h")
  expect caption(tab) == "Rising. A crack can’t heal while there’s syrup in it."
  tab.click("Fresh block")
  tab.click("Inject")
  wait(1s)
  expect caption(tab).starts_with("Rising. The light syrup")
}

test "the help says what Heal does" {
  tab = open_lab()
  tab.click("How it works")
  expect tab.has_text(role(:dialog), "Heal it to clear the cracks and scars")
}
