import test_tabs { css, open_blank_tab, wait }
import ./page {
  Reading, gauge, give_shots, goal_text, ledger, load, open_lab, open_page, press_times, settings,
  ticked_tabs,
}

with test_tabs

test "the README's example solves Steer, with the figures that it gives" {
  set_time_limit(120s)
  tab = open_page()
  tab.click("Steer")
  expect goal_text(tab) == ["Flecks between flags: 0 (goal 15)"]
  tab.type("Right paddle", "40")
  expect settings(tab)[1] == "40% in"
  give_shots(tab, 1)
  wait(3s)
  expect tab.is_visible("Rising.") and gauge(tab) == Reading { stress: 120, strength: 100 }
  expect ledger(tab, "syrup") == ["30", "30", "0"]
  wait(17s)
  expect tab.is_visible("Solved.") and goal_text(tab) == ["Flecks between flags: 15 (goal 15)"]
  expect ledger(tab, "syrup") == ["30", "0", "30"] and ticked_tabs(tab) == ["Steer (solved)"]
}

test "a miss scores nothing, a hit solves the experiment, and that's remembered" {
  tab = open_lab()
  tab.click("Steer")
  tab.click("Inject")
  wait(15s)
  expect ledger(tab, "glitter") == ["15", "0", "15"]
  expect goal_text(tab) == ["Flecks between flags: 0 (goal 15)"] and not tab.is_visible("Next")

  tab.click("Fresh block")
  tab.type("Right paddle", "40")
  tab.double_click("Inject")
  wait(14s)
  expect goal_text(tab) == ["Flecks between flags: 30 (goal 15)"]
  tab.click("Next")
  expect tab.texts(css(".brief h2")) == ["Thumb"] and ledger(tab, "syrup") == ["0", "0", "0"]

  tab.reload()
  expect ticked_tabs(tab) == ["Steer (solved)"]
}

test "a saved name that the page doesn't know ticks nothing, and is kept" {
  set_time_limit(120s)
  tab = open_blank_tab()
  tab.store(:local, "notebook", `{"solved":["steer","volcano"]}`)
  load(tab)
  expect ticked_tabs(tab) == ["Steer (solved)"]
  tab.click("Lid")
  give_shots(tab, 2)
  press_times(tab, "w", 5)
  wait(30s)
  expect ticked_tabs(tab) == ["Steer (solved)", "Lid (solved)"]
  expect tab.stored(:local, "notebook") == `{"solved":["steer","volcano","lid"]}`
}
