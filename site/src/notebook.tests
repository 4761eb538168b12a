import test_tabs { css, open_blank_tab, wait }
import ./page { give_shots, goal_text, ledger, load, open_lab, press_times, ticked_tabs }

with test_tabs

test "a miss scores nothing, a hit solves the experiment, and that's remembered" {
  tab = open_lab()
  tab.click("Steer")
  tab.click("Inject")
  wait(15s)
  expect ledger(tab, "glitter") == ["15", "0", "15"]
  expect goal_text(tab) == ["Flecks between flags: 0 (goal 15)"] and not tab.is_visible("Next")

  tab.click("Fresh block")
  tab.type("Right paddle", "40")
  tab.double_click("Inject")
  wait(14s)
  expect goal_text(tab) == ["Flecks between flags: 30 (goal 15)"]
  tab.click("Next")
  expect tab.texts(css(".brief h2")) == ["Thumb"] and ledger(tab, "syrup") == ["0", "0", "0"]

  tab.reload()
  expect ticked_tabs(tab) == ["Steer (solved)"]
}

test "a saved name that the page doesn't know ticks nothing, and is kept" {
  set_time_limit(120s)
  tab = open_blank_tab()
  tab.store(:local, "notebook", `{"solved":["steer","volcano"]}`)
  load(tab)
  expect ticked_tabs(tab) == ["Steer (solved)"]
  tab.click("Lid")
  give_shots(tab, 2)
  press_times(tab, "w", 5)
  wait(30s)
  expect ticked_tabs(tab) == ["Steer (solved)", "Lid (solved)"]
  expect tab.stored(:local, "notebook") == `{"solved":["steer","volcano","lid"]}`
}
