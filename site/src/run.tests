import test_tabs { BrowserTab, css, wait }
import ./page {
  brief, caption, cm, color_at, drag_between, give_shots, goal_text, ledger, open_lab, press_times,
  selected_tab, settings, shows_syrup, ticked_tabs,
}

with test_tabs

test "the flags stand at the ends of the stretch that counts" {
  tab = open_lab()
  tab.click("Steer")
  wait(500ms)
  blue = [26.8, 27.2, 32.8, 33.2].map(x => color_at(tab, cm(x, 27.05)).b > 200)
  expect blue == [true, false, false, true]
}

test "wasting the syringe says so, and a fresh block starts over even while Inject is held" {
  tab = open_lab()
  tab.click("Steer")
  tab.hover("Inject")
  tab.pointer_down()
  wait(14s)
  expect tab.is_disabled("Inject") and tab.has_text(css(".brief"), "isn’t enough left")
  expect ticked_tabs(tab).is_empty()
  tab.press_in("Fresh block", "enter")
  wait(1s)
  expect ledger(tab, "syrup") == ["0", "0", "0"]
    and not tab.has_text(css(".brief"), "isn’t enough left")
  tab.pointer_up()
}

test "a locked tool can't be worked in the picture either" {
  tab = open_lab()
  tab.click("Thumb")
  expect settings(tab) == ["locked", "locked", "locked"] and tab.is_disabled("Left paddle")
  drag_between(tab, cm(-2.0, 15.4), cm(0.0, 15.4))
  drag_between(tab, cm(27.0, -2.3), cm(29.0, -2.3))
  expect tab.value("Left paddle") == "0" and tab.value("Needle") == "270"
}

test "choosing the experiment that's already on the bench leaves it alone, and a recipe pours a new block" {
  tab = open_lab()
  tab.click("Inject")
  wait(2s)
  tab.click("Free play")
  expect ledger(tab, "syrup")[0] == "30" and color_at(tab, cm(9.0, 9.8)).r > 200
  tab.click("Layer cake")
  wait(500ms)
  expect ledger(tab, "syrup")[0] == "0" and color_at(tab, cm(9.0, 9.8)).r < 160
}

test "free play says when the syringe has run dry, and its picture empties too" {
  set_time_limit(120s)
  tab = open_lab()
  tab.key_down("i")
  wait(20s)

  // The barrel holds syrup from 20 to 28.5 cm across, and half has gone.
  expect shows_syrup(tab, cm(23.8, -5.8)) and not shows_syrup(tab, cm(25.0, -5.8))
  expect not tab.has_text(css(".brief"), "The syringe is empty")
  wait(21s)
  expect tab.has_text(css(".brief"), "The syringe is empty") and ledger(tab, "syrup")[0] == "1200"
}

test "an old scar is drawn where a crack will follow it" {
  tab = open_lab()
  tab.click("Scars")
  wait(500ms)

  // The scar that starts at 36 cm is upright for its first 24 mm.
  expect color_at(tab, cm(36.0, 1.9)).g < color_at(tab, cm(35.6, 1.9)).g - 20
}

test "a sill keeps its record after it has drained away" {
  tab = open_lab()
  tab.click("Sill")
  tab.type("Needle", "130")
  tab.double_click("Inject")
  wait(25s)
  expect ledger(tab, "syrup") == ["60", "0", "60"]

  // It spread 4 cm to the layer's end, as far the other way, and 1.5 cm round the end.
  expect goal_text(tab) == ["Longest sill: 9 cm (goal 20)"]
}

test "a lost sill says that the syrup escaped" {
  set_time_limit(120s)
  tab = open_lab()
  tab.click("Sill")
  tab.type("Needle", "165")
  give_shots(tab, 8)
  wait(50s)
  expect brief(tab)
    == "The syrup escaped before the sill was long enough. Try again with a fresh block."
}

test "a lost spill says that the glitter missed, and an empty syringe promises no next crack" {
  set_time_limit(120s)
  tab = open_lab()
  tab.click("Steer")
  give_shots(tab, 2)
  wait(15s)
  expect caption(tab) == "All out. The cracks have closed, but the next one may follow a scar."
  give_shots(tab, 3)
  wait(15s)
  expect caption(tab) == "All out. The cracks have closed, and the syringe is empty."
  expect brief(tab)
    == "Too much glitter missed the flags, so there isn’t enough left. Try again with a fresh block."
}

fn chosen_recipe(tab: BrowserTab) -> List<Text> { tab.texts(css(".segmented [aria-pressed=true]")) }

test "free play keeps its recipe through another experiment, but not through a reload" {
  tab = open_lab()
  tab.click("Steps")
  give_shots(tab, 2)
  wait(2s)
  tab.click("Steer")
  tab.click("Free play")
  expect chosen_recipe(tab) == ["Steps"] and ledger(tab, "syrup") == ["0", "0", "0"]
  tab.reload()
  expect chosen_recipe(tab) == ["Shelf"]
}

test "solving the last experiment leads on to free play, with the recipe that was last chosen" {
  set_time_limit(120s)
  tab = open_lab()
  tab.click("Steps")
  tab.click("Diamonds")
  tab.type("Right paddle", "80")
  tab.focus(css("canvas"))
  press_times(tab, "right", 10)
  press_times(tab, "up", 3)
  wait(2s)
  give_shots(tab, 4)
  wait(9s)
  tab.press("escape")
  press_times(tab, "w", 9)
  wait(25s)
  expect goal_text(tab) == ["Flecks between flags: 60 (goal 50)"] and not tab.is_visible("Next")

  tab.click("Play on")
  expect selected_tab(tab) == ["Free play"] and chosen_recipe(tab) == ["Steps"]
  expect settings(tab) == ["at rest", "at rest", "15.0 cm"] and tab.is_visible("Ready.")
}
