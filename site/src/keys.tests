import test_tabs { css, role, wait }
import ./page { caption, cm, color_at, ledger, open_lab, press_times, settings, shows_thumb }

with test_tabs

test "I injects for as long as it's held, and its repeats add nothing" {
  tab = open_lab()
  wait(500ms)
  tab.key_down("i")
  for _ in 0..4 {
    wait(500ms)
    tab.key_repeat("i")
  }

  tab.key_up("i")
  wait(2s)
  expect ledger(tab, "syrup")[0] == "60"
  tab.press("n")
  expect ledger(tab, "syrup")[0] == "0"
}

test "the letters work the paddles, unless they're locked" {
  tab = open_lab()
  for key in ["d", "d", "d"] { tab.press(key) }
  expect settings(tab)[..2] == ["30% out", "30% in"]
  for key in ["a", "w", "w", "s"] { tab.press(key) }
  expect settings(tab)[..2] == ["40% out", "at rest"]
  tab.press("x")
  expect settings(tab)[..2] == ["at rest", "at rest"]

  tab.click("Shake")
  tab.press("w")
  expect tab.value("Left paddle") == "0"
}

test "the arrow keys move a thumb, which lifts on Escape or when the focus leaves" {
  tab = open_lab()
  tab.focus(css("canvas"))
  for key in ["left", "left", "down"] { tab.press(key) }
  wait(500ms)
  expect shows_thumb(tab, cm(18.0, 11.0))
  tab.press(each("escape", "tab"))
  wait(500ms)
  expect not shows_thumb(tab, cm(18.0, 11.0))
}

test "the arrow keys' thumb stops at the side, and a fresh block starts it from the middle again" {
  tab = open_lab()
  tab.click("Plain")
  tab.focus(css("canvas"))
  press_times(tab, "left", 25)
  press_times(tab, "right", 10)
  wait(3s)
  expect shows_thumb(tab, cm(10.0, 12.0))
  tab.press("n")
  wait(500ms)
  expect not shows_thumb(tab, cm(10.0, 12.0))
  tab.press("up")
  wait(500ms)
  expect shows_thumb(tab, cm(20.0, 13.0)) and not shows_thumb(tab, cm(10.0, 13.0))
}

test "the arrow keys put no thumb down where it's locked" {
  tab = open_lab()
  tab.click("Steer")
  tab.focus(css("canvas"))
  for key in ["left", "left", "down"] { tab.press(key) }
  wait(500ms)
  expect not shows_thumb(tab, cm(18.0, 11.0))
}

test "the help lists the keys, and they do nothing while it's open" {
  tab = open_lab()
  tab.click("How it works")
  expect tab.has_text(role(:dialog), "Steer left")
  tab.press("a")
  tab.click("Close")
  expect tab.count(role(:dialog)) == 0 and settings(tab)[0] == "at rest"
}

test "while designing only P works, and the stress is still shown afterward" {
  tab = open_lab()
  tab.click("My block")
  tab.focus("Try it")
  for key in ["p", "n", "i"] { tab.press(key) }
  expect tab.attribute("See the stress", "aria-pressed") == "true"
  expect caption(tab).starts_with("Designing.")
  for control in ["Try it", "Steer"] {
    tab.click(control)
    wait(1s)
    expect ledger(tab, "syrup") == ["0", "0", "0"] and color_at(tab, cm(10.0, 8.4)).r < 130
    expect tab.attribute("See the stress", "aria-pressed") == "true"
  }
}

test "leaving the window lets go of the plunger" {
  tab = open_lab()
  tab.key_down("i")
  wait(500ms)
  tab.hide()
  tab.show()
  wait(3s)
  expect ledger(tab, "syrup")[0] == "30"
}

test "the arrow keys still slide the needle after a shot, though not during it" {
  tab = open_lab()
  tab.focus("Needle")
  for key in ["right", "i", "right"] { tab.press(key) }
  expect tab.value("Needle") == "151"
  wait(2s)
  tab.press("right")
  expect settings(tab)[2] == "15.2 cm"
}

test "no shortcut takes the focus from the control that has it, even by emptying the syringe" {
  set_time_limit(120s)
  tab = open_lab()
  (experiment, control) = each(
    ("Shake", "Inject"),
    ("Shake", "Jiggle"),
    ("Shake", "Heal"),
    ("Steer", "Relax"),
    ("Steer", "Left paddle"),
    ("Steer", "Right paddle"),
    ("Sill", "Needle"),
  )
  tab.click(experiment)
  tab.press("d")
  tab.focus(control)
  for shortcut in Shortcut.all {
    tab.press(shortcut.keys)
    wait(500ms)
    expect tab.is_focused(control)
  }
}
