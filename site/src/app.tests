import test_tabs { BrowserTab, TestColor, becomes_true, css, open_tab, wait }
import ./geometry { Vector }
import ./page {
  cm, color_at, gauge, give_shots, ledger, open_lab, open_page, pixels, point_at, press_times,
  shows_syrup,
}

with test_tabs

test "the page opens on a crack that's already rising, and has been counted" {
  tab = open_tab("/")
  wait(100ms)
  expect tab.is_visible("Rising.") and shows_syrup(tab, cm(15.0, 5.9))
  expect ledger(tab, "syrup") == ["60", "60", "0"]
}

test "a shot shows as a red crack above the needle" {
  tab = open_lab()
  wait(1s)
  expect not shows_syrup(tab, cm(15.0, 4.4))
  tab.click("Inject")
  wait(1.5s)
  expect shows_syrup(tab, cm(15.0, 4.4))
}

test "the count follows two shots from the syringe, through the block and out of the top" {
  tab = open_lab()
  expect ledger(tab, "syrup") == ["0", "0", "0"]
  tab.double_click("Inject")
  wait(3s)
  expect ledger(tab, "syrup") == ["60", "60", "0"] and ledger(tab, "glitter") == ["30", "30", "0"]
  expect tab.texts(css(".account h2 span")) == ["1140 in the syringe", "570 in the syringe"]
  expect not shows_syrup(tab, cm(14.6, 24.4))
  wait(10s)
  expect ledger(tab, "syrup") == ["60", "0", "60"] and ledger(tab, "glitter") == ["30", "0", "30"]
  expect shows_syrup(tab, cm(14.6, 24.4))
}

test "the figures on the page add up at every frame of a shot" {
  tab = open_lab()
  tab.set_frame_rate(10)
  tab.click("Inject")
  var has_seen_odd_drop = false
  for _ in 0..12 {
    wait(100ms)
    left = tab.texts(css(".account h2 span")).filter_map(text => text.cut(' ').0.to_int())
    for at, (name, supply) in [("syrup", 1200), ("glitter", 600)] {
      [injected, inside, erupted] =
        ledger(tab, name).filter_map(it => it.to_int()) else panic("no sum")
      expect injected == inside + erupted and injected + left[at] == supply
    }

    has_seen_odd_drop = has_seen_odd_drop or left[0] % 2 == 1
  }

  expect has_seen_odd_drop
}

test "holding the button or the syringe goes on injecting until it's let go" {
  tab = open_lab()
  wait(500ms)
  if each(true, false) { tab.hover("Inject") } else { point_at(tab, cm(26.0, -5.2)) }
  tab.pointer_down()
  wait(3s)

  // The pointer has slipped off by the time it's lifted.
  point_at(tab, cm(20.0, 15.4))
  tab.pointer_up()
  wait(2s)
  expect ledger(tab, "syrup")[0] == "90"
}

test "Enter on the button gives one shot, even if it's held down" {
  tab = open_lab()
  tab.focus("Inject")
  tab.key_down("enter")
  tab.key_repeat("enter")
  tab.key_up("enter")
  wait(3s)
  expect ledger(tab, "syrup")[0] == "30"
}

test "the gauge and the caption follow a crack that a squeeze brings to a stop" {
  tab = open_lab()
  expect gauge(tab) is none and tab.is_visible("Ready.")
  tab.click("Inject")
  wait(3s)

  // An upright crack of 30 drops is driven by about 108, and gets 16 more from slump and buoyancy.
  reading = gauge(tab) else panic("no reading")
  expect 120 <= reading.stress <= 128 and reading.strength == 100
  expect tab.is_visible("Rising.") and tab.is_visible("it grows")

  // A full squeeze takes 50 of that away.
  tab.type("Left paddle", "100")
  tab.type("Right paddle", "100")
  wait(6s)
  expect gauge(tab)?.stress is some(70..=78)
  expect tab.is_visible("Stalled.") and tab.is_visible("the gelatin holds")
}

test "the caption follows two shots round the layers of Steps, and out of the top" {
  set_time_limit(120s)
  tab = open_lab()
  tab.click("Steps")
  give_shots(tab, 2)
  var told = List<Text>()
  for _ in 0..52 {
    wait(250ms)
    title = tab.texts(css(".caption strong")).join("")
    if told.last() != title { told.push(title) }
  }

  expect told
    == ["Rising.", "Spreading.", "Rising.", "Spreading.", "Rising.", "Erupting!", "All out."]
  expect ledger(tab, "syrup") == ["60", "0", "60"] and ledger(tab, "glitter") == ["30", "0", "30"]
  expect shows_syrup(tab, cm(15.0, 24.4))
}

test "a crack that's squeezed on its way runs sideways, and then stalls" {
  set_time_limit(120s)
  tab = open_lab()
  tab.click("Plain")
  give_shots(tab, 2)
  wait(2s)
  press_times(tab, "s", 5)
  wait(6s)
  expect tab.is_visible("Running sideways.")
  wait(4s)
  expect tab.is_visible("Stalled.") and ledger(tab, "syrup") == ["60", "60", "0"]
}

test "the gauge says that the gelatin holds when the stress only just falls short" {
  tab = open_lab()
  tab.click("Shake")
  tab.click("Inject")
  wait(10s)
  expect gauge(tab)?.stress is some(95..=100)
  expect tab.is_visible("Stalled.") and tab.is_visible("the gelatin holds")
}

test "the caption and the gauge say that a thumb has pinned a crack, until it lifts" {
  set_time_limit(120s)
  tab = open_lab()
  tab.click("Diamonds")
  tab.double_click("Inject")
  point_at(tab, cm(8.0, 12.0))
  tab.pointer_down()
  wait(12s)
  for _ in 0..8 {
    expect tab.is_visible("Pinned.") and tab.is_visible("the gelatin holds")
    reading = gauge(tab) else panic("no reading")
    expect reading.stress <= reading.strength
    wait(1s)
  }

  tab.pointer_up()
  wait(1s)
  expect tab.is_visible("Rising.") and tab.is_visible("it grows")
}

test "a tip that stops in a stiff layer isn't breaking through, while the sill's other end spreads" {
  set_time_limit(120s)
  tab = open_lab()
  tab.click("Layer cake")
  press_times(tab, "d", 10)
  tab.type("Needle", "380")
  wait(2s)
  give_shots(tab, 3)
  wait(4.5s)
  for _ in 0..5 {
    expect tab.is_visible("Spreading.") and gauge(tab)?.strength == 32
    wait(250ms)
  }

  wait(1.25s)
  expect tab.is_visible("Pooled.") and ledger(tab, "syrup") == ["90", "90", "0"]
}

test "a stretch breaks a sill through its lid, beside a stress that beats the lid's strength" {
  set_time_limit(120s)
  tab = open_lab()
  tab.click("Lid")
  give_shots(tab, 2)
  wait(20s)
  expect tab.is_visible("Pooled.")
  press_times(tab, "w", 5)
  expect becomes_true(1s, () => tab.is_visible("Breaking through!"))
  reading = gauge(tab) else panic("no reading")
  expect reading.stress > 160 and reading.strength == 160
  wait(20s)
  expect ledger(tab, "syrup") == ["60", "0", "60"] and tab.is_visible("Solved.")
}

test "polarized light shows a resting block as dim, and a squeezed one in color" {
  tab = open_lab()
  tab.click("See the stress")
  wait(500ms)
  expect color_at(tab, cm(10.0, 8.4)).r < 130

  // Both paddles at 70% leave a contrast of about 27, which is orange.
  tab.type("Left paddle", "70")
  tab.type("Right paddle", "70")
  wait(5s)
  squeezed = color_at(tab, cm(10.0, 8.4))
  expect squeezed.r > 160 and squeezed.b < 70
}

test "sound is off at first, and an eruption plays out with it on" {
  tab = open_lab()
  expect tab.attribute("Sound", "aria-pressed") == "false"
  tab.click("Sound")
  expect tab.attribute("Sound", "aria-pressed") == "true"
  tab.double_click("Inject")
  tab.click("Jiggle")
  wait(12s)
  expect ledger(tab, "syrup") == ["60", "0", "60"]
}

test "a jiggle moves the top of the block, unless less motion has been asked for" {
  tab = open_lab()
  is_reduced = each(false, true)
  tab.set_reduced_motion(is_reduced)
  tab.set_frame_rate(20)
  tab.click("Jiggle")
  var has_moved = false
  for _ in 0..10 {
    wait(50ms)
    has_moved = has_moved or color_at(tab, cm(20.0, 25.5)).r > 180
  }

  expect has_moved != is_reduced
}

test "the bench waits while its tab is hidden" {
  tab = open_lab()
  tab.double_click("Inject")
  wait(3s)
  tab.hide()
  wait(30s)
  tab.show()
  wait(1s)
  expect ledger(tab, "syrup") == ["60", "60", "0"]
}

test "the page fits a phone, a tablet and a laptop" {
  tab = open_lab()
  tab.resize(each(340, 390, 860, 1280), 720)
  expect not tab.overflows_horizontally(css("html"))
  expect tab.bounding_box("Inject").y < 660.0
}

test "the syringe shows when the canvas opens at a browser's default width of 300" {
  tab = open_page(width: 319, height: 720)
  wait(500ms)
  expect tab.bounding_box(css("canvas")).width.round() == 300.0
  expect shows_syrup(tab, cm(23.8, -5.6))
}

// Whether the canvas has a pixel for each of the screen's, both across and down.
fn is_fitted(tab: BrowserTab, pixel_ratio: F64) -> Bool {
  box = tab.bounding_box(css("canvas"))
  [("width", box.width), ("height", box.height)].all(((side, length)) => {
    tab.attribute(css("canvas"), side)?.to_float() is some(pixels)
      and pixels.is_near(length * pixel_ratio, 3.0)
  })
}

test "the canvas fits the screen, whatever size the window opens at or changes to" {
  set_time_limit(120s)
  tab = open_page(width: each(315..325), height: 720)
  wait(500ms)
  expect is_fitted(tab, 1.0)
  for (width, pixel_ratio) in [(390, 3.0), (700, 1.25), (1280, 1.0)] {
    tab.resize(width, 720, pixel_ratio: pixel_ratio)
    wait(500ms)
    expect is_fitted(tab, pixel_ratio)
  }
}

test "random clicking breaks nothing" {
  set_time_limit(120s)
  open_lab().run_random_steps(40)
}

fn width_of(tab: BrowserTab, selector: Str) -> F64 { tab.bounding_box(css(selector)).width }

test "the bars are as long as their numbers say" {
  tab = open_lab()
  tab.click("Inject")
  wait(15s)
  tab.double_click("Inject")
  wait(4s)
  expect ledger(tab, "syrup") == ["90", "60", "30"]
  whole = width_of(tab, ".syrup .bar")
  expect width_of(tab, ".syrup .bar .erupted").is_near(whole / 3.0, 1.0)

  // On the first crack's scar, the gelatin's strength is 78 on a scale of 250.
  expect gauge(tab)?.strength == 78
  expect tab.attribute(css(".reading + .reading .bar div"), "style") == "width: 31%;"
}

// The colors at 100 points along a line in the picture.
fn colors_along(tab: BrowserTab, from: Vector, to: Vector) -> List<TestColor> {
  points = List.filled_by(100, i => from.mix(to, F64(i) / 100.0))
  points.map(point => color_at(tab, point))
}

test "glitter rides in the crack, and a fresh block has none left on top" {
  set_time_limit(120s)
  tab = open_lab()
  tab.set_reduced_motion(true)
  tab.double_click("Inject")
  wait(2.5s)
  down_the_crack = colors_along(tab, cm(15.05, 7.6), cm(15.05, 4.6))
  expect 3 <= down_the_crack.count(color => color.g > 110) <= 50

  bare_top = colors_along(tab, cm(13.0, 24.4), cm(17.0, 24.4))
  wait(12s)
  tab.click("Fresh block")
  wait(500ms)
  expect colors_along(tab, cm(13.0, 24.4), cm(17.0, 24.4)) == bare_top
}
