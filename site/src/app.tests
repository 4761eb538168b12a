import test_tabs { TestColor, css, open_tab, wait }

with test_tabs

fn is_syrup(color: TestColor) -> Bool { color.r > 150 and color.g < 70 }

test "a shot shows as a red crack above the needle" {
  tab = open_tab("/")
  tab.set_frame_rate(4)
  wait(1s)
  scale = tab.bounding_box(css("canvas")).width / 520.0
  expect not is_syrup(tab.color_at(css("canvas"), 210.0 * scale, 270.0 * scale))
  tab.click("Inject")
  wait(1.5s)
  expect is_syrup(tab.color_at(css("canvas"), 210.0 * scale, 270.0 * scale))
}
