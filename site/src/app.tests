import test_tabs { wait }
import ./page { open_lab, shows_syrup }

with test_tabs

test "a shot shows as a red crack above the needle" {
  tab = open_lab()
  wait(1s)
  expect not shows_syrup(tab, 210.0, 260.0)
  tab.click("Inject")
  wait(1.5s)
  expect shows_syrup(tab, 210.0, 260.0)
}
