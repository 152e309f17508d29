import test_tabs { wait }
import ./player { figure, start_monday, wait_until_left }

with test_tabs

test "F does nothing during a pause" {
  set_time_limit(120s)
  tab = start_monday()
  wait_until_left(tab, 696)
  tab.press("p")
  tab.press("f")
  tab.click("Resume")
  wait(1s)
  expect figure(tab, "steps-left") == 696 - 24
  expect tab.attribute("Fast-forward", "aria-pressed") == "false"
}
