// The buttons change places as a round goes on, so a press can land on one that it wasn't meant
// for.
import test_tabs { css, wait }
import ./player { hold_until_left, report, start_monday, wait_until_left }

with test_tabs

test "a click that comes just too late for the big button doesn't dismiss the result" {
  set_time_limit(120s)
  tab = start_monday()
  hold_until_left(tab, 712)
  tab.hover(css("#hold"))
  wait_until_left(tab, 367)
  wait(100ms)
  tab.pointer_down()
  tab.pointer_up()
  expect report(tab)[0] == "3,883 points"
}
