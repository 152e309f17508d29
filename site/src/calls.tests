// Meetings that may run over, as the player sees them.
import test_tabs { css, wait }
import ./player { figure, hurry_to_call, start_on }

with test_tabs

test "either call switches Fast-forward off, on its very step" {
  set_time_limit(120s)
  (lobby, left) = each((0, 160), (1, 400))
  tab = start_on("tuesday", lobby: lobby)
  hurry_to_call(tab)
  expect figure(tab, "steps-left") == left
  wait(1s)
  expect 23 <= left - figure(tab, "steps-left") <= 25
}
