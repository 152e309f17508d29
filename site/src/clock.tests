// How fast the round goes: fast-forward, slow motion and stalls.
import test_tabs { wait }
import ./player {
  figure, is_hurrying, left_at_win, line_up_win, report, start_on, wait_until_left, win_monday,
}

with test_tabs

test "fast-forward goes five times as fast, until the button is pressed" {
  set_time_limit(120s)
  tab = start_on("monday")
  tab.click("Fast-forward")
  wait(1s)
  hurried = figure(tab, "steps-left")
  expect 595 <= hurried <= 605  // A frame is about five steps.
  tab.key_down("space")
  wait(1s)
  tab.key_up("space")
  expect 23 <= hurried - figure(tab, "steps-left") <= 25
  expect not is_hurrying(tab)
}

test "fast-forward doesn't skip the corner" {
  set_time_limit(120s)
  tab = start_on("monday")
  win_monday(tab)
  expect report(tab)[0] == "3,883 points" and figure(tab, "steps-left") == left_at_win
}

test "a hold can't be fast-forwarded, and a stall doesn't make it leap past a width" {
  set_time_limit(120s)
  tab = start_on("monday")
  tab.key_down("space")
  tab.press("f")
  tab.set_frame_rate(1)
  wait(4s)
  expect report(tab)[0] == "Width 65"
}

test "fast-forward lets up before a corner, and the last steps are in slow motion" {
  set_time_limit(120s)
  tab = start_on("monday")
  line_up_win(tab)
  wait_until_left(tab, left_at_win + 48)
  tab.press("f")
  wait(1s)
  expect 23 <= figure(tab, "steps-left") - left_at_win <= 25
  wait_until_left(tab, left_at_win + 8)
  wait(500ms)
  expect 3 <= figure(tab, "steps-left") - left_at_win <= 4
}
