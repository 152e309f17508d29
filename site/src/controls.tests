import test_tabs { css, wait }
import ./player { figure, hold_until_left, report, start_monday, wait_until_left }

with test_tabs

test "there are three adjustments, and a fourth hold changes nothing" {
  tab = start_monday()
  for left in [718, 716, 714, 700] { hold_until_left(tab, left) }
  expect tab.is_visible("No adjustments left") and figure(tab, "adjustments") == 0
  expect tab.name_of(css("#room")) == "A shape bounces in a window that's 63 by 34."
}

test "a pointer that's let go off the button still locks the width" {
  tab = start_monday()
  tab.hover("Hold to narrow")
  tab.pointer_down()
  wait_until_left(tab, 712)
  tab.point_at(css("#room"), 20, 20)
  tab.press("space")
  expect report(tab)[0] == "Width 65"
  tab.pointer_up()
  expect report(tab)[0] == "Corner in 345 steps"
}

test "a touch that's interrupted locks the width" {
  tab = start_monday()
  tab.finger_down(css("#hold"), 20, 20)
  wait_until_left(tab, 712)
  expect tab.is_visible("Release to lock")
  tab.cancel_touch()
  expect report(tab)[0] == "Corner in 345 steps"
}

test "Enter holds the focused button, and its repeats cost nothing" {
  tab = start_monday()
  tab.key_down("enter")
  for left in [715, 710, 700] {
    wait_until_left(tab, left)
    tab.key_repeat("enter")
  }

  expect report(tab)[0] == "Width 64"
  tab.key_up("enter")
  expect report(tab)[0] == "Never" and figure(tab, "adjustments") == 2
}

test "a key that's held past the end doesn't dismiss the result" {
  set_time_limit(120s)
  tab = start_monday()
  tab.key_down("space")
  wait_until_left(tab, 100)
  expect report(tab) == ["Width 36", "That's as narrow as it goes."]
  wait(7s)
  tab.key_repeat("space")
  tab.key_up("space")
  expect report(tab)[0] == "No corner, no points"
  tab.press("space")
  expect tab.is_visible("Start the meeting")
}
