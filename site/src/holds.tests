// Holding the big button, by key, mouse or finger.
import test_tabs { css, wait }
import ./pixels { has_ring }
import ./player { figure, hold_until_left, push, report, start_on, wait_until_left }

with test_tabs

test "there are three adjustments, and a fourth hold changes nothing" {
  set_time_limit(120s)
  tab = start_on("monday")
  for left in [718, 716, 714, 700] { hold_until_left(tab, left) }
  expect tab.is_visible("No adjustments left") and figure(tab, "adjustments") == 0
  expect tab.name_of(css("#room")) == "A shape bounces in a window that's 63 by 34."
}

test "at the narrowest width there are no rings, and another press changes nothing" {
  set_time_limit(120s)
  tab = start_on("monday")
  wait_until_left(tab, 720 - 48)
  hold_until_left(tab, 720 - 600)
  for is_pressed in [false, true] {
    if is_pressed {
      push(tab, :space)
      wait(1s)
    }

    expect tab.name_of(css("#room")) == "A shape bounces in a window that's 36 by 34."
    expect report(tab)[0] == "Never" and figure(tab, "adjustments") == 2
    expect tab.texts(css(".big")) == ["It won't go narrower"]

    // This stops short of the deadline, which is white too.
    for step in 600..715 by 5 { expect not has_ring(tab, step, 720) }
  }
}

test "a pointer that's let go off the button still locks the width" {
  set_time_limit(120s)
  tab = start_on("monday")
  wait_until_left(tab, 706)
  tab.hover("Hold to narrow")
  tab.pointer_down()
  wait_until_left(tab, 698)
  tab.point_at(css("#room"), 20, 20)
  tab.press("space")
  expect report(tab)[0] == "Width 65"
  tab.pointer_up()
  expect report(tab)[0] == "Corner in 331 steps"
}

test "a touch that's interrupted locks the width" {
  set_time_limit(120s)
  tab = start_on("monday")
  wait_until_left(tab, 706)
  tab.finger_down(css("#hold"), 20, 20)
  wait_until_left(tab, 698)
  expect tab.is_visible("Release to lock")
  tab.cancel_touch()
  expect report(tab)[0] == "Corner in 331 steps"
}

test "Enter holds the focused button, and its repeats cost nothing" {
  set_time_limit(120s)
  tab = start_on("monday")
  tab.key_down("enter")
  for left in [715, 710, 700] {
    wait_until_left(tab, left)
    tab.key_repeat("enter")
  }

  expect report(tab)[0] == "Width 64"
  tab.key_up("enter")
  expect report(tab)[0] == "Never" and figure(tab, "adjustments") == 2
}

test "a second finger neither takes over a hold nor ends it" {
  set_time_limit(120s)
  tab = start_on("monday")

  // The second finger lifts twice within the time of a double tap, and once after it.
  tab.finger_down(css("#hold"), 20, 20)
  for left in [718, 714, 705] {
    tab.finger_down(css("#hold"), 80, 20, finger: 2)
    wait_until_left(tab, left)
    tab.finger_up(finger: 2)
  }

  expect report(tab)[0] == "Width 65"
  tab.finger_up()
  expect report(tab)[0] == "Corner in 338 steps"
}
