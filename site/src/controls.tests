import test_tabs { css, wait }
import ./player {
  figure, hold_until_left, is_hurrying, left_at_win, line_up_win, open_game, report, start_on,
  wait_until_left, win_monday,
}

with test_tabs

test "there are three adjustments, and a fourth hold changes nothing" {
  set_time_limit(120s)
  tab = start_on("monday")
  for left in [718, 716, 714, 700] { hold_until_left(tab, left) }
  expect tab.is_visible("No adjustments left") and figure(tab, "adjustments") == 0
  expect tab.name_of(css("#room")) == "A shape bounces in a window that's 63 by 34."
}

test "a pointer that's let go off the button still locks the width" {
  set_time_limit(120s)
  tab = start_on("monday")
  wait_until_left(tab, 706)
  tab.hover("Hold to narrow")
  tab.pointer_down()
  wait_until_left(tab, 698)
  tab.point_at(css("#room"), 20, 20)
  tab.press("space")
  expect report(tab)[0] == "Width 65"
  tab.pointer_up()
  expect report(tab)[0] == "Corner in 331 steps"
}

test "a touch that's interrupted locks the width" {
  set_time_limit(120s)
  tab = start_on("monday")
  wait_until_left(tab, 706)
  tab.finger_down(css("#hold"), 20, 20)
  wait_until_left(tab, 698)
  expect tab.is_visible("Release to lock")
  tab.cancel_touch()
  expect report(tab)[0] == "Corner in 331 steps"
}

test "Enter holds the focused button, and its repeats cost nothing" {
  set_time_limit(120s)
  tab = start_on("monday")
  tab.key_down("enter")
  for left in [715, 710, 700] {
    wait_until_left(tab, left)
    tab.key_repeat("enter")
  }

  expect report(tab)[0] == "Width 64"
  tab.key_up("enter")
  expect report(tab)[0] == "Never" and figure(tab, "adjustments") == 2
}

test "a key that's held past the end doesn't dismiss the result" {
  set_time_limit(120s)
  tab = start_on("monday")
  tab.key_down("space")
  wait_until_left(tab, 100)
  expect report(tab) == ["Width 36", "That's as narrow as it goes."]
  wait(7s)
  tab.key_repeat("space")
  tab.key_up("space")
  expect report(tab)[0] == "No corner, no points"
  tab.press("space")
  expect tab.is_visible("Start the meeting")
}

test "a pause locks the width and stops the clock, and resuming spends nothing" {
  set_time_limit(120s)
  tab = start_on("monday")
  tab.key_down("space")
  wait_until_left(tab, 712)
  tab.press("p")
  tab.key_repeat("space")
  tab.key_up("space")
  wait(2s)
  expect report(tab)[0] == "Corner in 345 steps"
  tab.press("space")
  wait_until_left(tab, 700)
  expect report(tab)[0] == "Corner in 333 steps" and figure(tab, "adjustments") == 2
}

test "leaving the tab in the middle of a hold pauses the meeting" {
  set_time_limit(120s)
  tab = start_on("monday")
  tab.key_down("space")
  wait_until_left(tab, 712)
  tab.hide()
  tab.show()
  wait(2s)
  expect tab.is_visible("Resume") and report(tab)[0] == "Corner in 345 steps"
}

test "fast-forward goes five times as fast, until the button is pressed" {
  set_time_limit(120s)
  tab = start_on("monday")
  tab.click("Fast-forward")
  wait(1s)
  hurried = figure(tab, "steps-left")
  expect 595 <= hurried <= 605  // A frame is about five steps.
  tab.key_down("space")
  wait(1s)
  tab.key_up("space")
  expect 23 <= hurried - figure(tab, "steps-left") <= 25
  expect not is_hurrying(tab)
}

test "fast-forward doesn't skip the corner" {
  set_time_limit(120s)
  tab = start_on("monday")
  win_monday(tab)
  expect report(tab)[0] == "3,883 points" and figure(tab, "steps-left") == left_at_win
}

test "opening the rules in the middle of a hold locks the width" {
  set_time_limit(120s)
  tab = start_on("monday")
  tab.key_down("space")
  wait_until_left(tab, 712)
  tab.click("How to play")
  tab.click("Got it")
  tab.click("Resume")
  wait_until_left(tab, 700)
  expect report(tab)[0] == "Corner in 333 steps"
}

test "a hold can't be fast-forwarded, and a stall doesn't make it leap past a width" {
  set_time_limit(120s)
  tab = start_on("monday")
  tab.key_down("space")
  tab.press("f")
  tab.set_frame_rate(1)
  wait(4s)
  expect report(tab)[0] == "Width 65"
}

test "fast-forward lets up before a corner, and the last steps are in slow motion" {
  set_time_limit(120s)
  tab = start_on("monday")
  line_up_win(tab)
  wait_until_left(tab, left_at_win + 48)
  tab.press("f")
  wait(1s)
  expect 23 <= figure(tab, "steps-left") - left_at_win <= 25
  wait_until_left(tab, left_at_win + 8)
  wait(500ms)
  expect 3 <= figure(tab, "steps-left") - left_at_win <= 4
}

test "another day doesn't inherit a pause or a fast-forward" {
  set_time_limit(120s)
  tab = start_on("monday")
  tab.press("f")
  tab.press("p")
  tab.click(css("#tuesday"))
  expect tab.texts(css(".report h2")) == ["Budget review · 40 seconds"]
  tab.click("Start the meeting")
  wait(1s)
  expect 935 <= figure(tab, "steps-left") <= 937
}

test "reading the rules before the meeting doesn't start it paused" {
  set_time_limit(120s)
  tab = open_game()
  tab.click("How to play")
  tab.click("Got it")
  tab.click("Start the meeting")
  wait_until_left(tab, 715)
}

test "a second finger neither takes over a hold nor ends it" {
  set_time_limit(120s)
  tab = start_on("monday")

  // The second finger lifts twice within the time of a double tap, and once after it.
  tab.finger_down(css("#hold"), 20, 20)
  for left in [718, 714, 705] {
    tab.finger_down(css("#hold"), 80, 20, finger: 2)
    wait_until_left(tab, left)
    tab.finger_up(finger: 2)
  }

  expect report(tab)[0] == "Width 65"
  tab.finger_up()
  expect report(tab)[0] == "Corner in 338 steps"
}
