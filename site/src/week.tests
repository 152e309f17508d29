// Going from one day to another.
import test_tabs { css, wait }
import ./player { figure, start_on, win_monday }

with test_tabs

test "a win is remembered for its own meeting, and leads on to the next" {
  set_time_limit(120s)
  tab = start_on("monday")
  win_monday(tab)
  tab.click("Next meeting")
  expect figure(tab, "steps-left") == 960 and tab.count(css(".best")) == 0
  tab.reload()
  expect tab.texts(css(".best")) == ["Your best here: 3,883 points"]
  expect tab.name_of(css("#monday .stars")) == "1 of 3 stars"
  expect tab.name_of(css("#tuesday .stars")) == "0 of 3 stars"
}

test "choosing another day in the middle of a hold starts it afresh" {
  set_time_limit(120s)
  tab = start_on("monday")
  tab.key_down("space")
  wait(200ms)
  tab.click(css("#friday"))
  tab.key_up("space")
  wait(200ms)
  expect tab.texts(css(".figures dd")) == ["1,440", "1", "3"]
  expect tab.is_focused("Start the meeting")
  expect tab.name_of(css("#room")) == "A shape bounces in a window that's 88 by 44."
}

test "another day doesn't inherit a pause or a fast-forward" {
  set_time_limit(120s)
  tab = start_on("monday")
  tab.press("f")
  tab.press("p")
  tab.click(css("#tuesday"))
  expect tab.texts(css(".report h2")) == ["Budget review · 40 seconds"]
  tab.click("Start the meeting")
  wait(1s)
  expect 935 <= figure(tab, "steps-left") <= 937
}
