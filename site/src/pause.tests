// Pausing, by the button or the key, by opening the rules, and by leaving the tab.
import test_tabs { css, wait }
import ./controls
import ./player { figure, is_hurrying, open_game, report, start_on, wait_until_left }

with test_tabs

test "the room says when it's paused, and F does nothing then" {
  set_time_limit(120s)
  tab = start_on("monday")
  wait_until_left(tab, 696)
  tab.press("p")
  expect tab.texts(css(".room p")) == ["Paused"]
  tab.press("f")
  tab.click("Resume")
  expect not tab.is_visible("Paused")
  wait(1s)
  expect figure(tab, "steps-left") == 696 - 24
  expect not is_hurrying(tab)
}

// The shortcuts come from the page's own list, so one that's added later is tried too.
test "whatever is pressed during a pause, the round resumes as it was" {
  set_time_limit(240s)
  tab = start_on("monday")
  wait_until_left(tab, 710)  // From here, no second ends on the very instant of a step.
  was_hurrying = each(false, true)
  if was_hurrying { tab.press("f") }
  for key in controls.commands.map(command => command.keys) + ["space", "enter"] {
    if key == "p" { continue }
    before = tab.texts(css(".panel"))
    tab.press("p")
    tab.press_in("Mute", key)
    wait(200ms)
    tab.press("p")
    expect tab.texts(css(".panel")) == before
    expect is_hurrying(tab) == was_hurrying

    left = figure(tab, "steps-left")
    wait(1s)
    expect left - figure(tab, "steps-left") == if was_hurrying { 120 } else { 24 }
    if tab.is_visible("Unmute") { tab.press("m") }
  }
}

test "the word for a pause is in the room, and below anywhere that the shape can be" {
  set_time_limit(120s)
  tab = start_on("monday")
  tab.press("p")
  for (width, height) in [(360, 550), (640, 330), (390, 800), (768, 1024), (1280, 720)] {
    tab.resize(width, height)
    (room, word) = (tab.bounding_box(css("#room")), tab.bounding_box(css(".paused")))

    // The room is 960 by 500 and is centered, and its screen ends 340 down.
    scale = min(room.width / 960.0, room.height / 500.0)
    expect word.y >= room.y + room.height / 2.0 + 90.0 * scale
    expect word.y + word.height <= room.y + room.height
    expect room.x <= word.x and word.x + word.width <= room.x + room.width
  }
}

test "a pause locks the width and stops the clock, and resuming spends nothing" {
  set_time_limit(120s)
  tab = start_on("monday")
  tab.key_down("space")
  wait_until_left(tab, 712)
  tab.press("p")
  tab.key_repeat("space")
  tab.key_up("space")
  wait(2s)
  expect report(tab)[0] == "Corner in 345 steps"
  tab.press("space")
  wait_until_left(tab, 700)
  expect report(tab)[0] == "Corner in 333 steps" and figure(tab, "adjustments") == 2
}

test "leaving the tab in the middle of a hold pauses the meeting" {
  set_time_limit(120s)
  tab = start_on("monday")
  tab.key_down("space")
  wait_until_left(tab, 712)
  tab.hide()
  tab.show()
  wait(2s)
  expect tab.is_visible("Resume") and report(tab)[0] == "Corner in 345 steps"
}

test "reading the rules pauses the meeting" {
  set_time_limit(120s)
  tab = start_on("monday")
  wait_until_left(tab, 712)
  tab.click("How to play")
  tab.press("p")
  wait(2s)
  tab.click("Got it")
  expect figure(tab, "steps-left") == 712
  tab.click("Resume")
  wait_until_left(tab, 705)
}

test "closing the rules with Escape leaves the meeting paused" {
  set_time_limit(120s)
  tab = start_on("monday")
  wait_until_left(tab, 720 - 24)
  tab.click("How to play")
  expect tab.is_visible(css(".help"))
  tab.press("escape")
  wait(1s)
  expect not tab.is_visible(css(".help"))
  expect tab.texts(css(".room p")) == ["Paused"] and tab.texts(css(".big")) == ["Resume"]
  expect figure(tab, "steps-left") == 696 and figure(tab, "adjustments") == 3
}

test "opening the rules in the middle of a hold locks the width" {
  set_time_limit(120s)
  tab = start_on("monday")
  tab.key_down("space")
  wait_until_left(tab, 712)
  tab.click("How to play")
  tab.click("Got it")
  tab.click("Resume")
  wait_until_left(tab, 700)
  expect report(tab)[0] == "Corner in 333 steps"
}

test "reading the rules before the meeting doesn't start it paused" {
  set_time_limit(120s)
  tab = open_game()
  tab.click("How to play")
  tab.click("Got it")
  tab.click("Start the meeting")
  wait_until_left(tab, 715)
}
