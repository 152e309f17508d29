import test_tabs { css, wait }
import ./controls
import ./player { figure, is_hurrying, start_on, wait_until_left }

with test_tabs

test "the room says when it's paused, and F does nothing then" {
  set_time_limit(120s)
  tab = start_on("monday")
  wait_until_left(tab, 696)
  tab.press("p")
  expect tab.texts(css(".room p")) == ["Paused"]
  tab.press("f")
  tab.click("Resume")
  expect not tab.is_visible("Paused")
  wait(1s)
  expect figure(tab, "steps-left") == 696 - 24
  expect not is_hurrying(tab)
}

// The shortcuts come from the page's own list, so one that's added later is tried too.
test "whatever is pressed during a pause, the round resumes as it was" {
  set_time_limit(240s)
  tab = start_on("monday")
  wait_until_left(tab, 710)  // From here, no second ends on the very instant of a step.
  was_hurrying = each(false, true)
  if was_hurrying { tab.press("f") }
  for key in controls.commands.map(command => command.keys) + ["space", "enter"] {
    if key == "p" { continue }
    before = tab.texts(css(".panel"))
    tab.press("p")
    tab.press_in("Mute", key)
    wait(200ms)
    tab.press("p")
    expect tab.texts(css(".panel")) == before
    expect is_hurrying(tab) == was_hurrying

    left = figure(tab, "steps-left")
    wait(1s)
    expect left - figure(tab, "steps-left") == if was_hurrying { 120 } else { 24 }
    if tab.is_visible("Unmute") { tab.press("m") }
  }
}

test "the word for a pause is in the room, and below anywhere that the shape can be" {
  set_time_limit(120s)
  tab = start_on("monday")
  tab.press("p")
  for (width, height) in [(360, 550), (640, 330), (390, 800), (768, 1024), (1280, 720)] {
    tab.resize(width, height)
    (room, word) = (tab.bounding_box(css("#room")), tab.bounding_box(css(".paused")))

    // The room is 960 by 500 and is centered, and its screen ends 340 down.
    scale = min(room.width / 960.0, room.height / 500.0)
    expect word.y >= room.y + room.height / 2.0 + 90.0 * scale
    expect word.y + word.height <= room.y + room.height
    expect room.x <= word.x and word.x + word.width <= room.x + room.width
  }
}
