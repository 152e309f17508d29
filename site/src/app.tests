// The figures here come from a separate model of the game that steps the shape along.
import test_tabs { BrowserTab, css, wait }
import ./player {
  figure, hold_until_left, hurry_until_left, open_game, report, sit_out, start_on, wait_until_left,
}

with test_tabs

test "the meeting waits to be started" {
  set_time_limit(120s)
  tab = open_game()
  wait(3s)
  expect tab.name_of(css("#room")) == "A shape bounces in a window that's 66 by 34."
  expect tab.texts(css(".figures dd")) == ["720", "1", "3"]
  tab.press("space")
  expect report(tab)[0] == "Never"
}

test "a late corner comes when it was forecast, and pays" {
  set_time_limit(120s)
  tab = start_on("monday")
  hold_until_left(tab, 456)
  expect report(tab) == [
    "Corner in 401 steps",
    "It lands with 55 steps to spare.",
    "That pays 5,320 points, with 8 watching.",
  ]
  expect tab.name_of(css(".report .stars")) == "3 of 3 stars"
  expect tab.name_of(css("#room")) == "A shape bounces in a window that's 49 by 34."
  wait_until_left(tab, 56)
  expect report(tab)[0] == "Corner in 1 step"
  wait(1s)
  expect report(tab)
    == ["5,320 points", "8 watchers × 665 steps of waiting, with 55 steps to spare."]
  expect tab.texts(css(".figures dd")) == ["55", "8", "2"]
  expect tab.name_of(css(".report .stars")) == "3 of 3 stars"
}

test "a corner after the meeting pays nothing, however many are watching" {
  set_time_limit(120s)
  tab = start_on("monday")
  hold_until_left(tab, 648)
  expect report(tab) == ["Corner in 749 steps", "Too late. That's 101 steps after everyone leaves."]
  wait_until_left(tab, 0)
  expect report(tab) == ["No corner, no points", "It hit 101 steps later, in an empty room."]
  expect figure(tab, "watching") == 9
  wait(1100ms)
  tab.click("Try again")
  expect tab.texts(css(".figures dd")) == ["720", "1", "3"]
}

test "a corner with no near miss before it has one watcher" {
  set_time_limit(120s)
  tab = start_on("monday")
  wait_until_left(tab, 720 - 24)
  hold_until_left(tab, 720 - 217)
  expect tab.name_of(css("#room")) == "A shape bounces in a window that's 53 by 34."
  expect report(tab) == [
    "Corner in 6 steps",
    "It lands with 497 steps to spare.",
    "That pays 223 points, with 1 watching.",
  ]
  sit_out(tab)
  expect report(tab) == ["223 points", "1 watcher × 223 steps of waiting, with 497 steps to spare."]
}

// The corner comes on step 720 after a lobby of 23 steps, and on step 721 after one of 22.
fn cutting_it_fine(lobby: Int) -> BrowserTab {
  tab = start_on("monday", lobby: lobby)
  hurry_until_left(tab, 720 - 200)
  hold_until_left(tab, 720 - 265)
  expect tab.name_of(css("#room")) == "A shape bounces in a window that's 61 by 34."
  tab
}

test "a corner on the meeting's last step pays" {
  set_time_limit(120s)
  tab = cutting_it_fine(23)
  expect report(tab)[1] == "It lands with 0 steps to spare."
  sit_out(tab)
  expect report(tab)
    == ["17,280 points", "24 watchers × 720 steps of waiting, with 0 steps to spare."]
  expect tab.texts(css(".report h2")) == ["At the buzzer!"]
}

test "a corner one step after the meeting pays nothing" {
  set_time_limit(120s)
  tab = cutting_it_fine(22)
  expect report(tab)[1] == "Too late. That's 1 step after everyone leaves."
  sit_out(tab)
  expect report(tab) == ["No corner, no points", "It hit 1 step later, in an empty room."]
}

test "the page survives being used at random" {
  set_time_limit(240s)
  tab = open_game()
  tab.set_frame_rate(5)
  tab.run_random_steps(40)
}
