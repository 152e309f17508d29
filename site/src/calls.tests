// Meetings that may run over, as the player sees them.
import test_tabs { BrowserTab, css, wait }
import ./player {
  figure, hold_until_left, hurry_to_call, open_game, report, sit_out, start_on, wait_until_left,
}

with test_tabs

fn topline(tab: BrowserTab) -> List<Text> { tab.texts(css(".topline > *")) }
fn announced(tab: BrowserTab) -> Text { tab.texts(css(".panel [role=status]")).join("") }
fn stars(tab: BrowserTab) -> Int { tab.count(css(".report .earned")) }

// Fast-forwards to a little before the step with this many left, and then walks the rest.
fn hurry_until_left(tab: BrowserTab, steps: Int) {
  tab.set_frame_rate(10)
  tab.press("f")
  wait(100ms * ((figure(tab, "steps-left") - steps) / 12 - 1))
  tab.press("f")
  wait_until_left(tab, steps)
}

// This leaves a width of 68, whose corner comes on step 1,012.
fn settled_wednesday(lobby: Int) -> BrowserTab {
  tab = start_on("wednesday", lobby: lobby)
  wait_until_left(tab, 1080 - 24)
  hold_until_left(tab, 1080 - 176)
  expect tab.name_of(css("#room")) == "A shape bounces in a window that's 68 by 41."
  expect topline(tab) == ["Forecast", "May run over"] and stars(tab) == 3
  tab
}

test "the lobby says how each day may run over, and the rules explain calls" {
  set_time_limit(120s)
  tab = open_game()
  for (day, words) in [
    ("monday", "This one never runs over."),
    ("tuesday", "May run over once, by 10 seconds."),
    ("wednesday", "May run over once, by 15 seconds."),
    ("thursday", "May run over twice, by 10 seconds each."),
    ("friday", "May run over twice, by 15 seconds each."),
  ] {
    tab.click(css("#{day}"))
    expect report(tab).last() == words
  }

  tab.click("How to play")
  expect tab.has_text(css(".help"), "A call comes when a sixth of the meeting is left")
}

test "either call switches Fast-forward off, on its very step" {
  set_time_limit(120s)
  (lobby, left) = each((0, 160), (1, 400))
  tab = start_on("tuesday", lobby: lobby)
  hurry_to_call(tab)
  expect figure(tab, "steps-left") == left
  wait(1s)
  expect 23 <= left - figure(tab, "steps-left") <= 25
}

test "wrapping up makes the end final, is announced for 48 steps, and leaves three stars" {
  set_time_limit(240s)
  tab = settled_wednesday(0)
  expect report(tab)[0] == "Corner in 836 steps" and announced(tab) == ""
  hurry_to_call(tab)
  for left in [180, 133] {
    wait_until_left(tab, left)
    expect topline(tab) == ["Wrapping up"] and announced(tab) == "Wrapping up"
    expect report(tab)[0] == "Corner in {left - 68} steps" and stars(tab) == 3
  }

  wait_until_left(tab, 132)
  expect topline(tab) == ["Forecast"] and announced(tab) == ""
  sit_out(tab)
  expect report(tab)
    == ["11,132 points", "11 watchers × 1,012 steps of waiting, with 68 steps to spare."]
  expect stars(tab) == 3
}

test "an overrun lowers a promised corner's stars, but not its points" {
  set_time_limit(240s)
  tab = settled_wednesday(1)
  hurry_until_left(tab, 181)
  pay = "That pays 11,121 points, with 11 watching."
  expect report(tab) == ["Corner in 112 steps", "It lands with 69 steps to spare.", pay]
  expect topline(tab) == ["Forecast", "May run over"] and stars(tab) == 3
  hurry_to_call(tab)
  expect report(tab) == ["Corner in 111 steps", "It lands with 429 steps to spare.", pay]
  expect figure(tab, "steps-left") == 540 and stars(tab) == 1
  expect topline(tab) == ["Running over by 360 steps"]
  expect announced(tab) == "Running over by 360 steps"
  sit_out(tab)
  expect report(tab) == [
    "11,121 points",
    "11 watchers × 1,011 steps of waiting, with 429 steps to spare.",
    "Ran 360 steps over",
  ]
  expect stars(tab) == 1 and tab.count(css("#wednesday .earned")) == 1
}

test "after an overrun, another hold can win the stars back" {
  set_time_limit(240s)
  tab = settled_wednesday(1)
  hurry_to_call(tab)
  wait_until_left(tab, 1440 - 924)
  hold_until_left(tab, 1440 - 1014)
  expect tab.name_of(css("#room")) == "A shape bounces in a window that's 60 by 41."
  expect report(tab)[0] == "Corner in 327 steps"
  sit_out(tab)
  expect report(tab)[0] == "17,433 points" and stars(tab) == 3
  expect tab.texts(css(".figures dd")) == ["99", "13", "1"]

  // The next try starts from the booked length, and has the same one best.
  tab.click("Try again")
  expect figure(tab, "steps-left") == 1080
  expect tab.texts(css(".best")) == ["Your best here: 17,433 points"]
}

test "a key that's held through a call goes on narrowing, and the call is shown over the hold" {
  set_time_limit(240s)
  tab = start_on("tuesday", lobby: 1)
  hurry_until_left(tab, 960 - 780)
  tab.key_down("space")
  wait_until_left(tab, 161)
  expect topline(tab) == ["Forecast", "May run over"]
  wait(200ms)
  expect topline(tab) == ["Running over by 240 steps"] and report(tab)[0] == "Width 68"
  wait_until_left(tab, 1200 - 843)
  tab.key_up("space")
  expect report(tab)[0] == "Corner in 321 steps" and figure(tab, "adjustments") == 2
  sit_out(tab)
  expect report(tab)[0] == "17,460 points" and stars(tab) == 3
}

test "each of Friday's calls is announced by itself, and a lost round gives the total too" {
  set_time_limit(240s)
  (lobby, second_call, left, total) =
    each((1, "Wrapping up", 300, 360), (3, "Running over by 360 steps", 660, 720))
  tab = start_on("friday", lobby: lobby)
  hurry_to_call(tab)
  expect topline(tab) == ["Running over by 360 steps", "May run over"]
  expect figure(tab, "steps-left") == 600
  hurry_to_call(tab)
  expect topline(tab) == [second_call] and figure(tab, "steps-left") == left
  sit_out(tab)
  expect report(tab)[0] == "No corner, no points" and report(tab)[2] == "Ran {total} steps over"
}

test "Monday's end is final from the start" {
  set_time_limit(120s)
  tab = start_on("monday", lobby: 3)
  expect topline(tab) == ["Forecast"]
  hurry_until_left(tab, 110)
  expect topline(tab) == ["Forecast"]
}
