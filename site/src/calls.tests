// Meetings that may run over, as the player sees them.
import test_tabs { BrowserTab, css, wait }
import ./pixels { gold, gray, on_clock, on_map, stars_under, time_gone, time_left, violet }
import ./player {
  figure, hold_until_left, hurry_to_call, hurry_until_left, open_game, report, sit_out, start_on,
  wait_until_left,
}

with test_tabs

fn topline(tab: BrowserTab) -> List<Text> { tab.texts(css(".topline > *")) }
fn announced(tab: BrowserTab) -> Text { tab.texts(css(".panel [role=status]")).join("") }
fn stars(tab: BrowserTab) -> Int { tab.count(css(".report .earned")) }

// This leaves a width of 68, whose corner comes on step 1,012.
fn settled_wednesday(lobby: Int) -> BrowserTab {
  tab = start_on("wednesday", lobby: lobby)
  wait_until_left(tab, 1080 - 24)
  hold_until_left(tab, 1080 - 176)
  expect tab.name_of(css("#room")) == "A shape bounces in a window that's 68 by 41."
  expect topline(tab) == ["Forecast", "May run over"] and stars(tab) == 3
  tab
}

test "the lobby says how each day may run over, and the rules explain calls" {
  set_time_limit(120s)
  tab = open_game()
  for (day, words) in [
    ("monday", "This one never runs over."),
    ("tuesday", "May run over once, by 10 seconds."),
    ("wednesday", "May run over once, by 15 seconds."),
    ("thursday", "May run over twice, by 10 seconds each."),
    ("friday", "May run over twice, by 15 seconds each."),
  ] {
    tab.click(css("#{day}"))
    expect tab.texts(css(".overtime")) == [words]
  }

  tab.click("How to play")
  expect tab.has_text(css(".help"), "A call comes when a sixth of the meeting is left")
}

test "either call switches Fast-forward off, on its very step" {
  set_time_limit(120s)
  (lobby, left) = each((0, 160), (1, 400))
  tab = start_on("tuesday", lobby: lobby)
  hurry_to_call(tab)
  expect figure(tab, "steps-left") == left
  wait(1s)
  expect 23 <= left - figure(tab, "steps-left") <= 25
}

test "wrapping up makes the end final, is announced for 48 steps, and leaves three stars" {
  set_time_limit(240s)
  tab = settled_wednesday(0)
  expect report(tab)[0] == "Corner in 836 steps" and announced(tab) == ""
  hurry_to_call(tab)
  for left in [180, 133] {
    wait_until_left(tab, left)
    expect topline(tab) == ["Wrapping up"] and announced(tab) == "Wrapping up"
    expect report(tab)[0] == "Corner in {left - 68} steps" and stars(tab) == 3
  }

  wait_until_left(tab, 132)
  expect topline(tab) == ["Forecast"] and announced(tab) == ""
  sit_out(tab)
  expect report(tab)
    == ["11,132 points", "11 watchers × 1,012 steps of waiting, with 68 steps to spare."]
  expect stars(tab) == 3 and topline(tab) == ["At the buzzer!"]
}

test "an overrun lowers a promised corner's stars, but not its points" {
  set_time_limit(240s)
  tab = settled_wednesday(1)
  hurry_until_left(tab, 181)
  pay = "That pays 11,121 points, with 11 watching."
  expect report(tab) == ["Corner in 112 steps", "It lands with 69 steps to spare.", pay]
  expect topline(tab) == ["Forecast", "May run over"] and stars(tab) == 3
  hurry_to_call(tab)
  expect report(tab) == ["Corner in 111 steps", "It lands with 429 steps to spare.", pay]
  expect figure(tab, "steps-left") == 540 and stars(tab) == 1
  expect topline(tab) == ["Running over by 360 steps"]
  expect announced(tab) == "Running over by 360 steps"
  sit_out(tab)
  expect report(tab)
    == ["11,121 points", "11 watchers × 1,011 steps of waiting, with 429 steps to spare."]
  expect topline(tab) == ["Corner! A bit early.", "Ran 360 steps over"]
  expect stars(tab) == 1 and tab.count(css("#wednesday .earned")) == 1
}

test "after an overrun, another hold can win the stars back" {
  set_time_limit(240s)
  tab = settled_wednesday(1)
  hurry_to_call(tab)
  wait_until_left(tab, 1440 - 924)
  hold_until_left(tab, 1440 - 1014)
  expect tab.name_of(css("#room")) == "A shape bounces in a window that's 60 by 41."
  expect report(tab)[0] == "Corner in 327 steps"
  sit_out(tab)
  expect report(tab)[0] == "17,433 points" and stars(tab) == 3
  expect tab.texts(css(".figures dd")) == ["99", "13", "1"]

  // The next try starts from the booked length, and has the same one best.
  tab.click("Try again")
  expect figure(tab, "steps-left") == 1080
  expect tab.texts(css(".best")) == ["Your best here: 17,433 points"]
}

test "a key that's held through a call goes on narrowing, and the call is shown over the hold" {
  set_time_limit(240s)
  tab = start_on("tuesday", lobby: 1)
  hurry_until_left(tab, 960 - 780)
  tab.key_down("space")
  wait_until_left(tab, 161)
  expect topline(tab) == ["Forecast", "May run over"]
  wait(200ms)
  expect topline(tab) == ["Running over by 240 steps"] and report(tab)[0] == "Width 68"
  wait_until_left(tab, 1200 - 843)
  tab.key_up("space")
  expect report(tab)[0] == "Corner in 321 steps" and figure(tab, "adjustments") == 2
  sit_out(tab)
  expect report(tab)[0] == "17,460 points" and stars(tab) == 3
}

test "each of Friday's calls is announced by itself, and a lost round gives the total too" {
  set_time_limit(240s)
  (lobby, second_call, left, total) =
    each((1, "Wrapping up", 300, 360), (3, "Running over by 360 steps", 660, 720))
  tab = start_on("friday", lobby: lobby)
  hurry_to_call(tab)
  expect topline(tab) == ["Running over by 360 steps", "May run over"]
  expect figure(tab, "steps-left") == 600
  hurry_to_call(tab)
  expect topline(tab) == [second_call] and figure(tab, "steps-left") == left
  sit_out(tab)
  expect report(tab)[0] == "No corner, no points"
  expect topline(tab) == ["Meeting adjourned", "Ran {total} steps over"]
}

test "Monday's end is final from the start" {
  set_time_limit(120s)
  tab = start_on("monday", lobby: 3)
  expect topline(tab) == ["Forecast"]
  hurry_until_left(tab, 110)
  expect topline(tab) == ["Forecast"]
}

// This leaves a width of 73, whose corner comes on step 1,529.
fn gamble_on_thursday(lobby: Int) -> BrowserTab {
  tab = start_on("thursday", lobby: lobby)
  wait_until_left(tab, 1200 - 24)
  hold_until_left(tab, 1200 - 160)
  hurry_until_left(tab, 201)
  expect report(tab) == ["Corner in 530 steps", "Too late. That's 329 steps after everyone leaves."]
  expect topline(tab) == ["Forecast", "May run over"]
  expect late_mark(tab) == "◆>" and marks_call(tab, 1000, 1200)
  tab
}

// What's at the right edge of a phone's map.
fn late_mark(tab: BrowserTab) -> Text {
  box = tab.bounding_box(css("#map"))
  (x, y) = (box.width, (box.height - 24.0) / 2.0)
  has_diamond = tab.color_at(css("#map"), x - 14.0, y - 4.0) == gray
  has_arrow = tab.color_at(css("#map"), x - 5.0, y - 4.0).r > 120
  (if has_diamond { "◆" } else { "" }) + (if has_arrow { ">" } else { "" })
}

fn marks_call(tab: BrowserTab, step: Int, length: Int) -> Bool {
  on_map(tab, step, length, above: -25.0) == violet
}

test "a corner that's too late stays gray if the meeting wraps up, and pays nothing" {
  set_time_limit(240s)
  tab = gamble_on_thursday(0)
  hurry_to_call(tab)
  expect figure(tab, "steps-left") == 200 and not marks_call(tab, 1000, 1200)
  sit_out(tab)
  expect report(tab) == ["No corner, no points", "It hit 329 steps later, in an empty room."]
  expect late_mark(tab) == "◆>" and topline(tab) == ["Meeting adjourned"]
}

test "the map and the clock follow each overrun, until a gray corner turns gold and pays" {
  set_time_limit(240s)
  tab = gamble_on_thursday(1050)
  expect on_clock(tab, 0.78) == time_gone and stars_under(tab, 1100, 1200) == 3
  hurry_to_call(tab)
  expect figure(tab, "steps-left") == 440
  expect report(tab)[1] == "Too late. That's 89 steps after everyone leaves."
  expect tab.name_of(css("#map")).ends_with("It meets one too late, on step 1529.")
  expect on_map(tab, 1529, 1440, above: 4.0) == gray and not late_mark(tab).contains("◆")
  expect marks_call(tab, 1200, 1440)
  expect [1070, 1090, 1285, 1305].map(step => stars_under(tab, step, 1440)) == [1, 2, 2, 3]
  expect on_clock(tab, 0.66) == time_gone and on_clock(tab, 0.73) == time_left

  hurry_to_call(tab)
  expect figure(tab, "steps-left") == 480 and topline(tab) == ["Running over by 240 steps"]
  expect on_map(tab, 1529, 1680) == gold and late_mark(tab) == ""
  expect not marks_call(tab, 1400, 1680)
  sit_out(tab)
  expect report(tab)
    == ["21,406 points", "14 watchers × 1,529 steps of waiting, with 151 steps to spare."]
  expect topline(tab) == ["At the buzzer!", "Ran 480 steps over"]

  // The shape would strike another corner, but that's no longer of any use.
  expect stars(tab) == 3 and late_mark(tab) == ""
}
