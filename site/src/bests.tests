// Saving each day's best in the browser.
import test_tabs { BrowserTab, css, wait }
import ./player {
  figure, hold_until_left, open_game, report, sit_out, start_on, wait_until_left, win_monday,
}

with test_tabs

test "more points don't cost the stars of an earlier try" {
  set_time_limit(120s)
  tab = start_on("monday")
  tab.store(:local, "records", `{"by_meeting":{"monday":{"points":700,"stars":3}}}`)
  win_monday(tab)
  expect tab.texts(css(".best")) == ["Your best here: 3,883 points"]
  expect tab.name_of(css("#monday .stars")) == "3 of 3 stars"
}

test "more stars don't cost the points of an earlier try" {
  set_time_limit(120s)
  tab = start_on("monday")
  tab.store(:local, "records", `{"by_meeting":{"monday":{"points":9000,"stars":1}}}`)
  wait_until_left(tab, 720 - 24)
  hold_until_left(tab, 720 - 153)
  expect tab.name_of(css("#room")) == "A shape bounces in a window that's 57 by 34."
  sit_out(tab)
  expect report(tab)[0] == "4,109 points" and figure(tab, "steps-left") == 720 - 587
  expect tab.name_of(css(".report .stars")) == "2 of 3 stars"
  expect tab.texts(css(".best")) == ["Your best here: 9,000 points"]
  expect tab.name_of(css("#monday .stars")) == "2 of 3 stars"
}

test "two tabs that play at once keep each other's results" {
  set_time_limit(120s)
  monday = start_on("monday")
  hold_until_left(monday, 712)
  thursday = start_on("thursday")
  hold_until_left(thursday, 1186)
  for tab in [monday, thursday] {
    tab.set_frame_rate(10)
    tab.press("f")
  }

  wait(12s)
  for tab in [monday, thursday] {
    expect tab.name_of(css("#monday .stars")) == "1 of 3 stars"
    expect tab.name_of(css("#thursday .stars")) == "2 of 3 stars"
  }
}

test "records that can't be read don't stop a win from being saved" {
  set_time_limit(120s)
  tab = start_on("monday")
  tab.store(:local, "records", `{"by_meeting":{"monday":{"points":9000,"stars":7}}}`)
  win_monday(tab)
  tab.reload()
  expect tab.texts(css(".best")) == ["Your best here: 3,883 points"]
}

test "a corner still pays when the browser has no room to save it" {
  set_time_limit(120s)
  tab = start_on("monday")
  tab.set_storage_full(true)
  win_monday(tab)
  expect report(tab)[0] == "3,883 points"
}

test "a tab that missed another's save doesn't write over it" {
  set_time_limit(120s)
  tab = start_on("monday")
  tab.store(
    :local,
    "records",
    `{"by_meeting":{"friday":{"points":700,"stars":3}}}`,
    is_heard: false,
  )
  win_monday(tab)
  tab.reload()
  expect tab.name_of(css("#monday .stars")) == "1 of 3 stars"
  expect tab.name_of(css("#friday .stars")) == "3 of 3 stars"
}

fn stars_by_day(tab: BrowserTab) -> List<Text> {
  ["monday", "tuesday", "wednesday", "thursday", "friday"].map(day => {
    tab.name_of(css("#{day} .stars")).replace(" of 3 stars", "")
  })
}

test "one day's damaged record costs no other day its best, even after the next save" {
  set_time_limit(240s)
  tuesday = each(`{"points":100,"stars":7}`, `{"points":"many","stars":1}`, `"many"`)
  (monday, friday) = (`{"points":5320,"stars":3}`, `{"points":9000,"stars":2}`)
  tab = open_game()
  tab.store(
    :local,
    "records",
    `{"by_meeting":{"monday":` + monday + `,"tuesday":` + tuesday + `,"friday":` + friday + "}}",
  )
  tab.reload()
  expect stars_by_day(tab) == ["3", "0", "0", "0", "2"]
  tab.click("Start the meeting")
  win_monday(tab)
  expect report(tab)[0] == "3,883 points"
  tab.reload()
  expect stars_by_day(tab) == ["3", "0", "0", "0", "2"]
  for (day, best) in [("monday", "5,320"), ("friday", "9,000")] {
    tab.click(css("#{day}"))
    expect tab.texts(css(".best")) == ["Your best here: {best} points"]
  }

  tab.click(css("#tuesday"))
  expect tab.count(css(".best")) == 0
}

test "records that can't be read at all are set aside at the next save" {
  set_time_limit(240s)
  text = each(`{"by_meeting":{"friday":{"points":9000,"sta`, `{"by_meeting":"many"}`)
  tab = start_on("monday")
  tab.store(:local, "records", text)
  win_monday(tab)
  tab.reload()
  expect stars_by_day(tab) == ["1", "0", "0", "0", "0"]
  expect tab.stored(:local, "records.unread") == text
}
