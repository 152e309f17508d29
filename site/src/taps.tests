// Presses that are let go before the edge has moved.
import test_tabs { BrowserTab, css, wait }
import ./player { Hand, figure, report, start_monday, tap_with_left, wait_until_left }

with test_tabs

// The window's width, the adjustments left, and the headline.
fn standing(tab: BrowserTab) -> (Int, Int, Text) {
  width = tab.name_of(css("#room")).words().list()[7].to_int() else panic("the room has no width")
  (width, figure(tab, "adjustments"), report(tab)[0])
}

test "a tap between two steps narrows by one, whatever it's made with" {
  set_time_limit(240s)
  tab = start_monday()
  tap_with_left(tab, 696, each(Hand.all))
  wait_until_left(tab, 695)
  expect standing(tab) == (65, 2, "Corner in 328 steps")
  tab.press("f")
  wait(6s)
  expect standing(tab) == (65, 2, "3,883 points")
}
