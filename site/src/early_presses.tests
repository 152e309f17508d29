// Presses in the half second after Start or Resume, when a click may be half of a double click.
import test_tabs { BrowserTab, css, wait }
import ./player { Hand, figure, lift, push, report, start_on, wait_until_left }

with test_tabs

// From here on, a frame is at most one step even with Fast-forward on.
fn thursday_paused_on_33(is_hurrying: Bool) -> BrowserTab {
  tab = start_on("thursday")
  wait_until_left(tab, 1200 - 33)
  if is_hurrying { tab.press("f") }
  tab.press("p")
  tab.set_frame_rate(125)
  tab
}

fn watch_for(condition: fn() -> Bool) {
  for _ in 0..400 {
    if condition() { return }
    wait(8ms)
  }

  panic("that never came")
}

fn hold_to_width(tab: BrowserTab, hand: Hand, width: Int) {
  push(tab, hand)
  tab.set_frame_rate(25)
  watch_for(() => report(tab)[0] == "Width {width}")
  lift(tab, hand)
}

fn is_hurrying(tab: BrowserTab) -> Bool { tab.attribute("Fast-forward", "aria-pressed") == "true" }

test "a hold just after Resume brings its ring's corner" {
  set_time_limit(240s)
  hand = each(Hand.mouse, Hand.finger)
  tab = thursday_paused_on_33(each(false, true))
  tab.click("Resume")
  watch_for(() => figure(tab, "steps-left") == 1200 - 39)
  hold_to_width(tab, hand, 85)
  expect report(tab) == [
    "Corner in 954 steps",
    "It lands with 196 steps to spare.",
    "That pays 11,044 points, with 11 watching.",
  ]
  expect figure(tab, "steps-left") == 1200 - 50 and figure(tab, "adjustments") == 2
  expect tab.name_of(css(".report .stars")) == "2 of 3 stars" and not is_hurrying(tab)
}

test "a hold just after Start brings its ring's corner" {
  set_time_limit(240s)
  tab = start_on("monday", lobby: 24)
  wait_until_left(tab, 720 - 4)
  hold_to_width(tab, each(Hand.mouse, Hand.finger), 65)
  expect tab.name_of(css("#map")) == "The line meets a corner on step 329 of 720."
  tab.press("f")
  wait(6s)
  expect report(tab)[0] == "3,619 points" and figure(tab, "steps-left") == 720 - 329
}

test "a double click on Resume is free, and so is a second touch that's canceled" {
  set_time_limit(240s)
  (hand, is_canceled) = each((Hand.mouse, false), (Hand.finger, false), (Hand.finger, true))
  was_hurrying = each(false, true)
  tab = thursday_paused_on_33(was_hurrying)
  tab.set_frame_rate(25)
  push(tab, hand)
  lift(tab, hand)
  wait(150ms)
  push(tab, hand)
  wait(100ms)
  if is_canceled { tab.cancel_touch() } else { lift(tab, hand) }
  wait(1s)
  expect tab.name_of(css("#room")) == "A shape bounces in a window that's 87 by 43."
  expect figure(tab, "adjustments") == 3 and is_hurrying(tab) == was_hurrying

  // The round has run for at least that last second.
  expect figure(tab, "steps-left") <= 1200 - 33 - (if was_hurrying { 120 } else { 24 })
}
