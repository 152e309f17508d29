// Presses that are let go before the edge has moved.
import test_tabs { BrowserTab, css, wait }
import ./player {
  Hand, figure, lift, push, report, sit_out, start_on, tap_with_left, wait_until_left,
}

with test_tabs

// The window's width, the adjustments left, and the headline.
fn standing(tab: BrowserTab) -> (Int, Int, Text) {
  width = tab.name_of(css("#room")).words().list()[7].to_int() else panic("the room has no width")
  (width, figure(tab, "adjustments"), report(tab)[0])
}

test "a tap between two steps narrows by one, whatever it's made with" {
  set_time_limit(240s)
  tab = start_on("monday")
  tap_with_left(tab, 696, each(Hand.all))
  wait_until_left(tab, 695)
  expect standing(tab) == (65, 2, "Corner in 328 steps")
  sit_out(tab)
  expect standing(tab) == (65, 2, "3,883 points")
}

test "a tap waits for the shape, and looks like a hold until then" {
  set_time_limit(240s)
  tab = start_on("monday")
  tap_with_left(tab, 686, each(Hand.all))
  tab.press("f")  // Like a hold, it can't be hurried.
  for left in [686, 685, 684, 683] {
    wait_until_left(tab, left)
    expect standing(tab) == (66, 3, "Width 66") and tab.texts(css(".held")) == ["Release to lock"]
  }

  wait_until_left(tab, 682)
  expect standing(tab) == (65, 2, "Corner in 211 steps")
  expect report(tab)[2] == "That pays 2,490 points, with 10 watching."
  tab.press("f")
  wait(5s)
  expect standing(tab) == (65, 2, "2,490 points") and figure(tab, "watching") == 10
}

test "three taps spend the three adjustments, and a fourth changes nothing" {
  set_time_limit(120s)
  tab = start_on("monday")
  for (left, width, adjustments, headline) in [
    (696, 65, 2, "Corner in 328 steps"),
    (671, 64, 1, "Never"),
    (646, 63, 0, "Corner in 1,084 steps"),
    (621, 63, 0, "Corner in 1,059 steps"),
  ] {
    tap_with_left(tab, left)
    wait_until_left(tab, left - 1)
    expect standing(tab) == (width, adjustments, headline)
  }

  expect report(tab)[1] == "Too late. That's 439 steps after everyone leaves."
}

type Interruption = key | button | rules | away

test "any pause drops a tap that's still waiting, and it's free" {
  set_time_limit(240s)
  tab = start_on("monday")
  tap_with_left(tab, 686)
  wait_until_left(tab, 685)
  match each(Interruption.all) {
    :key => tab.press("p")
    :button => tab.click("Pause")
    :rules => {
      tab.click("How to play")
      tab.click("Got it")
    }
    :away => {
      tab.hide()
      tab.show()
    }
  }

  expect standing(tab) == (66, 3, "Never")
  tab.click("Resume")
  wait(1s)
  expect standing(tab) == (66, 3, "Never") and figure(tab, "steps-left") < 682
}

test "a new press carries on a waiting tap's hold, for one adjustment" {
  set_time_limit(240s)
  (first, second) = each((Hand.space, Hand.space), (:finger, :finger), (:mouse, :enter))
  tab = start_on("monday")
  tap_with_left(tab, 686, first)
  wait_until_left(tab, 684)
  push(tab, second)
  wait_until_left(tab, 660)
  lift(tab, second)
  expect standing(tab) == (64, 2, "Never")
}

test "two taps before the edge has moved are one" {
  set_time_limit(120s)
  tab = start_on("monday")
  for left in [686, 684] { tap_with_left(tab, left) }
  wait_until_left(tab, 660)
  expect standing(tab) == (65, 2, "Corner in 189 steps")
}

test "a touch that's canceled before the edge has moved is free, with any tap that it carried on" {
  set_time_limit(120s)
  tab = start_on("monday")
  if each(false, true) { tap_with_left(tab, 686) }
  wait_until_left(tab, 685)
  push(tab, :finger)
  tab.cancel_touch()
  wait_until_left(tab, 675)
  expect standing(tab) == (66, 3, "Never")
}

test "a stray finger that's canceled doesn't drop a tap" {
  set_time_limit(120s)
  tab = start_on("monday")
  wait_until_left(tab, 686)
  push(tab, :space)
  push(tab, :finger)
  lift(tab, :space)
  tab.cancel_touch()
  wait_until_left(tab, 682)
  expect standing(tab) == (65, 2, "Corner in 211 steps")
}
