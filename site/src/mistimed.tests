// The buttons change places as a round goes on, so a press can land on one that it wasn't meant
// for.
import test_tabs { BrowserTab, css, wait }
import ./player {
  Hand, figure, left_at_win, lift, line_up_win, open_game, push, report, start_on, wait_until_left,
}

with test_tabs

test "a click that comes just too late for the big button doesn't dismiss the result" {
  set_time_limit(120s)
  tab = start_on("monday")
  line_up_win(tab)
  tab.hover(css("#hold"))
  wait_until_left(tab, left_at_win)
  wait(100ms)
  tab.pointer_down()
  tab.pointer_up()
  expect report(tab)[0] == "3,883 points"
}

test "nothing that was meant for the game changes the page in the result's first second" {
  set_time_limit(10m)
  (is_won, width) = each((true, 1280), (true, 390), (false, 390))
  tab = start_on("monday")
  last = if is_won { left_at_win } else { 0 }
  if is_won { line_up_win(tab) }
  wait_until_left(tab, last + 1)
  tab.resize(width, 800)
  places = tab.bounding_boxes(css(".controls button"))
  wait_until_left(tab, last)
  shown = tab.screen()
  wait(700ms)

  // Space is the big button wherever the focus was left.
  for focused in [css("#monday"), css("#friday"), "Mute", "How to play"] {
    tab.press_in(focused, "space")
    expect tab.screen() == shown
  }

  for place in places {
    for hand in [Hand.mouse, Hand.finger] {
      push(tab, hand, place: place)
      lift(tab, hand)
    }

    for key in ["space", "enter", "f", "p"] { tab.press(key) }
    expect tab.screen() == shown
  }

  wait(400ms)
  tab.click("Try again")
  expect tab.is_visible("Start the meeting")
}

test "a double click on Resume leaves the promised corner alone" {
  set_time_limit(120s)
  tab = start_on("monday")
  line_up_win(tab)
  tab.click("Pause")
  tab.hover("Resume")
  for _ in 0..2 {
    tab.pointer_down()
    wait(80ms)
    tab.pointer_up()
    wait(80ms)
  }

  wait_until_left(tab, 690)
  expect report(tab)[0] == "Corner in 323 steps" and figure(tab, "adjustments") == 2
}

fn push_big_button(tab: BrowserTab, hand: Hand, time: Duration) {
  push(tab, hand)
  wait(time)
  lift(tab, hand)
}

test "whatever sets the clock going, a second click is free and a hold still narrows" {
  set_time_limit(10m)
  (hand, is_resuming) = (each(Hand.mouse, Hand.finger), each(false, true))
  tab = open_game()
  for (gap, time_down, spent) in [
    (40ms, 60ms, 0),
    (280ms, 160ms, 0),
    (40ms, 600ms, 1),
    (560ms, 60ms, 1),
  ] {
    tab.click(css("#monday"))
    if is_resuming {
      tab.click("Start the meeting")
      wait(2s)
      tab.click("Pause")
    }

    push_big_button(tab, hand, 60ms)
    wait(gap)
    push_big_button(tab, hand, time_down)
    wait(1s)
    expect tab.is_visible("Hold to narrow") and figure(tab, "adjustments") == 3 - spent
  }
}
