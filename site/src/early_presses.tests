// Presses in the half second after Start or Resume, when a click may be half of a double click.
import test_tabs { BrowserTab, css, wait }
import ./game { Game }
import ./player {
  Hand, figure, is_hurrying, lift, line_up_win, open_game, push, report, start_day, start_on,
  wait_until_left,
}

with test_tabs

fn thursday_paused_on_33(was_hurrying: Bool) -> BrowserTab {
  tab = start_on("thursday")
  wait_until_left(tab, 1200 - 33)
  if was_hurrying { tab.press("f") }
  tab.press("p")
  tab
}

// The edge has to reach the width on the very step that leaves this many.
fn let_go_at(tab: BrowserTab, hand: Hand, width: Int, steps_left: Int) {
  wait_until_left(tab, steps_left + 1)
  expect report(tab)[0] == "Width {width + 1}"
  wait_until_left(tab, steps_left)
  expect report(tab)[0] == "Width {width}"
  lift(tab, hand)
}

test "a hold just after Resume brings its ring's corner" {
  set_time_limit(240s)
  (hand, was_hurrying) = (each(Hand.mouse, Hand.finger), each(false, true))
  tab = thursday_paused_on_33(was_hurrying)

  // At this rate, not even a hurried frame takes two steps.
  if was_hurrying { tab.set_frame_rate(125) }
  wait(100ms)
  tab.click("Resume")
  for _ in 0..10 {
    if figure(tab, "steps-left") > 1200 - 39 {
      wait(if was_hurrying { 8ms } else { 40ms })
    }
  }

  expect figure(tab, "steps-left") == 1200 - 39
  push(tab, hand)
  let_go_at(tab, hand, 85, 1200 - 50)
  expect report(tab) == [
    "Corner in 954 steps",
    "It lands with 196 steps to spare.",
    "That pays 11,044 points, with 11 watching.",
  ]
  expect figure(tab, "adjustments") == 2
  expect tab.name_of(css(".report .stars")) == "2 of 3 stars" and not is_hurrying(tab)
}

test "a hold just after Start brings its ring's corner" {
  set_time_limit(240s)
  hand = each(Hand.mouse, Hand.finger)
  tab = start_on("monday", lobby: 24)
  wait_until_left(tab, 720 - 4)
  push(tab, hand)
  wait_until_left(tab, 720 - 5)
  expect report(tab)[0] == "Width 65"
  lift(tab, hand)
  expect tab.name_of(css("#map")) == "The line meets a corner on step 329 of 720."
  tab.set_frame_rate(10)
  tab.press("f")
  wait(6s)
  expect report(tab)[0] == "3,619 points" and figure(tab, "steps-left") == 720 - 329
}

test "a double click on Resume is free, and so is a second touch that's canceled" {
  set_time_limit(240s)
  (hand, is_canceled) = each((Hand.mouse, false), (Hand.finger, false), (Hand.finger, true))
  was_hurrying = each(false, true)
  tab = thursday_paused_on_33(was_hurrying)
  push(tab, hand)
  lift(tab, hand)
  wait(150ms)
  push(tab, hand)
  wait(100ms)
  if is_canceled { tab.cancel_touch() } else { lift(tab, hand) }
  wait(1s)
  expect tab.name_of(css("#room")) == "A shape bounces in a window that's 87 by 43."
  expect figure(tab, "adjustments") == 3 and is_hurrying(tab) == was_hurrying

  // The round has run for at least that last second.
  expect figure(tab, "steps-left") <= 1200 - 33 - (if was_hurrying { 120 } else { 24 })
}

// The page has to match the game's own rules, for a Thursday that's pressed on this step.
fn finish_hold_from(tab: BrowserTab, hand: Hand, step: Int) {
  var game = Game(:thursday)
  game.start()
  for _ in 0..step { game.advance() }
  game.press()
  while game.shape.window_width() > 85 { game.advance() }
  let_go_at(tab, hand, 85, game.steps_left())
  expect tab.is_visible("Hold to narrow") and not is_hurrying(tab)
  expect figure(tab, "adjustments") == 2
}

// What sets the clock going, and so begins the half second.
type Trigger = start | resume | resume_by_key | resume_hurrying

fn set_thursday_going(tab: BrowserTab, trigger: Trigger) {
  start_day(tab, "thursday")
  if trigger == :start { return }
  wait(200ms)
  if trigger == :resume_hurrying { tab.press("f") }
  tab.press("p")
  if trigger == :resume_by_key { tab.press("p") } else { tab.click("Resume") }
}

test "a hold begins on the step that it was pressed on, however soon that is" {
  set_time_limit(10m)
  hand = each(Hand.mouse, Hand.finger)
  tab = open_game()
  for trigger in Trigger.all {
    for delay in [0ms, 250ms, 490ms, 510ms] {
      set_thursday_going(tab, trigger)
      wait(delay)
      step = 1200 - figure(tab, "steps-left")
      push(tab, hand)
      finish_hold_from(tab, hand, step)
    }
  }
}

test "the round never stands still past the half second, or once a short press is over" {
  set_time_limit(240s)
  hand = each(Hand.mouse, Hand.finger)
  tab = open_game()
  for (time_down, running_from) in [(100ms, 200ms), (900ms, 500ms)] {
    set_thursday_going(tab, :start)
    wait(100ms)
    left = figure(tab, "steps-left")
    push(tab, hand)
    wait(time_down)
    lift(tab, hand)
    wait(running_from + 900ms - time_down)
    expect left - figure(tab, "steps-left") >= 24
  }
}

test "among several early presses, the hold belongs to the first that counts" {
  set_time_limit(240s)
  tab = open_game()

  // `first` goes down before `second`, and whichever isn't the `holder` comes up early.
  for (first, second, holder) in [
    (Hand.mouse, Hand.finger, Hand.mouse),
    (Hand.mouse, Hand.finger, Hand.finger),
    (Hand.finger, Hand.space, Hand.finger),
    (Hand.finger, Hand.space, Hand.space),
  ] {
    set_thursday_going(tab, :resume)
    step = 1200 - figure(tab, "steps-left")
    for hand in [first, second] {
      push(tab, hand)
      wait(100ms)
    }

    lift(tab, if holder == first { second } else { first })
    finish_hold_from(tab, holder, step)
  }
}

test "an early click during a key's hold is ignored, even if it outlasts the hold" {
  set_time_limit(120s)
  tab = start_on("thursday")
  for hand in [Hand.space, Hand.mouse] {
    push(tab, hand)
    wait(100ms)
  }

  lift(tab, :space)
  wait(1s)
  expect tab.is_visible("Hold to narrow") and figure(tab, "adjustments") == 2
}

test "a pause or another day drops an early press that's still down" {
  set_time_limit(120s)
  tab = start_on("thursday")
  push(tab, :finger)
  wait(100ms)
  if each(false, true) {
    for _ in 0..2 { tab.press("p") }
  } else {
    set_thursday_going(tab, :start)
  }

  left = figure(tab, "steps-left")
  wait(400ms)
  expect left - figure(tab, "steps-left") >= 9
  wait(600ms)
  expect tab.is_visible("Hold to narrow") and figure(tab, "adjustments") == 3
}

test "a double click on Resume leaves the promised corner alone" {
  set_time_limit(120s)
  tab = start_on("monday")
  line_up_win(tab)
  tab.click("Pause")
  tab.hover("Resume")
  for _ in 0..2 {
    tab.pointer_down()
    wait(80ms)
    tab.pointer_up()
    wait(80ms)
  }

  wait_until_left(tab, 690)
  expect report(tab)[0] == "Corner in 323 steps" and figure(tab, "adjustments") == 2
}

fn push_big_button(tab: BrowserTab, hand: Hand, time: Duration) {
  push(tab, hand)
  wait(time)
  lift(tab, hand)
}

test "whatever sets the clock going, a second click is free and a hold still narrows" {
  set_time_limit(10m)
  (hand, is_resuming) = (each(Hand.mouse, Hand.finger), each(false, true))
  tab = open_game()
  for (gap, time_down, spent) in [
    (40ms, 60ms, 0),
    (280ms, 160ms, 0),
    (40ms, 600ms, 1),
    (560ms, 60ms, 1),
  ] {
    tab.click(css("#monday"))
    if is_resuming {
      tab.click("Start the meeting")
      wait(2s)
      tab.click("Pause")
    }

    push_big_button(tab, hand, 60ms)
    wait(gap)
    push_big_button(tab, hand, time_down)
    wait(1s)
    expect tab.is_visible("Hold to narrow") and figure(tab, "adjustments") == 3 - spent
  }
}
