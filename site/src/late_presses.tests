// Presses that begin during the round or in the second after it, and mustn't dismiss its result.
import test_tabs { BrowserTab, css, wait }
import ./player {
  Hand, hurry_until_left, left_at_win, lift, line_up_win, open_game, push, report, start_day,
  start_on, wait_until_left,
}

with test_tabs

// Plays Monday to the step before its end.
fn play_to_the_brink(tab: BrowserTab, is_won: Bool) {
  if is_won {
    line_up_win(tab)
    hurry_until_left(tab, left_at_win + 60)
    wait_until_left(tab, left_at_win + 1)
  } else {
    hurry_until_left(tab, 1)
  }
}

test "a press in the result's first second doesn't dismiss it, however late it's let go" {
  set_time_limit(10m)
  (hand, is_won) = (each(Hand.mouse, Hand.finger), each(true, false))
  (down, up) = each((200ms, 1200ms), (850ms, 1100ms))
  tab = start_on("monday")
  play_to_the_brink(tab, is_won)
  big_button = tab.bounding_box(css(".big"))
  wait_until_left(tab, if is_won { left_at_win } else { 0 })
  wait(down)
  expect tab.is_disabled(css(".big"))
  push(tab, hand, place: big_button)
  wait(up - down)
  lift(tab, hand)
  expect report(tab)[0] == if is_won { "3,883 points" } else { "No corner, no points" }
  push(tab, hand)
  lift(tab, hand)
  expect tab.texts(css(".report h2"))
    == [if is_won { "Budget review · 40 seconds" } else { "Quick stand-up · 30 seconds" }]
}

type Start = in_the_round | at_once | at_the_last_moment

fn expect_result_outlasts(tab: BrowserTab, hand: Hand, target: Str, start: Start) {
  start_day(tab, "monday")
  play_to_the_brink(tab, true)
  place = tab.bounding_box(target)
  tab.focus(target)
  if start == :in_the_round { push(tab, hand, place: place) }
  wait_until_left(tab, left_at_win)
  if start == :at_once { push(tab, hand, place: place) }
  wait(880ms)
  if start == :at_the_last_moment { push(tab, hand, place: place) }
  wait(320ms)

  // A press that's in good time doesn't let an earlier one through.
  if start == :at_once {
    if hand == :finger { tab.click(css("#room")) }
    tab.press("shift")
  }

  lift(tab, hand)
  expect report(tab)[0] == "3,883 points"
}

// Each of these is where the result has a button that leaves it.
const ways_out: List<Text> = ["Hold to narrow", "Pause", css("#friday")]

test "no click or touch that began in the round or the second after it dismisses the result" {
  set_time_limit(10m)
  (hand, start) = (each(Hand.mouse, Hand.finger), each(Start.all))
  tab = open_game()
  for target in ways_out { expect_result_outlasts(tab, hand, target, start) }
}

test "no key that went down in the round or the second after it dismisses the result" {
  set_time_limit(10m)
  hand = each(Hand.space, Hand.enter)
  tab = open_game()
  expect_result_outlasts(tab, hand, "Hold to narrow", :in_the_round)
  for target in ways_out {
    expect_result_outlasts(tab, hand, target, :at_the_last_moment)
  }
}

test "once the result is a second old, any hand works any of its ways out" {
  set_time_limit(10m)
  hand = each(Hand.all)
  tab = open_game()
  for (target, heading) in [
    ("Next meeting", "Budget review · 40 seconds"),
    ("Try again", "Quick stand-up · 30 seconds"),
    (css("#friday"), "All hands · 60 seconds"),
  ] {
    start_day(tab, "monday")
    play_to_the_brink(tab, true)
    wait_until_left(tab, left_at_win)
    wait(1080ms)
    tab.focus(target)
    push(tab, hand, place: tab.bounding_box(target))
    lift(tab, hand)
    expect tab.texts(css(".report h2")) == [heading]
  }
}

test "a click that comes just too late for the big button doesn't dismiss the result" {
  set_time_limit(120s)
  tab = start_on("monday")
  line_up_win(tab)
  tab.hover(css("#hold"))
  wait_until_left(tab, left_at_win)
  wait(100ms)
  tab.pointer_down()
  tab.pointer_up()
  expect report(tab)[0] == "3,883 points"
}

test "nothing that was meant for the game changes the page in the result's first second" {
  set_time_limit(10m)
  (is_won, width) = each((true, 1280), (true, 390), (false, 390))
  tab = start_on("monday")
  last = if is_won { left_at_win } else { 0 }
  if is_won { line_up_win(tab) }
  wait_until_left(tab, last + 1)
  tab.resize(width, 800)
  places = tab.bounding_boxes(css(".controls button"))
  wait_until_left(tab, last)
  shown = tab.screen()
  wait(700ms)

  // Space is the big button wherever the focus was left.
  for focused in [css("#monday"), css("#friday"), "Mute", "How to play"] {
    tab.press_in(focused, "space")
    expect tab.screen() == shown
  }

  for place in places {
    for hand in [Hand.mouse, Hand.finger] {
      push(tab, hand, place: place)
      lift(tab, hand)
    }

    for key in ["space", "enter", "f", "p"] { tab.press(key) }
    expect tab.screen() == shown
  }

  wait(400ms)
  tab.click("Try again")
  expect tab.is_visible("Start the meeting")
}

test "a key that's held past the end doesn't dismiss the result" {
  set_time_limit(120s)
  tab = start_on("monday")
  tab.key_down("space")
  wait_until_left(tab, 100)
  expect report(tab) == ["Width 36", "That's as narrow as it goes."]
  wait(7s)
  tab.key_repeat("space")
  tab.key_up("space")
  expect report(tab)[0] == "No corner, no points"
  tab.press("space")
  expect tab.is_visible("Start the meeting")
}

test "Mute and the rules work in the result's first second, and leave it up" {
  set_time_limit(120s)
  tab = start_on("monday")
  play_to_the_brink(tab, true)
  wait_until_left(tab, left_at_win)
  wait(200ms)
  always(
    () => tab.has_text(css(".report"), "3,883 points"),
    () => {
      tab.click("Mute")
      expect tab.is_visible("Unmute")
      tab.press("m")
      expect tab.is_visible("Mute")
      wait(200ms)
      expect tab.is_disabled("Next meeting")
      tab.click("How to play")
      expect tab.is_visible("Hit a corner as late as you dare.")
      wait(1s)
      tab.click("Got it")
    },
  )
}
