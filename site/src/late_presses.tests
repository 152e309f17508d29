// Presses that were meant for the round, and are still down when its result can be dismissed.
import test_tabs { BrowserTab, css, wait }
import ./player {
  Hand, hurry_until_left, lift, push, report, start_monday, tap_with_left, wait_until_left,
}

with test_tabs

// Plays Monday to the step before its end, which is a corner on step 353 if it's won.
fn play_to_the_brink(tab: BrowserTab, is_won: Bool) {
  if is_won {
    tap_with_left(tab, 696)
    wait_until_left(tab, 694)
    hurry_until_left(tab, 367 + 60)
    wait_until_left(tab, 368)
  } else {
    hurry_until_left(tab, 1)
  }
}

test "a press in the result's first second doesn't dismiss it, however late it's let go" {
  set_time_limit(10m)
  (hand, is_won) = (each(Hand.mouse, Hand.finger), each(true, false))
  (down, up) = each((200ms, 1200ms), (850ms, 1100ms))
  tab = start_monday()
  play_to_the_brink(tab, is_won)
  wait_until_left(tab, if is_won { 367 } else { 0 })
  wait(down)
  push(tab, hand)
  wait(up - down)
  lift(tab, hand)
  expect report(tab)[0] == if is_won { "3,883 points" } else { "No corner, no points" }
  push(tab, hand)
  lift(tab, hand)
  expect tab.texts(css(".report h2"))
    == [if is_won { "Budget review · 40 seconds" } else { "Quick stand-up · 30 seconds" }]
}
