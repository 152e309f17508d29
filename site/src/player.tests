// What the page tests do as a player would.
import test_tabs { BoundingBox, BrowserTab, becomes_true, css, open_tab, wait }

// At this rate no frame takes two steps, so a test can stop on any step that it likes.
const careful_rate = 25

// A small window is quicker to paint.
pub fn open_game() -> BrowserTab {
  tab = open_tab("/")
  tab.resize(390, 800)
  tab.set_frame_rate(careful_rate)
  tab
}

// Chooses a day, and starts it once the shape has taken this many steps in its lobby.
pub fn start_day(tab: BrowserTab, day: Str, lobby: Int = 0) {
  tab.click(css("#{day}"))
  linger(tab, lobby)
  tab.click("Start the meeting")
}

pub fn start_on(day: Str, lobby: Int = 0) -> BrowserTab {
  tab = open_game()
  start_day(tab, day, lobby: lobby)
  tab
}

// Lets the shape take this many steps in a lobby that has just been entered.
pub fn linger(tab: BrowserTab, steps: Int) {
  tab.set_frame_rate(10)
  wait(1s * (steps / 24))
  tab.set_frame_rate(careful_rate)
  if steps % 24 > 0 { wait(40ms * (steps % 24 + 1)) }
}

pub fn figure(tab: BrowserTab, id: Str) -> Int {
  tab.texts(css("#{id}"))[0].replace(",", "").to_int() else panic("{id} isn't a number")
}

pub fn report(tab: BrowserTab) -> List<Text> { tab.texts(css(".report p")) }

pub fn is_hurrying(tab: BrowserTab) -> Bool {
  match tab.attribute("Fast-forward", "aria-pressed") {
    some("true") => true
    some("false") => false
    else => panic("Fast-forward doesn't say whether it's on")
  }
}

pub fn wait_until_left(tab: BrowserTab, steps: Int) {
  for _ in 0..100 {
    to_go = figure(tab, "steps-left") - steps
    if to_go <= 0 { break }
    tab.set_frame_rate(if to_go > 40 { 10 } else { careful_rate })
    wait(35ms * to_go)
  }

  expect figure(tab, "steps-left") == steps
}

// Fast-forwards in the longest frames there are, and stops on the one that switches that off.
pub fn hurry_to_call(tab: BrowserTab) {
  tab.set_frame_rate(10)
  tab.press("f")
  expect becomes_true(20s, () => not is_hurrying(tab))
  tab.set_frame_rate(careful_rate)
}

// Fast-forwards to a little before the step with this many left, and then walks the rest.
pub fn hurry_until_left(tab: BrowserTab, steps: Int) {
  tab.set_frame_rate(10)
  tab.press("f")
  wait(100ms * ((figure(tab, "steps-left") - steps) / 12 - 1))
  tab.press("f")
  wait_until_left(tab, steps)
}

pub fn hold_until_left(tab: BrowserTab, steps: Int) {
  tab.key_down("space")
  wait_until_left(tab, steps)
  tab.key_up("space")
}

pub type Hand = space | enter | mouse | finger

// A key goes to whatever has the focus. A pointer comes down on the big button, or else in the
// middle of `place`, whatever is there by now.
pub fn push(tab: BrowserTab, hand: Hand, place: BoundingBox? = none) {
  (target, x, y) = match place {
    some(box) => (css("main"), box.x + box.width / 2.0, box.y + box.height / 2.0)
    none => (css(".big"), 20.0, 20.0)
  }

  match hand {
    :space | :enter => tab.key_down(hand.name)
    :mouse => {
      tab.point_at(target, x, y)
      tab.pointer_down()
    }
    :finger => tab.finger_down(target, x, y)
  }
}

pub fn lift(tab: BrowserTab, hand: Hand) {
  match hand {
    :space | :enter => tab.key_up(hand.name)
    :mouse => tab.pointer_up()
    :finger => tab.finger_up()
  }
}

// The tap lasts 10 ms, and comes early enough in its step to be over before the next.
pub fn tap_with_left(tab: BrowserTab, steps: Int, hand: Hand = :space) {
  wait_until_left(tab, steps + 1)
  for _ in 0..20 {
    if figure(tab, "steps-left") > steps { wait(15ms) }
  }

  push(tab, hand)
  wait(10ms)
  lift(tab, hand)
  expect figure(tab, "steps-left") == steps
}

// Fast-forwards to the result, and waits until it can be left.
pub fn sit_out(tab: BrowserTab) {
  tab.set_frame_rate(10)
  tab.press("f")
  for _ in 0..20 {
    if not tab.is_visible("Try again") or tab.is_disabled("Try again") { wait(1s) }
  }
}

// Monday's easiest win is a tap on step 24. Its corner comes on step 353, for 3,883 points and one
// star.
pub const left_at_win = 720 - 353

pub fn line_up_win(tab: BrowserTab) {
  tap_with_left(tab, 720 - 24)
  wait_until_left(tab, 720 - 26)
}

pub fn win_monday(tab: BrowserTab) {
  line_up_win(tab)
  sit_out(tab)
}
