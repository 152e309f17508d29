// What the page tests do as a player would.
import test_tabs { BrowserTab, css, open_tab, wait }

// At this rate no frame takes two steps, so a test can stop on any step that it likes.
const careful_rate = 25

// A small window is quicker to paint.
pub fn open_game() -> BrowserTab {
  tab = open_tab("/")
  tab.resize(390, 800)
  tab.set_frame_rate(careful_rate)
  tab
}

pub fn start_monday() -> BrowserTab {
  tab = open_game()
  tab.click("Start the meeting")
  tab
}

pub fn start_on(day: Str) -> BrowserTab {
  tab = open_game()
  tab.click(css("#{day}"))
  tab.click("Start the meeting")
  tab
}

pub fn figure(tab: BrowserTab, id: Str) -> Int {
  tab.texts(css("#{id}"))[0].replace(",", "").to_int() else panic("{id} isn't a number")
}

pub fn report(tab: BrowserTab) -> List<Text> { tab.texts(css(".report p")) }

pub fn wait_until_left(tab: BrowserTab, steps: Int) {
  for _ in 0..100 {
    to_go = figure(tab, "steps-left") - steps
    if to_go <= 0 { break }
    tab.set_frame_rate(if to_go > 40 { 10 } else { careful_rate })
    wait(35ms * to_go)
  }

  expect figure(tab, "steps-left") == steps
}

pub fn hold_until_left(tab: BrowserTab, steps: Int) {
  tab.key_down("space")
  wait_until_left(tab, steps)
  tab.key_up("space")
}
