// What has to be on the screen, at every size that the game is meant for.
import test_tabs { BoundingBox, BrowserTab, css, wait }
import ./player {
  hold_until_left, hurry_to_call, hurry_until_left, linger, open_game, report, sit_out, start_on,
  tap_with_left, wait_until_left,
}

with test_tabs

const common_screens: List<(Int, Int)> = [
  (360, 550), (375, 553), (640, 330), (667, 375), (844, 390), (1366, 625), (1280, 720),
]

// Each pair of a width and a height that's at the least, or on either side of a change of layout.
fn borderline_screens() -> List<(Int, Int)> {
  widths = [360, 639, 640, 736, 737, 1024, 1025, 1920]
  heights = [330, 400, 550, 575, 576, 719, 720, 767, 768, 831, 832]
  screens = widths.flat_map(width => heights.map(height => (width, height)))
  screens.filter(((width, height)) => width >= 640 or height >= 550)
}

// No two of these may overlap.
const parts = "h1, button, figcaption > *, canvas, .report > :not(.topline), .topline > *, .controls p, .best, dt, dd"

const essentials = "#room, #map, .map figcaption > *, .report > *, #adjustments, .controls > *"

fn is_inside(box: BoundingBox, outer: BoundingBox) -> Bool {
  slack = 0.02  // The browser lays a page out in 64ths of a pixel.
  box.x >= outer.x - slack
    and box.y >= outer.y - slack
    and box.x + box.width <= outer.x + outer.width + slack
    and box.y + box.height <= outer.y + outer.height + slack
}

fn faults_at(tab: BrowserTab, width: Int, height: Int) -> List<Text> {
  screen = BoundingBox { x: 0, y: 0, width: F64(width), height: F64(height) }
  boxes = tab.bounding_boxes(css(parts))
  words = tab.bounding_boxes(css(".report, .report > *, .topline > *"))
  map = tab.bounding_boxes(css(".map, .map figcaption > *, #map"))
  checks = [
    ("off the screen", tab.bounding_boxes(css(essentials)).all(box => is_inside(box, screen))),
    ("words cut off", words.all(box => is_inside(box, words[0]))),
    ("map or legend cut off", map.size == 7 and map.all(box => is_inside(box, map[0]))),
    ("overlap", boxes.all(box => boxes.count(other => other.overlaps(box)) == 1)),
    ("too wide", not tab.overflows_horizontally(css("html, h1, button, .panel, .report"))),
    (
      "small button",
      tab.bounding_boxes(css("button")).all(box => min(box.width, box.height) >= 40.0),
    ),

    // The map needs this much to keep its deadline, its rings' labels and its stars apart.
    ("small picture", tab.bounding_boxes(css("canvas")).all(box => box.height >= 108.0)),
  ]

  checks.filter(check => not check.1).map(check => "{width} by {height}: {check.0}")
}

// Checks the page as it stands on each screen, and returns where the big button is on each.
fn check_on(tab: BrowserTab, screens: [(Int, Int)]) -> List<BoundingBox> {
  var faults = List<Text>(), places = List<BoundingBox>()
  for (width, height) in screens {
    tab.resize(width, height)
    faults.append(faults_at(tab, width, height))
    places.push(tab.bounding_box(css(".big")))
  }

  expect faults.join(", ") == ""
  tab.resize(390, 800)
  places
}

test "a win and then a loss fit the screen throughout, and the big button stays put" {
  set_time_limit(10m)
  screens = if each(false, true) { borderline_screens() } else { common_screens }
  tab = open_game()
  places = check_on(tab, screens)
  tab.press("space")
  tap_with_left(tab, 696)
  wait_until_left(tab, 695)
  expect report(tab)[0] == "Corner in 328 steps" and check_on(tab, screens) == places
  tab.press("p")
  expect tab.is_visible("Resume") and check_on(tab, screens) == places
  tab.press("p")
  tab.press("f")
  wait(7s)
  expect report(tab)[0] == "3,883 points" and check_on(tab, screens) == places

  // From here on, the panel has a best score to show too.
  tab.click("Try again")
  expect tab.is_visible(css(".best")) and check_on(tab, screens) == places
  tab.press("space")
  for (left, headline) in [
    (696, "Corner in 328 steps"),
    (671, "Never"),
    (646, "Corner in 1,084 steps"),
  ] {
    tap_with_left(tab, left)
    wait_until_left(tab, left - 1)
    expect report(tab)[0] == headline and check_on(tab, screens) == places
  }

  tab.press("f")
  wait(7s)
  expect report(tab)[0] == "No corner, no points" and check_on(tab, screens) == places
}

test "a meeting that runs over twice fits the screen throughout, with or without a best" {
  set_time_limit(10m)
  (has_best, screens) = (each(true, false), common_screens)
  tab = open_game()
  if has_best {
    tab.store(:local, "records", `{"by_meeting":{"thursday":{"points":11044,"stars":2}}}`)
  }

  tab.click(css("#thursday"))
  places = check_on(tab, screens)
  linger(tab, 1050)
  tab.click("Start the meeting")
  wait_until_left(tab, 1200 - 24)
  hold_until_left(tab, 1200 - 160)
  for (left, headline) in [(201, "Corner in 529 steps"), (241, "Corner in 329 steps")] {
    hurry_until_left(tab, left)
    expect tab.is_visible("May run over") and check_on(tab, screens) == places
    hurry_to_call(tab)
    expect report(tab)[0] == headline
    expect tab.texts(css(".call")) == ["Running over by 240 steps"]
    expect check_on(tab, screens) == places
  }

  tab.press("p")
  expect tab.is_visible("Resume") and check_on(tab, screens) == places
  tab.press("p")
  sit_out(tab)
  expect tab.is_visible("Ran 480 steps over") and check_on(tab, screens) == places
}

test "the longest words about running over fit at every size" {
  set_time_limit(10m)
  (is_won, has_best) = each((true, true), (true, false), (false, true))
  screens = common_screens + borderline_screens()
  tab = open_game()
  if has_best {
    tab.store(:local, "records", `{"by_meeting":{"friday":{"points":14927,"stars":3}}}`)
  }

  tab.click(css("#friday"))
  places = check_on(tab, screens)
  linger(tab, 2)
  tab.click("Start the meeting")
  if is_won {
    wait_until_left(tab, 1440 - 24)
    hold_until_left(tab, 1440 - 285)
  }

  hurry_to_call(tab)
  if is_won {
    expect report(tab)[0] == "Corner in 371 steps"
    expect tab.texts(css(".topline > *")) == ["Running over by 360 steps", "May run over"]
    expect check_on(tab, screens) == places
  }

  hurry_to_call(tab)
  sit_out(tab)
  heading = if is_won { "Corner! A bit early." } else { "Meeting adjourned" }
  expect tab.texts(css(".topline > *")) == [heading, "Ran 720 steps over"]
  expect check_on(tab, screens) == places
}

test "at 1280 by 720, the header, the pictures, the panel and the big button keep their places" {
  set_time_limit(120s)
  tab = open_game()
  tab.resize(1280, 720)
  boxes = tab.bounding_boxes(css("header, .room, .panel, .big, figure"))
  expect boxes.map(box => [box.x, box.y, box.width, box.height].map(n => n.to_fixed(0)).join(" "))
    == [
      "16 8 1248 40",
      "16 56 924 446",
      "952 56 312 446",
      "970 362 277 72",
      "16 514 924 194",
      "952 514 312 194",
    ]
}

test "the close-up can be scrolled to, and Start and Resume bring the round back into view" {
  set_time_limit(240s)
  (width, height) = each((360, 550), (640, 330))
  screen = BoundingBox { x: 0, y: 0, width: F64(width), height: F64(height) }
  tab = open_game()
  tab.resize(width, height)
  for key in ["space", "p"] {
    tab.scroll_by(css("#map"), 0, 1000)
    expect is_inside(tab.bounding_box(css(".close-up")), screen)
    tab.press(key)
    expect tab.is_visible("Hold to narrow") and faults_at(tab, width, height).is_empty()
    tab.press("p")
  }
}

test "the rules can be read to their end on a short screen" {
  set_time_limit(120s)
  (width, height) = each((360, 550), (640, 330))
  screen = BoundingBox { x: 0, y: 0, width: F64(width), height: F64(height) }
  tab = open_game()
  tab.resize(width, height)
  tab.click("How to play")
  wait(500ms)
  expect is_inside(tab.bounding_box(css(".help .headline")), screen)
  tab.scroll_by(css(".help .headline"), 0, 1000)
  expect is_inside(tab.bounding_box("Got it"), screen)
  tab.click("Got it")
  expect faults_at(tab, width, height).is_empty()
}

test "the page fits a small phone, and the button stays under the finger" {
  set_time_limit(120s)
  tab = start_on("monday")
  tab.resize(340, 720)
  before = tab.bounding_box(css("#hold"))
  hold_until_left(tab, 712)
  wait(500ms)
  expect tab.bounding_box(css("#hold")) == before and before.y + before.height <= 720.0
  expect not tab.overflows_horizontally(css("html"))
}
