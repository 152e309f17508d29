// These read pixels back from the canvases, at places that are worked out by hand.
import test_tabs { BrowserTab, css, wait }
import ./pixels { gold, has_ring, in_room, on_map, pink, teal, time_gone, time_left }
import ./player {
  figure, hold_until_left, open_game, report, start_on, wait_until_left, win_monday,
}

with test_tabs

test "the map marks the near misses ahead, and no corner while there's none" {
  set_time_limit(120s)
  tab = start_on("monday")
  wait_until_left(tab, 718)
  expect [90, 144, 197, 249].all(step => on_map(tab, step) == pink)
  expect [117, 353, 700].all(step => on_map(tab, step) == teal)
  expect tab.name_of(css("#map")) == "The line meets no corner before the meeting ends."
}

test "the ring shows where the next width puts the corner, and then the corner is there" {
  set_time_limit(120s)
  tab = start_on("monday")
  wait_until_left(tab, 718)
  expect on_map(tab, 353, above: 11.0).r > 150 and on_map(tab, 420, above: 11.0).r < 150
  hold_until_left(tab, 712)
  expect on_map(tab, 353) == gold and on_map(tab, 100) == teal and on_map(tab, 450) != teal
  expect tab.name_of(css("#map")) == "The line meets a corner on step 353 of 720."
}

test "three widths each have a ring, and holding until the third brings its corner" {
  set_time_limit(120s)
  tab = start_on("thursday")
  wait_until_left(tab, 1200 - 24)
  hold_until_left(tab, 1200 - 170)
  wait_until_left(tab, 1200 - 404)
  expect [1074, 1004, 1109].all(step => has_ring(tab, step, 1200))
  expect not has_ring(tab, 940, 1200)
  hold_until_left(tab, 1200 - 430)
  expect report(tab)[0] == "Corner in 679 steps" and tab.count(css(".report .earned")) == 3
  expect report(tab)[2] == "That pays 14,417 points, with 13 watching."
  expect on_map(tab, 1109, 1200) == gold
}

test "the rings stay through a pause, and leave the whole gold diamond in view" {
  set_time_limit(120s)
  tab = start_on("wednesday")
  wait_until_left(tab, 1080 - 24)
  hold_until_left(tab, 1080 - 103)
  wait_until_left(tab, 1080 - 400)
  tab.press("p")
  for (width, height) in [(360, 550), (640, 330), (1280, 720)] {
    tab.resize(width, height)
    wait(200ms)
    expect has_ring(tab, 913, 1080) and has_ring(tab, 484, 1080)

    // On the small maps, the ring on step 484 reaches step 522.
    expect [-14.0, 0.0, 14.0].all(above => on_map(tab, 550, 1080, above: above) == gold)
    if width < 1280 { expect on_map(tab, 522, 1080) == gold }
  }

  expect tab.name_of(css("#map")) == "The line meets a corner on step 550 of 1080."
}

test "a ring on the gold diamond's step goes round it" {
  set_time_limit(120s)
  tab = start_on("wednesday")
  wait_until_left(tab, 1080 - 24)
  hold_until_left(tab, 1080 - 258)

  // Widths 61 and 58 both have their corner on step 1,012.
  expect on_map(tab, 1012, 1080, above: 16.0) == gold
  expect on_map(tab, 1012, 1080, above: 20.0).b > 200
  expect on_map(tab, 1012, 1080, above: 24.0).b < 150
}

test "the legend and the rules explain the rings" {
  set_time_limit(120s)
  tab = open_game()
  expect tab.texts(css(".map figcaption > span")).last() == "○ corner at that width"
  tab.click("How to play")
  expect tab.has_text(css(".help"), "where the hit would come at each of the next three widths")
}

test "the close-up's line goes straight on through the wall, where the real path turns" {
  set_time_limit(120s)
  tab = start_on("monday")
  wait_until_left(tab, 718)
  box = tab.bounding_box(css("#close-up"))
  unit = min(box.width / 54.0, box.height / 26.0) / 2.6

  // The shape left (18, 11), and meets the bottom wall at (33, 26).
  x = box.width / 2.0 + (43.0 - 27.0) * unit
  expect tab.color_at(css("#close-up"), x, box.height / 2.0 + (36.0 - 13.0) * unit) == teal
  expect tab.color_at(css("#close-up"), x, box.height / 2.0 + (16.0 - 13.0) * unit).r > 60
  expect tab.color_at(css("#close-up"), x, box.height / 2.0 + (22.0 - 13.0) * unit).r < 20
}

// A watcher's shirt is lit, and a dozer's is in shadow.
fn awake_at_table(tab: BrowserTab) -> Int {
  shirts = List.filled_by(10, seat => in_room(tab, 66.0 + 92.0 * F64(seat), 436))
  shirts.count(shirt => max(shirt.r, max(shirt.g, shirt.b)) > 150)
}

test "each near miss wakes as many people as the count says" {
  set_time_limit(120s)
  tab = start_on("monday")
  for (steps_left, watching) in [(631, 1), (630, 3), (576, 7)] {
    wait_until_left(tab, steps_left)
    expect figure(tab, "watching") == watching and awake_at_table(tab) == watching
  }
}

// The corridor has six rows of four, and is blue wherever there's no face.
fn faces_in_corridor(tab: BrowserTab) -> Int {
  places = List.filled_by(24, place => {
    (row, column) = (place / 4, place % 4)
    in_room(tab, F64(802 + 37 * column + 10 * (row % 2)), F64(291 - 43 * row))
  })

  places.count(color => color.b - color.r < 25)
}

test "those who don't fit at the table stand in the corridor, until that's full" {
  set_time_limit(240s)
  tab = start_on("thursday")
  wait_until_left(tab, 1150)
  hold_until_left(tab, 1106)

  // This width misses by one, every 70 steps.
  for (step, watching, standing) in [
    (198, 7, 0), (199, 11, 1), (380, 19, 9), (618, 31, 21), (619, 35, 24),
  ] {
    wait_until_left(tab, 1200 - step)
    expect figure(tab, "watching") == watching
    expect (awake_at_table(tab), faces_in_corridor(tab)) == (min(watching, 10), standing)
  }
}

test "the shape comes to rest in the narrowed window's corner" {
  set_time_limit(120s)
  tab = start_on("monday")
  tab.set_reduced_motion(true)
  win_monday(tab)

  // The window is now 65 by 34, and the shape is in its top right corner.
  unit = 520.0 / 66.0
  expect in_room(tab, 220.0 + 64.4 * unit, 52.0 + 0.7 * unit) == gold
  expect in_room(tab, 220.0 + 53.6 * unit, 52.0 + 7.4 * unit) == gold
  expect in_room(tab, 220.0 + 52.0 * unit, 52.0 + 0.7 * unit) != gold
}

test "as time passes, the map's corners stay where they are and the clock empties" {
  set_time_limit(120s)
  tab = start_on("monday")
  wait_until_left(tab, 600)

  // The line crosses a side wall on step 36 + 54i, and the top or the bottom on step 15 + 26j.
  line_y = (tab.bounding_box(css("#map")).height - 24.0) / 2.0
  for (side, end) in [(468, 405), (360, 431), (522, 457)] {
    (step, above) = ((side + end) / 2, F64(side - end) * line_y / 100.0)
    expect on_map(tab, step, above: above).b > 110 and on_map(tab, step + 8, above: above).b < 110
  }

  // It's ten past, so five past has gone and five to hasn't.
  expect in_room(tab, 113, 45) == time_gone
  expect in_room(tab, 87, 45) == time_left
}

test "on a small phone, the label of a ring at the buzzer isn't cut off" {
  set_time_limit(120s)
  tab = start_on("monday")
  tab.resize(320, 640)
  wait_until_left(tab, 690)
  tab.key_down("space")
  wait_until_left(tab, 510)

  // The ring is on step 717, and nothing but its label is light at this height.
  box = tab.bounding_box(css("#map"))
  rows = List.filled_by(10, row => (box.height - 24.0) / 2.0 + 30.0 + F64(row))
  for (from_right, has_letters) in [([28.0, 25.0, 20.0], true), ([2.5, 1.5, 0.5], false)] {
    spots = rows.flat_map(y => from_right.map(x => (box.width - x, y)))
    expect spots.any(((x, y)) => tab.color_at(css("#map"), x, y).r > 150) == has_letters
  }
}
