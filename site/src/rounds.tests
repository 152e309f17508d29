// Whole rounds, played on the word of a ring and of the promised points. The figures come from a
// separate model of the game that steps the shape along.
import test_tabs { BrowserTab, css, wait }
import ./pixels { gold, in_room, on_clock, on_map, pink, stars_under, time_gone, time_left }
import ./player { figure, hold_until_left, report, sit_out, start_on, wait_until_left }

with test_tabs

// The steps on which the player presses, looks at the ring, lets go, and sees the corner.
table Round | length: Int | press: Int | look: Int | release: Int | corner: Int | watching: Int
    | points: Str | stars: Int {
  monday    | 720  | 30 | 146 | 162 | 587  | 7  | "4,109"  | 2
  tuesday   | 960  | 0  | 74  | 88  | 857  | 11 | "9,427"  | 2
  wednesday | 1080 | 0  | 40  | 52  | 880  | 5  | "4,400"  | 2
  thursday  | 1200 | 0  | 4   | 14  | 1004 | 11 | "11,044" | 2
  friday    | 1440 | 10 | 86  | 94  | 1357 | 11 | "14,927" | 3
}

table near_misses(round: Round) -> List<Int> {
  :monday    => [223, 272, 405]
  :tuesday   => [241, 296, 549, 602]
  :wednesday => [748, 814]
  :thursday  => [55, 128, 199, 931]
  :friday    => [313, 382, 707, 1032]
}

// The window's first width, and the shape's left and top when it's in the corner.
table resting_place(round: Round) -> (F64, F64, F64) {
  :monday    => (66, 45, 26)
  :tuesday   => (70, 51, 28)
  :wednesday => (81, 0, 33)
  :thursday  => (87, 0, 35)
  :friday    => (88, 65, 0)
}

// How far the shape can travel across and down, once the width is locked.
table travel(round: Round) -> (Int, Int) {
  :monday    => (45, 26)
  :tuesday   => (51, 28)
  :wednesday => (64, 33)
  :thursday  => (73, 35)
  :friday    => (65, 36)
}

// A wide window shows the pictures large, but is too slow to play a whole round in.
fn look_closely(tab: BrowserTab, look: fn()) {
  tab.press("p")
  tab.resize(1280, 800)
  wait(200ms)
  look()
  tab.resize(390, 800)
  tab.press("p")
}

fn check_map(tab: BrowserTab, round: Round) {
  length = round.length
  expect on_map(tab, round.corner, length) == gold
  for step in near_misses(round) {
    // The diamond's glow may tint a dot, but gold has as much red as pink has.
    dot = on_map(tab, step, length)
    expect dot.r == pink.r and dot.b > dot.g
  }

  bands =
    [1, 74, 76, 89, 91, 99, 101].map(percent => stars_under(tab, length * percent / 100, length))
  expect bands == [1, 1, 2, 2, 3, 3, 0]

  // The grid reaches this far. This dot is on the corner's side wall, two heights earlier.
  down = travel(round).1
  above = F64(2 * down) * (tab.bounding_box(css("#map")).height - 24.0) / 200.0
  expect on_map(tab, round.corner - down, length, above: above).b > 130
  expect on_map(tab, round.corner - down - 10, length, above: above).b < 130

  // A white line marks the end of the meeting.
  expect on_map(tab, length, length, above: 40.0).g > 230
}

fn check_room(tab: BrowserTab, round: Round) {
  (first_width, left, top) = resting_place(round)
  unit = 520.0 / first_width
  for (x, y) in [(0.6, 0.7), (11.4, 7.3)] {
    expect in_room(tab, 220.0 + (left + x) * unit, 52.0 + (top + y) * unit) == gold
  }

  turn = F64(round.corner) / F64(round.length)
  expect on_clock(tab, turn - 0.03) == time_gone and on_clock(tab, turn + 0.03) == time_left
}

// The narrowed window is centered, and the shape on its corner is 24 by 16 pixels.
fn check_close_up(tab: BrowserTab, round: Round) {
  (first_width, left, top) = resting_place(round)
  (across, down) = travel(round)
  box = tab.bounding_box(css("#close-up"))
  unit = min(box.width / (first_width - 12.0), box.height / F64(down)) / 2.6
  x = box.width / 2.0 + (left - F64(across) / 2.0) * unit
  y = box.height / 2.0 + (top - F64(down) / 2.0) * unit
  for side in [-10.8, 10.8] {
    expect tab.color_at(css("#close-up"), x + side, y + 2.0) == gold
  }
}

test "on each day, the corner comes where the ring was, and pays what was promised" {
  set_time_limit(10m)
  round = each(Round.all)
  length = round.length
  tab = start_on(round.name)
  wait_until_left(tab, length - round.press)
  tab.key_down("space")
  wait_until_left(tab, length - round.look)
  expect on_map(tab, round.corner, length, above: 11.0).r > 150
  expect on_map(tab, round.corner, length) != gold
  wait_until_left(tab, length - round.release)
  tab.key_up("space")

  expect report(tab) == [
    "Corner in {(round.corner - round.release).with_commas()} steps",
    "It lands with {length - round.corner} steps to spare.",
    "That pays {round.points} points, with {round.watching} watching.",
  ]
  expect tab.name_of(css(".report .stars")) == "{round.stars} of 3 stars"
  expect tab.name_of(css("#map")) == "The line meets a corner on step {round.corner} of {length}."
  look_closely(tab, () => check_map(tab, round))

  sit_out(tab)
  expect report(tab)[0] == "{round.points} points"
  expect tab.texts(css(".figures dd")) == ["{length - round.corner}", "{round.watching}", "2"]
  expect tab.count(css(".report .earned")) == round.stars
  expect tab.texts(css(".report h2"))
    == [if round.stars == 3 { "At the buzzer!" } else { "Worth the wait!" }]
  look_closely(tab, () => {
    check_room(tab, round)
    check_close_up(tab, round)
  })

  // The result is saved for this day, and no other.
  expect tab.texts(css(".best")) == ["Your best here: {round.points} points"]
  expect tab.count(css("#{round.name} .earned")) == round.stars
  expect tab.count(css(".week .earned")) == round.stars
  expect tab.is_visible("Next meeting") == (round != :friday)
  tab.click("Try again")
  expect figure(tab, "steps-left") == length
}

test "a second adjustment trades the promised corner for the ring's" {
  set_time_limit(120s)
  tab = start_on("wednesday")
  wait_until_left(tab, 1040)
  hold_until_left(tab, 856)
  for steps_left in [856, 840] {
    wait_until_left(tab, steps_left)
    expect report(tab)[2] == "That pays 3,850 points, with 7 watching."
  }

  expect on_map(tab, 550, 1080) == gold and on_map(tab, 1012, 1080, above: 11.0).r > 150
  hold_until_left(tab, 835)

  // The promise already counts the near miss on step 284.
  for (steps_left, watching) in [(835, 3), (790, 6)] {
    wait_until_left(tab, steps_left)
    expect report(tab)[2] == "That pays 13,156 points, with 13 watching."
    expect figure(tab, "watching") == watching
  }

  sit_out(tab)
  expect report(tab)
    == ["13,156 points", "13 watchers × 1,012 steps of waiting, with 68 steps to spare."]
  expect figure(tab, "adjustments") == 1
}
