pub fn started(meeting: Meeting, lobby: Int = 0) -> Game {
  var game = Game(meeting)
  for _ in 0..lobby { game.advance() }
  game.start()
  game
}

pub fn run_until(edit game: Game, step: Int) {
  while game.step < step and not game.is_over() { game.advance() }
}

test "the shape bounces in the lobby, where nothing counts" {
  var game = Game(:monday)
  for _ in 0..100 { game.advance() }
  expect (game.shape.across.position, game.shape.down.position) == (10, 7)
  expect (game.step, game.watchers()) == (0, 1)
}

test "closer misses draw more watchers, and each counts once" {
  var game = started(:monday)
  run_until(edit game, 720)
  expect game.near_misses.map(miss => (miss.step, Int(miss.gap)))
    == [(90, 3), (144, 1), (197, 1), (249, 3)]
  expect game.watchers() == 1 + 2 + 4 + 4 + 2
}

test "a meeting that's left alone ends on time and pays nothing" (meeting: Meeting) {
  var game = started(meeting)
  for _ in 0..2000 { game.advance() }
  expect game.phase == :adjourned and game.step == meeting.booked and game.payoff() == 0
  expect game.stars() == 0
}

// Holds the button from now until the given step.
pub fn hold_until(edit game: Game, step: Int) {
  game.press()
  run_until(edit game, step)
  game.release()
}

test "the edge moves at once, then at the meeting's pace, and stays where it's released" {
  var game = started(:monday)
  game.press()

  // The third move is due on step 33, but the shape is in the way until step 36.
  for (step, width) in [(0, 66), (1, 65), (16, 65), (17, 64), (35, 64), (36, 63)] {
    run_until(edit game, step)
    expect game.shape.window_width() == width
  }

  game.release()
  run_until(edit game, 200)
  expect (game.shape.window_width(), game.adjustments_left) == (63, 2)
}

test "a fourth hold does nothing" {
  var game = started(:monday)
  for step in 1..=4 { hold_until(edit game, step) }
  expect (game.shape.window_width(), game.adjustments_left) == (63, 0)
}

test "the edge waits for the shape, and a hold that's dropped before it moves is free" {
  var game = started(:monday)
  run_until(edit game, 34)  // The shape reaches the edge on step 36.
  hold_until(edit game, 37)
  game.lock()
  expect (game.shape.window_width(), game.adjustments_left, game.is_held()) == (66, 3, false)
  hold_until(edit game, 38)
  expect (game.shape.window_width(), game.adjustments_left) == (65, 2)
}

test "a tap that the round's end overtakes is free" {
  (tap, width, left) = each((718, 65, 2), (719, 66, 3))
  var game = started(:monday)
  run_until(edit game, tap)
  hold_until(edit game, tap)
  run_until(edit game, 720)
  expect (game.shape.window_width(), game.adjustments_left) == (width, left)
}

test "the edge stops at the narrowest width" {
  var game = started(:monday)
  hold_until(edit game, 700)
  expect game.shape.window_width() == 36 and not game.can_press()
}

test "a corner pays its step for each watcher" {
  var game = started(:monday)
  hold_until(edit game, 264)
  run_until(edit game, 720)
  expect (game.step, game.watchers(), game.payoff()) == (665, 8, 5320)
}

test "a corner on the last step is in time, and one step later isn't" {
  for (steps_in_lobby, ending) in [(23, Phase.cornered), (22, Phase.adjourned)] {
    var game = Game(:monday)
    for _ in 0..steps_in_lobby { game.advance() }
    game.start()
    run_until(edit game, 200)
    hold_until(edit game, 265)
    run_until(edit game, 800)
    expect (game.step, game.phase) == (720, ending)
  }
}

test "each day has its own length and pace" {
  (meeting, length, pace) = each(
    (Meeting.monday, 720, 16),
    (Meeting.tuesday, 960, 14),
    (Meeting.wednesday, 1080, 12),
    (Meeting.thursday, 1200, 10),
    (Meeting.friday, 1440, 8),
  )

  var game = started(meeting)
  full_width = game.shape.window_width()
  expect game.steps_left() == length
  game.press()
  for (step, moves) in [(1, 1), (pace, 1), (pace + 1, 2)] {
    run_until(edit game, step)
    expect game.shape.window_width() == full_width - moves
  }
}

// The calls of a meeting that's never touched, and the step that it ends on.
fn untouched(meeting: Meeting, lobby: Int) -> (List<(Call, Int)>, Int) {
  var game = started(meeting, lobby: lobby), calls = List<(Call, Int)>()
  while not game.is_over() {
    game.advance()
    if game.fresh_call() is some(call) { calls.push((call, game.step)) }
  }

  (calls, game.step)
}

table calls_expected(meeting: Meeting, remainder: Int) -> (List<(Call, Int)>, Int) {
  :monday    | _ => ([], 720)
  :tuesday   | 0 => ([(:wrap_up, 800)], 960)
  :tuesday   | _ => ([(:overrun, 800)], 1200)
  :wednesday | 0 => ([(:wrap_up, 900)], 1080)
  :wednesday | _ => ([(:overrun, 900)], 1440)
  :thursday  | 0 => ([(:wrap_up, 1000)], 1200)
  :thursday  | 1 => ([(:overrun, 1000), (:wrap_up, 1200)], 1440)
  :thursday  | _ => ([(:overrun, 1000), (:overrun, 1200)], 1680)
  :friday    | 0 => ([(:wrap_up, 1200)], 1440)
  :friday    | 1 => ([(:overrun, 1200), (:wrap_up, 1500)], 1800)
  :friday    | _ => ([(:overrun, 1200), (:overrun, 1500)], 2160)
}

test "the steps in the lobby decide each day's calls, and when it ends" {
  (meeting, lobby) = (each(Meeting.all), each(0..8))
  expect untouched(meeting, lobby) == calls_expected(meeting, lobby % 4)
}

test "a hold carries on through a call, at its pace and for one adjustment" {
  var game = started(:tuesday, lobby: 1), moves = List<Int>()
  run_until(edit game, 780)
  game.press()
  while game.step < 843 {
    width = game.shape.window_width()
    game.advance()
    if game.shape.window_width() != width { moves.push(game.step) }
    if game.step == 800 { expect game.steps_left() == 400 }
  }

  game.release()
  expect moves == [781, 795, 809, 823, 837] and game.adjustments_left == 2
  run_until(edit game, 1200)
  expect (game.step, game.payoff(), Int(game.stars())) == (843 + 321, 17460, 3)
}

test "a waiting tap carries on through either call" {
  // After these lobbies, the shape is in the edge's way on step 800.
  (lobby, call) = each((52, Call.wrap_up), (53, Call.overrun))
  var game = started(:tuesday, lobby: lobby)
  run_until(edit game, 799)
  hold_until(edit game, 799)
  run_until(edit game, 800)
  expect game.fresh_call() == call and game.edge == :tapped
  run_until(edit game, 803)
  expect (game.shape.window_width(), game.adjustments_left, game.is_held()) == (69, 2, false)
}

test "a corner on a call's step ends the round first" {
  var game = started(:tuesday, lobby: 1)
  run_until(edit game, 384)
  hold_until(edit game, 475)
  run_until(edit game, 1200)
  expect (game.shape.window_width(), game.step, game.steps_left()) == (63, 800, 160)
  expect (game.payoff(), Int(game.stars())) == (14400, 2) and game.latest_call is none
}
