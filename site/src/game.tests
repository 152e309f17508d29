pub fn started(meeting: Meeting) -> Game {
  var game = Game(meeting)
  game.start()
  game
}

pub fn run_until(edit game: Game, step: Int) {
  while game.step < step and not game.is_over() { game.advance() }
}

test "the shape bounces in the lobby, where nothing counts" {
  var game = Game(:monday)
  for _ in 0..100 { game.advance() }
  expect (game.shape.across.position, game.shape.down.position) == (10, 7)
  expect (game.step, game.watchers()) == (0, 1)
}

test "closer misses draw more watchers, and each counts once" {
  var game = started(:monday)
  run_until(edit game, 720)
  expect game.near_misses.map(miss => (miss.step, Int(miss.gap)))
    == [(90, 3), (144, 1), (197, 1), (249, 3)]
  expect game.watchers() == 1 + 2 + 4 + 4 + 2
}

test "a meeting that's left alone ends on time and pays nothing" (meeting: Meeting) {
  var game = started(meeting)
  for _ in 0..2000 { game.advance() }
  expect game.phase == :adjourned and game.step == meeting.length and game.payoff() == 0
}
