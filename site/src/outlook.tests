import ./game { Phase, hold_until, run_until, started }
import ./meeting { Meeting, stars_for_corner }

fn monday_held_until(step: Int) -> Game {
  var game = started(:monday)
  hold_until(edit game, step)
  game
}

expect forecast_for(monday_held_until(8)) == :in_time(345)
expect forecast_for(monday_held_until(24)) == :no_corner
expect forecast_for(monday_held_until(40)) == :too_late(1015)

test "every meeting opens with no corner to come" (meeting: Meeting) {
  expect forecast_for(Game(meeting)) == :no_corner
}

test "through a hold, each width brings the corner that was worked out for it just before" {
  var game = started(each(Meeting.all))
  game.press()
  while game.is_held() and not game.is_narrowest() {
    width = game.shape.window_width()
    promised = corner_at_width(game, width - 1)
    while game.is_held() and game.shape.window_width() == width { game.advance() }
    ending = left_alone(game)
    is_kept = ending.phase == :cornered and not game.is_over()
    expect promised == (if is_kept { some(ending.step) } else { none })
  }
}

// What a player gets who really holds until the panel shows this width, and then sits it out.
pub fn corner_by_playing(from: Game, width: Int) -> Int? {
  var game = copy from
  game.press()
  while game.is_held() and game.shape.window_width() > width { game.advance() }
  if game.shape.window_width() != width { return none }
  game.release()
  run_until(edit game, from.length())
  if game.phase == :cornered and game.step <= from.length() { game.step } else { none }
}

test "a narrower width's corner is the one that holding until that width then brings" {
  set_time_limit(120s)
  var game = started(each(Meeting.all), lobby: each(0, 3))
  run_until(edit game, each(24, 600))
  game.press()
  while not game.is_over() {
    for width in game.shape.window_width() - 3..game.shape.window_width() {
      expect corner_at_width(game, width) == corner_by_playing(game, width)
    }

    run_until(edit game, game.step + 11)
  }
}

test "a width has no corner if the hold would strike one on the way there" {
  var game = started(:monday)
  hold_until(edit game, 8)
  run_until(edit game, 351)
  expect forecast_for(game) == :in_time(2)
  expect [64, 63, 62].all(width => corner_at_width(game, width) is none)
}

test "no narrower width has a corner once the adjustments are spent" {
  var game = started(:monday)
  expect corner_at_width(game, 65) == 353
  for step in [1, 2, 19] { hold_until(edit game, step) }
  while not game.is_over() {
    expect [1, 2, 3].all(less => corner_at_width(game, game.shape.window_width() - less) is none)
    game.advance()
  }
}

// Whether some hold that starts now can be released on a three-star corner, if this is the end.
fn has_three_star_release(from: Game, end: Int) -> Bool {
  var game = copy from
  game.press()
  while game.is_held() and not game.is_narrowest() {
    run_until(edit game, game.step + game.meeting.pace)
    if game.is_held()
        and steps_to_corner(game.shape) is some(steps)
        and game.step + steps <= end
        and stars_for_corner(game.step + steps, end) == 3 {
      return true
    }
  }

  false
}

test "three stars can be had from every place where a meeting can start, however long it runs" {
  set_time_limit(120s)
  meeting = each(Meeting.all)
  end = meeting.booked + each(0..=meeting.most_overruns) * meeting.extra
  var lobby = Game(meeting)
  loop {
    var game = copy lobby
    game.start()
    run_until(edit game, 13)  // The player has half a second to read the map.
    while not has_three_star_release(game, end) {
      run_until(edit game, game.step + 20)
      expect not game.is_over()
    }

    lobby.advance()
    if lobby.shape == meeting.opening() { break }
  }
}

test "going on with a hold and pressing afresh give the next width different corners" {
  var game = started(:wednesday)
  game.press()
  run_until(edit game, 37)

  // The hold's next move is on step 49, by when the shape has turned at the edge.
  (is_afresh, next_move, corner) = each((false, 49, 880), (true, 38, 814))
  if is_afresh { game.release() }
  expect corner_at_width(game, game.shape.window_width() - 1) == corner
  hold_until(edit game, next_move)
  run_until(edit game, 1080)
  expect (game.phase, game.step) == (Phase.cornered, corner)
}

test "however long the lobby lasts, the forecast is never" {
  var lobby = Game(each(Meeting.all))
  loop {
    expect forecast_for(lobby) == :no_corner
    lobby.advance()
    if lobby.shape == lobby.meeting.opening() { break }
  }
}

test "the rings and the map don't give a call away, and follow an overrun on its very step" {
  // These lobbies leave the shape in the same place. The first wraps up, and the second runs over.
  var twins = [0, 1050].map(lobby => started(:thursday, lobby: lobby))
  for edit game in twins {
    run_until(edit game, 24)
    hold_until(edit game, 160)
    run_until(edit game, 912)
    game.press()
    run_until(edit game, 999)
  }

  // The hold's next move comes after the call, on step 1,003, and brings a corner on step 1,284.
  expect Outlook(twins[0]) == Outlook(twins[1])
  expect Outlook(twins[1]).rings.is_empty() and Outlook(twins[1]).ending.step == 1200
  for edit game in twins { game.advance() }
  expect twins.map(game => corner_at_width(game, game.shape.window_width() - 1))
    == [none, some(1284)]
  expect twins.map(game => Outlook(game).rings.any(ring => ring.step == 1284)) == [false, true]
  expect twins.map(game => left_alone(game).step) == [1200, 1440]
}

// A press between these two meets the shape as one on step 120 does after some other lobby, and has
// more time left.
test "README.md's example wins, however long the lobby lasts" {
  set_time_limit(120s)
  (press, reaction) = (each(0, 120), each(0, 12))
  var lobby = Game(:monday)
  loop {
    var game = copy lobby
    game.start()
    run_until(edit game, press)
    game.press()
    while not game.is_over() and forecast_for(game) is not :in_time(_) { game.advance() }
    promised = left_alone(game).payoff()
    run_until(edit game, game.step + reaction)
    game.release()
    run_until(edit game, 720)
    expect promised > 0 and game.payoff() == promised and game.adjustments_left == 2

    lobby.advance()
    if lobby.shape == lobby.meeting.opening() { break }
  }
}
