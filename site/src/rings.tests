import ./game { hold_until, run_until, started }
import ./meeting { Meeting }
import ./outlook { forecast_for, left_alone }

fn shown(game: Game) -> Text {
  rings_for(game).map(ring => "{ring.label()} on {ring.step}").join("; ")
}

fn held_from_24(meeting: Meeting, until: Int) -> Game {
  var game = started(meeting)
  run_until(edit game, 24)
  hold_until(edit game, until)
  game
}

test "a width with no corner in time has no ring, and the others still have theirs" {
  expect shown(Game(:wednesday)) == ""
  var game = started(:wednesday)
  run_until(edit game, 24)
  expect game.shape.window_width() == 81 and shown(game) == "79 on 451"
}

test "the rings follow a hold, and the last one's corner pays as it always did" {
  var game = started(:wednesday)
  run_until(edit game, 24)
  game.press()
  run_until(edit game, 68)
  expect game.shape.window_width() == 77 and shown(game) == "74 on 550; 76 on 1012"
  run_until(edit game, 75)
  expect game.shape.window_width() == 76 and shown(game) == "74 on 550"
  expect forecast_for(game) == :in_time(1012 - 75)
  for step in 135..=170 {
    run_until(edit game, step)
    expect shown(game) == "68 on 1012"
  }

  run_until(edit game, 176)
  game.release()
  expect shown(game) == ""
  run_until(edit game, 1080)
  expect game.payoff() == 11_132
}

test "a fresh hold that's let go at the second width brings that width's corner" {
  var game = held_from_24(:wednesday, 67)
  run_until(edit game, 168)
  expect game.shape.window_width() == 77 and shown(game) == "74 on 616; 75 on 748; 76 on 1012"
  hold_until(edit game, 186)
  expect game.shape.window_width() == 75 and forecast_for(game) == :in_time(562)
  expect left_alone(game).payoff() == 2_244
}

test "widths whose corners come on the same step share a ring, widest first" {
  var game = held_from_24(:thursday, 100)
  run_until(edit game, 720)
  expect game.shape.window_width() == 79 and shown(game) == "78, 77, 76 on 794"
  hold_until(edit game, 745)
  expect game.shape.window_width() == 76 and forecast_for(game) == :in_time(49)
}

test "the rings are in the order of their steps, and not of their widths" {
  var game = held_from_24(:thursday, 170)
  run_until(edit game, 404)
  expect game.shape.window_width() == 72 and shown(game) == "70 on 1004; 71 on 1074; 69 on 1109"
  hold_until(edit game, 430)
  expect forecast_for(game) == :in_time(679)
  expect (left_alone(game).stars(), left_alone(game).payoff()) == (3, 14_417)
}

test "two widths can share a ring while the third has its own" {
  var game = held_from_24(:wednesday, 103)
  run_until(edit game, 400)
  expect game.shape.window_width() == 74 and forecast_for(game) == :in_time(150)
  expect shown(game) == "72, 71 on 484; 73 on 913"
}

test "the last adjustment has rings until it's let go" {
  var game = started(:monday)
  for step in [24, 48] {
    run_until(edit game, step)
    hold_until(edit game, step)
  }

  run_until(edit game, 72)
  expect game.shape.window_width() == 64
  game.press()
  run_until(edit game, 89)
  expect (game.shape.window_width(), game.adjustments_left) == (62, 0)
  expect shown(game) == "61 on 431"
  run_until(edit game, 95)
  game.release()
  while not game.is_over() {
    expect shown(game) == ""
    game.advance()
  }

  expect shown(game) == ""
}

test "however long the lobby lasts, it has no rings" {
  var lobby = Game(each(Meeting.all))
  loop {
    expect shown(lobby) == ""
    lobby.advance()
    if lobby.shape == lobby.meeting.opening() { break }
  }
}

type Move = press | release | pause | wait(u8)

test "in any round, the rings are what playing on to each of the next three widths would show" (
  meeting: Meeting,
  lobby: u8,
  moves: List<Move>,
) {
  var game = started(meeting, lobby: lobby)
  for move in moves {
    match move {
      :press => game.press()
      :release => game.release()
      :pause => game.lock()
      :wait(steps) => run_until(edit game, game.step + steps)
    }

    widths = [1, 2, 3].map(less => game.shape.window_width() - less)
    corners = widths.filter_map(width => (try outlook.corner_by_playing(game, width), width))
    played = corners
      .sorted_by(corner => corner.0)
      .chunks_by(corner => corner.0)
      .map(same => Ring { step: same[0].0, widths: same.map(corner => corner.1) })
    expect rings_for(game) == played
  }
}
