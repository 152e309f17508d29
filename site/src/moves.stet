// Words for claims to use, each of which gives a round as it is after some move. Nothing here runs.
part of game

pub spec fn begun(game: Game) -> Game {
  var later = game
  later.start()
  later
}

pub spec fn pressed(game: Game) -> Game {
  var later = game
  later.press()
  later
}

pub spec fn released(game: Game) -> Game {
  var later = game
  later.release()
  later
}

pub spec fn locked(game: Game) -> Game {
  var later = game
  later.lock()
  later
}

pub spec fn stepped(game: Game) -> Game {
  var later = game
  later.advance()
  later
}

// The game after this many steps in which the button is neither pressed nor released.
pub spec fn waited(game: Game, steps: Int) -> Game {
  if steps <= 0 { game } else { stepped(waited(game, steps - 1)) }
}

// Unlike the steps left, this counts the overruns that haven't been called yet.
pub spec fn steps_to_come(game: Game) -> Int { game.final_length() - game.step }

// The game just after the edge has come in to this width. It's none if the hold never gets there.
pub spec fn held_until(game: Game, width: Int) -> Game? {
  decreases steps_to_come(game)
  claim if game.is_narrowest() and width < game.shape.window_width() { result is none }
  claim if result is some(nudged) and width < game.shape.window_width() {
    nudged.phase == :running
      and nudged.shape.window_width() == width
      and nudged.edge is :locked | :sliding(_)
      and nudged.step > game.step
      and nudged.final_length() == game.final_length()
  }

  if not game.is_held() { return none }
  next = stepped(game)
  if next.shape.window_width() == width { next } else { held_until(next, width) }
}

pub spec fn held_until_it_moves(game: Game) -> Game? {
  held_until(game, game.shape.window_width() - 1)
}

// The player locks the width, and does nothing for the rest of the meeting's time.
pub spec fn sat_out(game: Game) -> Game { waited(locked(game), steps_to_come(game)) }
