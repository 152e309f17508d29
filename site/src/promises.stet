// What the player is told, set beside what the game then does. Nothing here runs.
import ./game { Game }
import ./outlook { Outlook }

pub spec fn released(game: Game) -> Game {
  var later = game
  later.release()
  later
}

pub spec fn stepped(game: Game) -> Game {
  var later = game
  later.advance()
  later
}

// The game after this many steps in which the button is neither pressed nor released.
pub spec fn waited(game: Game, steps: Int) -> Game {
  if steps <= 0 { game } else { stepped(waited(game, steps - 1)) }
}

proof fn an_ending_is_final(game: Game, end: Int, steps: Int) {
  require 0 <= end <= steps and waited(game, end).is_over()
  claim identical(waited(game, steps), waited(game, end))

  if steps > end { an_ending_is_final(game, end, steps - 1) }
}

// "That pays N points, with M watching." A player who locks the width and sits out the meeting
// gets just that, and the near misses that the map showed.
pub proof fn the_promise_is_paid(game: Game) {
  require game.phase == :running

  spec promised = Outlook(game).ending
  spec ended = waited(released(game), game.meeting.length - game.step)
  claim ended.payoff() == promised.payoff() and ended.watchers() == promised.watchers()
  claim ended.near_misses == promised.near_misses

  an_ending_is_final(released(game), promised.step - game.step, game.steps_left())
}
