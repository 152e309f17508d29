// What the player is told, set beside what the game then does. Nothing here runs.
import ./game { Game }
import ./outlook { Outlook }

pub spec fn pressed(game: Game) -> Game {
  var later = game
  later.press()
  later
}

pub spec fn released(game: Game) -> Game {
  var later = game
  later.release()
  later
}

spec fn stepped(game: Game) -> Game {
  var later = game
  later.advance()
  later
}

// The game after this many steps in which the button is neither pressed nor released.
pub spec fn waited(game: Game, steps: Int) -> Game {
  if steps <= 0 { game } else { stepped(waited(game, steps - 1)) }
}

// The game just after the edge's next move. It's none if the button is up, or the round ends first.
pub spec fn held_until_it_moves(game: Game) -> Game? {
  decreases game.steps_left()
  claim if game.is_narrowest() { result is none }
  claim if result is some(nudged) {
    nudged.phase == :running and nudged.shape.window_width() == game.shape.window_width() - 1
  }

  if not game.is_held() { return none }
  next = stepped(game)
  if next.shape.window_width() != game.shape.window_width() {
    next
  } else {
    held_until_it_moves(next)
  }
}

// The player locks the width, and does nothing for the rest of the meeting's time.
spec fn sat_out(game: Game) -> Game { waited(released(game), game.meeting.length - game.step) }

proof fn an_ending_is_final(game: Game, end: Int, steps: Int) {
  require 0 <= end <= steps and waited(game, end).is_over()
  claim identical(waited(game, steps), waited(game, end))

  if steps > end { an_ending_is_final(game, end, steps - 1) }
}

// "That pays N points, with M watching." A player who locks the width and sits out the meeting
// gets just that, and the corner and near misses that the map showed.
pub proof fn the_promise_is_paid(game: Game) {
  require game.phase == :running

  spec promised = Outlook(game).ending
  spec ended = sat_out(game)
  claim ended.payoff() == promised.payoff() and ended.watchers() == promised.watchers()
  claim ended.phase == promised.phase and ended.step == promised.step
  claim ended.near_misses == promised.near_misses

  an_ending_is_final(released(game), promised.step - game.step, game.steps_left())
}

// A player who presses now, or goes on holding, and lets go on the edge's next move, gets a corner
// on the ring's step. If there's no ring, then either the edge can't move or that brings no corner.
pub proof fn the_ring_is_right(game: Game) {
  spec ring = Outlook(game).next_notch
  claim if held_until_it_moves(pressed(game)) is some(nudged)
      and sat_out(nudged).phase == :cornered {
    ring == sat_out(nudged).step
  } else {
    ring is none
  }

  if held_until_it_moves(pressed(game)) is some(nudged) { the_promise_is_paid(nudged) }
}

// Nobody lets go on the very step. Until the edge moves again, it makes no difference when they do.
pub proof fn a_slow_release_costs_nothing(game: Game) {
  require game.phase == :running

  spec next = stepped(game)
  claim if next.shape.window_width() == game.shape.window_width() {
    identical(released(next), stepped(released(game)))
  }
}

// However soon an accepted press is let go, it narrows by one within four steps, costs one
// adjustment and brings the ring's corner. Only the round's end can stop that, and then it's free.
pub proof fn every_tap_counts(game: Game) {
  require game.edge == :pressed

  spec width = game.shape.window_width()
  spec ring = Outlook(game).next_notch
  spec soon = waited(released(game), 4)
  spec ended = waited(released(game), game.steps_left())
  claim not soon.is_held() and soon.shape.window_width() == ended.shape.window_width()
  claim if ended.shape.window_width() == width {
    soon.is_over() and ended.adjustments_left == game.adjustments_left and ring is none
  } else {
    ended.shape.window_width() == width - 1
      and ended.adjustments_left == game.adjustments_left - 1
      and if ended.phase == :cornered { ring == ended.step } else { ring is none }
  }
}
