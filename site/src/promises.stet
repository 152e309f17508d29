// What the player is told, set beside what the game then does. Nothing here runs.
import ./game { Game }
import ./outlook { Outlook }

pub spec fn pressed(game: Game) -> Game {
  var later = game
  later.press()
  later
}

spec fn released(game: Game) -> Game {
  var later = game
  later.release()
  later
}

pub spec fn locked(game: Game) -> Game {
  var later = game
  later.lock()
  later
}

spec fn stepped(game: Game) -> Game {
  var later = game
  later.advance()
  later
}

// The game after this many steps in which the button is neither pressed nor released.
pub spec fn waited(game: Game, steps: Int) -> Game {
  if steps <= 0 { game } else { stepped(waited(game, steps - 1)) }
}

// The game just after the edge's next move. It's none if there's no hold, or the round ends first.
pub spec fn held_until_it_moves(game: Game) -> Game? {
  decreases game.steps_left()
  claim if game.is_narrowest() { result is none }
  claim if result is some(nudged) {
    nudged.phase == :running and nudged.shape.window_width() == game.shape.window_width() - 1
  }

  if not game.is_held() { return none }
  next = stepped(game)
  if next.shape.window_width() != game.shape.window_width() {
    next
  } else {
    held_until_it_moves(next)
  }
}

// The player locks the width, and does nothing for the rest of the meeting's time.
spec fn sat_out(game: Game) -> Game { waited(locked(game), game.length() - game.step) }

proof fn an_ending_is_final(game: Game, end: Int, steps: Int) {
  require 0 <= end <= steps and waited(game, end).is_over()
  claim identical(waited(game, steps), waited(game, end))

  if steps > end { an_ending_is_final(game, end, steps - 1) }
}

// "That pays N points, with M watching." A player who locks the width and sits out the meeting
// gets just that, and the corner and near misses that the map showed.
pub proof fn the_promise_is_paid(game: Game) {
  require game.phase == :running

  spec promised = Outlook(game).ending
  spec ended = sat_out(game)
  claim ended.payoff() == promised.payoff() and ended.watchers() == promised.watchers()
  claim ended.phase == promised.phase and ended.step == promised.step
  claim ended.near_misses == promised.near_misses

  an_ending_is_final(locked(game), promised.step - game.step, game.steps_left())
}

// A player who presses now, or goes on holding, and lets go on the edge's next move, gets a corner
// on the ring's step. If there's no ring, then either the edge can't move or that brings no corner.
pub proof fn the_ring_is_right(game: Game) {
  spec ring = Outlook(game).next_notch
  claim if held_until_it_moves(pressed(game)) is some(nudged)
      and sat_out(nudged).phase == :cornered {
    ring == sat_out(nudged).step
  } else {
    ring is none
  }

  if held_until_it_moves(pressed(game)) is some(nudged) { the_promise_is_paid(nudged) }
}

// Nobody lets go on the very step. Until the edge moves again, it makes no difference when they do.
pub proof fn a_slow_release_costs_nothing(game: Game) {
  require game.phase == :running

  spec next = stepped(game)
  claim if next.shape.window_width() == game.shape.window_width() {
    identical(released(next), stepped(released(game)))
  }
}

proof fn waits_add_up(game: Game, first: Int, second: Int) {
  require first >= 0 and second >= 0
  claim identical(waited(waited(game, first), second), waited(game, first + second))

  if second > 0 { waits_add_up(game, first, second - 1) }
}

// A forecast is shown only while there's no hold. From then on, nothing but a new press can change
// the width: not time, a stray release, a canceled touch or a pause.
pub proof fn a_forecast_stands(game: Game, steps: Int) {
  require not game.is_held()

  spec later = waited(game, steps)
  claim later.shape.window_width() == game.shape.window_width() and not later.is_held()
  claim later.adjustments_left == game.adjustments_left
  claim identical(released(later), later) and identical(locked(later), later)

  if steps > 0 { a_forecast_stands(game, steps - 1) }
}

// The shape is in the edge's way for three steps, as it comes to the edge, touches it and leaves.
spec fn steps_to_clear(game: Game) -> Int {
  across = game.shape.across
  gap = across.span - across.position
  if across.heading == :forward and gap <= 2 { gap + 2 } else if gap == 0 { 2 } else { 1 }
}

// A tap is a hold that's let go just after the edge's first move.
proof fn a_tap_is_a_short_hold(game: Game) {
  require game.edge == :pressed
  decreases game.steps_left()

  spec soon = waited(released(game), steps_to_clear(game))
  claim if held_until_it_moves(game) is some(nudged) {
    identical(soon, locked(nudged))
      and nudged.step == game.step + steps_to_clear(game)
      and nudged.meeting == game.meeting
      and nudged.adjustments_left == game.adjustments_left - 1
  } else {
    soon.is_over()
      and soon.shape.window_width() == game.shape.window_width()
      and soon.adjustments_left == game.adjustments_left
  }

  next = stepped(game)
  waits_add_up(released(game), 1, steps_to_clear(game) - 1)
  if next.is_over() { an_ending_is_final(released(game), 1, steps_to_clear(game)) }
  if next.edge == :pressed {
    prove steps_to_clear(next) == steps_to_clear(game) - 1
    prove identical(waited(released(game), 1), released(next))
    a_tap_is_a_short_hold(next)
  }
}

// However soon an accepted press is let go, it narrows by one within four steps, costs one
// adjustment and brings the ring's corner. Only the round's end can stop that, and then it's free.
pub proof fn every_tap_counts(game: Game) {
  require game.edge == :pressed

  spec width = game.shape.window_width()
  spec ring = Outlook(game).next_notch
  spec soon = waited(released(game), 4)
  spec ended = waited(soon, game.steps_left())
  claim ended.is_over()
  claim not soon.is_held() and soon.shape.window_width() == ended.shape.window_width()
  claim if ended.shape.window_width() == width {
    soon.is_over() and ended.adjustments_left == game.adjustments_left and ring is none
  } else {
    ended.shape.window_width() == width - 1
      and ended.adjustments_left == game.adjustments_left - 1
      and if ended.phase == :cornered { ring == ended.step } else { ring is none }
  }

  steps = steps_to_clear(game)
  settled = waited(released(game), steps)
  a_tap_is_a_short_hold(game)
  waits_add_up(released(game), steps, 4 - steps)
  a_forecast_stands(settled, 4 - steps)
  waits_add_up(settled, 4 - steps, game.steps_left())
  a_forecast_stands(settled, game.steps_left() + 4 - steps)
  the_ring_is_right(game)
  if held_until_it_moves(game) is some(nudged) {
    the_promise_is_paid(nudged)
    an_ending_is_final(settled, nudged.steps_left(), game.steps_left() + 4 - steps)
  } else {
    an_ending_is_final(settled, 0, 4 - steps)
    an_ending_is_final(soon, 0, game.steps_left())
  }
}
