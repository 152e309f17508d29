// What the player is told, set beside what the game then does. Nothing here runs.
import ./cues { cue_for }
import ./forecast { no_corner_is_overlooked, steps_to_corner }
import ./game {
  Game, begun, held_until, held_until_it_moves, locked, pressed, released, sat_out, stepped,
  steps_to_come, waited,
}
import ./near_miss { watchers_along }
import ./orbit { after }
import ./outlook { Outlook, corner_at_width, forecast_for }
import ./rings { marks }

part lemmas

// A forecast corner comes on its step, and pays as usual, if the meeting lasts that long in the
// end. That goes for one that's too late as things stand, too.
pub proof fn a_corner_comes_if_the_meeting_lasts(game: Game) {
  require game.phase == :running

  spec ended = sat_out(game)
  claim if steps_to_corner(game.shape) is some(steps) and game.step + steps <= game.final_length() {
    ended.phase == :cornered
      and ended.step == game.step + steps
      and ended.watchers() == game.watchers() + watchers_along(game.shape, steps)
  } else {
    ended.phase == :adjourned and ended.step == game.final_length()
  }

  claim ended.length() >= game.length()

  calls_leave_the_course_alone(locked(game), steps_to_come(game))
}

// "That pays N points, with M watching." A player who locks the width and sits out the meeting
// gets just that, and the corner and near misses that the map showed, whatever is called. Only an
// overrun can lower the stars, or bring anything where no corner was promised.
pub proof fn the_promise_is_paid(game: Game) {
  require game.phase == :running

  spec promised = Outlook(game).ending
  spec ended = sat_out(game)
  claim if promised.phase == :cornered or ended.length() == game.length() {
    ended.payoff() == promised.payoff()
      and ended.watchers() == promised.watchers()
      and (ended.phase, ended.step) == (promised.phase, promised.step)
      and ended.near_misses == promised.near_misses
  }

  claim if ended.length() == game.length() { ended.stars() == promised.stars() }
  claim if promised.phase == :cornered { 1 <= ended.stars() <= promised.stars() }

  // However it runs over, nobody is the poorer, and the map was right as far as it went.
  claim ended.payoff() >= promised.payoff()
  claim waited(locked(game), promised.step - game.step).near_misses == promised.near_misses

  steps = promised.step - game.step
  a_corner_comes_if_the_meeting_lasts(game)
  waiting_keeps_pace(locked(game.as_it_stands()), locked(game), steps)
  if waited(locked(game), steps).is_over() {
    an_ending_is_final(locked(game), steps, steps_to_come(game))
  }
}

// The step of a round's corner, if it had one by this end.
spec fn corner_by(ended: Game, end: Int) -> Int? {
  if ended.phase == :cornered and ended.step <= end { ended.step } else { none }
}

// The corner that a player gets by the end as it stands, who presses now, or goes on holding, and
// lets go when the window has this width. There's none if the hold never gets there.
spec fn corner_for_holding(game: Game, width: Int) -> Int? {
  nudged = try held_until(pressed(game), width)
  corner_by(sat_out(released(nudged)), game.length())
}

// A ring lists a width just when that's one of the next three, and holding until then brings a
// corner on the ring's step.
pub proof fn the_rings_are_right(game: Game, width: Int, step: Int) {
  spec is_next = game.shape.window_width() - 3 <= width < game.shape.window_width()
  claim marks(Outlook(game).rings, width, step)
    == (is_next and corner_for_holding(game, width) == step)

  // No ring tempts a player with a corner that has gone by or is too late, or that can't be had.
  claim if marks(Outlook(game).rings, width, step) {
    game.step < step <= game.length() and width >= 36 and (game.is_held() or game.can_press())
  }

  if is_next { looking_ahead_is_exact(game, width) }
}

// Two rounds that differ only in the calls to come. No module but game can tell them apart,
// except by playing them on.
spec fn look_alike(one: Game, other: Game) -> Bool {
  identical(one.as_it_stands(), other.as_it_stands())
}

// Whatever the player does in two such rounds, they get the same forecast, marks and sounds, and go
// on looking alike until a call is made.
pub proof fn no_call_is_given_away(one: Game, other: Game) {
  require look_alike(one, other)
  claim forecast_for(one) == forecast_for(other) and Outlook(one) == Outlook(other)
  claim look_alike(begun(one), begun(other)) and look_alike(locked(one), locked(other))
  claim look_alike(pressed(one), pressed(other)) and look_alike(released(one), released(other))
  claim if stepped(one).fresh_call() is none {
    look_alike(stepped(one), stepped(other))
      and cue_for(one, stepped(one)) == cue_for(other, stepped(other))
  }
}

// Nobody lets go on the very step. Until the edge moves again, it makes no difference when they do.
pub proof fn a_slow_release_costs_nothing(game: Game) {
  require game.phase == :running

  spec next = stepped(game)
  claim if next.shape.window_width() == game.shape.window_width() {
    identical(released(next), stepped(released(game)))
  }
}

// A forecast is shown only while there's no hold. From then on, nothing but a new press can change
// the width: not time, a stray release, a canceled touch or a pause.
pub proof fn a_forecast_stands(game: Game, steps: Int) {
  require not game.is_held()

  spec later = waited(game, steps)
  claim later.shape.window_width() == game.shape.window_width() and not later.is_held()
  claim later.adjustments_left == game.adjustments_left
  claim identical(released(later), later) and identical(locked(later), later)

  if steps > 0 { a_forecast_stands(game, steps - 1) }
}

// However soon an accepted press is let go, it narrows by one within four steps, costs one
// adjustment and brings the corner of that width's ring. Only the round's end can stop that, and
// then it's free. `step` is any step that the ring might be on.
pub proof fn every_tap_counts(game: Game, step: Int) {
  require game.edge == :pressed

  spec width = game.shape.window_width()
  spec has_ring = marks(Outlook(game).rings, width - 1, step)
  spec soon = waited(released(game), 4)
  spec ended = waited(soon, steps_to_come(game))
  claim ended.is_over()
  claim not soon.is_held() and soon.shape.window_width() == ended.shape.window_width()
  claim if ended.shape.window_width() == width {
    soon.is_over() and ended.adjustments_left == game.adjustments_left and not has_ring
  } else {
    ended.shape.window_width() == width - 1
      and ended.adjustments_left == game.adjustments_left - 1
      and has_ring == (corner_by(ended, game.length()) == step)
  }

  steps = steps_to_clear(game)
  settled = waited(released(game), steps)
  a_tap_is_a_short_hold(game)
  waits_add_up(released(game), steps, 4 - steps)
  a_forecast_stands(settled, 4 - steps)
  waits_add_up(settled, 4 - steps, steps_to_come(game))
  a_forecast_stands(settled, steps_to_come(game) + 4 - steps)
  the_rings_are_right(game, width - 1, step)
  if held_until_it_moves(game) is some(nudged) {
    a_corner_comes_if_the_meeting_lasts(nudged)
    an_ending_is_final(settled, steps_to_come(nudged), steps_to_come(game) + 4 - steps)
  } else {
    an_ending_is_final(settled, 0, 4 - steps)
    an_ending_is_final(soon, 0, steps_to_come(game))
  }
}
