// The steps on the way to the promises, which a player has no need to know. Nothing here runs.
part of promises

proof fn an_ending_is_final(game: Game, end: Int, steps: Int) {
  require 0 <= end <= steps and waited(game, end).is_over()
  claim identical(waited(game, steps), waited(game, end))

  if steps > end { an_ending_is_final(game, end, steps - 1) }
}

proof fn waits_add_up(game: Game, first: Int, second: Int) {
  require first >= 0 and second >= 0
  claim identical(waited(waited(game, first), second), waited(game, first + second))

  if second > 0 { waits_add_up(game, first, second - 1) }
}

// Whatever is called, a shape that's left alone keeps its course until its first corner.
proof fn calls_leave_the_course_alone(game: Game, steps: Int) {
  require game.phase == :running and not game.is_held() and steps >= 0

  spec later = waited(game, steps)
  spec taken = later.step - game.step
  claim later.final_length() == game.final_length() and later.length() >= game.length()
  claim later.phase != :lobby and not later.is_held()
  claim 0 <= taken <= steps and (later.is_over() or taken == steps)
  claim later.shape == after(game.shape, taken)
  claim later.watchers() == game.watchers() + watchers_along(game.shape, taken)
  claim if later.phase == :cornered {
    steps_to_corner(game.shape) == taken
  } else if steps_to_corner(game.shape) is some(forecast) {
    forecast > taken
  }

  if steps > 0 { calls_leave_the_course_alone(game, steps - 1) }
  if later.phase == :cornered { no_corner_is_overlooked(game.shape, taken) }
}

// `plain` is the same round as `real`, except that it never runs over any more, and may have missed
// some overruns already.
spec fn keeps_pace(plain: Game, real: Game) -> Bool {
  (plain.meeting, plain.phase, plain.step) == (real.meeting, real.phase, real.step)
    and (plain.shape, plain.edge) == (real.shape, real.edge)
    and plain.near_misses == real.near_misses
    and plain.overruns == plain.overruns_due()
    and plain.overruns <= real.overruns
}

proof fn pace_is_kept_to_the_end(plain: Game, real: Game) {
  require keeps_pace(plain, real) and plain.phase != :lobby

  spec next = stepped(plain)
  claim next.length() == plain.length() and next.near_misses == stepped(real).near_misses
  claim keeps_pace(next, stepped(real))
    or (next.phase == :adjourned and stepped(real).phase == :running)
}

proof fn waiting_keeps_pace(plain: Game, real: Game, steps: Int) {
  require keeps_pace(plain, real) and plain.phase == :running and 0 <= steps <= plain.steps_left()

  spec later = waited(plain, steps)
  claim later.length() == plain.length() and later.step <= plain.step + steps
  claim later.phase != :lobby and later.near_misses == waited(real, steps).near_misses
  claim keeps_pace(later, waited(real, steps)) or later.phase == :adjourned

  if steps > 0 {
    waiting_keeps_pace(plain, real, steps - 1)
    pace_is_kept_to_the_end(waited(plain, steps - 1), waited(real, steps - 1))
  }
}

proof fn holding_keeps_pace(plain: Game, real: Game, width: Int) {
  require keeps_pace(plain, real) and width < plain.shape.window_width()
  decreases steps_to_come(plain)
  claim if held_until(plain, width) is some(nudged) {
    held_until(real, width) is some(twin)
      and (twin.step, twin.shape) == (nudged.step, nudged.shape)
      and nudged.length() == plain.length()
  } else if held_until(real, width) is some(twin) {
    twin.step >= plain.length()
  }

  if plain.is_held() {
    pace_is_kept_to_the_end(plain, real)
    if keeps_pace(stepped(plain), stepped(real)) and stepped(plain).shape.window_width() > width {
      holding_keeps_pace(stepped(plain), stepped(real), width)
    }
  }
}

proof fn looking_ahead_is_exact(game: Game, width: Int) {
  require game.shape.window_width() - 3 <= width < game.shape.window_width()
  claim corner_at_width(game, width) == corner_for_holding(game, width)

  holding_keeps_pace(pressed(game.as_it_stands()), pressed(game), width)
  if held_until(pressed(game), width) is some(nudged) {
    a_corner_comes_if_the_meeting_lasts(nudged)
  }
}

// The shape is in the edge's way for three steps, as it comes to the edge, touches it and leaves.
spec fn steps_to_clear(game: Game) -> Int {
  across = game.shape.across
  gap = across.span - across.position
  if across.heading == :forward and gap <= 2 { gap + 2 } else if gap == 0 { 2 } else { 1 }
}

// A tap is a hold that's let go just after the edge's first move.
proof fn a_tap_is_a_short_hold(game: Game) {
  require game.edge == :pressed
  decreases steps_to_come(game)

  spec soon = waited(released(game), steps_to_clear(game))
  claim if held_until_it_moves(game) is some(nudged) {
    identical(soon, locked(nudged))
      and nudged.step == game.step + steps_to_clear(game)
      and nudged.meeting == game.meeting
      and nudged.adjustments_left == game.adjustments_left - 1
  } else {
    soon.is_over()
      and soon.shape.window_width() == game.shape.window_width()
      and soon.adjustments_left == game.adjustments_left
  }

  next = stepped(game)
  waits_add_up(released(game), 1, steps_to_clear(game) - 1)
  if next.is_over() { an_ending_is_final(released(game), 1, steps_to_clear(game)) }
  if next.edge == :pressed {
    prove steps_to_clear(next) == steps_to_clear(game) - 1
    prove identical(waited(released(game), 1), released(next))
    a_tap_is_a_short_hold(next)
  }
}
