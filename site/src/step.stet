// What one step of Game.advance does to any round, subject by subject. Nothing here runs.
part of game

// Whatever the edge does, the shape keeps its course until the round ends.
pub proof fn a_step_moves_the_shape(game: Game) {
  spec next = stepped(game)
  spec moved = game.shape.next()
  claim next.meeting == game.meeting
  claim (next.phase == :lobby) == (game.phase == :lobby)
  claim if game.phase is :cornered | :adjourned {
    identical(next, game)
  } else {
    next.shape.down == moved.down
      and next.shape.across.position == moved.across.position
      and next.shape.across.heading == moved.across.heading
  }

  claim if game.phase == :running {
    next.step == game.step + 1 and (next.phase == :cornered) == moved.is_in_corner()
  }
}

pub proof fn a_step_counts_the_watchers(game: Game) {
  spec next = stepped(game)
  spec moved = game.shape.next()
  claim if game.phase == :running { next.watchers() == game.watchers() + watchers_earned(moved) }
  claim if game.phase == :running and gap_of(moved) is some(gap) {
    next.near_misses == game.near_misses + [NearMiss { step: next.step, gap }]
  } else {
    next.near_misses == game.near_misses
  }
}

spec fn Edge.steps_of_rest(self) -> Int {
  if self is :sliding(wait) { wait } else { 0 }
}

// The edge could come in by one, and still not touch the shape.
spec fn is_clear_of_edge(shape: Bounce) -> Bool {
  shape.across.position + shape_width < shape.window_width() - 1
}

pub proof fn a_step_moves_the_edge(game: Game) {
  spec next = stepped(game)
  spec moved = game.shape.next()
  spec width = game.shape.window_width()
  spec has_narrowed = next.shape.window_width() != width

  // The edge only goes inward, only while it's held, and never touches the shape.
  claim if has_narrowed {
    next.shape.window_width() == width - 1
      and game.is_held()
      and next.shape.across.position == moved.across.position
      and next.shape.across.position < next.shape.across.span
  }

  claim if not game.is_held() and not game.is_over() { next.shape == moved and not next.is_held() }

  // A hold lasts as long as the round does, and a tap until it has moved the edge. The edge moves
  // as soon as it's due and has room, and is due again after the meeting's pace.
  claim next.is_held()
    == (game.is_held() and next.phase == :running and (game.edge != :tapped or not has_narrowed))
  claim has_narrowed
    == (game.is_held()
      and next.phase == :running
      and game.edge.steps_of_rest() == 0
      and width > 36
      and is_clear_of_edge(moved))
  claim if next.is_held() {
    next.edge.steps_of_rest()
      == if has_narrowed { next.meeting.pace - 1 } else { max(game.edge.steps_of_rest() - 1, 0) }
  }
}

pub proof fn a_step_charges_for_a_hold(game: Game) {
  spec next = stepped(game)
  spec has_narrowed = next.shape.window_width() != game.shape.window_width()

  // A hold is charged only once.
  claim (next.edge == :pressed) == (game.edge == :pressed and next.is_held() and not has_narrowed)
  claim (next.edge == :tapped) == (game.edge == :tapped and next.is_held() and not has_narrowed)

  // It can't start sliding without spending an adjustment.
  claim if game.edge is :pressed | :tapped and has_narrowed {
    next.adjustments_left == game.adjustments_left - 1
  } else {
    next.adjustments_left == game.adjustments_left
      and (next.edge is not :sliding(_) or game.edge is :sliding(_))
  }
}

// There's a call when a sixth is left, unless the end is final or a corner comes first.
pub proof fn a_step_makes_the_calls(game: Game) {
  spec next = stepped(game)
  spec is_call = game.phase == :running
    and not game.is_end_final()
    and 6 * (game.steps_left() - 1) == game.length()
    and not game.shape.next().is_in_corner()
  spec is_overrun = is_call and game.overruns < game.overruns_due()
  claim next.latest_call
    == if is_call {
      some((if is_overrun { :overrun } else { :wrap_up }, next.step))
    } else {
      game.latest_call
    }

  claim if not game.is_over() { (next.fresh_call() is not none) == is_call }
  claim next.overruns == game.overruns + (if is_overrun { 1 } else { 0 })
  claim next.length() == game.length() + (if is_overrun { next.meeting.extra } else { 0 })
  claim next.is_end_final()
    == if is_overrun {
      next.overruns == next.meeting.most_overruns
    } else {
      is_call or game.is_end_final()
    }

  claim next.overruns_wanted
    == (game.overruns_wanted + (if next.phase == :lobby { 1 } else { 0 })) % 4

  // Nobody loses time that they were counting on, or has the end moved without being told.
  claim if next.length() != game.length() {
    next.length() > game.length() and next.fresh_call() == :overrun and not game.is_end_final()
  }

  claim if game.is_end_final() { next.is_end_final() }
}

// However long the lobby lasts, its steps decide the overruns.
pub proof fn the_lobby_decides(meeting: Meeting, steps: Int) {
  require steps >= 0

  spec lobby = waited(Game(meeting), steps)
  claim lobby.phase == :lobby and lobby.meeting == meeting and lobby.overruns_wanted == steps % 4
  claim lobby.overruns_due() == min(steps % 4, meeting.most_overruns)

  if steps > 0 { the_lobby_decides(meeting, steps - 1) }
}
