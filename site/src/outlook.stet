// What lies ahead in a meeting, by its end as it stands. The forecast and the map both show what's
// worked out here.
import ./forecast { no_corner_is_overlooked, steps_to_corner }
import ./game {
  Game, a_step_moves_the_edge, a_step_moves_the_shape, begun, held_until, locked, pressed, waited,
}
import ./near_miss { watchers_along }
import ./orbit { after }
import ./rings { Ring, rings_for }

// The numbers are steps from now.
pub type Forecast = in_time(Int) | too_late(Int) | no_corner

pub fn forecast_for(game: Game) -> Forecast {
  claim match result {
    :in_time(steps) => steps_to_corner(game.shape) == steps and steps <= game.steps_left()
    :too_late(steps) => steps_to_corner(game.shape) == steps and steps > game.steps_left()
    :no_corner => steps_to_corner(game.shape) is none
  }

  steps = steps_to_corner(game.shape) else return :no_corner
  if steps <= game.steps_left() { :in_time(steps) } else { :too_late(steps) }
}

// How the meeting ends if the width is locked now, and never touched again.
pub fn left_alone(game: Game) -> Game {
  // The game keeps the forecast's promise to the step, and has no corner that wasn't promised.
  claim if not game.is_over() {
    if forecast_for(game) is :in_time(steps) {
      result.phase == :cornered and result.step == game.step + steps
    } else {
      result.phase == :adjourned
    }
  }

  // The watchers that are promised are those here now, and those that the path will earn.
  claim result.watchers() == game.watchers() + watchers_along(game.shape, result.step - game.step)
  claim result.meeting == game.meeting and result.step >= game.step and result.is_over()
  claim result.length() == game.length() and (not game.is_over() or result.phase == game.phase)
  claim identical(result, waited(locked(begun(game.as_it_stands())), result.step - game.step))
  claim terminates
  claim never panics

  var later = game.as_it_stands()
  later.start()
  later.lock()
  while later.phase == :running {
    decreases later.final_length() - later.step

    invariant later.phase != :lobby and not later.is_held()
    invariant later.step >= game.step and later.shape == after(game.shape, later.step - game.step)
    invariant if not game.is_over() {
      if later.phase == :cornered {
        steps_to_corner(game.shape) == later.step - game.step
      } else if steps_to_corner(game.shape) is some(steps) {
        steps > later.step - game.step
      }
    }

    proof a_step_moves_the_shape(later)
    proof a_step_moves_the_edge(later)
    later.advance()
    if later.phase == :cornered {
      proof no_corner_is_overlooked(game.shape, later.step - game.step)
    }
  }

  later
}

// The step of the meeting on which the corner would come, if the button were held from now until
// the window had this width. It's none if it never would, or if that corner wouldn't be in time.
pub fn corner_at_width(game: Game, width: Int) -> Int? {
  require width < game.shape.window_width()

  spec nudged = held_until(pressed(game.as_it_stands()), width)
  claim if nudged is some(narrower) and forecast_for(narrower) is :in_time(steps) {
    result == narrower.step + steps
  } else {
    result is none
  }

  claim terminates
  claim never panics

  var later = game.as_it_stands()
  later.press()
  while later.is_held() and not later.is_narrowest() {
    decreases later.final_length() - later.step
    invariant later.shape.window_width() > width
    invariant identical(held_until(later, width), nudged)

    later.advance()
    if later.shape.window_width() == width {
      :in_time(steps) = forecast_for(later) else return none
      return later.step + steps
    }
  }

  none
}

// The step of the meeting on which a corner that's too late would come.
fn late_corner(game: Game) -> Int? {
  // A round that's won, or that's going to be, has no use for a later corner.
  claim if left_alone(game).phase != :cornered and steps_to_corner(game.shape) is some(steps) {
    result == game.step + steps and game.step + steps > game.length()
  } else {
    result is none
  }

  claim terminates
  claim never panics

  if game.phase == :cornered { return none }
  :too_late(steps) = forecast_for(game) else return none
  game.step + steps
}

// All that the map marks on its line.
pub data Outlook { ending: Game, rings: List<Ring>, too_late: Int? }

pub fn Outlook.new(game: Game) -> Outlook {
  Outlook { ending: left_alone(game), rings: rings_for(game), too_late: late_corner(game) }
}
