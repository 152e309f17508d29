// Which sound goes with a step.
import ./game { Call, Game }
import ./meeting { Stars, stars_for_corner }
import ./outlook { forecast_for, left_alone }

// A notch's pitch tells how good the new width is, so the game can be played by ear.
pub type Cue = bounce | notch(Stars) | gasp | call(Call) | fanfare | groan

pub fn cue_for(before: Game, now: Game) -> Cue? {
  spec was_running = before.phase == :running
  spec goes_on = was_running and now.phase == :running
  spec is_ordinary = goes_on and now.fresh_call() is none
  spec has_narrowed = now.shape.window_width() != before.shape.window_width()
  claim if not was_running { result is none }
  claim (result == :fanfare) == (was_running and now.payoff() > 0)
  claim (result == :groan) == (was_running and now.phase == :adjourned)
  claim every call: Call {
    (result == :call(call)) == (goes_on and now.fresh_call() == call)
  }

  // A notch sounds the stars that letting go there would earn.
  claim if is_ordinary and has_narrowed { result == :notch(left_alone(now).stars()) }
  claim if is_ordinary and not has_narrowed {
    result is not some(:notch(_)) and (result == :gasp) == (now.watchers() > before.watchers())
  }

  if before.phase != :running { return none }
  if now.phase == :cornered { return :fanfare }
  if now.phase == :adjourned { return :groan }
  if now.fresh_call() is some(call) { return :call(call) }
  if now.shape.window_width() != before.shape.window_width() {
    :in_time(steps) = forecast_for(now) else return :notch(0)
    return :notch(stars_for_corner(now.step + steps, now.length()))
  }

  if now.watchers() > before.watchers() { return :gasp }
  if now.shape.across.is_at_wall() or now.shape.down.is_at_wall() { :bounce } else { none }
}
