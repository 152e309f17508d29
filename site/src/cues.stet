// Which sound goes with a step.
import ./game { Game }
import ./meeting { Stars }
import ./outlook { forecast_for }

// A notch's pitch tells how good the new width is, so the game can be played by ear.
pub type Cue = bounce | notch(Stars) | gasp | fanfare | groan

pub fn cue_for(before: Game, now: Game) -> Cue? {
  if before.phase != :running { return none }
  if now.phase == :cornered { return :fanfare }
  if now.phase == :adjourned { return :groan }
  if now.shape.window_width() != before.shape.window_width() {
    :in_time(steps) = forecast_for(now) else return :notch(0)
    return :notch(now.meeting.stars_for_corner(now.step + steps))
  }

  if now.watchers() > before.watchers() { return :gasp }
  if now.shape.across.is_at_wall() or now.shape.down.is_at_wall() { :bounce } else { none }
}
