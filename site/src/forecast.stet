// When the shape will next strike a corner, if the window is left as it is.
import ./bounce { Axis, Bounce }
import ./orbit { after, is_wall_due, walls_come_when_due }

// Returns the steps to the next corner, or none if there will never be one.
pub fn steps_to_corner(bounce: Bounce) -> Int? {
  claim if result is some(steps) { steps >= 1 and after(bounce, steps).is_in_corner() }

  // With the lemma below, this makes it the first corner, and makes none mean never.
  claim every crossing in 0..bounce.down.span {
    steps = bounce.across.steps_to_wall() + crossing * bounce.across.span
    if is_wall_due(bounce.down, steps) { result is some(forecast) and forecast <= steps }
  }

  claim terminates
  claim never panics

  (across, down) = (bounce.across, bounce.down)

  // A corner needs a side wall, and after `down.span` of those the pattern of walls starts over.
  for crossing in 0..down.span {
    steps = across.steps_to_wall() + crossing * across.span
    if (steps + down.span - down.steps_to_wall()) % down.span == 0 {
      // A wall is due on both axes.
      proof walls_come_when_due(across, steps)
      proof walls_come_when_due(down, steps)
      return steps
    }
  }

  none
}

// However far off a corner is, the forecast doesn't say never, and doesn't name a later one.
pub proof fn no_corner_is_overlooked(bounce: Bounce, steps: Int) {
  require steps >= 1 and after(bounce, steps).is_in_corner()
  claim steps_to_corner(bounce) is some(forecast) and forecast <= steps

  (across, down) = (bounce.across, bounce.down)
  walls_come_when_due(across, steps)
  walls_come_when_due(down, steps)

  // The corner is at some crossing of the window, which has a twin in the pattern's first round.
  crossing = (steps + across.span - across.steps_to_wall()) / across.span - 1
  twin = across.steps_to_wall() + (crossing % down.span) * across.span

  // The two are a whole number of heights apart, so the twin is a corner too.
  prove steps == twin + (crossing / down.span) * across.span * down.span
  prove is_wall_due(down, twin)
}
