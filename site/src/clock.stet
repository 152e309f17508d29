// Turns the time that passes into the round's steps, and into frames for the pictures.
import ./draw/frame { Frame }
import ./early_presses
import ./meeting { steps_per_second }
import ./play

// After a stall the game carries on from where it was, and doesn't leap past a width.
const longest_frame_ms = 100.0

const hurried_speed = 5.0

// The last steps before a corner are never hurried, and the very last are in slow motion.
const unhurried_steps = 48
const slow_motion_steps = 8

// How much of the time until the next step has passed.
var fraction = 0.0
var seconds_open = 0.0
pub var seconds_since_end = 0.0

pub fn reset() {
  @fraction = 0.0
  @seconds_since_end = 0.0
}

pub fn this_frame() -> Frame {
  calm = Frame { game: play.current, fraction: @fraction }
  if Window.matches_media("(prefers-reduced-motion: reduce)") { return calm }
  celebration = if play.current.phase == :cornered { some(@seconds_since_end) } else { none }
  Frame { ..calm, seconds: @seconds_open, celebration }
}

task keep_time {
  var last_frame = await Window.next_frame()
  loop {
    now = await Window.next_frame()
    pass_time(min(now - last_frame, longest_frame_ms) / 1000.0)
    last_frame = now
  }
}

fn pass_time(seconds: F64) {
  if play.is_paused { return }
  @seconds_open += seconds
  if play.current.is_over() {
    @seconds_since_end += seconds
    return
  }

  if early_presses.is_any_waiting { return }
  @fraction += seconds * F64(steps_per_second) * speed()
  while @fraction >= 1.0 { take_step() }
}

fn speed() -> F64 {
  if play.current.is_held() { return 1.0 }
  match play.forecast {
    :in_time(steps) if steps <= slow_motion_steps => 0.35
    :in_time(steps) if steps <= unhurried_steps => 1.0
    else => if play.is_hurrying { hurried_speed } else { 1.0 }
  }
}

fn take_step() {
  was_hurrying = play.is_hurrying
  play.advance()

  // If a call has switched Fast-forward off, the rest of this frame's hurried steps are dropped.
  has_slowed = was_hurrying and not play.is_hurrying
  @fraction = if has_slowed or play.current.is_over() { 0.0 } else { @fraction - 1.0 }
}
