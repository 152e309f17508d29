// The meeting that's being played, and the clock that drives it.
import ./draw/frame { Frame }
import ./game { Game }
import ./meeting { Meeting, steps_per_second }
import ./outlook { Outlook, forecast_for }

// After a stall the game carries on from where it was, and doesn't leap past a width.
const longest_frame_ms = 100.0

// What's holding the button down. Only that can let it go, so a stray finger or key does no harm.
pub type Holder = pointer(id: Int) | keyboard(name: Text)

pub var current = Game(:monday)
var holder: Holder? = none

// How much of the time until the next step has passed.
var fraction = 0.0
var seconds_since_end = 0.0
var seconds_open = 0.0

pub live forecast = forecast_for(@current)
pub live ahead = Outlook(@current)

// A key that was meant for the game's last moment mustn't dismiss the result.
pub live has_result_sunk_in = @seconds_since_end > 1.0

pub fn this_frame() -> Frame {
  calm = Frame { game: @current, fraction: @fraction }
  if Window.matches_media("(prefers-reduced-motion: reduce)") { return calm }
  celebration = if @current.phase == :cornered { some(@seconds_since_end) } else { none }
  Frame { ..calm, seconds: @seconds_open, celebration }
}

pub fn enter(chosen: Meeting) {
  @current = Game(chosen)
  @fraction = 0.0
  @seconds_since_end = 0.0
}

pub fn start() { @current.start() }

pub fn press(with_what: Holder) {
  if not @current.can_press() { return }
  @holder = with_what
  @current.press()
}

pub fn release(with_what: Holder) {
  if @holder == with_what { @current.release() }
}

task keep_time {
  var last_frame = await Window.next_frame()
  loop {
    now = await Window.next_frame()
    pass_time(min(now - last_frame, longest_frame_ms) / 1000.0)
    last_frame = now
  }
}

fn pass_time(seconds: F64) {
  @seconds_open += seconds
  if @current.is_over() {
    @seconds_since_end += seconds
    return
  }

  @fraction += seconds * F64(steps_per_second)
  while @fraction >= 1.0 { take_step() }
}

fn take_step() {
  @current.advance()
  @fraction = if @current.is_over() { 0.0 } else { @fraction - 1.0 }
}
