// The meeting that's being played, and the clock that drives it.
import storage
import ./cues { cue_for }
import ./draw/frame { Frame }
import ./early_presses
import ./game { Game }
import ./late_presses
import ./meeting { Meeting, steps_per_second }
import ./outlook { Outlook, forecast_for }
import ./records { Records, read_records }
import ./sound

// After a stall the game carries on from where it was, and doesn't leap past a width.
const longest_frame_ms = 100.0

const hurried_speed = 5.0

// The last steps before a corner are never hurried, and the very last are in slow motion.
const unhurried_steps = 48
const slow_motion_steps = 8

pub var current = Game(:monday)
pub var is_paused = false
pub var is_hurrying = false

// How much of the time until the next step has passed.
var fraction = 0.0
pub var seconds_since_end = 0.0
var seconds_open = 0.0

// Nothing that happens on the page may leave a hold running through a pause.
tested claim if @is_paused { @current.phase == :running and not @current.is_held() }

live saved = storage.slot("records", Records {}, from_text: read_records)

pub live is_under_way = @current.phase == :running and not @is_paused
pub live bests = @saved.value
pub live forecast = forecast_for(@current)
pub live ahead = Outlook(@current)

pub fn this_frame() -> Frame {
  calm = Frame { game: @current, fraction: @fraction }
  if Window.matches_media("(prefers-reduced-motion: reduce)") { return calm }
  celebration = if @current.phase == :cornered { some(@seconds_since_end) } else { none }
  Frame { ..calm, seconds: @seconds_open, celebration }
}

pub fn enter(chosen: Meeting) {
  @current = Game(chosen)
  @fraction = 0.0
  @seconds_since_end = 0.0
  @is_paused = false
  @is_hurrying = false
  early_presses.drop_all()
  late_presses.reset()
}

pub fn start() {
  sound.prepare()
  @current.start()
  early_presses.sit_out_double_click()
}

// holds.stet decides which presses and releases get this far.
pub fn press() {
  @is_hurrying = false
  @current.press()
}

pub fn release() { @current.release() }
pub fn lock() { @current.lock() }

pub fn pause() {
  early_presses.drop_all()
  @current.lock()
  @is_paused = @current.phase == :running
}

pub fn resume() {
  sound.prepare()
  @is_paused = false
  early_presses.sit_out_double_click()
}

pub fn toggle_pause() {
  if @is_paused { resume() } else { pause() }
}

pub fn toggle_hurry() {
  if @is_paused { return }
  if @current.phase == :running and not @current.is_held() { @is_hurrying = not @is_hurrying }
}

// A button that's let go in another window is never reported, and nobody should miss their corner.
task pause_when_away {
  loop {
    await Window.wait_for(["blur", "visibilitychange"])
    pause()
  }
}

// A player who has scrolled down to the close-up mustn't be left to play without the room.
task show_the_round {
  run while @is_under_way

  Window.scroll("html", 0, 0)
}

task keep_time {
  var last_frame = await Window.next_frame()
  loop {
    now = await Window.next_frame()
    pass_time(min(now - last_frame, longest_frame_ms) / 1000.0)
    last_frame = now
  }
}

fn pass_time(seconds: F64) {
  if @is_paused { return }
  @seconds_open += seconds
  if @current.is_over() {
    @seconds_since_end += seconds
    return
  }

  if early_presses.is_any_waiting { return }
  @fraction += seconds * F64(steps_per_second) * speed()
  while @fraction >= 1.0 { take_step() }
}

fn speed() -> F64 {
  if @current.is_held() { return 1.0 }
  match @forecast {
    :in_time(steps) if steps <= slow_motion_steps => 0.35
    :in_time(steps) if steps <= unhurried_steps => 1.0
    else => if @is_hurrying { hurried_speed } else { 1.0 }
  }
}

fn take_step() {
  before = copy @current
  @current.advance()
  if cue_for(before, @current) is some(cue) { sound.make(cue) }
  @fraction = if @current.is_over() { 0.0 } else { @fraction - 1.0 }
  if @is_hurrying and @current.fresh_call() is not none {
    // The rest of this frame's steps were hurried too, so they're dropped.
    @is_hurrying = false
    @fraction = 0.0
  }

  if @current.phase == :cornered { save_result(@current) }
}

fn save_result(ended: Game) {
  @saved.change(it => it.add(ended.meeting, ended.payoff(), ended.stars()))
}
