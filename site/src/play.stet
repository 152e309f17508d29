// The round that's being played, and all that changes it.
import ./bests
import ./clock
import ./cues { cue_for }
import ./early_presses
import ./game { Game }
import ./late_presses
import ./meeting { Meeting }
import ./outlook { Outlook, forecast_for }
import ./sound

pub var current = Game(:monday)
pub var is_paused = false
pub var is_hurrying = false

// Nothing that happens on the page may leave a hold running through a pause.
tested claim if @is_paused { @current.phase == :running and not @current.is_held() }

pub live is_under_way = @current.phase == :running and not @is_paused
pub live forecast = forecast_for(@current)
pub live ahead = Outlook(@current)

pub fn enter(chosen: Meeting) {
  @current = Game(chosen)
  @is_paused = false
  @is_hurrying = false
  clock.reset()
  early_presses.drop_all()
  late_presses.reset()
}

pub fn start() {
  sound.prepare()
  @current.start()
  early_presses.sit_out_double_click()
}

pub fn advance() {
  before = copy @current
  @current.advance()
  if cue_for(before, @current) is some(cue) { sound.make(cue) }
  if @current.fresh_call() is not none { @is_hurrying = false }
  if @current.phase == :cornered { bests.save(@current) }
}

// holds.stet decides which presses and releases get this far.
pub fn press() {
  @is_hurrying = false
  @current.press()
}

pub fn release() { @current.release() }
pub fn lock() { @current.lock() }

pub fn pause() {
  early_presses.drop_all()
  @current.lock()
  @is_paused = @current.phase == :running
}

pub fn resume() {
  sound.prepare()
  @is_paused = false
  early_presses.sit_out_double_click()
}

pub fn toggle_pause() {
  if @is_paused { resume() } else { pause() }
}

pub fn toggle_hurry() {
  if @is_paused { return }
  if @current.phase == :running and not @current.is_held() { @is_hurrying = not @is_hurrying }
}

// A button that's let go in another window is never reported, and nobody should miss their corner.
task pause_when_away {
  loop {
    await Window.wait_for(["blur", "visibilitychange"])
    pause()
  }
}

// A player who has scrolled down to the close-up mustn't be left to play without the room.
task show_the_round {
  run while @is_under_way

  Window.scroll("html", 0, 0)
}
