// The buttons and the keys that play the game.
import icons { Icon }
import widgets/shortcuts { Command, Listener }
import ./holds
import ./late_presses { WayOut }
import ./meeting { Meeting, steps_per_second }
import ./play
import ./sound

pub type Shortcut = pause | hurry | mute

pub const commands: List<Command<Shortcut>> = [
  Command { id: :hurry, label: "Fast-forward", keys: "f" },
  Command { id: :pause, label: "Pause or resume", keys: "p" },
  Command { id: :mute, label: "Sound on or off", keys: "m" },
]

var listener = Listener()

fn run(shortcut: Shortcut) {
  match shortcut {
    :pause => play.toggle_pause()
    :hurry => play.toggle_hurry()
    :mute => sound.toggle()
  }
}

// During play, Space is the big button wherever the focus is.
pub fn hear_key_down(event: KeyEvent) {
  if event.key == " " and play.is_under_way {
    hold_with(event)
  } else if not event.repeat and @listener.press(event, commands) is some(shortcut) {
    run(shortcut)
  }
}

pub fn hear_key_up(event: KeyEvent) {
  if event.key == " " and play.is_under_way { event.prevent_default() }
  holds.release(:keyboard(event.key))
}

fn hold_with(event: KeyEvent) {
  event.prevent_default()
  if not event.repeat { holds.press(:keyboard(event.key)) }
}

pub view Controls() {
  <div class="controls">
    match play.current.phase {
      :lobby => {
        <button id="start" class="primary big" autofocus on.click={play.start()}>
          "Start the meeting"
        </button>
        // The briefing has no line to spare on a short screen, and this row is free.
        <p class="overtime across">{overruns_in_words(play.current.meeting)}</p>
      }
      :running if play.is_paused => <button class="primary big" autofocus on.click={play.resume()}>
        "Resume"
      </button>
      :running => {
        <HoldButton/>
        <button aria-pressed={play.is_hurrying} on.click={play.toggle_hurry()}>
          <Icon name={icons.fast_forward}/>"Fast-forward"
        </button>
        <button on.click={play.pause()}><Icon name={icons.pause}/>"Pause"</button>
      }
      :cornered | :adjourned => <Afterward/>
    }
  </div>
}

fn overruns_in_words(meeting: Meeting) -> Text {
  seconds = meeting.extra / steps_per_second
  match meeting.most_overruns {
    0 => "This one never runs over."
    1 => "May run over once, by {seconds} seconds."
    2 => "May run over twice, by {seconds} seconds each."
    else => panic("no meeting runs over more than twice")
  }
}

fn hold_label() -> Str {
  game = play.current
  if game.is_held() { return "Release to lock" }
  if game.adjustments_left == 0 { return "No adjustments left" }
  if game.is_narrowest() { "It won't go narrower" } else { "Hold to narrow" }
}

view HoldButton() {
  <button
    id="hold"
    class="primary big"
    class.held={play.current.is_held()}
    autofocus
    aria-disabled={not play.current.is_held() and not play.current.can_press()}
    on.pointerdown={if event.button == 0 { holds.press(:pointer(event.id)) }}
    // With a handler for moves, the button hears of a release even outside its edges.
    on.pointermove={}
    on.pointerup={holds.release(:pointer(event.id))}
    on.pointercancel={holds.cancel(:pointer(event.id))}
    on.contextmenu={event.prevent_default()}
    on.keydown.enter={hold_with(event)}
  >
    {hold_label()}
  </button>
}

view Afterward() {
  live today = play.current.meeting
  live next_day = if play.current.phase == :cornered { @today.following() } else { none }
  live is_ready = not late_presses.is_result_fresh

  <WayOut
    class="primary big"
    disabled={not @is_ready}
    autofocus={@is_ready}
    on.leave={play.enter(@next_day else @today)}
  >
    if @next_day is none { "Try again" } else { "Next meeting" }
  </WayOut>
  if @next_day is not none {
    <WayOut class="across" disabled={not @is_ready} on.leave={play.enter(@today)}>
      "Try again"
    </WayOut>
  }
}
