import icons { Icon }
import ./controls
import ./help { Help }
import ./late_presses
import ./panel { Panel }
import ./pictures { CloseUp, Room, UnfoldedMap }
import ./sound
import ./week { Week }

with sound.Speaker = sound.WebAudio {}

view Page() {
  <main
    class="game dark"
    on.keydown={
      late_presses.hear_key_down(event)
      controls.hear_key_down(event)
    }
    on.keyup={
      late_presses.hear_key_up(event)
      controls.hear_key_up(event)
    }
    on.pointerdown={late_presses.hear_pointer_down(event.id)}
    on.pointerup={late_presses.hear_pointer_up(event.id)}
  >
    <header>
      <h1>"Waiting for the " <em>"Corner"</em></h1>
      <Week/>
      <button
        class="icon ghost"
        aria-label={if sound.is_on { "Mute" } else { "Unmute" }}
        on.click={sound.toggle()}
      >
        <Icon name={if sound.is_on { icons.volume_2 } else { icons.volume_x }}/>
      </button>
      <button class="icon ghost" aria-label="How to play" on.click={help.open()}>
        <Icon name={icons.circle_question_mark}/>
      </button>
    </header>
    <Room/>
    <Panel/>
    <UnfoldedMap/>
    <CloseUp/>
    <Help/>
  </main>
}
