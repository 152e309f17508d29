import icons { Icon }
import ./controls
import ./help { Help }
import ./panel { Panel }
import ./pictures { CloseUp, Room, UnfoldedMap }
import ./play
import ./sound
import ./week { Week }

with sound.Speaker = sound.WebAudio {}

view Page() {
  <main
    class="game dark"
    on.keydown={controls.hear_key_down(event)}
    on.keyup={controls.hear_key_up(event)}
    on.pointerdown={play.note_pointer_down(event.id)}
    on.pointerup={play.note_pointer_up(event.id)}
  >
    <header>
      <h1>"Waiting for the " <em>"Corner"</em></h1>
      <Week/>
      <button
        class="icon ghost"
        aria-label={if sound.is_on { "Mute" } else { "Unmute" }}
        on.click={sound.toggle()}
      >
        <Icon name={if sound.is_on { icons.volume_2 } else { icons.volume_x }}/>
      </button>
      <button class="icon ghost" aria-label="How to play" on.click={help.open()}>
        <Icon name={icons.circle_question_mark}/>
      </button>
    </header>
    <Room/>
    <Panel/>
    <UnfoldedMap/>
    <CloseUp/>
    <Help/>
  </main>
}
