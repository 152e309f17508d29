import ./controls
import ./panel { Panel }
import ./pictures { CloseUp, Room, UnfoldedMap }
import ./week { Week }

view Page() {
  <main
    class="game dark"
    on.keydown={controls.hear_key_down(event)}
    on.keyup={controls.hear_key_up(event)}
  >
    <header>
      <h1>"Waiting for the " <em>"Corner"</em></h1>
      <Week/>
    </header>
    <Room/>
    <Panel/>
    <UnfoldedMap/>
    <CloseUp/>
  </main>
}
