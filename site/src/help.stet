// The rules, in a dialog.
import widgets/dialog { Dialog }
import widgets/shortcuts
import ./controls
import ./play

var is_open = false

pub fn open() {
  play.pause()
  @is_open = true
}

pub view Help() {
  if not @is_open { return }

  <Dialog class="help" aria-label="The rules" on.close={@is_open = false}>
    <h2 tabindex="-1" autofocus>"How to play"</h2>
    <p class="headline">"Hit a corner as late as you dare."</p>
    <ul>
      <li>
        <b>"Hold"</b> " the big button or Space, and the window's edge slides in. "
        <b>"Release"</b>
        " to lock the width and get an exact forecast. A quick tap narrows it by one. You can do that three times, and the edge never goes back."
      </li>
      <li>
        <b class="teal">"The map"</b>
        " mirrors the window in each wall, so the bouncing path becomes one straight line. "
        "Every dot is a corner. The white rings show where the hit would come at each of the next three widths: "
        "hold now, and let go at the width on a ring's label. Widths can share a ring, and one with no corner in time has none."
      </li>
      <li>
        <b class="pink">"Near misses"</b>
        " draw watchers: four for missing by one step, down to one for missing by four. "
        "A width that never hits can gather a crowd, if you save an adjustment to finish."
      </li>
      <li>
        <b class="gold">"A corner"</b>
        " is both walls on the same step, and the first one ends the round. "
        "It pays the watchers times the steps waited. It earns two stars in the meeting's last quarter, and three in its last tenth."
      </li>
      <li>
        <b class="violet">"A call"</b>
        " comes when a sixth of the meeting is left, on every day but Monday. “Let's wrap up” makes the end final. "
        "“One more thing…” adds time, and on Thursday and Friday the first of those brings a second call. "
        "Running over can cost a promised corner stars, but never points, and a gray corner that was too late may come in time."
      </li>
    </ul>
    <shortcuts.Sheet commands={controls.commands}/>
    <button class="primary" on.click={@is_open = false}>"Got it"</button>
  </Dialog>
}
