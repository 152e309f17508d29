// Keeps a late press from dismissing the result. A press is late if it goes down during the round
// or in the second after it, when the player may still mean it for the big button.
import ./clock
import ./play

// The pointers that came down once the result was no longer fresh, and the last to go down or up.
var deliberate_pointers = Set<Int>()
var latest_pointer: Int? = none

pub live is_result_fresh = play.current.is_over() and clock.seconds_since_end <= 1.0

// A button that leaves the result, if there is one.
pub view WayOut(children: view(), on.leave, ...button) {
  <button
    ...
    on.click={if not ends_late_press(event) { on.leave() }}
    // Enter clicks the focused button as it goes down. It still works those that aren't ways out.
    on.keydown={if event.key == "Enter" and @is_result_fresh { event.prevent_default() }}
  >
    children()
  </button>
}

// A click comes when its press ends, but is judged by when that began. Browsers differ on the id
// that they give a click, so it's taken from the pointer that has just come up. A key's click has
// no count, and keys are judged as they go down.
fn ends_late_press(click: PointerEvent) -> Bool {
  id = @latest_pointer else return false
  play.current.is_over() and click.click_count > 0 and not @deliberate_pointers.has(id)
}

// The page passes every pointer and key to these four, wherever it lands.

pub fn hear_pointer_down(id: Int) {
  @latest_pointer = id
  if play.current.is_over() and not @is_result_fresh { @deliberate_pointers.add(id) }
}

pub fn hear_pointer_up(id: Int) { @latest_pointer = id }

// Space works no button while the result is fresh. Nor does a key that repeats, since it may have
// been down since the round.
pub fn hear_key_down(event: KeyEvent) {
  if event.key == " " and @is_result_fresh { event.prevent_default() }
  if event.repeat and event.key is " " | "Enter" { event.prevent_default() }
}

pub fn hear_key_up(event: KeyEvent) {
  if event.key == " " and @is_result_fresh { event.prevent_default() }
}

// The next result owes nothing to the presses that were made at this one.
pub fn reset() {
  @deliberate_pointers.clear()
  @latest_pointer = none
}
