// Makes a double click on Start or Resume free. The big button appears just where they were, so a
// pointer that comes down on it at once counts only if it's still down half a second after them.
import ./holds { Holder }
import ./play

const double_click_time = 500ms

// The pointers that are down, but may still turn out to be the rest of a double click.
var waiting_pointers: List<Int> = []

// The round stands still for them, so that one which counts takes hold on the step that it came
// down on.
pub live is_any_waiting = not @waiting_pointers.is_empty()

// A press that's kept waiting can still be taken up, and only stops the round for so long.
tested claim if not @waiting_pointers.is_empty() {
  sit_out_double_click.running and not play.is_paused and play.current.phase == :running
}

pub action sit_out_double_click() {
  restart if running

  await sleep(double_click_time)

  // It came down before any key that's holding now, so the hold is its own.
  if @waiting_pointers.first() is some(id) { holds.take_hold(:pointer(id)) }
  @waiting_pointers.clear()
}

// Returns false for a press that can take hold at once, as a key always can.
pub fn keep_waiting(with_what: Holder) -> Bool {
  :pointer(id) = with_what else return false
  if not sit_out_double_click.running { return false }
  @waiting_pointers.push(id)
  true
}

pub fn drop(with_what: Holder) { @waiting_pointers.retain(id => with_what != :pointer(id)) }
pub fn drop_all() { @waiting_pointers.clear() }
