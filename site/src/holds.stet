// Which key or pointer is holding the big button.
import ./early_presses
import ./play

// What's holding the button down. Only that can let it go, so a stray finger or key does no harm.
pub type Holder = pointer(id: Int) | keyboard(name: Text)

var holder: Holder? = none

// Nothing that happens on the page may leave a hold with nothing to let it go, or running at speed.
tested claim if play.current.is_held() { @holder is not none and not play.is_hurrying }

pub fn press(with_what: Holder) {
  if play.is_paused or not play.current.can_press() { return }
  if not early_presses.keep_waiting(with_what) { take_hold(with_what) }
}

pub fn take_hold(with_what: Holder) {
  @holder = with_what
  play.press()
}

pub fn release(with_what: Holder) {
  early_presses.drop(with_what)
  if @holder == with_what { play.release() }
}

// The player didn't let go, so this is never a tap.
pub fn cancel(with_what: Holder) {
  early_presses.drop(with_what)
  if @holder == with_what { play.lock() }
}
