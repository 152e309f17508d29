import test_tabs
import ./player { hold_until_left, start_monday, wait_until_left }

type Ear {}

Ear is Speaker {
  fn play(self, _note: Note) {}
}

fn pitches_heard() -> List<F64> { Speaker.play.calls.map(call => call.args.note.pitch) }

test "the page sounds a notch and each bounce, except while it's muted"
    with test_tabs, Speaker = Ear {} {
  set_time_limit(120s)
  tab = start_monday()

  // The notch is a one-star width. Then the shape meets a wall on steps 15, 35 and 41.
  hold_until_left(tab, 704)
  expect pitches_heard() == [10.0, -10.0]
  tab.press("m")
  wait_until_left(tab, 682)
  expect pitches_heard() == [10.0, -10.0]
  tab.press("m")
  wait_until_left(tab, 678)
  expect pitches_heard() == [10.0, -10.0, -10.0]
}

test "a better width has a higher notch" {
  stars = each(1..=3)
  expect hertz(notes_for(:notch(stars))[0].pitch) > hertz(notes_for(:notch(stars - 1))[0].pitch)
}
