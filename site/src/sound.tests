import test_tabs
import ./player { hold_until_left, hurry_to_call, open_game, start_on, wait_until_left }

type Ear {}

Ear is Speaker {
  fn play(self, _note: Note) {}
}

fn pitches_heard() -> List<F64> { Speaker.play.calls.map(call => call.args.note.pitch) }

test "the page sounds a notch and each bounce, except while it's muted"
    with test_tabs, Speaker = Ear {} {
  set_time_limit(120s)
  tab = start_on("monday")

  // The notch is a one-star width. Then the shape meets a wall on steps 15, 35 and 41.
  hold_until_left(tab, 704)
  expect pitches_heard() == [10.0, -10.0]
  tab.press("m")
  wait_until_left(tab, 682)
  expect pitches_heard() == [10.0, -10.0]
  tab.press("m")
  wait_until_left(tab, 678)
  expect pitches_heard() == [10.0, -10.0, -10.0]
}

test "muting lasts through a reload" with test_tabs {
  set_time_limit(120s)
  tab = open_game()
  tab.click("Mute")
  tab.reload()
  expect tab.is_visible("Unmute")
  tab.press("m")
  expect tab.is_visible("Mute")
}

test "each kind of call has its own tune" with test_tabs, Speaker = Ear {} {
  set_time_limit(120s)
  lobby = each(0, 1)
  tune: List<F64> = if lobby == 0 { [19.0, 12.0] } else { [5.0, 8.0, 11.0] }
  hurry_to_call(start_on("tuesday", lobby: lobby))
  heard = pitches_heard()
  expect heard[heard.size - tune.size..] == tune
}

test "a better width has a higher notch" {
  stars = each(1..=3)
  expect hertz(notes_for(:notch(stars))[0].pitch) > hertz(notes_for(:notch(stars - 1))[0].pitch)
}

test "the fanfare climbs note by note, the gasp rises and the groan falls" {
  fanfare = notes_for(:fanfare).sorted_by(note => note.delay)
  for i in 1..fanfare.size { expect fanfare[i].pitch > fanfare[i - 1].pitch }
  expect notes_for(:gasp).all(note => note.bend > 0.0)
  expect notes_for(:groan).all(note => note.bend < 0.0)
}

test "every sound can be heard, and none is loud enough to clip" (cue: Cue) {
  expect 0.05 < notes_for(cue).sum(note => note.volume) <= 1.0
}
