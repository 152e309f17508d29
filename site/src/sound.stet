// The game's sounds, which are all synthesized.
import browser
import storage
import ./cues { Cue }

var audio: AudioContext? = none

live setting = storage.slot("sound", true)

pub live is_on = @setting.value

pub fn toggle() { @setting.set(not @is_on) }

// `pitch` and `bend` are in semitones, the first from middle C. The times are in seconds.
pub data Note { pitch: F64, bend: F64 = 0.0, delay: F64 = 0.0, length: F64, volume: F64 = 0.12 }

fn notes_for(cue: Cue) -> List<Note> {
  match cue {
    :bounce => [Note { pitch: -10, bend: -5, length: 0.09, volume: 0.07 }]
    :notch(0) => [Note { pitch: 0, length: 0.04 }]
    :notch(stars) => [Note { pitch: 3.0 + 7.0 * F64(stars), length: 0.1 * F64(stars) }]
    :gasp => [-5.0, -1.0, 2.0].map(pitch => Note { pitch, bend: 5, length: 0.8, volume: 0.07 })
    :call(:wrap_up) => chime([19.0, 12.0])
    :call(:overrun) => chime([5.0, 8.0, 11.0])
    :groan => [-5.0, -10.0].map(pitch => Note { pitch, bend: -7, length: 1.4 })
    :fanfare => [0.0, 4.0, 7.0, 12.0, 16.0, 19.0, 24.0].map(pitch => Note {
      pitch,
      delay: pitch / 50.0,
      length: 1.6,
    })
  }
}

fn chime(pitches: [F64]) -> List<Note> {
  List.filled_by(pitches.size, i => Note { pitch: pitches[i], delay: 0.18 * F64(i), length: 0.7 })
}

// Some browsers allow sound only if it's set up during a click or a key press, and they may suspend
// it while the player is away. If they refuse, the game goes on in silence.
pub action prepare() {
  restart if running

  if @audio is none and window.supports("AudioContext") {
    @audio = AudioContext() catch _ { return }
  }

  context = @audio else return
  await context.resume() catch _ { return }
}

pub fn make(cue: Cue) {
  if not @is_on { return }
  for note in notes_for(cue) { Speaker.play(note) }
}

// This is a port so that a test can listen in.
pub port Speaker {
  play(note: Note)
}

pub data WebAudio {}

pub WebAudio is Speaker {
  fn play(self, note: Note) { strike(note) }
}

fn hertz(pitch: F64) -> F64 { 261.63 * F64(2).pow(pitch / 12.0) }

fn strike(note: Note) {
  context = @audio else return
  start = context.current_time + note.delay
  end = start + note.length
  tone = OscillatorNode(context, type: :triangle)
  tone.frequency.set_value_at_time(hertz(note.pitch), start)
  tone.frequency.exponential_ramp_to_value_at_time(hertz(note.pitch + note.bend), end)
  volume = GainNode(context)
  volume.gain.set_value_at_time(note.volume, start)
  volume.gain.exponential_ramp_to_value_at_time(0.001, end)
  tone.connect(volume)
  volume.connect(context.destination)
  tone.start(start)
  tone.stop(end)
}
