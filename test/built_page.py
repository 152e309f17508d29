#!/usr/bin/env -S python3 -B
"""Checks on the built site, of what Stet's page tests can't cause or observe."""
import time

from checks import run_checks
from player import DAYS, open_game, pause, start, wait_for_button
from surveyor import WORD_BOX

# `loudness()` is the highest sample that went to the speakers in the last 0.7 seconds or so.
MICROPHONE = """
{
  const connect = AudioNode.prototype.connect
  let meter
  AudioNode.prototype.connect = function (target) {
    if (target instanceof AudioDestinationNode) {
      window.audio = this.context
      if (meter?.context != audio) meter = new AnalyserNode(audio, { fftSize: 32768 })
      connect.call(this, meter)
    }
    return connect.call(this, target)
  }
  window.loudness = () => {
    const samples = new Float32Array(32768)
    meter?.getFloatTimeDomainData(samples)
    return Math.max(...samples)
  }
}
"""

# Collects the words that are painted, and those that cross their canvas's edge. The close-up is
# left out, since its mirror images go on in every direction.
PROOFREADER = WORD_BOX + """
{
  window.painted = new Set()
  window.cut_off = new Set()
  // Nobody sees these frames, and they're much quicker without their paint.
  for (const paint of ['fill', 'fillRect', 'stroke']) CanvasRenderingContext2D.prototype[paint] = () => {}
  CanvasRenderingContext2D.prototype.fillText = function (text, x, y) {
    if (this.canvas.id == 'close-up') return
    const [left, top, right, bottom] = box_of_words(this, text, x, y)
    painted.add(text)
    if (left < 0 || top < 0 || right > this.canvas.width || bottom > this.canvas.height) cut_off.add(text)
  }
}
"""

# `record(count)` runs frames of exactly a step and a half. For each, it gives the words that were
# painted, and a digest of the whole page, every stroke of its canvases and every note.
RECORDER = """
{
  let strokes = [], words = []
  for (const type of [CanvasRenderingContext2D, AudioParam]) {
    for (const [name, { value, set }] of Object.entries(Object.getOwnPropertyDescriptors(type.prototype))) {
      if (name == 'constructor' || name == 'createRadialGradient') continue
      const note = (...args) => {
        strokes.push(name, type == AudioParam ? args[0] : args)  // A note's time is the real one.
        if (name == 'fillText') words.push(args[0])
      }
      if (value || set) Object.defineProperty(type.prototype, name, set ? { set: note } : { value: note })
    }
  }
  window.record = async count => {
    const frames = []
    while (frames.length < count) {
      strokes = [], words = []
      await run_frames(1, 62.5)
      const all = new TextEncoder().encode(document.body.innerHTML + strokes)
      frames.push({ words, digest: new Uint8Array(await crypto.subtle.digest('SHA-1', all)).join() })
    }
    return frames
  }
}
"""


def losing_the_focus_locks_the_width_and_pauses():
    with open_game() as page:
        start(page, "monday")
        page.key_down(" ")
        page.play(0.3)
        wait_for_button(page, "Release to lock")

        # A frame takes the focus as another window would, and the tab stays in view.
        page.run("document.body.appendChild(document.createElement('iframe')).contentWindow.focus()")
        wait_for_button(page, "Resume")
        page.play(3)
        assert "65 by 34" in page.run("document.querySelector('#room').ariaLabel")


def only_the_main_mouse_button_holds():
    with open_game() as page:
        start(page, "monday")
        time.sleep(0.6)  # After this, a press isn't half of a double click.
        box = page.run("document.querySelector('#hold').getBoundingClientRect().toJSON()")
        at = {"x": box["x"] + 20, "y": box["y"] + 20, "clickCount": 1}
        for button, label in [("right", "Hold to narrow"), ("left", "Release to lock")]:
            page.call("Input.dispatchMouseEvent", type="mousePressed", button=button, **at)
            page.play(0.3)
            wait_for_button(page, label)
            page.call("Input.dispatchMouseEvent", type="mouseReleased", button=button, **at)


def expect_sound(page):
    # Sound runs in real time, so a busy machine may miss a note. This plays about thirty.
    for _ in range(100):
        page.play(0.2)
        time.sleep(0.1)
        if page.run("window.audio?.state == 'running' && loudness() > 0.01"):
            return
    raise AssertionError("the page is silent")


def a_bounce_reaches_the_speakers():
    with open_game(MICROPHONE) as page:
        start(page, "monday")
        expect_sound(page)


def sound_comes_back_after_the_browser_suspends_it():
    with open_game(MICROPHONE) as page:
        start(page, "friday")
        expect_sound(page)
        for go_on in [lambda: page.press("p"), lambda: page.press(" "), lambda: start(page, "monday")]:
            pause(page)
            page.run("audio.suspend()")
            go_on()
            expect_sound(page)


def the_game_plays_where_sound_is_missing_or_refused():
    refusal = "AudioContext = function () { throw new DOMException('', 'NotSupportedError') }"
    for setup in ["delete window.AudioContext", refusal]:
        with open_game(setup) as page:
            start(page, "monday")
            page.play(31)
            wait_for_button(page, "Try again")


def every_word_lands_inside_its_canvas():
    with open_game(PROOFREADER) as page:
        # On Monday and Wednesday, this hold brings the ring to within four steps of the end.
        for day in DAYS:
            start(page, day)
            page.play(1.3 if day == "monday" else 1.6)
            page.key_down(" ")
            for _ in range(46):
                page.play(2)
                if page.run("document.querySelector('#hold') == null"):
                    break
        expected = {"61", "MEETING ENDS", "DUE TO END", "NEXT CALL", "CORNER!", "+4 watching"}
        assert expected <= set(page.run("[...painted]"))
        cut_off = page.run("[...cut_off]")
        assert cut_off == [], cut_off


def thursday_on_film(lobby):
    """The frames up to step 1,260, with a hold from 24 to 160 and one from 912 through the call."""
    with open_game(RECORDER) as page:
        page.emulate_media({"prefers-reduced-motion": "reduce"})  # Nobody sways to their own time.
        start(page, "thursday", lobby)
        frames = page.run("record(16)")
        for change, count in [(page.key_down, 91), (page.key_up, 501), (page.key_down, 59), (page.key_up, 173)]:
            change(" ")
            frames += page.run(f"record({count})")
        return frames


def steps_showing(frames, words):
    steps = [(i + 1) * 3 // 2 for i, frame in enumerate(frames) if words in frame["words"]]
    return steps and (steps[0], steps[-1], len(steps))


def nothing_gives_a_call_away_and_then_the_pictures_say_it():
    # These lobbies leave the shape in the same place. The first wraps up, and the second runs over twice.
    wrapping, running_over = thursday_on_film(0), thursday_on_film(1050)
    alike = [a == b for a, b in zip(wrapping, running_over)]
    assert alike.index(False) == 666, alike.index(False)  # That frame has step 1,000.
    for frames, words, expected in [
        (wrapping, "Let's wrap up.", (1000, 1047, 32)),
        (wrapping, "One more thing…", []),
        (wrapping, "DUE TO END", (1, 999, 666)),
        (wrapping, "NEXT CALL", (1, 999, 666)),
        (wrapping, "MEETING ENDS", (1000, 1260, 174)),
        (running_over, "Let's wrap up.", []),
        (running_over, "One more thing…", (1000, 1246, 64)),
        (running_over, "DUE TO END", (1, 1198, 799)),
        (running_over, "MEETING ENDS", (1200, 1260, 41)),
    ]:
        assert steps_showing(frames, words) == expected, (words, steps_showing(frames, words))


run_checks(
    losing_the_focus_locks_the_width_and_pauses,
    only_the_main_mouse_button_holds,
    a_bounce_reaches_the_speakers,
    sound_comes_back_after_the_browser_suspends_it,
    the_game_plays_where_sound_is_missing_or_refused,
    every_word_lands_inside_its_canvas,
    nothing_gives_a_call_away_and_then_the_pictures_say_it,
)
