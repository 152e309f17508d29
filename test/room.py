#!/usr/bin/env -S python3 -B
"""Reads the presenter's words and the confetti back from the built site's room."""
from checks import run_checks
from player import hold, open_game, play_until_left, start, wait_for_button

# `speech()` paints the page again at the same instant, and gives the words in the presenter's
# bubble, which are the only ones in their color.
LISTENER = """
{
  let lines = []
  CanvasRenderingContext2D.prototype.fillText = function (text) {
    if (this.canvas.id == 'room' && this.fillStyle == '#232a45') lines.push(text)
  }
  window.speech = async () => {
    lines = []
    await run_frames(1, 0)
    return lines.join(' ')
  }
}
"""

# Once the shape is in its corner, nothing in the room is teal but a quarter of the confetti.
HAS_CONFETTI = """(() => {
  const room = document.querySelector('#room')
  const { data } = room.getContext('2d').getImageData(0, 0, room.width, room.height)
  return data.some((red, i) => i % 4 == 0 && red == 0x5e && data[i + 1] == 0xea && data[i + 2] == 0xd4)
})()"""


def texts(page, selector):
    return page.run(f"[...document.querySelectorAll('{selector}')].map(element => element.textContent)")


def the_presenter_talks_through_a_meeting_that_is_left_alone():
    with open_game(LISTENER) as page:
        assert page.run("speech()") == "Can everyone see my screen?"
        start(page, "monday")
        for step, words in [
            (161, "This should only take a minute."),
            (162, "Let's go round the room."),
            (647, "Let's take that offline."),
            (648, "So, to wrap up…"),
            (720, "Great. I'll book a follow-up."),
        ]:
            play_until_left(page, 720 - step)
            heard = page.run("speech()")
            assert (page.run("steps_left()"), heard) == (720 - step, words), (step, heard)

        assert texts(page, "#watching") == ["13"]
        assert texts(page, ".report p") == [
            "No corner, no points",
            "At that width it was never going to happen. This could have been an email.",
        ]


def room_after_a_win(motion):
    """The room's picture, and whether it has confetti, one, two and three seconds after the corner."""
    with open_game() as page:
        page.emulate_media({"prefers-reduced-motion": motion})
        page.resize(1280, 720)
        start(page, "monday")
        hold(page, 720 - 24, 720 - 24)
        play_until_left(page, 720 - 353)
        wait_for_button(page, "Next meeting")
        assert texts(page, ".report .headline") == ["3,883 points"]
        pictures, confetti = [], []
        for _ in range(3):
            page.play(1)
            pictures.append(page.run("document.querySelector('#room').toDataURL()"))
            confetti.append(page.run(HAS_CONFETTI))
        return pictures, confetti


def a_corner_brings_confetti():
    pictures, confetti = room_after_a_win("no-preference")
    assert len(set(pictures)) == 3 and confetti == [True] * 3, confetti


def with_reduced_motion_the_room_is_still_after_a_corner():
    pictures, confetti = room_after_a_win("reduce")
    assert len(set(pictures)) == 1 and confetti == [False] * 3, confetti


run_checks(
    the_presenter_talks_through_a_meeting_that_is_left_alone,
    a_corner_brings_confetti,
    with_reduced_motion_the_room_is_still_after_a_corner,
)
