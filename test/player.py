"""What the scripts do as a player would."""
import contextlib
import json
import math

from chromium import open_page

DAYS = ["monday", "tuesday", "wednesday", "thursday", "friday"]

# These loops run in the page, since a round trip for each frame would be slow.
PLAYER = """
window.steps_left = () => Number(document.querySelector('#steps-left').textContent.replace(',', ''))
window.play_until_left = async steps => {
  while (steps_left() > steps) await run_frames(1, steps_left() - steps > 4 ? 100 : 20)
}
window.play_while_hurrying = async () => {
  do await run_frames(1); while (document.querySelector('[aria-pressed=true]'))
};
"""


@contextlib.contextmanager
def open_game(setup=""):
    """The game in Monday's lobby. `setup` is a script to run before the page's own."""
    with open_page(PLAYER + setup) as page:
        wait_for_button(page, "Start the meeting")
        page.run("run_frames(1)")  # The first frame only sets the game's clock.
        yield page


def wait_for_button(page, label):
    page.wait_for(f"document.querySelector('.big')?.textContent == {json.dumps(label)}")


def start(page, day, lobby=0):
    """Chooses a day, and starts it once the shape has taken this many steps in its lobby."""
    page.run(f"document.querySelector('#{day}').click()")
    page.wait_for("document.activeElement.id == 'start'")
    if lobby:
        # A step is a 24th of a second, and the game would cut a long frame short.
        ms, frames = math.ceil(lobby * 1000 / 24), math.ceil(lobby / 1.5)
        page.run(f"run_frames({frames}, {ms / frames})")
    page.press(" ")
    wait_for_button(page, "Hold to narrow")


def play_until_left(page, steps):
    page.run(f"play_until_left({steps})")


def hold(page, from_left, until_left):
    """Holds Space from the step that leaves one number of steps to the step that leaves the other."""
    play_until_left(page, from_left)
    page.key_down(" ")
    play_until_left(page, until_left)
    page.key_up(" ")


def hurry_through_calls(page, calls):
    for _ in range(calls):  # Each one switches Fast-forward off.
        page.press("f")
        page.run("play_while_hurrying()")


def pause(page):
    page.press("p")
    wait_for_button(page, "Resume")
