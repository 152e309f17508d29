#!/usr/bin/env -S python3 -B
"""Reads the near misses and their labels back from the built site's map."""
import itertools

from chromium import open_page
from surveyor import SURVEYOR, is_inside, overlap


def grown(box, by):
    return [box[0] - by, box[1] - by, box[2] + by, box[3] + by]


def labeled_dots(seen):
    """Checks that the labels can be read, and gives each with the x of the dot that it's nearest to."""
    labels = [words for words in seen["words"] if words["text"].startswith("+")]
    others = [words["box"] for words in seen["words"] if words not in labels] + seen["backings"]
    for one, other in itertools.combinations(labels, 2):
        assert not overlap(grown(one["box"], 1), other["box"]), (one, other)

    found = []
    for label in labels:
        box = label["box"]
        assert is_inside(box, [0, 0, seen["width"], seen["height"]]), label
        assert not any(overlap(grown(box, 1), other) for other in others), label
        dot = min(seen["dots"], key=lambda dot: abs(dot["x"] - (box[0] + box[2]) / 2))
        assert label["text"] == f"+{dot['radius'] - 3}", (label, dot)
        assert box[0] < dot["x"] < box[2] and 12 < abs(dot["y"] - (box[1] + box[3]) / 2) < 20, (label, dot)
        found.append((dot["x"], label["text"]))

    assert sorted(x for x, _ in found) == [dot["x"] for dot in seen["dots"]], found
    return sorted(found)


def start_after_a_lobby_of_two(page, day):
    """The meeting then runs over as often as it can."""
    page.play(0.1)
    page.run(f"document.querySelector('#{day}').click()")
    page.wait_for("document.activeElement.id == 'start'")
    page.run("run_frames(1, 84)")
    page.press(" ")
    page.wait_for_button("Hold to narrow")


def friday_on_step_1500(page, press, release):
    start_after_a_lobby_of_two(page, "friday")
    page.run(f"play_until_left({1440 - press})")
    page.key_down(" ")
    page.run(f"play_until_left({1440 - release})")
    page.key_up(" ")
    for _ in range(2):  # Each call switches Fast-forward off.
        page.press("f")
        page.run("play_while_hurrying()")
    assert page.run("steps_left()") == 2160 - 1500
    page.press("p")
    page.wait_for_button("Resume")


def steps_and_labels(page, screen):
    page.resize(*screen)
    seen = page.run("map_after(20)")
    step_width = (seen["width"] * 0.93 - 20) / 2160
    return [(round((x - 20) / step_width), text) for x, text in labeled_dots(seen)]


def near_misses_that_come_in_pairs_have_their_own_labels():
    pairs = [[(step, "+4"), (step + 33, "+2")] for step in [455, 743, 1031, 1319, 1607, 1895]]
    with open_page(SURVEYOR) as page:
        friday_on_step_1500(page, 24, 370)
        for screen in [(1024, 768), (639, 550), (1280, 720)]:
            assert steps_and_labels(page, screen) == sum(pairs, [(236, "+2")]), screen


for check in [
    near_misses_that_come_in_pairs_have_their_own_labels,
]:
    print(check.__name__, flush=True)
    check()
