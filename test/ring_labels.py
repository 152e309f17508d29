#!/usr/bin/env -S python3 -B
"""Reads the rings and their labels back from the built site's map, which page tests can't do."""
import itertools
import math

from checks import run_checks
from player import DAYS, hold, open_game, pause, play_until_left, start
from surveyor import SURVEYOR, boxes_of, is_inside, overlap, step_at

# The last is the lowest map that's wide enough to label its near misses.
SCREENS = [(360, 550), (640, 330), (1280, 720), (639, 550)]

# Plays the round out, and gives the map of each frame that has a ring.
RINGED_MAPS_TO_THE_END = """(async () => {
  const maps = []
  while (document.querySelector('#hold')) maps.push(await map_after(100))
  return maps.filter(map => map.rings.length)
})()"""


def labeled_rings(seen):
    """Checks that the labels can be read, and follows each one's line up to its ring."""
    assert len(seen["rings"]) == len(seen["ring_labels"]) == len(seen["ring_backings"]), seen
    others = boxes_of(seen["miss_labels"] + seen["other_words"]) + ([seen["diamond"]] if seen["diamond"] else [])
    assert not any(overlap(*pair) for pair in itertools.combinations(seen["ring_backings"], 2)), seen
    found = []
    for label in sorted(seen["ring_labels"], key=lambda label: label["box"]):
        [backing] = [box for box in seen["ring_backings"] if is_inside(label["box"], box)]
        assert is_inside(backing, [0, 0, seen["width"], seen["height"]]), seen
        assert not any(overlap(backing, box) for box in others), seen
        top = ((backing[0] + backing[2]) / 2, backing[1])
        [foot] = [line[0] for line in seen["lines"] if math.dist(line[-1], top) < 0.5]
        [ring] = [r for r in seen["rings"] if math.dist(foot, (r["x"], r["y"] + r["radius"])) < 1.5]
        found.append((label["text"], ring["x"]))

    # The labels are in their rings' order, so their lines don't cross.
    assert all(one[1] < other[1] for one, other in itertools.pairwise(found)), seen
    return found


def each_label_is_joined_to_the_ring_on_its_step():
    with open_game(SURVEYOR) as page:
        for day, length, release, look, expected in [
            ("wednesday", 1080, None, 24, [("79", 451)]),
            ("wednesday", 1080, 67, 168, [("74", 616), ("75", 748), ("76", 1012)]),
            ("thursday", 1200, 100, 720, [("78, 77, 76", 794)]),
            ("thursday", 1200, 170, 404, [("70", 1004), ("71", 1074), ("69", 1109)]),
            ("wednesday", 1080, 103, 400, [("72, 71", 484), ("73", 913)]),
        ]:
            start(page, day)
            if release:
                hold(page, length - 24, length - release)
            play_until_left(page, length - look)
            pause(page)
            for screen in SCREENS:
                page.resize(*screen)
                seen = page.run("map_after(20)")
                found = [(text, step_at(seen, x, length)) for text, x in labeled_rings(seen)]
                assert found == expected, (day, screen, found)


def every_label_can_be_read_through_a_hold_and_after_it():
    with open_game(SURVEYOR) as page:
        for screen, day in itertools.product(SCREENS, DAYS):
            page.resize(*screen)
            start(page, day)
            page.play(1)
            page.key_down(" ")
            maps = [page.run("map_after(100)") for _ in range(90)]
            page.key_up(" ")
            maps += page.run(RINGED_MAPS_TO_THE_END)
            assert sum(len(labeled_rings(seen)) for seen in maps) > 50, (day, screen)


run_checks(
    each_label_is_joined_to_the_ring_on_its_step,
    every_label_can_be_read_through_a_hold_and_after_it,
)
