#!/usr/bin/env -S python3 -B
"""Reads the near misses and their labels back from the built site's map."""
import itertools

from checks import run_checks
from player import hold, hurry_through_calls, open_game, pause, start
from surveyor import SURVEYOR, boxes_of, is_inside, overlap, step_at

# The first has the smallest map that labels its near misses, and the second a wider one as low.
SCREENS = [(584, 550), (1024, 330), (1024, 768), (1280, 720)]

# After a lobby of this many steps, a meeting runs over as often as it can.
RUNS_OVER_MOST = 2

# Plays for 18 seconds, and gives every third frame's map. No width lasts less than three frames.
MAPS_THROUGH_A_HOLD = """(async () => {
  const maps = []
  while (maps.length < 180) maps.push(await map_after(100))
  return maps.filter((_, frame) => frame % 3 == 0)
})()"""


def grown(box, by):
    return [box[0] - by, box[1] - by, box[2] + by, box[3] + by]


def crosses(line, box):
    """Whether the upright box round any stretch of the line reaches into this one."""
    return any(
        overlap(grown([min(x0, x1), min(y0, y1), max(x0, x1), max(y0, y1)], 0.5), box)
        for (x0, y0), (x1, y1) in itertools.pairwise(line)
    )


def touches_diamond(box, diamond):
    left, top, right, bottom = diamond
    x, y = (left + right) / 2, (top + bottom) / 2
    return max(box[0] - x, x - box[2], 0) / (right - x) + max(box[1] - y, y - box[3], 0) / (bottom - y) < 1


def labeled_dots(seen):
    """Checks that the labels can be read, and gives each with the x of the dot that it's nearest to."""
    labels = seen["miss_labels"]
    others = boxes_of(seen["other_words"]) + seen["ring_backings"]
    for one, other in itertools.combinations(labels, 2):
        assert not overlap(grown(one["box"], 1), other["box"]), (one, other)

    found = []
    for label in labels:
        box = label["box"]
        assert is_inside(box, [0, 0, seen["width"], seen["height"]]), label
        assert not any(overlap(grown(box, 1), other) for other in others), label
        assert not (seen["diamond"] and touches_diamond(box, seen["diamond"])), label

        # A line may pass a label only behind its backing.
        is_backed = is_inside(label["under"], grown(box, 3)) and is_inside(grown(box, -1), label["under"])
        in_view = seen["lines"][label["lines_before"]:] if is_backed else seen["lines"]
        assert not any(crosses(line, box) for line in in_view), label

        dot = min(seen["dots"], key=lambda dot: abs(dot["x"] - (box[0] + box[2]) / 2))
        assert label["text"] == f"+{dot['radius'] - 3}", (label, dot)
        assert box[0] < dot["x"] < box[2] and 12 < abs(dot["y"] - (box[1] + box[3]) / 2) < 20, (label, dot)
        found.append((dot["x"], label["text"]))

    assert sorted(x for x, _ in found) == [dot["x"] for dot in seen["dots"]], found
    return sorted(found)


def friday_on_step_1500(page, press, release):
    start(page, "friday", lobby=RUNS_OVER_MOST)
    hold(page, 1440 - press, 1440 - release)
    hurry_through_calls(page, 2)
    assert page.run("steps_left()") == 2160 - 1500
    pause(page)


def steps_and_labels(page, screen):
    page.resize(*screen)
    seen = page.run("map_after(20)")
    return [(step_at(seen, x, 2160), text) for x, text in labeled_dots(seen)]


def near_misses_that_come_in_pairs_have_their_own_labels():
    pairs = [[(step, "+4"), (step + 33, "+2")] for step in [455, 743, 1031, 1319, 1607, 1895]]
    with open_game(SURVEYOR) as page:
        friday_on_step_1500(page, 24, 370)
        for screen in [(1024, 768), (639, 550), (1280, 720)]:
            assert steps_and_labels(page, screen) == sum(pairs, [(236, "+2")]), screen


def the_most_crowded_maps_have_every_label():
    with open_game(SURVEYOR) as page:
        # Width 48 misses on every pass, and the other two miss on the last pass before their corner.
        for press, release, count, last in [(4, 317, 52, None), (4, 309, None, 1570), (64, 389, None, 1607)]:
            friday_on_step_1500(page, press, release)
            for screen in SCREENS:
                found = steps_and_labels(page, screen)
                assert len(found) == count or found[-1] == (last, "+4"), (screen, found)
            page.resize(*SCREENS[0])
            assert page.run("map_after(20)")["width"] == 561


def every_label_can_be_read_through_a_hold():
    # A hold from the start has the next call on the map, and one after the last call the longest meeting.
    holds = [("monday", 0), ("tuesday", 0), ("tuesday", 1), ("wednesday", 0), ("wednesday", 1)]
    holds += itertools.product(["thursday", "friday"], [0, 2])
    with open_game(SURVEYOR) as page:
        for screen, (day, calls) in itertools.product(SCREENS, holds):
            page.resize(*screen)
            start(page, day, lobby=RUNS_OVER_MOST)
            hurry_through_calls(page, calls)
            page.key_down(" ")
            maps = page.run(MAPS_THROUGH_A_HOLD)
            page.key_up(" ")
            assert sum(len(labeled_dots(seen)) for seen in maps) > 50, (day, screen)


run_checks(
    near_misses_that_come_in_pairs_have_their_own_labels,
    the_most_crowded_maps_have_every_label,
    every_label_can_be_read_through_a_hold,
)
