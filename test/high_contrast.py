#!/usr/bin/env -S python3 -B
"""Reads the stars and the legend from pictures of the built site, with forced colors on."""
import contextlib
import itertools
import json
import math

from checks import run_checks
from player import DAYS, open_game, start, wait_for_button

THEMES = ["light", "dark"]

# `cut_out(png, selector)` gives each match's part of a picture of the screen, as rows of colors.
SCISSORS = """
window.cut_out = async (png, selector) => {
  const picture = await createImageBitmap(new Blob([Uint8Array.from(atob(png), c => c.charCodeAt())]))
  const pen = new OffscreenCanvas(picture.width, picture.height).getContext('2d')
  pen.drawImage(picture, 0, 0)
  return [...document.querySelectorAll(selector)].map(element => {
    const box = element.getBoundingClientRect()
    const edges = [box.x, box.y, box.width, box.height].map(n => Math.round(n * devicePixelRatio))
    const { data, width, height } = pen.getImageData(...edges)
    return Array.from({ length: height }, (_, y) =>
      Array.from({ length: width }, (_, x) => [0, 1, 2].map(i => data[4 * (y * width + x) + i])))
  })
};
"""


@contextlib.contextmanager
def open_in_high_contrast(theme, screen=(1280, 720), setup=""):
    with open_game(SCISSORS + setup) as page:
        page.emulate_media({"forced-colors": "active", "prefers-color-scheme": theme})
        page.resize(*screen, scale=2)
        yield page


def pictures_of(page, selector):
    page.wait_for("document.getAnimations().length == 0")
    png = page.call("Page.captureScreenshot")["data"]
    return page.run(f"cut_out('{png}', {json.dumps(selector)})")


def colors_in(picture):
    return [tuple(color) for row in picture for color in row]


def background_of(picture):
    colors = colors_in(picture)
    return max(set(colors), key=colors.count)


def stands_out(color, background):
    """Whether the two have the contrast of 3 to 1 that WCAG asks of a symbol."""
    def lightness(rgb):
        return 0.05 + sum(share * (level / 255) ** 2.2 for share, level in zip([0.2126, 0.7152, 0.0722], rgb))

    darker, lighter = sorted([lightness(color), lightness(background)])
    return lighter / darker >= 3


def is_filled(star):
    """Any star has to be seen. It's filled if the middle of its ink is inked too."""
    background = background_of(star)
    ink = [(x, y) for y, row in enumerate(star) for x, color in enumerate(row) if stands_out(color, background)]
    assert ink, "a star can't be seen"
    return tuple(round(sum(axis) / len(ink)) for axis in zip(*ink)) in ink


def stars_seen(page, within):
    """How many stars look earned, in each row of three."""
    filled = [is_filled(star) for star in pictures_of(page, f"{within} .stars > *")]
    return [sum(filled[first:first + 3]) for first in range(0, len(filled), 3)]


def one_star_or_none_doesnt_look_like_three():
    for theme in THEMES:
        with open_in_high_contrast(theme) as page:
            start(page, "monday")
            page.play(1)
            page.press(" ")
            page.play(0.2)
            assert stars_seen(page, ".report") == [1], theme
            assert stars_seen(page, ".week") == [0, 0, 0, 0, 0], theme
            page.press("f")
            page.play(7)
            wait_for_button(page, "Next meeting")
            assert stars_seen(page, ".report") == [1], theme
            assert stars_seen(page, ".week") == [1, 0, 0, 0, 0], theme
            start(page, "tuesday")
            assert stars_seen(page, ".week") == [1, 0, 0, 0, 0], theme
            corner, too_late, *_ = pictures_of(page, ".map figcaption b")
            assert set(colors_in(corner)) != set(colors_in(too_late)), theme


def every_row_shows_the_stars_that_screen_readers_are_told():
    bests = {day: {"points": 1, "stars": stars} for stars, day in enumerate(DAYS[:4])}
    setup = f"localStorage.records = '{json.dumps({'by_meeting': bests})}';"
    for theme, screen in itertools.product(THEMES, [(1280, 720), (360, 550)]):
        with open_in_high_contrast(theme, screen, setup) as page:
            def expect_stars(*expected):
                told = page.run("[...document.querySelectorAll('.stars')].map(row => parseInt(row.ariaLabel))")
                assert stars_seen(page, "main") == told == list(expected), (theme, screen, told)

            for day in DAYS[:4]:
                start(page, day)
                expect_stars(0, 1, 2, 3, 0)

            # A forecast and then a result of two stars, and then of three.
            for day, wait, held, stars, monday in [("thursday", 1.6, 0.5, 2, 0), ("monday", 0, 11, 3, 3)]:
                start(page, day)
                page.play(wait)
                page.key_down(" ")
                page.play(held)
                page.key_up(" ")
                expect_stars(0, 1, 2, 3, 0, stars)
                page.press("f")
                page.play(12)
                wait_for_button(page, "Next meeting")
                expect_stars(monday, 1, 2, 3, 0, stars)


def each_mark_in_the_legend_has_its_color_on_the_map():
    for theme in THEMES:
        with open_in_high_contrast(theme) as page:
            marks = pictures_of(page, ".map figcaption b")
            for mark, color in zip(marks, ["ffd166", "a3a7b0", "ff7d9c", "eef1fb"], strict=True):
                on_map = tuple(bytes.fromhex(color))
                strongest = max(colors_in(mark), key=lambda seen: math.dist(seen, background_of(mark)))
                assert math.dist(strongest, on_map) < 20, (theme, color, strongest)
                assert stands_out(on_map, background_of(mark)), (theme, color)


run_checks(
    one_star_or_none_doesnt_look_like_three,
    every_row_shows_the_stars_that_screen_readers_are_told,
    each_mark_in_the_legend_has_its_color_on_the_map,
)
