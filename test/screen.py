#!/usr/bin/env python3
"""Looks at what a screen really shows, by taking screenshots of the saved pictures in Chromium.

Something counts as seen only where the pixels change if it's taken out of the picture.
"""
import colorsys
import itertools
import re
import statistics
from collections import Counter, namedtuple

from browser import SCREEN, chromium
from host import Request, make_round, running_ms

TICK_MS = 25
CUPS, KEYS, LETTERS, NUMBERS = "use", ".key", ".key text", "svg > g[transform] text:not(.key text)"
CAPTIONS = "svg > text, svg > g:not([transform]) text"
COUNTDOWN, TRAILS = "rect:has(animate)", "polyline"

# What people call each range of hues, by where it ends in degrees.
HUES = [(15, "red"), (38, "orange"), (60, "gold"), (120, "lime"), (180, "green"), (240, "blue"),
        (290, "violet"), (345, "pink"), (360, "red")]

# `colors` has the pixels that an element adds to the screen, and `share` is how much of its box they fill.
Sight = namedtuple("Sight", "box colors share")


def color_name(color):
    hue, saturation, _ = colorsys.rgb_to_hsv(*color)
    return "white" if saturation < 0.15 else next(name for end, name in HUES if hue * 360 <= end)


def differ(a, b):
    return any(abs(x - y) > 16 for x, y in zip(a, b))


def look(browser, time, selector):
    [boxes] = browser.boxes([time], selector)
    sights = []
    for box, pixels, without in zip(boxes, browser.pixels(boxes), browser.pixels_without(selector, boxes)):
        colors = [color for color, behind in zip(pixels, without) if differ(color, behind)]
        sights.append(Sight(box, colors, len(colors) / len(pixels)))
    return sights


def check_keys_show(browser, time, colors):
    """Returns their letters."""
    sights = look(browser, time, KEYS)
    for key in sights:
        assert key.share > 0.4, f"key {key.box.text} can't be seen at {time}"
        [(commonest, _)] = Counter(map(color_name, key.colors)).most_common(1)
        assert commonest == colors[key.box.text], f"key {key.box.text} looks {commonest} at {time}"
    return [key.box.text for key in sights]


def check_writing_shows(browser, time, selector, count):
    sights = look(browser, time, selector)
    assert len(sights) == count, f"there are {len(sights)} of {selector} at {time}"
    for writing in sights:
        assert writing.share > 0.1, f"{writing.box.text} can't be read at {time}"


def check_cups_show(browser, time, count):
    """Returns the average color of each."""
    sights = look(browser, time, CUPS)
    assert len(sights) == count and all(cup.share > 0.6 for cup in sights), f"a cup can't be seen at {time}"
    return [[statistics.fmean(channel) for channel in zip(*cup.colors)] for cup in sights]


def check_all_is_on_the_table(browser, times):
    [[felt]] = browser.boxes([0], "rect[fill='url(#felt)']")
    assert felt.is_inside(SCREEN), "the table is off the screen"
    for time, boxes in zip(times, browser.boxes(times, f"{CUPS}, {KEYS}, {NUMBERS}")):
        for box in boxes:
            assert box.is_inside(felt), f"{box} is off the table at {time}"

    # The cups spread over half of the table's width or height, so they aren't needlessly small.
    [cups] = browser.boxes([0], CUPS)
    width = max(cup.right for cup in cups) - min(cup.left for cup in cups)
    height = max(cup.bottom for cup in cups) - min(cup.top for cup in cups)
    assert max(width / (felt.right - felt.left), height / (felt.bottom - felt.top)) > 0.5


def check_captions(browser, times):
    """Each fits on the screen, and none is written over another."""
    for time, boxes in zip(times, browser.boxes(times, CAPTIONS)):
        assert all(box.is_inside(SCREEN) for box in boxes), f"one of {boxes} is cut off at {time}"
        assert all(a.bottom <= b.top for a, b in itertools.pairwise(boxes)), f"{boxes} overlap at {time}"
    for time in (times[0], times[-1]):
        check_writing_shows(browser, time, CAPTIONS, 2)


def glimpses(times, frames):
    """For each stretch in which keys are drawn: its first and last times, and when they're in the open."""
    def openness(moment):
        _, frame = moment
        return min(abs(complex(*key) - complex(*cup)) for _, key in frame["keys"] for cup in frame["cups"])

    for has_keys, moments in itertools.groupby(zip(times, frames), lambda moment: bool(moment[1]["keys"])):
        if has_keys:
            moments = list(moments)
            yield moments[0][0], moments[-1][0], max(moments, key=openness)[0]


def check_puzzle(browser, request, times, colors):
    browser.open("puzzle.svg")
    check_all_is_on_the_table(browser, times)
    check_captions(browser, times[::9])
    frames = browser.frames(times)

    # The keys are seen at the start, in each handoff or peek and at the end. They come out from under
    # a cup and go back under one, and never pop in or out of sight.
    seen = []
    for first, last, in_the_open in glimpses(times, frames):
        seen.append(check_keys_show(browser, in_the_open, colors))
        for time in {first, last} - {times[0], times[-1]}:
            assert not any(key.colors for key in look(browser, time, KEYS)), f"a key isn't covered at {time}"
    assert seen[0] == seen[-1] == list(colors)
    if request.peek:
        assert list(colors) in seen[1:-1], "the peek doesn't show every key"
    check_writing_shows(browser, times[0], LETTERS, request.keys)

    asked_at = next(time for time, frame in zip(times, frames) if "Which cup" in " ".join(frame["texts"]))
    check_writing_shows(browser, asked_at, CAPTIONS, 2)
    check_writing_shows(browser, asked_at, NUMBERS, request.cups)
    [countdown] = look(browser, asked_at, COUNTDOWN)
    assert countdown.share > 0.5, "the countdown can't be seen"
    for time in (asked_at - request.seconds * 700, asked_at - 300, asked_at):
        averages = check_cups_show(browser, time, request.cups)
        assert all(max(channel) - min(channel) < 8 for channel in zip(*averages)), f"the cups differ at {time}"
    return asked_at, len(seen) - 2 - request.peek


def check_xray(browser, request, times, colors, end_of_shuffle):
    browser.open("xray.svg")
    check_all_is_on_the_table(browser, times)
    check_captions(browser, times[::9])
    check_cups_show(browser, end_of_shuffle - 300, request.cups)
    for time in (end_of_shuffle - request.seconds * 700, end_of_shuffle - 300, end_of_shuffle):
        assert check_keys_show(browser, time, colors) == list(colors)

    # A handoff's trail is straight, so its box may have no height.
    def is_curved(trails):
        return trails and all(trail.bottom - trail.top > 10 for trail in trails)

    drawn_at = next(time for time, trails in zip(times, browser.boxes(times, TRAILS)) if is_curved(trails))
    assert all(trail.share > 0.02 for trail in look(browser, drawn_at, TRAILS)), "a trail can't be seen"


def check(browser, request):
    """Returns how many handoffs the round had."""
    printed = make_round(request).text
    colors = {letter: color for color, letter in re.findall(r"The (\w+) key (\w+) starts", printed)}
    assert len(colors) == request.keys

    # Things change at ticks, so these are the moments just after and just before each one.
    ticks = range(0, running_ms(request), TICK_MS)
    times = [tick + offset for tick in ticks for offset in (0.5, TICK_MS - 0.5)]
    end_of_shuffle, handoffs = check_puzzle(browser, request, times, colors)
    assert handoffs == printed.count("hand off")
    check_xray(browser, request, times, colors, end_of_shuffle)
    return handoffs


with chromium() as browser:
    requests = [Request(2, 1, 10, 1, seed=1), Request(5, 2, 8, 6, seed=2), Request(12, 8, 6, 10, seed=3)]
    assert sum(check(browser, request) for request in requests) >= 2
    check(browser, Request(6, 6, 8, 5, seed=2, peek=True))

    # Five answers of two digits each make the longest headline.
    assert min(map(int, make_round(Request(50, 5, 6, 10, seed=1)).answer.values())) >= 10
    for path in ("puzzle.svg", "xray.svg"):
        browser.open(path)
        check_captions(browser, range(10, 20_000, 500))
