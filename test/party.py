#!/usr/bin/env python3
"""Hosts whole games in Chromium, with a mouse that double-clicks and clicks in the wrong places.

Each round has to play just as player.py plays the lone round of its level and seed, which is what
guest.py finds fair.
"""
import itertools
import os
import time

from browser import SCREEN, chromium
from host import LIFT_MS, PAUSE_SECONDS, SETTLE_MS, Request, make_game, make_round, shuffle_ends_ms
from player import check_seen, load

HOUR_MS = 3_600_000
BUTTONS, WORDS = "#controls rect", "#controls text"
ALL_ELSE = "use, .key, text:not(#controls text)"


class Screen:
    """The picture that's open, which stays paused at `now`. Its times are in milliseconds."""

    def __init__(self, browser, places):
        self.browser, self.places, self.now = browser, places, 0

    def wait(self, length):
        self.now += length
        self.browser.frames([self.now])

    def file(self):
        return self.browser.call("() => location.pathname").rpartition("/")[2]

    def click(self, button, count=1):
        self.browser.click(*self.places[button], count)
        self.browser.settle()

    def follow(self, button):
        """Double-clicks a link so slowly that the second click lands on the picture that it opens."""
        self.browser.click(*self.places[button])
        self.browser.wait_for_picture()
        self.now = self.browser.call("() => document.documentElement.getCurrentTime()") * 1000
        self.click(button, count=2)

    def click_all_but(self, *buttons):
        """Double-clicks the headline, the table, and wherever any other button ever is."""
        others = [place for button, place in self.places.items() if button not in buttons]
        for place, count in itertools.product([(640, 40), (640, 340), *others], (1, 2)):
            self.browser.click(*place, count)
        self.browser.settle()
        assert self.browser.call("() => getSelection().toString()") == "", "a click highlights some words"

    def expect(self, times, frames, controls):
        for moment, seen, frame in zip(times, self.browser.frames(times), frames, strict=True):
            words = [text.partition(" · seed")[0] for text in frame.texts]
            check_seen(seen, frame._replace(texts=words + controls), f"at {moment}")
        self.now = times[-1]

    def expect_to_play(self, lone, begin, end, began_at, controls):
        """The lone picture's time `begin` is this one's `began_at`."""
        # Every change is at a whole millisecond, where the browser's rounding could go either way.
        offsets = [offset + 0.5 for offset in [*range(0, end - begin, 37), end - begin - 1]]
        frames = [lone.frame(begin + offset) for offset in offsets]
        self.expect([began_at + offset for offset in offsets], frames, controls)

    def expect_to_wait(self, frame, controls):
        """It stays as it is for an hour, whatever else is clicked."""
        self.wait(1)
        self.check_controls()
        self.click_all_but(*controls)

        # This ends by going back, since setCurrentTime is too coarse at an hour to follow a cup.
        self.expect([self.now + wait for wait in (1, 60_000, HOUR_MS, 5000)], [frame] * 4, controls)

    def check_controls(self):
        """They're large and clear, and cover nothing."""
        [buttons], [words], [others] = (self.browser.boxes([self.now], each) for each in (BUTTONS, WORDS, ALL_ELSE))
        for box in buttons + words:
            assert box.is_inside(SCREEN) and not any(map(box.overlaps, others)), f"{box} is in the way"
        for button in buttons:
            [label] = filter(button.overlaps, words)
            assert label.is_inside(button), f"{label} doesn't fit its button"
        assert not any(a.overlaps(b) for a, b in itertools.combinations(words, 2))
        for label, pixels in zip(words, self.browser.pixels(words)):
            assert label.bottom - label.top >= SCREEN.bottom / 20, f"{label} is too small"
            shades = sorted(sum(pixel) / 3 for pixel in pixels)
            assert shades[-len(shades) // 10] - shades[len(shades) // 10] > 120, f"{label} is too faint"


def button_places(browser, folder):
    browser.open(f"{folder}/round-1.svg")
    return dict(browser.call("""selector => [...document.querySelectorAll(selector)].map(button => {
      const { x, y, width, height } = button.getBoundingClientRect()
      return [button.parentNode.textContent, [x + width / 2, y + height / 2]]
    })""", BUTTONS))


def play_puzzle(screen, request, label, way_on):
    lone = load("puzzle.svg")
    asked = shuffle_ends_ms(request)
    revealed = asked + 1000 * PAUSE_SECONDS
    screen.expect_to_wait(lone.frame(0), [label, "Start"])

    started_at = screen.now
    screen.click("Start")
    screen.wait(300)
    screen.click("Start", count=2)
    screen.expect_to_play(lone, 300, asked - 2000, started_at + 300, [label])
    screen.click_all_but()
    screen.expect_to_play(lone, asked - 2000, asked, started_at + asked - 2000, [label])
    screen.expect_to_wait(lone.frame(asked), [label, "Reveal"])

    revealed_at = screen.now
    screen.click("Reveal")
    screen.click_all_but()
    screen.expect_to_play(lone, revealed, revealed + LIFT_MS, revealed_at, [label])
    screen.expect_to_wait(lone.frame(HOUR_MS), [label, "X-ray", way_on])


def play_xray(screen, request, label, way_on):
    lone = load("xray.svg")
    lifted = shuffle_ends_ms(request) + SETTLE_MS + LIFT_MS
    screen.expect_to_play(lone, 0, lifted - 2000, 0, [label])
    screen.click_all_but()
    screen.expect_to_play(lone, lifted - 2000, lifted, lifted - 2000, [label])
    screen.expect_to_wait(lone.frame(HOUR_MS), [label, way_on])


def host(browser, cups, keys, seconds, levels, seed, peek=False):
    size = f"-c {cups} -k {keys} -l {seconds}" + " --peek" * peek
    make_game(f"--rounds {len(levels)} {size} -d {levels[0]} --final {levels[-1]} -s {seed} -o made")
    folder = f"moved #{seed}"
    os.rename("made", folder)

    screen = Screen(browser, button_places(browser, folder))
    for number, level in enumerate(levels, 1):
        request = Request(cups, keys, seconds, level, seed + 1_000_000 * (number - 1), peek)
        make_round(request)
        label = f"Round {number} of {len(levels)}"
        way_on = "Next round" if number < len(levels) else "That's the game!"
        assert screen.file() == f"round-{number}.svg"
        play_puzzle(screen, request, label, way_on)
        if number != 2:  # The host goes straight on from that one.
            screen.follow("X-ray")
            assert screen.file() == f"round-{number}-xray.svg"
            play_xray(screen, request, label, way_on)
        if number < len(levels):
            screen.follow("Next round")


def host_in_real_time(browser):
    """The checks above pause the picture's clock, and this lets it run."""
    make_game("--rounds 2 -c 2 -l 3 -s 1 -o quick")
    first_round = Request(2, 1, 3, 5, seed=1)
    screen = Screen(browser, button_places(browser, "quick"))

    def seconds_until(words, since):
        shown = f"""() => [...document.querySelectorAll('{WORDS}')]
          .filter(text => getComputedStyle(text).visibility == 'visible').map(text => text.textContent)"""
        while words not in browser.call(shown):
            assert time.monotonic() - since < 60, f"{words} never appears"
            time.sleep(0.05)
        return time.monotonic() - since

    browser.call("() => document.documentElement.unpauseAnimations()")
    steps = [("Start", "Reveal", shuffle_ends_ms(first_round)), ("Reveal", "Next round", LIFT_MS)]
    for button, next_button, length_ms in steps:
        time.sleep(1)
        clicked_at = time.monotonic()
        browser.click(*screen.places[button])
        screen.click(button, count=2)
        assert seconds_until(next_button, clicked_at) > length_ms / 1000 - 0.25

    browser.post("Page.reload")
    browser.wait_for_picture()
    make_round(first_round)
    screen.expect_to_wait(load("puzzle.svg").frame(0), ["Round 1 of 2", "Start"])


with chromium() as browser:
    host(browser, cups=5, keys=2, seconds=8, levels=[2, 5, 7], seed=42)
    host(browser, cups=50, keys=5, seconds=4, levels=[9, 10, 10], seed=7)
    host(browser, cups=4, keys=1, seconds=10, levels=[1, 3], seed=1, peek=True)
    host_in_real_time(browser)
