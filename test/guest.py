#!/usr/bin/env python3
"""Plays the saved pictures at 60 frames a second, and watches them as a perfect guest would.

The guest knows nothing of the program's moves. It follows each cup by taking the nearest one in the
next frame, remembers where it last saw each key, and has to arrive at the printed answer.
"""
import math
import re
from statistics import fmean

from host import (LIFT_MS, PAUSE_SECONDS, SETTLE_MS, Request, make_round, peek_ms, running_ms, showing_ms,
                  shuffle_begins_ms)
from player import load, numbers, tag

FRAME_MS = 1000 / 60
CUP_SIZE = 100


def cup_radius(root):
    """How far the drawing of a cup reaches from its center. Its arcs are all half ellipses."""
    cup = next(element for element in root.iter() if element.get("id") == "cup")
    points, ellipses = [], []
    for shape in cup.iter():
        if tag(shape) == "ellipse":
            ellipses.append((1j * float(shape.get("cy")), float(shape.get("rx")), float(shape.get("ry"))))
        for command, arguments in re.findall(r"([A-Ya-z])([^A-Za-z]*)", shape.get("d", "")):
            assert command in "MLA"
            values = numbers(arguments)
            points.append(complex(*values[-2:]))
            if command == "A":
                ellipses.append(((points[-2] + points[-1]) / 2, values[0], values[1]))
    for center, rx, ry in ellipses:
        points += [center + complex(rx * math.cos(n / 50), ry * math.sin(n / 50)) for n in range(315)]
    return max(map(abs, points))


def nearest(points, to):
    return min(points, key=lambda point: abs(point - to))


def is_under(key, cup):
    """Whether the cup is on the key, or lifted straight up from it."""
    return abs(key.real - cup.real) < 0.01 and -0.01 < key.imag - cup.imag < 60


def cup_over(key, cups):
    [index] = [index for index, cup in enumerate(cups) if is_under(key, cup)]
    return index


def least_length(before, after):
    """How short an offset gets, as it changes steadily from one to the other."""
    low, high = 0, 1
    for _ in range(60):
        early, late = (2 * low + high) / 3, (low + 2 * high) / 3
        if abs(before + (after - before) * early) < abs(before + (after - before) * late):
            high = late
        else:
            low = early
    return abs(before + (after - before) * low)


def clearance_of(puzzle, begin, end, points):
    """How near another cup comes, at any instant, to the one that goes through the points."""
    step = (end - begin) / (len(points) - 1)
    # At the end itself, each drawing of a cup is back at its own place.
    frames = [puzzle.frame(min(begin + index * step, end - 1e-9)).cups for index in range(len(points))]
    own = frames[0].index(points[0])
    offsets = [[cup - cups[own] for index, cup in enumerate(cups) if index != own] for cups in frames]
    steps = [pair for before, after in zip(offsets, offsets[1:]) for pair in zip(before, after)]
    at_ticks = min(abs(before) for before, _ in steps)
    return min(least_length(a, b) for a, b in steps if abs(a) - abs(a - b) <= at_ticks)


def measure(puzzle, xray):
    """The average speed and clearance, as README.md defines them, of the moves that carry a key."""
    speeds, clearances = [], []
    for carrier in xray.descendants():
        if not any(child.element.get("class") == "key" for child in carrier.children):
            continue
        for begin, end, _, points in carrier.motions:
            if puzzle.frame((begin + end) / 2).keys:
                continue  # It's a handoff.
            speeds.append(sum(abs(a - b) for a, b in zip(points, points[1:])) / (end - begin) * 1000)
            clearances.append(clearance_of(puzzle, begin, end, points))
    return fmean(speeds) / CUP_SIZE, fmean(clearances) / CUP_SIZE - 1


def check_score(puzzle, xray, printed, difficulty):
    speed, clearance = measure(puzzle, xray)
    speed_level = 1 + 9 * math.log(speed / 2, 4)
    closeness_level = 1 + 9 * (0.46 - clearance) / 0.38
    level = (speed_level + closeness_level) / 2
    assert abs(level - difficulty) <= 0.25, f"the picture's difficulty is {level}"

    # Each printed number is the measured one, rounded.
    figures = re.findall(r"-?\d+\.\d+", " ".join(printed.splitlines()[1:4]))
    for figure, measured in zip(figures, (level, speed_level, speed, closeness_level, clearance), strict=True):
        places = len(figure.partition(".")[2])
        assert abs(float(figure) - measured) <= 0.5 / 10**places + 1e-9, f"{measured} is printed as {figure}"
    assert f"Follow the Hidden Key · difficulty {figures[0]}" in puzzle.frame(0).texts
    assert any(f"difficulty {figures[0]} " in text for text in xray.frame(0).texts)


def answer_by_reading(printed):
    """Follows the keys through the printed list of moves."""
    places = dict(re.findall(r"key (\w+) starts under cup (\d+)", printed))
    for name, rest in re.findall(r"(swap|turn|hand off) ([^,\n]+)", printed):
        cups = re.findall(r"\d+", rest)
        goes_to = {cups[0]: cups[1]} if name == "hand off" else dict(zip(cups, cups[1:] + cups[:1]))
        places = {key: goes_to.get(cup, cup) for key, cup in places.items()}
    return places


def check_peek(puzzle, xray, printed, request):
    """Checks when the peek is and what it shows. That each key is at its own cup is left to `Guest`."""
    begun = shuffle_begins_ms(request)
    breaks = [move.end for cup in puzzle.descendants() for move in cup.motions if not move.holds]
    rise = min(end for end in breaks if end - begun >= request.seconds * 500)
    up = rise + LIFT_MS
    down = up + showing_ms(request)
    covered = down + LIFT_MS
    [listed] = re.findall(r"([\d.]+) s  peek", printed)
    assert abs(float(listed) - (rise - begun) / 1000) <= 0.05 + 1e-9, "the sheet has the wrong time"

    for picture in (puzzle, xray):
        start, resting = picture.frame(0), picture.frame(begun - 1)
        for time in range(0, running_ms(request), 25):
            frame = picture.frame(time)
            assert ("Take a peek!" in frame.texts) == (rise <= time < covered), f"the headline is wrong at {time}"
            if rise <= time < covered:
                assert frame.keys.keys() == start.keys.keys(), f"a key is missing from the peek at {time}"
            if up <= time <= down:
                assert frame.cups == start.cups, f"a cup isn't up at {time}"
            if covered <= time <= covered + SETTLE_MS:
                assert frame.cups == resting.cups, f"a cup isn't resting at {time}"


class Guest:
    """Follows every cup and key through a puzzle, a frame at a time."""

    def __init__(self, first, diameter):
        self.last, self.diameter = first, diameter
        self.cups = first.cups  # Each cup keeps its index here, wherever it goes.
        self.places = [first.texts[str(number)] for number in range(1, len(first.cups) + 1)]
        self.holders = {letter: cup_over(at, first.cups) for letter, at in first.keys.items()}

        # For each key: where it was last seen, and whether its cup has stood at another place since.
        self.seen_at, self.has_moved = {}, {}

        # How many times a key has been seen well clear of every cup.
        self.passing_frames = 0

    def see(self, frame, time):
        self.follow_cups(frame, time)
        for letter in self.holders:
            self.follow_key(letter, frame, time)
        assert len(set(self.holders.values())) == len(self.holders), f"two keys share a cup at {time}"
        self.last = frame

    def follow_cups(self, frame, time):
        cups = [nearest(frame.cups, cup) for cup in self.cups]
        assert len(set(cups)) == len(frame.cups) == len(self.cups), f"a cup is lost at {time}"
        assert all(abs(a - b) < self.diameter / 2 for a, b in zip(self.cups, cups)), f"a jump at {time}"
        assert all(abs(a - b) >= self.diameter for i, a in enumerate(cups) for b in cups[:i]), f"an overlap at {time}"
        self.cups = cups

    def follow_key(self, letter, frame, time):
        at, was_at, cup = frame.keys.get(letter), self.last.keys.get(letter), self.cup_of(letter)
        if at is not None and was_at is None:
            assert is_under(at, cup), f"key {letter} appears elsewhere at {time}"
        elif at is not None:
            assert abs(at - was_at) < self.diameter / 2, f"key {letter} jumps at {time}"
            self.passing_frames += all(abs(at - other) > self.diameter * 0.8 for other in self.cups)
        elif was_at is not None:
            cover = nearest(self.cups, was_at)
            assert abs(cover - was_at) < 5, f"key {letter} vanishes in the open at {time}"
            self.holders[letter] = self.cups.index(cover)
            self.seen_at[letter], self.has_moved[letter] = was_at, False
        else:
            place = nearest(self.places, cup)
            self.has_moved[letter] |= abs(place - cup) < 5 and place != nearest(self.places, self.seen_at[letter])

    def cup_of(self, letter):
        return self.cups[self.holders[letter]]

    def check_guess(self, answer):
        assert not self.last.keys, "a key shows while guests are guessing"
        assert all(self.has_moved[key] for key in answer), "a key has stayed where it was seen"
        assert all(self.cup_of(key) == self.last.texts[cup] for key, cup in answer.items()), "the guess is wrong"

    def check_replay(self, replay, time):
        assert replay.cups == self.last.cups, f"the X-ray's cups differ at {time}"
        for letter in self.holders:
            expected = self.last.keys.get(letter, self.cup_of(letter))
            assert abs(replay.keys[letter] - expected) < 0.01, f"the X-ray's key differs at {time}"


def play(guest, puzzle, xray, request, answer):
    """Shows the guest the whole puzzle, and checks how long each part of it takes."""
    assert puzzle.frame(showing_ms(request)) == puzzle.frame(0), "the keys aren't shown for long enough"

    covered_at, asked_at = None, None
    for count in range(1, round(running_ms(request) / FRAME_MS)):
        time = count * FRAME_MS
        frame = puzzle.frame(time)
        guest.see(frame, time)
        if covered_at is None and not frame.keys:
            covered_at = time
        if any(text.startswith("Which cup") for text in frame.texts):
            asked_at = asked_at or time
            guest.check_guess(answer)
        elif asked_at is None:
            guest.check_replay(xray.frame(time), time)
        else:
            assert time - asked_at > PAUSE_SECONDS * 1000 - 2 * FRAME_MS, "the pause is too short"

    assert abs(covered_at - showing_ms(request) - LIFT_MS) < 2 * FRAME_MS, "the keys are shown for the wrong time"
    shuffle_ms = asked_at - covered_at - SETTLE_MS - peek_ms(request)
    assert abs(shuffle_ms - request.seconds * 1000) < 2 * FRAME_MS, "the wrong length"
    check_answer_shows(frame, answer)
    check_answer_shows(xray.frame(time), answer)


def check_answer_shows(end, answer):
    assert end.keys == {key: end.texts[cup] for key, cup in answer.items()}
    assert all(cup.imag < key.imag - 50 for key in end.keys.values() for cup in end.cups if is_under(key, cup))


def watch(cup_count, key_count, seconds, difficulty, seed, peek=False):
    """Returns how many handoffs the round had."""
    request = Request(cup_count, key_count, seconds, difficulty, seed, peek)
    printed, answer = make_round(request)
    puzzle, xray = load("puzzle.svg"), load("xray.svg")
    diameter = 2 * cup_radius(puzzle.element)
    assert 0.95 * CUP_SIZE < diameter <= CUP_SIZE
    assert answer_by_reading(printed) == answer
    check_score(puzzle, xray, printed, difficulty)
    if peek:
        check_peek(puzzle, xray, printed, request)

    guest = Guest(puzzle.frame(0), diameter)
    assert len(guest.cups) == cup_count and len(guest.holders) == key_count == len(answer)
    play(guest, puzzle, xray, request, answer)

    # Each handoff's key is well clear of every cup for at least a tenth of a second.
    handoffs = printed.count("hand off")
    assert guest.passing_frames >= 6 * handoffs and (guest.passing_frames > 0) == (handoffs > 0)
    return handoffs


handoffs = 0
for difficulty in range(1, 11):
    handoffs += watch(2 + difficulty % 7, 1 + difficulty % 2, 10, difficulty, seed=difficulty)
for cup_count, key_count in [(2, 1), (2, 2), (3, 1), (3, 3), (5, 4), (12, 3), (30, 27)]:
    handoffs += watch(cup_count, key_count, 6, 10, seed=cup_count)
for cup_count, seed in [(9, 24), (5, 17)]:  # These could once be won by looking away.
    handoffs += watch(cup_count, 1, 15, 1, seed)
assert handoffs >= 10

watch(3, 1, 10, 3, seed=28, peek=True)  # A handoff ends exactly at half.
watch(4, 2, 12, 2, seed=5, peek=True)  # A handoff is under way at half.
watch(6, 6, 8, 5, seed=2, peek=True)
watch(12, 3, 6, 10, seed=12, peek=True)
watch(5, 1, 15, 2, seed=1, peek=True)  # In the seed's usual round, the key stays where the peek shows it.
watch(9, 5, 10, 1, seed=221, peek=True)  # So does one of these.
