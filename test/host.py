"""Runs the built program, $PROGRAM, as a host would, and says when its pictures should do what."""
import os
import re
import subprocess
from collections import namedtuple

PAUSE_SECONDS = 2

# The times here are the ones in NOTES.md. These are for the cups to rise or come down, and to rest.
LIFT_MS, SETTLE_MS = 500, 600

Request = namedtuple("Request", "cups keys seconds difficulty seed peek", defaults=[False])

# `answer` has the number of each key's cup, by the key's letter.
Sheet = namedtuple("Sheet", "text answer")


def showing_ms(request):
    """How long the cups stay up, at the start or in a peek."""
    return 2500 + 500 * request.keys


def shuffle_begins_ms(request):
    return showing_ms(request) + LIFT_MS + SETTLE_MS


def shuffle_ends_ms(request):
    return shuffle_begins_ms(request) + 1000 * request.seconds + peek_ms(request)


def peek_ms(request):
    """How long the shuffle stops for: the cups rise, stay up, come down and rest."""
    return LIFT_MS + showing_ms(request) + LIFT_MS + SETTLE_MS if request.peek else 0


def running_ms(request):
    """Long enough for either picture to finish."""
    return (request.seconds + request.keys + PAUSE_SECONDS + 6) * 1000 + peek_ms(request)


def make_round(request):
    """Saves puzzle.svg and xray.svg in this folder, and returns what was printed."""
    options = "-c {} -k {} -l {} -d {} -s {} -p {}".format(*request[:5], PAUSE_SECONDS) + " --peek" * request.peek
    print(options, flush=True)
    text = subprocess.check_output([os.environ["PROGRAM"], "--answer", *options.split()], text=True)
    return Sheet(text, answer=dict(re.findall(r"key (\w+) ends under cup (\d+)", text)))


def make_game(options):
    print(options, flush=True)
    subprocess.check_output([os.environ["PROGRAM"], *options.split()])
