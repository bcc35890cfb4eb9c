"""Runs the built program, $PROGRAM, as a host would."""
import os
import re
import subprocess
from collections import namedtuple

PAUSE_SECONDS = 2

Request = namedtuple("Request", "cups keys seconds difficulty seed peek", defaults=[False])

# `answer` has the number of each key's cup, by the key's letter.
Sheet = namedtuple("Sheet", "text answer")


def peek_ms(request):
    """How long the shuffle stops for: the cups rise, stay up, come down and rest."""
    return 500 + (2500 + 500 * request.keys) + 500 + 600 if request.peek else 0


def running_ms(request):
    """Long enough for either picture to finish."""
    return (request.seconds + request.keys + PAUSE_SECONDS + 6) * 1000 + peek_ms(request)


def make_round(request):
    """Saves puzzle.svg and xray.svg in this folder, and returns what was printed."""
    options = "-c {} -k {} -l {} -d {} -s {} -p {}".format(*request[:5], PAUSE_SECONDS) + " --peek" * request.peek
    print(options, flush=True)
    text = subprocess.check_output([os.environ["PROGRAM"], "--answer", *options.split()], text=True)
    return Sheet(text, answer=dict(re.findall(r"key (\w+) ends under cup (\d+)", text)))


def make_game(options):
    print(options, flush=True)
    subprocess.check_output([os.environ["PROGRAM"], *options.split()])
