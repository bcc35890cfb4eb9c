#!/usr/bin/env python3
"""However --out is spelled, the pictures go to the folder that the system says it names.

The one exception is a link that leads out of the working folder, which the limits in package.stet
don't allow. That has to change nothing, and tell the host what to do.
"""
import itertools
import os
import subprocess
import tempfile
from pathlib import Path

PICTURES = {"": {"puzzle.svg", "xray.svg"}, "--rounds 1": {"card.svg", "round-1.svg", "round-1-xray.svg"}}
ADVICE = "is reached through a link, so give its real path"


def files_below(top):
    return {Path(folder, name) for folder, _, names in os.walk(top) for name in names}


def check(top, spelling, options):
    home = top / "home"
    (home / "party").mkdir(parents=True)
    (top / "usb").mkdir()
    (home / "near").symlink_to("party")
    (home / "away").symlink_to("../usb")
    (home / "party" / "away").symlink_to(top / "usb")
    (home / "unplugged").symlink_to("../stick")

    out = spelling.format(home=home)
    folder = (home / out).resolve()
    command = [os.environ["PROGRAM"], "-c", "3", "-l", "6", "-s", "1", "--out", out, *options.split()]
    before = set(top.rglob("*"))
    result = subprocess.run(command, cwd=home, capture_output=True, text=True)
    if folder.is_relative_to(home) or out.startswith("../usb"):
        assert result.returncode == 0 and result.stderr == "", result
        assert files_below(top) - before == {folder / name for name in PICTURES[options]}, result
    else:
        assert result.returncode == 3 and result.stdout == "" and set(top.rglob("*")) == before, result
        last = result.stderr.splitlines()[-1]
        assert ADVICE in last and Path(out).name in last, result


starts = ["", "./", "{home}/", "../home/", "party/../", "../usb/"]
names = [".", "party", "new", "near", "away", "unplugged"]
middles = ["", "/game", "/./game", "/away"]
endings = ["", "/", "/.", "/./", "//.", "/./."]
for n, parts in enumerate(itertools.product(starts, names, middles, endings)):
    # Rounds and games take turns, in such a way that each ending meets both.
    options = list(PICTURES)[(n + n // len(endings)) % 2]
    with tempfile.TemporaryDirectory(dir=".") as top:
        check(Path(top).resolve(), "".join(parts), options)
print(n + 1, "spellings")
