#!/usr/bin/env python3
"""Checks that Chromium plays the saved pictures as player.py does.

guest.py sees only what player.py shows it, so its findings depend on this.
"""
from browser import chromium
from host import Request, make_round, running_ms
from player import check_seen, load


def compare(browser, path, length_ms):
    # Every change is at a whole millisecond, where the browser's rounding could go either way.
    times = [time + 0.5 for time in range(0, length_ms, 37)]
    picture = load(path)
    browser.open(path)
    for time, seen in zip(times, browser.frames(times), strict=True):
        check_seen(seen, picture.frame(time), f"in {path} at {time}")


handoffs = 0
with chromium() as browser:
    for request in [Request(2, 1, 10, 1, seed=1), Request(5, 2, 10, 5, seed=2), Request(12, 7, 10, 10, seed=3),
                    Request(4, 2, 12, 2, seed=5, peek=True)]:
        handoffs += make_round(request).text.count("hand off")
        for path in ("puzzle.svg", "xray.svg"):
            compare(browser, path, running_ms(request))
assert handoffs > 0
