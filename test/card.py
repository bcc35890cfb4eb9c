#!/usr/bin/env python3
"""Prints the guests' card in Chromium, and looks at how it's laid out."""
import base64
import itertools
import re

from browser import Box, chromium
from host import make_game

PIXELS_PER_MM = 96 / 25.4
COLORS = ["gold", "blue", "pink", "white", "orange"]

# Few printers can reach the outermost centimeter.
PRINTABLE = Box("", *(mm * PIXELS_PER_MM for mm in (10, 10, 200, 287)))


def check_it_prints_on_one_page(browser):
    # The first leaves the paper to the card, and the second is a printer with margins of its own.
    for settings in [{"preferCSSPageSize": True}, {"paperWidth": 8.27, "paperHeight": 11.69, "marginTop": 0.5}]:
        pdf = base64.b64decode(browser.send("Page.printToPDF", **settings)["data"])
        [points] = re.findall(rb"/MediaBox \[0 0 (\S+) (\S+)\]", pdf)
        assert [round(float(each) / 72 * 25.4) for each in points] == [210, 297]


def check(browser, rounds, keys):
    make_game(f"--rounds {rounds} -k {keys} -s 1")
    with open("card.svg") as card:
        assert set(re.findall(r"(?:fill|stroke)='([^']*)'", card.read())) == {"#000", "#fff", "none"}

    browser.open("card.svg")
    check_it_prints_on_one_page(browser)
    [words], [boxes], [[line]] = (browser.boxes([0], each) for each in ("text", "rect[fill=none]", "path"))
    assert all(each.is_inside(PRINTABLE) for each in [*words, *boxes, line])
    for writing, other in [*itertools.combinations(words, 2), *itertools.product(words, boxes)]:
        assert not writing.overlaps(other), f"{writing} runs into {other}"

    said = {writing.text: writing for writing in words}
    assert "One point for each key you find" in said
    assert said["Name"].right <= line.left and said["Name"].top < line.top < said["Name"].bottom + 10

    def boxes_at(row, heading):
        x, y = (said[heading].left + said[heading].right) / 2, (said[row].top + said[row].bottom) / 2
        return [box for box in boxes if Box("", x, y, x, y).is_inside(box)]

    for row in map(str, range(1, rounds + 1)):
        for letter, color in zip("ABCDE", COLORS[:keys]):
            assert len(boxes_at(row, letter)) == 1 and boxes_at(row, letter) == boxes_at(row, color)
        assert len(boxes_at(row, "Points")) == 1
    assert len(boxes_at("Total", "Points")) == 1 and len(boxes) == rounds * (keys + 1) + 1


with chromium() as browser:
    for rounds, keys in [(1, 1), (5, 2), (12, 5)]:
        check(browser, rounds, keys)
