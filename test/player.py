"""Works out what a saved picture holds at any moment, without a browser."""
import math
import re
import xml.etree.ElementTree as xml
from collections import namedtuple

Frame = namedtuple("Frame", "cups keys texts")
Animation = namedtuple("Animation", "begin end holds values")


def tag(element):
    return element.tag.split("}")[1]


def numbers(text):
    return [float(number) for number in re.findall(r"-?[\d.]+", text)]


def read_animation(element):
    begin = numbers(element.get("begin"))[0]
    end = begin + numbers(element.get("dur"))[0] if element.get("dur") else math.inf
    if tag(element) == "set":
        return Animation(begin, end, False, element.get("to"))
    points = [complex(*numbers(value)) for value in element.get("values").split(";")]
    return Animation(begin, end, element.get("fill") == "freeze", points)


def point_at(animation, time):
    if time >= animation.end:
        return animation.values[-1]
    share = (time - animation.begin) / (animation.end - animation.begin)
    index, part = divmod(share * (len(animation.values) - 1), 1)
    before, after = animation.values[int(index):int(index) + 2]
    return before + (after - before) * part


class Node:
    """An element of a picture. Points are complex numbers, in the coordinates of the table."""

    def __init__(self, element):
        self.element = element
        moved = re.fullmatch(r"translate\([^)]*\)", element.get("transform", ""))
        self.offset = complex(*numbers(moved[0])) if moved else 0
        self.sets = [read_animation(e) for e in element if tag(e) == "set"]
        self.motions = [read_animation(e) for e in element if tag(e) == "animateTransform"]
        self.children = [Node(e) for e in element if tag(e) in ("g", "use", "text")]

    def descendants(self):
        for child in self.children:
            yield child
            yield from child.descendants()

    def draw(self, time, origin, frame):
        element = self.element
        visibility = element.get("visibility")
        for change in self.sets:
            if change.begin <= time < change.end:
                visibility = change.values
        if visibility == "hidden":
            return

        active = [m for m in self.motions if m.begin <= time and (time < m.end or m.holds)]
        latest = max(active, key=lambda motion: motion.begin, default=None)
        at = origin + (point_at(latest, time) if latest else self.offset)
        if tag(element) == "use":
            assert element.attrib == {"href": "#cup"}, "the cups aren't identical"
            frame.cups.append(at)
        elif element.get("class") == "key":
            letter = "".join(element.itertext())
            assert letter not in frame.keys, f"key {letter} is drawn twice"
            frame.keys[letter] = at
        elif tag(element) == "text":
            frame.texts[element.text] = at
        else:
            for child in self.children:
                child.draw(time, at, frame)

    def frame(self, time):
        frame = Frame([], {}, {})
        self.draw(time, 0, frame)
        return frame


def load(path):
    return Node(xml.parse(path).getroot())


def check_seen(seen, frame, moment):
    """Checks that one of `Browser.frames` has the frame's words, keys and cups, in the same places."""
    assert seen["texts"] == list(frame.texts), f"it says {seen['texts']} {moment}"
    assert [letter for letter, _ in seen["keys"]] == list(frame.keys), f"the keys differ {moment}"
    points = seen["cups"] + [point for _, point in seen["keys"]]
    for point, expected in zip(points, frame.cups + list(frame.keys.values()), strict=True):
        assert abs(complex(*point) - expected) < 0.1, f"{point} isn't at {expected} {moment}"
