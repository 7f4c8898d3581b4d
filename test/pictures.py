"""Reads an SVG picture for the audit as a person would: by where each shape ends up on the page,
and not by its place in the file."""
import itertools
import math
import re
import xml.etree.ElementTree as ElementTree
from collections import namedtuple

import font
from solver import OUTSIDE

INK, GRAY, RED = "#24323f", "#6b7680", "#c2432e"
BLUE, DEEP_BLUE, GOLD = "#62b6e2", "#17638f", "#f4b73f"

Point = namedtuple("Point", "x y")
Jug = namedtuple("Jug", "left right rim floor size level color labels")
Badge = namedtuple("Badge", "picture color is_crossed_out label")


def corners(path):
    """Returns the point that each of a path's commands ends at."""
    x, y, points = 0, 0, []
    for command, arguments in re.findall(r"([A-Za-z])([^A-Za-z]*)", path):
        if command == "z":
            continue
        values = [float(word) for word in arguments.split()]
        from_x, from_y = (x, y) if command.islower() else (0, 0)
        if command in "Hh":
            x = from_x + values[0]
        elif command in "Vv":
            y = from_y + values[0]
        else:
            x, y = from_x + values[-2], from_y + values[-1]
        points.append((x, y))
    return points


class Box(namedtuple("Box", "left top right bottom")):
    def contains(self, other):
        return (self.left <= other.left and other.right <= self.right
                and self.top <= other.top and other.bottom <= self.bottom)

    def overlaps(self, other):
        return (self.left < other.right and other.left < self.right
                and self.top < other.bottom and other.top < self.bottom)


class Shape:
    def __init__(self, element, origin, zoom):
        self.tag, self.text, self.get = element.tag.split("}")[1], element.text, element.get
        self.zoom = zoom
        x = float(self.get("x") or self.get("cx") or 0)
        y = float(self.get("y") or self.get("cy") or 0)
        if self.tag == "path":
            points = corners(self.get("d"))
        elif self.tag == "rect":
            points = [(x, y), (x + float(self.get("width")), y + float(self.get("height")))]
        else:
            points = [(x, y)]
        self.points = [Point(origin.x + zoom * x, origin.y + zoom * y) for x, y in points]
        self.x, self.y = self.points[0]

    def encloses(self, other):
        low, high = self.points
        return all(low.x <= x <= high.x and low.y <= y <= high.y for x, y in other.points)

    def box(self):
        """Returns the space that the shape takes up, leaving out the bulge of a path's curves."""
        if self.tag == "text":
            size = int(self.get("font-size")) * self.zoom
            width = font.width(self.text, size, int(self.get("font-weight")))
            left = self.x - width * {"start": 0, "middle": 0.5, "end": 1}[self.get("text-anchor")]
            top = self.y - font.ASCENT * size
            return Box(left, top, left + width, top + size)
        xs, ys = zip(*self.points)
        reach = (float(self.get("r", 0)) + float(self.get("stroke-width", 0)) / 2) * self.zoom
        sideways = 0 if self.get("stroke-dasharray") else reach  # A row of blocks has square ends.
        return Box(min(xs) - sideways, min(ys) - reach, max(xs) + sideways, max(ys) + reach)


def shapes_in(group, origin=Point(0, 0), zoom=1):
    for element in group:
        if element.tag.endswith("}g"):
            transform = re.fullmatch(r"(?:translate\((\S+) (\S+)\))? ?(?:scale\((\S+)\))?",
                                     element.get("transform"))
            x, y, scale = (float(value or 0) for value in transform.groups())
            inner_origin = Point(origin.x + zoom * x, origin.y + zoom * y)
            yield from shapes_in(element, inner_origin, zoom * (scale or 1))
        elif not element.tag.endswith("}title"):
            yield Shape(element, origin, zoom)


def read(path):
    root = ElementTree.parse(path).getroot()
    paper, *shapes = shapes_in(root)
    assert paper.points == [(0, 0), (int(root.get("width")), int(root.get("height")))]
    assert root.get("viewBox") == f"0 0 {root.get('width')} {root.get('height')}"
    assert all(paper.encloses(shape) for shape in shapes)
    scene = Scene(sorted(shapes, key=lambda shape: (shape.y, shape.x)))
    scene.check_text_fits(paper)
    return scene


class Scene:
    """A picture or a part of one, with its shapes in reading order."""

    def __init__(self, shapes):
        self.shapes = shapes

    def find(self, tag, **attributes):
        return [shape for shape in self.shapes if shape.tag == tag
                and all(shape.get(name) == value for name, value in attributes.items())]

    def texts(self):
        return [shape.text for shape in self.find("text")]

    def check_text_fits(self, paper):
        """All text is on the paper, is wholly in or out of each panel and round sign, and touches
        no other text and no drawing. Only a crossed-out number may have a line through it."""
        frames = [shape.box() for shape in self.find("rect", fill="white") + self.find("circle")]
        drawings = [shape.box() for shape in self.find("path", opacity=None) + self.waters()]
        texts = [(text.text, text.box()) for text in self.find("text")]
        for words, box in texts:
            assert paper.box().contains(box), f"{words!r} runs off the paper"
            assert all(frame.contains(box) for frame in frames if frame.overlaps(box)), \
                f"{words!r} runs out of its frame"
            assert not any(map(box.overlaps, drawings)), f"{words!r} runs into a drawing"
        for (words, box), (other_words, other) in itertools.combinations(texts, 2):
            assert not box.overlaps(other), f"{words!r} runs into {other_words!r}"

    def panels(self):
        panels = [Scene([shape for shape in self.shapes if frame.encloses(shape)])
                  for frame in self.find("rect", fill="white")]
        assert sum(len(panel.waters()) for panel in panels) == len(self.waters())
        return panels

    def waters(self):
        return [rect for rect in self.find("rect") if rect.get("class") == "water"]

    def jugs(self, largest):
        """Returns the jugs from left to right, with their heights turned into liters."""
        outlines = sorted(self.find("path", stroke=INK), key=lambda shape: shape.x)
        waters = sorted(self.waters(), key=lambda shape: shape.x)
        assert len(outlines) == len(waters)
        jugs = []
        for outline, water in zip(outlines, waters):
            _lip, (left, rim), _, (_, floor), _, _, (right, right_rim) = outline.points[:7]
            assert 0 <= rim - right_rim <= 3 * outline.zoom
            assert water.x == left and water.points[1] == (right, floor)
            liter = 144 // largest * outline.zoom
            labels = [label.text for label in self.find("text")
                      if label.x == (left + right) / 2 and 0 < label.y - floor < 40 * label.zoom]
            size, level = (floor - rim) / liter, (floor - water.y) / liter
            jugs.append(Jug(left, right, rim, floor, size, level, water.get("fill"), labels))

        # Heights can only be compared if the jugs are equally wide, and stand side by side.
        assert len({(jug.right - jug.left, jug.floor) for jug in jugs}) == 1
        assert all(jug.right < neighbor.left for jug, neighbor in zip(jugs, jugs[1:]))
        return jugs

    def flow(self, largest):
        """Returns where the arrow takes water from and where to, or None if there's no arrow."""
        streams, heads = self.find("path", stroke=DEEP_BLUE), self.find("path", fill=DEEP_BLUE)
        if not streams and not heads:
            return None
        [stream], [head] = streams, heads
        start, end = stream.points[0], stream.points[-1]
        tip, *base = head.points
        assert end.x == tip.x and all(corner.y <= end.y < tip.y for corner in base)

        # The stream never doubles back, and never runs through a jug.
        jugs = self.jugs(largest)
        across = [point.x for point in stream.points]
        assert across in (sorted(across), sorted(across, reverse=True))
        for a, b in zip(stream.points, stream.points[1:]):
            assert all(max(a.y, b.y) < jug.rim for jug in jugs
                       if min(a.x, b.x) <= jug.right and jug.left <= max(a.x, b.x))

        def jug_under(point):
            [index] = [index for index, jug in enumerate(jugs)
                       if jug.left < point.x < jug.right and 0 < jug.rim - point.y < 8]
            return index

        is_from_tap = any(math.dist(pipe.points[-1], start) < 8
                          for pipe in self.find("path", stroke=GRAY))
        is_to_drain = any(math.dist(hole.points[0], tip) < 8 for hole in self.find("ellipse"))
        return (OUTSIDE if is_from_tap else jug_under(start),
                OUTSIDE if is_to_drain else jug_under(tip))

    def badges(self):
        """Returns the round signs or numbers from left to right, each with the words below it."""
        badges = []
        for circle in self.find("circle"):
            center, radius = circle.points[0], int(circle.get("r"))
            inside = Scene([shape for shape in self.shapes
                            if all(math.dist(at, center) < radius + 2 for at in shape.points)])
            is_crossed_out = any(math.dist(path.points[0], path.points[-1]) > 2 * radius - 2
                                 for path in inside.find("path"))
            [picture] = inside.texts() or (["drain"] * len(inside.find("ellipse"))
                                           + ["tap"] * bool(inside.find("path", stroke=GRAY)))
            label = " ".join(text.text for text in self.find("text")
                             if text.x == center.x and radius < text.y - center.y < radius + 30)
            color = circle.get("stroke") or circle.get("fill")
            badges.append(Badge(picture, color, is_crossed_out, label))
        return badges

    def bars(self):
        """Returns each row of blocks as the words before it, its blocks and the words after it."""
        rows, pitches = [], set()
        for bar in self.find("path"):
            if bar.get("stroke-dasharray"):
                pitch = sum(map(float, bar.get("stroke-dasharray").split()))
                pitches.add(pitch)
                start, end = bar.points
                before, after = [text for text in self.find("text") if abs(text.y - bar.y) < 10]
                assert before.x < start.x < end.x < after.x
                rows.append((before.text, round((end.x - start.x) / pitch, 1), after.text))
        assert len(pitches) <= 1
        return rows
