#!/usr/bin/env python3
"""Measures the cutting drawing and the list of gels against the picture of the same row.

It knows only what the built program writes. The stone is whatever the picture's strokes cover.
"""
import cmath
import collections
import itertools
import math
import os
import random
import re
import xml.etree.ElementTree as xml

from helpers import SVG, random_opening, read_segments, running

UNITS = {"mm": (1, "mm"), "cm": (10, "mm"), "m": (1000, "mm"), "in": (1, "in"), "ft": (12, "in")}


def box_around(points):
    xs, ys = [point.real for point in points], [point.imag for point in points]
    return min(xs), min(ys), max(xs), max(ys)


def extremes_of(segment):
    """Its ends, and wherever else it may reach furthest to a side, up or down."""
    ways = [1, 1j, -1, -1j] if segment.radius else []
    return [segment.start, segment.end] + [segment.nearest(segment.centre + way * segment.radius) for way in ways]


def angle_along(segment, target):
    """The angle that the segment sweeps, as seen from the target."""
    angle = cmath.phase((segment.end - target) / (segment.start - target))
    is_in_bulge = segment.radius and abs(target - segment.centre) < segment.radius and angle * segment.turn < 0
    return angle + math.copysign(math.tau, segment.turn) if is_in_bulge else angle


def grown(box, margin):
    return box[0] - margin, box[1] - margin, box[2] + margin, box[3] + margin


def box_at(point, margin=0):
    return grown((point.real, point.imag) * 2, margin)


def overlap(a, b):
    return a[0] <= b[2] and b[0] <= a[2] and a[1] <= b[3] and b[1] <= a[3]


class Grid:
    """Finds the things whose boxes are near another, without looking at them all."""

    def __init__(self, things, box_of, whole):
        self.things, self.boxes = things, [box_of(thing) for thing in things]
        self.side = (whole[2] - whole[0]) / math.sqrt(1 + len(things) / 20)
        self.cells = collections.defaultdict(list)
        for at, box in enumerate(self.boxes):
            for cell in self.cells_under(box):
                self.cells[cell].append(at)

    def cells_under(self, box):
        left, bottom, right, top = (math.floor(length / self.side) for length in box)
        return itertools.product(range(left, right + 1), range(bottom, top + 1))

    def near(self, box):
        found = {at for cell in self.cells_under(box) for at in self.cells[cell]}
        return [self.things[at] for at in sorted(found) if overlap(self.boxes[at], box)]


class Outline:
    def __init__(self, path):
        self.element = path
        self.segments = [segment for segment in read_segments(path) if segment.start != segment.end]
        self.start, self.end = self.segments[0].start, self.segments[-1].end
        self.box = box_around([point for segment in self.segments for point in extremes_of(segment)])

    def holds(self, target):
        if not overlap(self.box, box_at(target)):
            return False
        closing = cmath.phase((self.start - target) / (self.end - target))
        return abs(sum(angle_along(segment, target) for segment in self.segments) + closing) > math.pi

    def room(self, target):
        return min(segment.distance(target) for segment in self.segments) * (1 if self.holds(target) else -1)

    def holds_disc(self, radius):
        """It's false if the disc doesn't fit, and true if one that's a hundredth larger does."""
        left, bottom, right, top = self.box
        side = max(right - left, top - bottom)
        waiting = collections.deque([(complex(left + right, bottom + top) / 2, side)])
        while waiting:
            middle, side = waiting.popleft()
            room = self.room(middle)
            if room >= radius:
                return True
            if room + side / math.sqrt(2) >= 1.01 * radius:
                waiting += [(middle + way * side / 4, side / 2) for way in [1 + 1j, 1 - 1j, -1 + 1j, -1 - 1j]]
        return False


class Picture:
    """One window of the picture."""

    def __init__(self, group, colours):
        panes = [Outline(path) for path in group.find(SVG + "g[@class='glass']")]
        self.frame, self.colours = panes[0], colours
        self.glass = self.index(panes)
        self.strokes = [
            (segment, float(layer.get("stroke-width")) / 2)
            for layer in group.iterfind(f".//{SVG}g[@class='bars']")
            for path in layer
            for segment in Outline(path).segments
        ]
        self.stone = Grid(self.strokes, lambda stroke: grown(box_around(extremes_of(stroke[0])), stroke[1]), self.frame.box)
        x, y, width, height = (float(group.find(SVG + "rect").get(name)) for name in ["x", "y", "width", "height"])
        self.sill = (x, -y - height, x + width, -y)

    def index(self, outlines):
        return Grid(outlines, lambda outline: outline.box, self.frame.box)

    def room(self, target, reach):
        """The distance to the stone, which is negative in it. Beyond `reach`, it may be too large."""
        strokes = self.stone.near(box_at(target, reach))
        left, bottom, right, top = self.sill
        across, up = max(left - target.real, target.real - right), max(bottom - target.imag, target.imag - top)
        to_sill = math.hypot(across, up) if min(across, up) > 0 else max(across, up)
        return min([to_sill] + [segment.distance(target) - half for segment, half in strokes])

    def colour(self, target):
        return self.colours[holding(self.glass, target)[-1].element.get("fill")]


def holding(outlines, target):
    return [outline for outline in outlines.near(box_at(target)) if outline.holds(target)]


def meetings(a, b):
    """Where the whole lines or circles of two segments meet."""
    a, b = sorted([a, b], key=lambda segment: segment.radius)
    if a.radius:
        apart = b.centre - a.centre
        if not apart:
            return []
        along = apart / abs(apart) * 1j
        foot = a.centre + apart * (abs(apart) ** 2 + a.radius**2 - b.radius**2) / (2 * abs(apart) ** 2)
    else:
        along = (a.end - a.start) / abs(a.end - a.start)
        if not b.radius:
            first, last = ((b.start - a.start) / along).imag, ((b.end - a.start) / along).imag
            return [b.at(first / (first - last))] if first != last else []
        foot = a.start + along * ((b.centre - a.start) / along).real
    square = b.radius**2 - abs(foot - b.centre) ** 2
    return [foot + way * along * math.sqrt(square) for way in [1, -1]] if square > 0 else []


def check_outline(outline, picture, slack):
    """It's closed, doesn't cross itself, and runs all the way along the edge of the stone."""
    assert outline.element.get("d").endswith("Z") and outline.start == outline.end, "an outline isn't closed"
    for a, b in itertools.combinations(outline.segments, 2):
        for point in meetings(a, b):
            is_joint = any(abs(point - end) < slack for end in {a.start, a.end} & {b.start, b.end})
            assert is_joint or a.distance(point) + b.distance(point) > slack / 1e4, "an outline crosses itself"
    for segment, share in itertools.product(outline.segments, [0, 0.03, 0.25, 0.5, 0.75, 0.97]):
        assert abs(picture.room(segment.at(share), slack)) < slack, "an outline leaves the stone's edge"


def check_no_glass_left(holes, picture, radius):
    """Wherever a disc of this radius fits, beside a bar or amid an outline's corners, it's in a hole."""
    spots = [sum(segment.end for segment in pane.segments) / len(pane.segments) for pane in picture.glass.things]
    for (segment, half), share, side in itertools.product(picture.strokes, [0.1, 0.3, 0.5, 0.7, 0.9], [1, -1]):
        spots.append(segment.at(share, side * (half + 1.5 * radius)))
    cut = picture.index(holes)
    for spot in spots:
        if picture.room(spot, radius) > radius and picture.frame.holds(spot):
            assert holding(cut, spot), "some glass isn't cut"


def read_drawing(text, picture_root):
    """Returns each window's holes, its edge and its numbers."""
    root = xml.fromstring(text)
    assert root.attrib == picture_root.attrib, "the drawing isn't the picture's size"
    *groups, numbers = root.findall(SVG + "g")
    assert numbers.get("class") == "numbers" and numbers.get("fill") == "#0000ff"
    windows = []
    for group, labels, pictured in zip(groups, numbers, picture_root.findall(SVG + "g"), strict=True):
        assert group.get("transform") == labels.get("transform") == pictured.get("transform"), "a window has moved"
        assert [group.get(name) for name in ["class", "fill", "stroke"]] == ["window", "none", "#000000"]
        assert [path.get("class") for path in group] == ["hole"] * len(labels) + ["edge"]
        assert [label.text for label in labels] == [str(at + 1) for at in range(len(labels))]
        *holes, edge = map(Outline, group)
        windows.append((holes, edge, labels))
    return windows


def middle_of(label):
    return complex(float(label.get("x")), 0.35 * float(label.get("font-size")) - float(label.get("y")))


def check_holes(holes, labels, picture, slack):
    cut = picture.index(holes)
    for hole, label in zip(holes, labels):
        check_outline(hole, picture, slack)
        middle, size = middle_of(label), float(label.get("font-size"))
        assert hole.room(middle) > size * abs(0.64 * len(label.text) + 1.17j) / 2 > 0, "a number doesn't fit"
        assert picture.room(middle, slack) > -slack, "a hole is in the stone"
        assert picture.frame.holds(middle) and holding(cut, middle) == [hole], "holes overlap"


def check_thickness(holes, picture, min_bar, slack):
    """Behind each point of a hole's outline, the stone holds a disc that's as wide as the least bar."""
    cut = picture.index(holes)
    for hole in holes:
        for segment, share in itertools.product(hole.segments, [0.1, 0.5, 0.9]):
            centre = segment.at(share, -min_bar / 2)
            for other in cut.near(box_at(centre, min_bar / 2)):
                assert other.room(centre) < slack - min_bar / 2, "a bar is cut too thin"


def check_edge(edge, picture, slack):
    check_outline(edge, picture, slack)
    top = picture.frame.box[3] + max(half for _, half in picture.strokes)
    assert all(abs(a - b) < slack for a, b in zip(edge.box, picture.sill[:3] + (top,))), "the edge misses some stone"


def check_choice(holes, all_holes, picture, cutter, slack):
    """Exactly the holes that hold the cutter are cut, and they keep their whole shape."""
    cut, kept = picture.index(holes), 0
    for hole in all_holes:
        if any(all(abs(a - b) < slack for a, b in zip(hole.box, other.box)) for other in cut.near(hole.box)):
            kept += 1
            assert hole.holds_disc(0.989 * cutter / 2 - slack), "the cutter doesn't fit in a hole"
        else:
            assert not hole.holds_disc(cutter / 2 + slack), "a hole that holds the cutter is left solid"
    assert kept == len(holes), "a hole has lost its shape"


def check_lines(lines, holes, labels, picture, to_cut, places, slack):
    assert [line[1] for line in lines] == [label.text for label in labels], "the list and the drawing differ"
    for (_, _, glass, *figures), hole, label in zip(lines, holes, labels):
        assert glass == picture.colour(middle_of(label)), "a gel is the wrong colour"
        left, bottom, right, top = hole.box
        for figure, length in zip(figures, [(left + right) / 2, top - picture.sill[3], right - left, top - bottom], strict=True):
            assert re.fullmatch(rf"(?!-0\.0*$)-?(0|[1-9]\d*)\.\d{{{places}}}", figure), "a figure is badly written"
            assert abs(float(figure) - length * to_cut) < 0.5 / 10**places + slack * to_cut, "a figure is wrong"
    order = [(-float(line[4]), float(line[3])) for line in lines]
    assert order == sorted(order), "the holes are out of order"
    sides = [sorted((line[2], way * float(line[3]), *line[4:]) for line in lines) for way in [1, -1]]
    assert sides[0] == sides[1], "mirrored holes differ"


def called_solid(output):
    """The windows that the program warned would stay solid."""
    return [int(window) for line in output.warnings for window in re.findall(r"window (\d+) stays solid", line)]


def check_row(openings, bar, pane, seed, unit="mm", scale=1, cutter=None, min_bar=None):
    """`cutter` is before scaling. Returns how many holes there are in all, and how many are cut."""
    slack = 0.001 * min(bar, pane)
    to_cut, symbol = UNITS[unit][0] / scale, UNITS[unit][1]
    real_cutter = cutter / scale if cutter else None
    with running(openings, bar=bar, pane=pane, seed=seed, unit=unit, scale=scale, min_bar=min_bar) as run:
        root = xml.fromstring(run().text)
        for name, length in zip(["width", "height"], root.get("viewBox").split()[2:]):
            assert abs(float(root.get(name).removesuffix(symbol)) / to_cut - float(length)) < slack, "the size is wrong"
        colours = {}
        for gradient in root.iter(SVG + "radialGradient"):
            colours[f"url(#{gradient.get('id')})"] = colours[gradient[1].get("stop-color")] = gradient.get("id")
        listed, drawn = run(list=True, cutter=real_cutter), run(cut=True, cutter=real_cutter)
        heading, *lines = [line.split(",") for line in listed.text.splitlines()]
        assert heading == ["window", "hole", "glass", "x", "top", "width", "height"]
        assert [int(line[0]) for line in lines] == sorted(int(line[0]) for line in lines)

        # The finest cutter shows all the holes, from which the real one chooses.
        finest = read_drawing(run(cut=True, cutter=5 * slack / scale).text, root)
        chosen = read_drawing(drawn.text, root)
        solid = [at + 1 for at, (holes, _, _) in enumerate(chosen) if not holes]
        assert called_solid(drawn) == called_solid(listed) == solid, "the wrong windows are called solid"
        for at, group in enumerate(root.findall(SVG + "g")):
            picture = Picture(group, colours)
            (all_holes, _, all_labels), (holes, edge, labels) = finest[at], chosen[at]
            check_holes(all_holes, all_labels, picture, slack)
            check_no_glass_left(all_holes, picture, 4 * slack)
            if min_bar:
                check_thickness(all_holes, picture, min_bar, slack)
            check_edge(edge, picture, slack)
            check_choice(holes, all_holes, picture, cutter or pane / 10, slack)
            own = [line for line in lines if line[0] == str(at + 1)]
            check_lines(own, holes, labels, picture, to_cut, 1 if symbol == "mm" else 2, slack)
    return sum(len(holes) for holes, _, _ in finest), len(lines)


def random_row(seed):
    rng = random.Random(seed)
    size = rng.choice([30, 2400, 1e7])
    openings = [random_opening(rng, size, least_legs=0) for _ in range(2)]

    # Half of the rows have bars that are thicker than the pane, which can part a foil's lobes.
    bar, pane = rng.choice([((0.8, 3), (0.5, 1.3)), ((0.7, 1.3), (1.3, 2.5))])
    bar, pane = size / 10 ** rng.uniform(*bar), size / 10 ** rng.uniform(*pane)
    cutter = rng.choice([None, pane, pane * rng.uniform(0.05, 1)])
    return openings, bar, pane, seed, rng.choice(list(UNITS)), rng.choice([1, 12.5, 25]), cutter


def thickened_row(seed):
    """A random row whose least bar is as thick as its main bars, or thickens a level below them."""
    row, rng = random_row(seed), random.Random(-seed)
    return *row, row[1] * rng.choice([1, rng.uniform(0.6, 1), rng.uniform(0.36, 0.6), rng.uniform(0.22, 0.36)])


def main():
    # Roses within roses, a circle on a light's tip, and one that's wedged on the axis.
    counts = [check_row([(240, 400, 1)], bar=1, pane=6, seed=1)]
    counts += [check_row([(600, 478, 0)] * 2, bar=8.8, pane=23, seed=81)]
    counts += [check_row([(20, 10, 0)] * 3 + [(300, 150, 0)], bar=0.5, pane=3, seed=574402)]

    # These bars part the lobes of foils of four and of five, and leave some glass in their middles.
    counts += [check_row([(width, 400, 1) for width in [180, 200, 220, 240]], bar=28, pane=0.5, seed=1)]
    counts += [check_row(*random_row(seed)) for seed in range(int(os.environ.get("ROWS", 60)))]
    counts += [check_row([(2400, 4600, 1)], bar=50, pane=150, seed=3, min_bar=15)]
    counts += [check_row(*thickened_row(1000 + seed)) for seed in range(int(os.environ.get("ROWS", 24)))]

    # The cutters have to leave some holes solid, or their choice wasn't tried.
    found, cut = map(sum, zip(*counts))
    assert 3000 < cut < found - 1000, (found, cut)


if __name__ == "__main__":
    main()
