#!/usr/bin/env python3
"""Measures the picture that the built program writes, and checks the rules in NOTES.md against it.

It knows only the drawn paths, and shares no formula with the program.
"""
import cmath
import math
import os
import random
import re
import xml.etree.ElementTree as xml

from helpers import SVG, Segment, random_opening, read_segments, running


class Shape:
    def __init__(self, path, bar):
        self.bar, self.fill = bar, path.get("fill")
        self.is_rim = self.fill.startswith("#")
        self.segments, self.parts, self.rim = read_segments(path), [], None
        self.arcs = [segment for segment in self.segments if segment.radius]
        assert all(arc.turn > 0 for arc in self.arcs), "an arc bends the wrong way"
        self.is_light = len(self.arcs) < len(self.segments)
        self.is_circle = not self.is_light and len(self.arcs) == 4
        self.lobes = 0 if self.is_circle or len(self.arcs) == 2 else 3 if self.is_light else len(self.arcs) // 2
        ends = [segment.start for segment in self.segments] + ([self.segments[-1].end] if self.is_light else [])
        self.middle = sum(ends) / len(ends)
        self.radius = self.arcs[0].radius
        self.sill = self.segments[0].start.imag
        self.left, self.right = min(end.real for end in ends), max(end.real for end in ends)

    def distance(self, target):
        return min(segment.distance(target) for segment in self.segments)

    def holds(self, target):
        if self.is_circle:
            return abs(target - self.middle) < self.radius
        if target.imag > self.arcs[0].start.imag:
            return all(abs(target - arc.centre) <= arc.radius for arc in self.arcs)
        return self.arcs[-1].end.real < target.real < self.arcs[0].start.real

    def holds_pane(self, size):
        """Whether a disc of this size fits clear of the bar, and in each lobe of a foil."""
        if self.is_light:
            centres = [complex(self.middle.real, self.sill + size / 2)]
            if centres[0].imag > self.arcs[len(self.arcs) // 2].start.imag:
                return False
        else:
            centres = [arc.centre for arc in self.arcs]
        return all(self.distance(centre) >= (size + self.bar) / 2 for centre in centres)


def read_window(group):
    """Returns the frame. A subdivided shape has a rim, which has the parts."""
    layers = [layer for layer in group.iter(SVG + "g") if layer.get("class") == "bars"]
    faces = [layer for layer in group.iter(SVG + "g") if layer.get("class") == "faces"]
    for layer, face in zip(layers, faces, strict=True):
        assert [path.get("d") for path in layer] == [path.get("d") for path in face], "a bar has no face"
        assert 0.5 < float(face.get("stroke-width")) / float(layer.get("stroke-width")) < 1, "a face is wrong"
    drawn = {}
    for level, layer in enumerate(reversed(layers)):
        drawn.update({path.get("d"): (level, float(layer.get("stroke-width"))) for path in layer})
    latest, rims = {}, {}
    for path in group.find(SVG + "g[@class='glass']"):
        level, bar = drawn[path.get("d")]
        shape = Shape(path, bar)
        if shape.is_rim:
            rims[level] = latest[level - 1].rim = shape
        else:
            latest[level] = shape
            if level > 0:
                rims[level].parts.append(shape)
    return latest[0]


def everything_in(shape):
    yield shape
    for part in shape.rim.parts if shape.rim else []:
        yield from everything_in(part)


def check_circle(circle, rim, pane, slack):
    assert rim.holds(circle.middle), "a circle is outside its opening"
    contacts = []
    for other in [rim] + [part for part in rim.parts if part is not circle]:
        assert other is rim or not other.holds(circle.middle), "a circle is inside its neighbour"
        for segment in other.segments:
            nearest = segment.nearest(circle.middle)
            space = abs(nearest - circle.middle) - circle.radius
            assert space > -slack, "a circle crosses an arc"
            if space < slack and all(abs(nearest - known) > circle.radius / 20 for known in contacts):
                contacts.append(nearest)
    if len(contacts) < 3:
        assert rim.is_light and abs(circle.middle.real - rim.middle.real) < slack, "a circle doesn't touch three supports"
        for end in [circle.middle - 1j * circle.radius, circle.middle + 1j * circle.radius]:
            assert any(abs(contact - end) < circle.radius / 20 for contact in contacts), "a circle isn't wedged"
        assert circle.radius < pane + circle.bar + slack, "a circle is wedged where a pair would fit"


def check_lobes(leaf, rim, slack):
    """Each lobe of a foil or a head touches the circle or the arch around it, from inside."""
    for index, lobe in enumerate(leaf.arcs):
        centre = rim.arcs[index // 2].centre if rim.is_light else rim.middle
        assert abs(abs(lobe.centre - centre) + lobe.radius - rim.radius) < slack, "a lobe is loose"


def check_rim(shape, slack):
    """The next level begins at the inner edge of the shape's bar."""
    for segment in shape.rim.segments:
        assert shape.holds(segment.at(0.5)), "a rim is outside its opening"
        for point in [segment.start, segment.at(0.5), segment.end]:
            assert abs(shape.distance(point) - shape.bar / 2) < slack, "a rim doesn't follow its opening"


def check_lights(lights, rim, slack):
    """The lights stand on the sill, side by side from jamb to jamb, and stay under their arch."""
    taken = rim.left
    for light in sorted(lights, key=lambda light: light.left):
        assert abs(light.left - taken) < slack, "the lights don't stand side by side"
        assert abs(light.sill - rim.sill) < slack, "a light doesn't stand on the sill"
        taken = light.right
        for arc in light.arcs:
            for point in [arc.at(0.5), arc.end]:
                assert rim.holds(point) or rim.distance(point) < slack, "a light crosses its arch"
    assert abs(taken - rim.right) < slack, "the lights don't reach the jamb"


def check_mirrored(shape, slack):
    """Everything in an arch has its mirror image across that arch's own axis, with as many lobes."""

    def image(point):
        return complex(2 * shape.middle.real - point.real, point.imag)

    shapes = list(everything_in(shape))
    for one in shapes:
        middle = image(one.middle)
        twins = [other for other in shapes if abs(other.middle - middle) < slack and other.bar == one.bar]
        assert [twin.lobes for twin in twins] == [one.lobes], "mirrored openings differ"
        assert twins[0].fill == one.fill, "mirrored openings have different glass"
        assert abs(twins[0].radius - one.radius) < slack, "mirrored openings have different arcs"
        for segment in one.segments:
            assert twins[0].distance(image(segment.end)) < slack, "a twin isn't a mirror image"


def check_facing_outward(rose, slack):
    """Each foil around a rose's hub has a lobe that points straight away from the hub."""
    for circle in rose.parts:
        outward = circle.middle - rose.middle
        if circle.rim and circle.rim.parts[0].lobes and abs(outward) > slack:
            tip = circle.middle + outward / abs(outward) * circle.rim.radius
            assert circle.rim.parts[0].distance(tip) < slack, "a foil in a rose is turned"


def find_blank(rim, radius, corner, side, is_on_axis=False):
    """Returns the centre of a disc that fits between the rim and its parts, if there is one.

    It searches the square above and to the right of `corner`, or only that square's left edge.
    A square is split until its middle has room, or is so short of room that no point in it can
    have a hundredth to spare.
    """

    def room(shape, spot):
        return shape.distance(spot) * (1 if shape.holds(spot) == (shape is rim) else -1)

    steps = [0, 1j] if is_on_axis else [0, 1j, 1, 1 + 1j]
    waiting = [(corner, side, [rim] + rim.parts)]
    while waiting:
        corner, side, shapes = waiting.pop()
        spot = corner + steps[-1] * side / 2
        reach = abs(spot - corner)
        rooms = [room(shape, spot) for shape in shapes]
        if min(rooms) >= radius:
            return spot
        if min(rooms) + reach >= 1.01 * radius:
            near = [shape for shape, space in zip(shapes, rooms) if space - reach < radius]
            waiting += [(corner + step * side / 2, side / 2, near) for step in steps]


def check_no_blank_left(rim, pane, slack):
    """No blank would hold another pane, either on an arch's axis or as one of a mirrored pair."""
    radius = (pane + rim.bar) / 2 + slack
    if rim.is_light:
        low = complex(rim.middle.real, rim.parts[0].arcs[0].start.imag)
        side = max(rim.right - low.real, rim.arcs[0].end.imag - low.imag)
        assert find_blank(rim, radius, low, side, is_on_axis=True) is None, "there's room on the axis"
        assert find_blank(rim, radius, low + radius, side) is None, "there's room beside the axis"
    else:
        corner = rim.middle - (1 + 1j) * rim.radius
        assert find_blank(rim, radius, corner, 2 * rim.radius) is None, "there's room in a rose"


def next_bar(bar, min_bar):
    """The thickness of the next level's bars, or None if they couldn't be thinner than these."""
    return max(0.6 * bar, min_bar) if bar > min_bar else None


def has_room_for_trefoil(radius, bar, finer, pane):
    """Whether three equal panes fit in a circle, with the next level's bars around them."""
    return finer and 2 * (2 * math.sqrt(3) - 3) * (radius - bar / 2) - finer >= pane


def has_room_for_head(light, bar, pane, slack):
    """Whether a pane would fit under cusps that reach in from the light's arcs by 0.3 half-widths."""
    arc, axis = light.arcs[0], light.middle.real
    foot = arc.start - light.bar / 2
    half_width, radius = foot.real - axis, arc.radius - light.bar / 2
    if half_width < (pane + bar) / 2 + slack:
        return False
    sweep = math.acos(min((axis - arc.centre.real) / radius, 1))
    apex = arc.centre + cmath.rect(radius, sweep)
    cusp = arc.centre + cmath.rect(radius - 0.3 * half_width, sweep / 2)
    lobe = abs(foot - cusp) / 2 / math.cos(cmath.phase(foot - cusp))
    head = [Segment(foot, cusp, lobe), Segment(cusp, apex, lobe)]
    centre = complex(axis, light.sill + pane / 2)
    room = min(segment.distance(centre) for segment in head)
    return cusp.real - axis > bar + slack and room > (pane + bar) / 2 + slack


def check_no_room_left(shape, min_bar, pane, slack):
    rim, finer = shape.rim, next_bar(shape.bar, min_bar)
    if not finer:
        assert not rim, "the least bar is subdivided"
    elif rim and len(rim.parts) > 1:
        check_no_blank_left(rim, pane, slack)
    elif shape.is_light and not shape.lobes:
        width = shape.right - shape.left - shape.bar
        if shape.arcs[0].start.imag - shape.sill >= width:
            assert width / 2 - finer < pane + slack, "a tall light has room for two"
        assert shape.right - shape.left < 4 * (pane + shape.bar), "a wide light isn't subdivided"
        assert rim or not has_room_for_head(shape, finer, pane, slack), "there's room for a head"
    elif shape.is_circle and rim:
        assert not has_room_for_trefoil(rim.radius / 3, rim.bar, next_bar(rim.bar, min_bar), pane), "there's room for a rose"
    elif shape.is_circle:
        assert not has_room_for_trefoil(shape.radius, shape.bar, finer, pane), "there's room for a foil"


def read_box(rect):
    """Returns left, top, right and bottom, with y pointing down as it does in an SVG."""
    x, y, width, height = (float(rect.get(name, 0)) for name in ["x", "y", "width", "height"])
    return x, y, x + width, y + height


def check_layout(picture, groups, frames, slack):
    """The windows stand apart and in order on one sill line, and the picture shows all of them."""
    left, top, width, height = map(float, picture.get("viewBox").split())
    right, bottom = left + width, top + height
    assert read_box(picture.find(SVG + "rect")) == (left, top, right, bottom), "the wall isn't the whole picture"
    taken, sill_lines, tops = left, [], []
    for group, frame in zip(groups, frames):
        x, y = map(float, re.fullmatch(r"translate\((\S+) (\S+)\)", group.get("transform")).groups())
        sill_left, sill_top, sill_right, sill_bottom = read_box(group.find(SVG + "rect"))
        reach = frame.right + frame.bar / 2
        assert sill_left <= -reach and reach <= sill_right, "a frame overhangs its sill"
        assert abs(sill_top + frame.sill) < slack and sill_top < sill_bottom, "a frame isn't on its sill"
        assert x + sill_left > taken, "a window overlaps the last, or the picture's edge"
        taken = x + sill_right
        sill_lines.append(y + sill_top)
        tops.append(y - frame.arcs[0].end.imag - frame.bar / 2)
        assert y + sill_bottom < bottom, "a sill is cut off"
    assert max(sill_lines) - min(sill_lines) < slack, "the windows aren't on one sill line"
    assert top < min(tops) and taken < right, "a window is cut off"

    # A huge picture would hold the windows too.
    widths = [frame.right - frame.left + 2 * frame.bar for frame in frames]
    assert width < 1.5 * sum(widths) and min(tops) - top < max(widths), "the picture is mostly wall"
    assert bottom - sill_lines[0] < max(widths), "the picture is mostly wall"


def check_paint(picture, groups):
    """The glass shows in front of the wall, and the stone shows in front of the glass."""
    assert list(picture)[-len(groups) :] == groups, "something is painted over the windows"
    gradients = {f"url(#{gradient.get('id')})" for gradient in picture.iter(SVG + "radialGradient")}
    wall = picture.find(SVG + "rect").get("fill")
    for glass, stone, _sill in groups:
        assert glass.get("class") == "glass", "the glass hides the stone"
        for path in glass:
            assert path.get("fill").startswith("#") or path.get("fill") in gradients, "a pane has no colour"
        assert stone.get("fill") == "none", "the stone hides the glass"
        assert stone.get("stroke-linejoin") == "round", "a cusp's bar juts into its pane"
        assert [layer.get("class") for layer in stone] == ["bars", "faces"] * (len(stone) // 2), "a face is hidden"
        assert all(layer.get("stroke", wall) != wall for layer in stone), "a bar can't be seen"


def check_window(frame, opening, bar, min_bar, pane, slack):
    width, height, pointedness = opening
    arc = frame.arcs[0]
    assert abs(frame.right - frame.left - frame.bar - width) < slack, "the width is wrong"
    assert abs(arc.radius - frame.bar / 2 - width / 2 * (1 + pointedness)) < slack, "the arc is wrong"
    assert abs(frame.distance(complex(0, frame.sill + height)) - frame.bar / 2) < slack, "the height is wrong"
    assert abs(0.6 * frame.bar - bar) < slack, "the frame's bar is wrong"
    assert not frame.rim or abs(frame.rim.bar - bar) < slack, "the main bars are wrong"
    for shape in everything_in(frame):
        rim = shape.rim
        if rim:
            check_rim(shape, slack)
        if rim and shape.is_light:
            check_lights([part for part in rim.parts if part.is_light], rim, slack)
        check_no_room_left(shape, min_bar, pane, slack)
        if shape.is_light:
            check_mirrored(shape, slack)
        elif rim and len(rim.parts) > 1:
            check_facing_outward(rim, slack)
        for part in rim.parts if rim else []:
            assert part.bar < shape.bar, "the bars don't get thinner"
            assert part.bar >= min_bar, "a bar is too thin"
            assert math.isclose(part.bar, next_bar(shape.bar, min_bar), rel_tol=2e-4), "a bar is wrong"
            assert part.holds_pane(pane - 2 * slack), "a main pane is too small"
            if part.is_circle:
                check_circle(part, rim, pane, slack)
            elif part.lobes:
                check_lobes(part, rim, slack)


def check_warnings(warnings, groups):
    """Each window that has just the shapes of an earlier one, in any order, is warned of."""
    shapes = [sorted(sorted(shape.items()) for part in group for shape in part.iter()) for group in groups]
    assert warnings == [
        f"tracery: window {at + 1} is identical to window {shapes.index(own) + 1}: try a smaller --pane"
        for at, own in enumerate(shapes)
        if own in shapes[:at]
    ], "the warnings are wrong"


def check_row(openings, bar, pane, seed, min_bar=0):
    slack = 0.002 * min(bar, pane)
    with running(openings, bar=bar, pane=pane, seed=seed) as run:
        drawn, warnings = run(min_bar=min_bar or None)
        if min_bar:
            before = run().text
            thinnest = min(map(float, re.findall(r"class='bars'.* stroke-width='(.*)'", before)))
            assert thinnest < min_bar or drawn == before, "a row has changed, though no bar was too thin"
        picture = xml.fromstring(drawn)
        groups = picture.findall(SVG + "g[@class='window']")
        frames = [read_window(group) for group in groups]
        assert len(frames) == len(openings)
        check_layout(picture, groups, frames, slack)
        check_paint(picture, groups)
        check_warnings(warnings, groups)
        for frame, opening in zip(frames, openings):
            check_window(frame, opening, bar, min_bar, pane, slack)
    return [shape for frame in frames for shape in everything_in(frame)]


def family_lobes(seed):
    """The windows of a row are related: where there's room, their third level has the same foils."""
    shapes = check_row([(240, 400, 1)] * 4, bar=1, pane=4, seed=seed)
    frames = [shape for shape in shapes if shape.bar > 1]
    lobes = {max(shape.lobes for shape in everything_in(frame) if shape.bar == 0.36) for frame in frames}
    assert len(lobes) == 1, "the windows of a row aren't related"
    return lobes.pop()


def check_chosen_rows():
    """Returns the shapes that were drawn."""
    seen = check_row([(240, 520, 1)] * 3, bar=2, pane=5, seed=1)

    # One window alone, and a long row in which the tallest, the widest and a mere slit stand anywhere.
    seen += check_row([(240, 520, 1)], bar=6, pane=14, seed=1)
    seen += check_row([(1, 9, 10), (60, 900, 3), (400, 200, 0), (90, 200, 1)] * 3, bar=6, pane=14, seed=1)

    # The second window once had a large blank on each side of its rose, above the tip of a light.
    seen += check_row([(600, 478, 0)] * 2, bar=8.8, pane=23, seed=81)

    # The last window has a narrow waist between two large circles, where a blank was once left.
    seen += check_row([(20, 10, 0)] * 3 + [(300, 150, 0)], bar=0.5, pane=3, seed=574402)

    # The fourth level of this one is thickened.
    seen += check_row([(2400, 4600, 1)], bar=50, pane=150, seed=3, min_bar=15)
    return seen


def check_equal_openings():
    """The pane grows to the largest that allows them lights, and past it."""
    for pane in [159, 159.9, 159.99, 159.999, 159.9999, 160, 160.001]:
        check_row([(600, 600, 1.5)] * 12, bar=100, pane=pane, seed=1)


def random_row(rng):
    """Returns the openings, the bar and the pane."""
    size = rng.choice([0.01, 3, 2400, 1e7])
    openings = [random_opening(rng, size, least_legs=1e-9) for _ in range(3)]
    return openings, size / 10 ** rng.uniform(0.8, 2.6), size / 10 ** rng.uniform(0.5, 1.5)


def check_random_rows(rng, count):
    """Returns the shapes that were drawn."""
    return [shape for seed in range(count) for shape in check_row(*random_row(rng), seed)]


def check_thickened_rows(rng, count):
    """The least bar is anywhere from far below the finest bars to as thick as the main ones."""
    thickened = 0
    for seed in range(count):
        openings, bar, pane = random_row(rng)
        bar = float(f"{bar:.3}")
        share = rng.choice([1, 0.6, 0.6 ** rng.uniform(0, 2), 0.6 ** rng.uniform(0, 3), 0.6 ** rng.uniform(2, 6)])
        min_bar = float(f"{bar * share:.8}")
        shapes = check_row(openings, bar, pane, seed, min_bar)
        thickened += share not in [1, 0.6] and any(shape.bar == min_bar for shape in shapes)
    assert thickened > 30, "too few rows had a thickened bar"


def main():
    rng = random.Random(1)
    seen = check_chosen_rows() + check_random_rows(rng, int(os.environ.get("ROWS", 500)))
    check_thickened_rows(rng, int(os.environ.get("ROWS", 200)))
    check_equal_openings()
    assert len({family_lobes(seed) for seed in range(4)}) > 1, "the seed doesn't choose the family"

    # A program that subdivided nothing would pass all of the above.
    assert {shape.lobes for shape in seen} == {0, 3, 4, 5, 6, 7, 8}
    assert sum(shape.is_circle for shape in seen) > 3000


if __name__ == "__main__":
    main()
