"""What picture.py and cutting.py share: making up a row, running the program and reading its paths.

The geometry here is the scripts' own, and shares no formula with the program.
"""
import cmath
import collections
import contextlib
import math
import os
import re
import subprocess

SVG = "{http://www.w3.org/2000/svg}"

Output = collections.namedtuple("Output", ["text", "warnings"])


class Segment:
    """A line, or an arc that turns left if its radius is positive. Points are complex, with y up."""

    def __init__(self, start, end, radius=0):
        self.start, self.end, self.radius = start, end, abs(radius)
        if radius:
            half = (end - start) / 2
            inward = math.copysign(math.sqrt(radius**2 - abs(half) ** 2), radius)
            self.centre = start + half + 1j * half / abs(half) * inward
            self.turn = cmath.phase((end - self.centre) / (start - self.centre))

    def at(self, share, aside=0):
        """The point this far along, and `aside` to the left."""
        if not self.radius:
            run = self.end - self.start
            return self.start + run * share + (1j * run / abs(run) * aside if aside else 0)
        spoke = (self.start - self.centre) * cmath.rect(1, self.turn * share)
        return self.centre + spoke * (1 - aside / math.copysign(self.radius, self.turn))

    def nearest(self, target):
        if not self.radius:
            run = self.end - self.start
            share = ((target - self.start) / run).real if run else 0
            return self.start + run * min(max(share, 0), 1)
        toward = target - self.centre
        if toward and 0 <= cmath.phase(toward / (self.start - self.centre)) / self.turn <= 1:
            return self.centre + toward / abs(toward) * self.radius
        return self.start if abs(self.start - target) <= abs(self.end - target) else self.end

    def distance(self, target):
        return abs(self.nearest(target) - target)


def read_segments(path):
    """Returns the segments of a path element. A line may have no length, as an arch's legs may."""
    segments = []
    for index, (command, rest) in enumerate(re.findall(r"([A-Za-z])([^A-Za-z]*)", path.get("d").removesuffix("Z"))):
        assert command in ("LA" if index else "M"), "it isn't one outline of lines and true arcs"
        numbers = [float(word) for word in rest.split()]
        end = complex(numbers[-2], -numbers[-1])
        if command == "L":
            segments.append(Segment(start, end))
        elif command == "A":
            assert numbers[0] == numbers[1] > 0 and numbers[2:4] == [0, 0], "an arc isn't a true one"
            segments.append(Segment(start, end, -numbers[0] if numbers[4] else numbers[0]))
        start = end
    return segments


def random_opening(rng, size, least_legs):
    """Returns a width, a height and a pointedness. `least_legs` is a share of the width."""
    width = size * rng.uniform(0.3, 1)
    pointedness = rng.choice([0, 1, 10, rng.uniform(0, 0.1), rng.uniform(0, 2), rng.uniform(0, 10)])
    legs = width * rng.choice([least_legs, rng.uniform(0, 0.3), rng.uniform(0, 3)])
    return width, width / 2 * math.sqrt(1 + 2 * pointedness) + legs, pointedness


@contextlib.contextmanager
def running(openings, **row_options):
    """Gives a function that runs the program on this row, with any further options.

    An option is a flag if it's True, and is left out if it's None. If a check fails, the commands
    that were run are printed.
    """
    sizes = [f"{width}x{height}:{pointedness}" for width, height, pointedness in openings]
    commands = []

    def run(**options):
        arguments = [
            "--" + name.replace("_", "-") + ("" if value is True else f"={value}")
            for name, value in (row_options | options).items()
            if value is not None
        ]
        commands.append(arguments + sizes)
        done = subprocess.run([os.environ["PROGRAM"], *commands[-1]], capture_output=True, text=True)
        assert done.returncode == 0, done.stderr
        return Output(done.stdout, done.stderr.splitlines())

    try:
        yield run
    except Exception:
        for command in commands:
            print("failed after:", *command)
        raise
