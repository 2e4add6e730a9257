"""Runs the program, and reads the marks that it makes on the slate, for the scripts beside this."""
import cmath
import itertools
import math
import os
import re
import subprocess
import xml.etree.ElementTree as ElementTree
from collections import namedtuple

# `points` are complex numbers, with y running down. `style` has what the mark inherits too.
Mark = namedtuple("Mark", "tag points style within")

NUMBER = r"-?(?:\d+\.?\d*|\.\d+)(?:e-?\d+)?"
TEMPLE_AREA = 2_400_000  # This is read off the picture.


def run(*arguments, timeout=None):
    command = [os.environ["PROGRAM"], *arguments]
    return subprocess.run(command, capture_output=True, check=True, timeout=timeout)


def run_with_rules(rules, *arguments, timeout=None):
    with open("mine.rules", "w") as file:
        file.write(rules)
    return run(*arguments, "--rules", "mine.rules", timeout=timeout)


def picture_from(finished_run):
    return ElementTree.fromstring(finished_run.stdout)


def draw_picture(*arguments):
    return picture_from(run(*arguments))


def draw_with_rules(rules, *arguments):
    return picture_from(run_with_rules(rules, *arguments))


def numbers(text):
    return [float(word) for word in re.findall(NUMBER, text)]


def tag_of(element):
    return element.tag.partition("}")[2]


def path_points(course):
    """A path's ends and handles, which enclose it. An arc gives only its end."""
    points, at, start = [], 0j, 0j
    for command, rest in re.findall(r"([A-DF-Za-df-z])([^A-DF-Za-df-z]*)", course):
        kind, values = command.upper(), numbers(rest)
        if kind == "Z":
            at = start
            continue
        size = {"H": 1, "V": 1, "M": 2, "L": 2, "Q": 4, "S": 4, "C": 6, "A": 7}[kind]
        for first in range(0, len(values), size):
            step, origin = values[first:first + size], at if command.islower() else 0j
            if kind == "H":
                points.append(complex(origin.real + step[0], at.imag))
            elif kind == "V":
                points.append(complex(at.real, origin.imag + step[0]))
            else:
                step = step[-2:] if kind == "A" else step
                points += [origin + complex(x, y) for x, y in zip(step[::2], step[1::2])]
            at = points[-1]
            if kind == "M" and first == 0:
                start = at
    return points


def own_points(element):
    size = lambda name: float(element.get(name, 0))
    tag, corner = tag_of(element), complex(size("x"), size("y"))
    if tag == "path":
        return path_points(element.get("d"))
    if tag == "rect":
        return [corner, corner + complex(size("width"), size("height"))]
    if tag in ("circle", "ellipse"):
        middle, reach = complex(size("cx"), size("cy")), max(size("r"), size("rx"), size("ry"))
        return [middle + reach * way for way in (1, -1, 1j, -1j)]
    assert tag == "use", f"what's a <{tag}> for?"
    return [corner]


def transformed(point, transform):
    for kind, rest in reversed(re.findall(r"(\w+)\((.*?)\)", transform)):
        values = numbers(rest)
        if kind == "translate":
            point += complex(*values)
        elif kind == "scale":
            point = complex(point.real * values[0], point.imag * values[-1])
        else:
            assert kind == "rotate"
            pivot = complex(*values[1:])
            point = pivot + (point - pivot) * cmath.rect(1, math.radians(values[0]))
    return point


def marks_in(element, style={}, transform="", within=()):
    opacity = style.get("opacity", 1) * float(element.get("opacity", 1))
    style = {**style, **element.attrib}
    style["opacity"] = opacity
    transform += element.get("transform", "")
    within += (element.get("id"),)
    if tag_of(element) in ("svg", "g"):
        for child in element:
            yield from marks_in(child, style, transform, within)
    elif tag_of(element) not in ("title", "defs"):
        points = [transformed(point, transform) for point in own_points(element)]
        yield Mark(tag_of(element), points, {**style, "transform": transform}, within)


def scale_of(mark):
    return abs(transformed(1, mark.style["transform"]) - transformed(0, mark.style["transform"]))


def drawings_in(picture):
    """The drawings that a <use> can place, by their links."""
    return {"#" + drawing.get("id"): drawing for drawing in picture.findall("{*}defs/{*}g")}


def points_of(drawing, drawings):
    """The points that enclose a drawing, and any that it uses."""
    for mark in marks_in(drawing):
        if mark.tag != "use":
            yield from mark.points
            continue
        shift = mark.points[0] - transformed(0, mark.style["transform"])
        for point in points_of(drawings[mark.style["href"]], drawings):
            yield transformed(point, mark.style["transform"]) + shift


def box_area(points):
    across, down = [point.real for point in points], [point.imag for point in points]
    return (max(across) - min(across)) * (max(down) - min(down))


def cross(one, other):
    return (one.conjugate() * other).imag


def along(leg, t):
    """The point that's this far along a line or a curve, given by its ends and handles."""
    if len(leg) == 2:
        return leg[0] * (1 - t) + leg[1] * t
    weights = (1 - t) ** 3, 3 * t * (1 - t) ** 2, 3 * t * t * (1 - t), t ** 3
    return sum(point * weight for point, weight in zip(leg, weights, strict=True))


def legs_of(course, transform):
    """The ends and handles of each line or curve of a path, on the slate."""
    stops = [
        [transformed(point, transform) for point in path_points(command)]
        for command in re.findall("[MLC][^MLC]*", course)
    ]
    return [[before[-1], *after] for before, after in itertools.pairwise(stops)]


def middle_line(legs, spacing=None, per_curve=None):
    """Points along these legs. They're about `spacing` apart, or else so many to each curve."""
    points = [legs[0][0]]
    for leg in legs:
        if spacing:
            steps = math.ceil(sum(abs(b - a) for a, b in itertools.pairwise(leg)) / spacing)
        else:
            steps = 1 if len(leg) == 2 else per_curve
        points += [along(leg, (nth + 1) / steps) for nth in range(steps)]
    return points
