"""Reads the marks that a picture makes on the slate, for the scripts beside this file."""
import cmath
import math
import os
import re
import subprocess
import xml.etree.ElementTree as ElementTree
from collections import namedtuple

# `points` are complex numbers, with y running down. `style` has what the mark inherits too.
Mark = namedtuple("Mark", "tag points style within")

NUMBER = r"-?(?:\d+\.?\d*|\.\d+)(?:e-?\d+)?"
TEMPLE_AREA = 2_400_000  # This is read off the picture.


def draw_picture(*arguments):
    run = subprocess.run([os.environ["PROGRAM"], *arguments], capture_output=True, check=True)
    return ElementTree.fromstring(run.stdout)


def numbers(text):
    return [float(word) for word in re.findall(NUMBER, text)]


def tag_of(element):
    return element.tag.partition("}")[2]


def path_points(course):
    """A path's ends and handles, which enclose it. An arc gives only its end."""
    points, at, start = [], 0j, 0j
    for command, rest in re.findall(r"([A-DF-Za-df-z])([^A-DF-Za-df-z]*)", course):
        kind, values = command.upper(), numbers(rest)
        if kind == "Z":
            at = start
            continue
        size = {"H": 1, "V": 1, "M": 2, "L": 2, "Q": 4, "S": 4, "C": 6, "A": 7}[kind]
        for first in range(0, len(values), size):
            step, origin = values[first:first + size], at if command.islower() else 0j
            if kind == "H":
                points.append(complex(origin.real + step[0], at.imag))
            elif kind == "V":
                points.append(complex(at.real, origin.imag + step[0]))
            else:
                step = step[-2:] if kind == "A" else step
                points += [origin + complex(x, y) for x, y in zip(step[::2], step[1::2])]
            at = points[-1]
            if kind == "M" and first == 0:
                start = at
    return points


def own_points(element):
    size = lambda name: float(element.get(name, 0))
    tag, corner = tag_of(element), complex(size("x"), size("y"))
    if tag == "path":
        return path_points(element.get("d"))
    if tag == "rect":
        return [corner, corner + complex(size("width"), size("height"))]
    if tag in ("circle", "ellipse"):
        middle, reach = complex(size("cx"), size("cy")), max(size("r"), size("rx"), size("ry"))
        return [middle + reach * way for way in (1, -1, 1j, -1j)]
    assert tag == "use", f"what's a <{tag}> for?"
    return [corner]


def transformed(point, transform):
    for kind, rest in reversed(re.findall(r"(\w+)\((.*?)\)", transform)):
        values = numbers(rest)
        if kind == "translate":
            point += complex(*values)
        elif kind == "scale":
            point = complex(point.real * values[0], point.imag * values[-1])
        else:
            assert kind == "rotate"
            pivot = complex(*values[1:])
            point = pivot + (point - pivot) * cmath.rect(1, math.radians(values[0]))
    return point


def marks_in(element, style={}, transform="", within=()):
    opacity = style.get("opacity", 1) * float(element.get("opacity", 1))
    style = {**style, **element.attrib}
    style["opacity"] = opacity
    transform += element.get("transform", "")
    within += (element.get("id"),)
    if tag_of(element) in ("svg", "g"):
        for child in element:
            yield from marks_in(child, style, transform, within)
    elif tag_of(element) not in ("title", "defs"):
        points = [transformed(point, transform) for point in own_points(element)]
        yield Mark(tag_of(element), points, {**style, "transform": transform}, within)


def points_of(drawing, drawings):
    """The points that enclose a drawing, and any that it uses."""
    for mark in marks_in(drawing):
        if mark.tag != "use":
            yield from mark.points
            continue
        shift = mark.points[0] - transformed(0, mark.style["transform"])
        for point in points_of(drawings[mark.style["href"]], drawings):
            yield transformed(point, mark.style["transform"]) + shift


def box_area(points):
    across, down = [point.real for point in points], [point.imag for point in points]
    return (max(across) - min(across)) * (max(down) - min(down))


def draw_with_rules(rules, *arguments):
    with open("mine.rules", "w") as file:
        file.write(rules)
    return draw_picture(*arguments, "--rules", "mine.rules")


def cross(one, other):
    return (one.conjugate() * other).imag


def along(leg, t):
    """The point that's this far along a line or a curve, given by its ends and handles."""
    return leg[0] if len(leg) == 1 else along([a + (b - a) * t for a, b in zip(leg, leg[1:])], t)


def middle_line(mark, step):
    """Points about a step apart, along a path of lines and curves."""
    stops = [
        [transformed(point, mark.style["transform"]) for point in path_points(command)]
        for command in re.findall("[MLC][^MLC]*", mark.style["d"])
    ]
    points = stops[0][:]
    for before, after in zip(stops, stops[1:]):
        leg = [before[-1], *after]
        steps = math.ceil(sum(abs(b - a) for a, b in zip(leg, leg[1:])) / step)
        points += [along(leg, (nth + 1) / steps) for nth in range(steps)]
    return points
