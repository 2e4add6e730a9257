#!/usr/bin/env python3
"""Checks the built program's pictures as a reader would, from their geometry alone."""
import math
import os
import re
import subprocess
import xml.etree.ElementTree as ElementTree
from collections import namedtuple

Branch = namedtuple("Branch", "width start end")
Monkey = namedtuple("Monkey", "at first last platter")


def numbers(text):
    return [float(word) for word in re.findall(r"-?[\d.]+(?:e-?\d+)?", text)]


def read_branch(path):
    course = numbers(path.get("d"))
    return Branch(int(path.get("stroke-width")), course[:2], course[-2:])


def read_monkey(group):
    *mouthfuls, platter = [int(n) for n in re.findall(r"\d+", group.find("{*}title").text)]
    return Monkey(numbers(group.get("transform"))[:2], mouthfuls[0], mouthfuls[-1], platter)


def climb(branch, later, tips):
    """Takes the branches that grow from this one off `later`, and collects the tips."""
    carried = 0
    while later and carried < branch.width and later[-1].width < branch.width:
        # A share's near edge is at the far edge of the one before it, across the parent's end.
        offset = abs(carried + later[-1].width / 2 - branch.width / 2)
        if abs(math.dist(later[-1].start, branch.end) - offset) > 0.2:
            break
        share = later.pop()
        carried += share.width
        climb(share, later, tips)
    assert carried in (0, branch.width), f"the widths at {branch.end} don't add up"
    if carried == 0:
        tips.append(branch)


def check(*arguments):
    run = subprocess.run([os.environ["PROGRAM"], *arguments], capture_output=True, check=True)
    picture = ElementTree.fromstring(run.stdout)
    ids = {element.get("id"): element for element in picture.iter()}
    assert all(use.get("href")[1:] in ids for use in picture.findall(".//{*}use"))

    [scale] = numbers(ids["tree"].get("transform"))
    figures = ids["troop"].findall(".//{*}g[@transform]")
    assert all(len(figure.findall("{*}use")) == 2 for figure in figures), "a monkey and its food"
    monkeys = [read_monkey(figure) for figure in figures]
    for platter, getaway in enumerate(ids["tree"], 1):
        later, tips = [read_branch(path) for path in reversed(getaway)], []
        climb(later.pop(), later, tips)
        assert not later, f"platter {platter} has a loose branch"
        eaters = [monkey for monkey in monkeys if monkey.platter == platter]
        assert len(eaters) == len(tips)
        for tip in tips:
            at = [coordinate * scale for coordinate in tip.end]
            assert any(
                math.dist(monkey.at, at) < 0.2 and monkey.last - monkey.first + 1 == tip.width
                for monkey in eaters
            ), f"nobody is eating at {at}"

    eaten = sorted(n for monkey in monkeys for n in range(monkey.first, monkey.last + 1))
    laid = sum(read_branch(getaway[0]).width for getaway in ids["tree"])
    assert eaten == list(range(1, laid + 1)), "each mouthful is eaten once"
    return len(monkeys)


assert check() > 2000
assert check("durian") == 1
check("watermelon", "banana", "longan", "durian", "--seed", "7", "--trace", "300")
check("mangosteen:40", "mango:40", "rambutan:40")
