#!/usr/bin/env python3
"""Checks the built program's pictures as a reader would, from their geometry alone."""
import math
import re
from collections import namedtuple

from marks import draw_with_rules, numbers, run

Branch = namedtuple("Branch", "width start end course")
Monkey = namedtuple("Monkey", "at first last platter color food")

CHALKS = {
    "white": "#f1ede2", "pink": "#ff8a9b", "red": "#f8705e", "orange": "#ffab5e",
    "yellow": "#fbe273", "tan": "#dfbd90", "green": "#b4ea78", "blue": "#8fd0f0",
    "violet": "#c9a2f5",
}

RULES = """
fruit fig 90 blue oval
  fig over 20 -> zigzag 3 fan fig:9 fig | spray 4*fig | split fig pip
  fig -> zigzag 1 eat | fan 30*pip
  pip -> eat
fruit banana 12 white spiky
  banana -> zigzag 2 split 2*banana
"""


def title_numbers(group):
    return [int(word) for word in re.findall(r"\d+", group.find("{*}title").text)]


def read_branch(path):
    assert set(path.attrib) == {"d", "stroke-width"}, "a branch has its getaway's chalk"
    course = numbers(path.get("d"))
    return Branch(int(path.get("stroke-width")), course[:2], course[-2:], course)


def read_monkey(group):
    *mouthfuls, platter = title_numbers(group)
    pose, food = [use.get("href") for use in group.findall("{*}use")]
    assert pose.startswith("#pose-")
    at = numbers(group.get("transform"))[:2]
    return Monkey(at, mouthfuls[0], mouthfuls[-1], platter, group.get("color"), food)


def climb(branch, later, below=()):
    """Takes the branches that grow from this one off `later`, and returns the route to each tip."""
    route, routes, carried = (*below, branch), [], 0
    while later and carried < branch.width and later[-1].width < branch.width:
        # A share's near edge is at the far edge of the one before it, across the parent's end.
        offset = abs(carried + later[-1].width / 2 - branch.width / 2)
        if abs(math.dist(later[-1].start, branch.end) - offset) > 0.2:
            break
        share = later.pop()
        carried += share.width
        routes += climb(share, later, route)
    assert carried in (0, branch.width), f"the widths at {branch.end} don't add up"
    return routes or [route]


def scaled(coordinates, scale):
    return [coordinate * scale for coordinate in coordinates]


def follow_getaway(getaway, eaters, scale):
    """Returns each of one platter's monkeys, with the branches that lead to it."""
    later = [read_branch(path) for path in reversed(getaway)]
    routes = climb(later.pop(), later)
    assert not later, "there's a loose branch"
    followed = {}
    for route in routes:
        at = scaled(route[-1].end, scale)
        [monkey] = [monkey for monkey in eaters if math.dist(monkey.at, at) < 0.2]
        assert monkey.last - monkey.first + 1 == route[-1].width, f"the wrong share is at {at}"
        followed[monkey.first] = monkey, route
    assert len(followed) == len(routes) == len(eaters), "a monkey for each tip"
    return list(followed.values())


def check_platter(number, platter, getaway, followed, scale, fruits):
    """The platter, its branches and its monkeys all show the same fruit, and the same mouthfuls."""
    name = re.search(r"\((.*)\)", platter.find("{*}title").text)[1]
    mouthfuls, chalk, shape = fruits[name]
    assert platter.get("color") == getaway.get("stroke") == CHALKS[chalk], f"{name}'s chalk"
    assert {use.get("href") for use in platter.findall(".//{*}use")} == {f"#fruit-{shape}"}
    for monkey, _ in followed:
        assert (monkey.color, monkey.food) == (CHALKS[chalk], f"#fruit-{shape}")

    trunk = read_branch(getaway[0])
    left, rim, length = numbers(platter.find("{*}path").get("d"))[:3]
    assert math.dist(scaled(trunk.start, scale), (left + length / 2, rim)) < 0.3, "off its platter"
    assert trunk.width == int(mouthfuls)
    first = min(monkey.first for monkey, _ in followed)
    last = max(monkey.last for monkey, _ in followed)
    assert title_numbers(platter) == [number, first, last] and last - first + 1 == trunk.width


def check_trace(mouthful, highlight, followed, scale):
    """The white line goes over just the branches that lead to the mouthful's monkey."""
    [route] = [route for monkey, route in followed if monkey.first <= mouthful <= monkey.last]
    for path, branch in zip(highlight, route, strict=True):
        pairs = zip(numbers(path.get("d")), scaled(branch.course, scale), strict=True)
        assert all(abs(drawn - wanted) < 0.2 for drawn, wanted in pairs), "the trace strays"


def check(*arguments, rules="", trace=None):
    picture = draw_with_rules(rules, *arguments, *(("--trace", str(trace)) if trace else ()))
    ids = {element.get("id"): element for element in picture.iter()}
    assert all(use.get("href")[1:] in ids for use in picture.findall(".//{*}use"))

    fruit_lines = re.findall(r"^fruit (.*)", run("--show-rules").stdout.decode() + rules, re.MULTILINE)
    fruits = {name: rest for name, *rest in map(str.split, fruit_lines)}
    [scale] = numbers(ids["tree"].get("transform"))
    monkeys = [read_monkey(figure) for figure in ids["troop"].findall(".//{*}g[@transform]")]
    platters = ids["tables"].findall("{*}g[@color]")
    everyone = []
    for number, (platter, getaway) in enumerate(zip(platters, ids["tree"], strict=True), 1):
        eaters = [monkey for monkey in monkeys if monkey.platter == number]
        followed = follow_getaway(getaway, eaters, scale)
        check_platter(number, platter, getaway, followed, scale, fruits)
        everyone += followed

    eaten = sorted(n for monkey in monkeys for n in range(monkey.first, monkey.last + 1))
    laid = sum(read_branch(getaway[0]).width for getaway in ids["tree"])
    assert eaten == list(range(1, laid + 1)), "each mouthful is eaten once"
    assert len({tuple(monkey.at) for monkey in monkeys}) == len(monkeys), "two share a place"
    assert ("route" in ids) == (trace is not None)
    if trace:
        check_trace(trace, ids["route"], everyone, scale)
    return len(monkeys)


assert check() > 2000
assert check("durian") == 1
check("watermelon", "banana", "longan", "durian", "--seed", "7", trace=300)
check("mangosteen:40", "mango:40", "rambutan:40")
check("fig:3", "banana", "mango", rules=RULES, trace=91)
corn = "fruit corn 40 yellow oval\ncorn over 4 -> zigzag 1 split bite=3 corn\nbite -> eat"
assert check("banana", "corn:2", rules=corn, trace=250) == 126
peach = "fruit peach 200 orange round\npeach -> split flesh:2 flesh stone=4\nflesh -> eat\nstone -> eat"
assert check("peach:2", rules=peach, trace=197) == 6
