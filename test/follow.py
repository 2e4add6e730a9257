#!/usr/bin/env python3
"""Checks that each route in a small temple can be followed, from what's painted over what.

To try more made-up meals by hand, in an empty folder: PROGRAM=... test/follow.py FIRST_SEED END_SEED
"""
import itertools
import math
import random
import sys
from collections import defaultdict, namedtuple

from marks import cross, draw_with_rules, legs_of, marks_in, middle_line, scale_of

# Strokes with the same `course` are the same branch, if it has been gone over.
Stroke = namedtuple("Stroke", "course color width points")

THINNEST_SEEN = 0.5
LONGEST_LOST = 100  # The eye carries on over this much, as it must at a shallow crossing.
STEP = 10
CELL = 25


def read_stroke(mark):
    width = float(mark.style["stroke-width"]) * scale_of(mark)
    points = middle_line(legs_of(mark.style["d"], mark.style["transform"]), spacing=STEP)
    return Stroke(mark.style["d"], mark.style["stroke"], width, points)


def cells_around(point, reach):
    span = lambda middle: range(round((middle - reach) / CELL), round((middle + reach) / CELL) + 1)
    return itertools.product(span(point.real), span(point.imag))


def section(own, at, way, steps):
    """What shows on a line across a stroke, as runs of (from, to, stroke). Routes may cross, so this
    leaves out those that are more than 20 degrees from its own way."""
    runs = []
    for stroke, start, end in steps:
        start, end = (start - at) / way, (end - at) / way
        slant = abs((end - start).real) / abs(end - start)
        if (start.real < 0) == (end.real < 0) or slant < math.cos(math.radians(20)):
            continue
        middle, half = cross(start, end) / (start - end).real, stroke.width / 2 / slant
        low, high = middle - half, middle + half
        if low < own.width / 2 + 2 and high > -own.width / 2 - 2:
            left = [(a, min(b, low), it) for a, b, it in runs if a < low]
            right = [(max(a, high), b, it) for a, b, it in runs if b > high]
            runs = left + [(low, high, stroke)] + right
    return runs


def is_plain(own, runs):
    """A fair strip of the stroke's own chalk shows, with an edge against slate or another color."""
    alike = [run for run in runs if run[2].color == own.color and run[2].course != own.course]
    gap = min(own.width / 2, 0.8)
    return any(
        stroke.course == own.course and high - low > min(own.width / 2, 3) and (
            not any(a < low and b > low - gap for a, b, _ in alike)
            or not any(b > high and a < high + gap for a, b, _ in alike)
        )
        for low, high, stroke in runs
    )


def lost_stretches(picture):
    """For each branch that's thick enough to see, the farthest that it goes unseen, and where to."""
    marks = [mark for mark in marks_in(picture) if {"tree", "seams"} & set(mark.within)]
    strokes, grid = [read_stroke(mark) for mark in marks], defaultdict(set)
    steps = [(it, a, b) for it in strokes for a, b in itertools.pairwise(it.points) if a != b]
    for nth, (stroke, start, _) in enumerate(steps):
        for cell in cells_around(start, 0.6 * stroke.width + 2 * STEP):
            grid[cell].add(nth)
    for mark, own in zip(marks, strokes):
        if "tree" not in mark.within or own.width < THINNEST_SEEN:
            continue
        lost, worst = 0, (0, 0j)
        for start, end in itertools.pairwise(own.points):
            if start != end:
                at, way = (start + end) / 2, (end - start) / abs(end - start)
                near = set().union(*(grid[cell] for cell in cells_around(at, own.width / 2)))
                runs = section(own, at, way, [steps[nth] for nth in sorted(near)])
                lost = 0 if is_plain(own, runs) else lost + abs(end - start)
                worst = max(worst, (lost, end), key=lambda it: it[0])
        yield worst


def check(*arguments, rules=""):
    """Returns the number of branches that were followed."""
    print("getaway", *arguments, rules)
    picture = draw_with_rules(rules, *arguments)
    assert len(picture.findall(".//*[@id='troop']//{*}title")) <= 30
    stretches = list(lost_stretches(picture))
    for length, at in stretches:
        assert length < LONGEST_LOST, f"a route is lost for {length:.0f} units, up to {at:.0f}"
    return len(stretches)


def made_up(seed):
    """The arguments and rules for a meal of up to 30 monkeys, who may all have the same chalk."""
    draw = random.Random(seed)
    rules, orders, seats = [], [], draw.choice([6, 12, 20, 30, 30])
    for name in ["fig", "date", "plum"][:draw.randint(1, 3)]:
        zigzag = lambda: draw.choice([""] * 6 + [f"zigzag {n}" for n in (1, 3, 15, 50, 200)])
        fork = lambda: f"{zigzag()} {draw.choice(['split', 'split', 'fan', 'spray'])}"
        count, size = draw.randint(2, 30), draw.choice([30, 60, 200, 200, 1000])
        monkeys, mouthfuls, moves = draw.choice([
            (1, size, f"FRUIT -> {zigzag()} eat"),
            (3, size, f"FRUIT -> {fork()} bit:2 bit bit=4\nbit -> {zigzag()} eat"),
            (count, size, f"FRUIT -> {fork()} {count}*bit\nbit -> {zigzag()} eat"),
            (count, size, f"FRUIT -> {fork()} bit {count - 1}*bit=1\nbit -> eat"),
            (count, size, f"FRUIT over {size - count + 1} -> {fork()} bit=1 FRUIT\nbit -> eat"),
            (count, 3 * count, f"FRUIT over 4 -> {fork()} bit=3 FRUIT\nbit -> eat"),
            (count, count, f"FRUIT -> {fork()} 2*FRUIT | {fork()} FRUIT:3 2*FRUIT"),
            (8, size, f"FRUIT -> {fork()} half:3 half\nhalf -> {fork()} bit:3 3*bit\nbit -> eat"),
        ])
        if monkeys <= seats:
            platters = draw.randint(1, seats // monkeys)
            seats -= platters * monkeys
            rules.append(f"fruit {name} {mouthfuls} {draw.choice(['blue', 'blue', 'red'])} round")
            rules.append(moves.replace("FRUIT", name))
            orders.append(f"{name}:{platters}")
    return (*(orders or [f"durian:{seats}"]), "--seed", str(seed)), "\n".join(rules)


def check_made_up(first_seed, end_seed):
    for seed in range(first_seed, end_seed):
        arguments, rules = made_up(seed)
        check(*arguments, rules=rules)


if len(sys.argv) > 1:
    check_made_up(*map(int, sys.argv[1:]))
    sys.exit()

PEACH = "fruit peach {} orange round\npeach -> split flesh:2 flesh stone=4\nflesh -> eat\nstone -> eat"

for seed in range(1, 11):
    assert check("peach:2", "--seed", str(seed), rules=PEACH.format(200)) == 8
assert check("peach:2", rules=PEACH.format(25)) == 8
assert check("peach:10", rules=PEACH.format(200)) == 40
assert check("durian:30") == 30
check_made_up(0, 40)

# These zigzags have to reach their towers from a fork that's already high.
rules = "fruit fig 200 blue round\nfig -> zigzag 3 split 20*bit\nbit -> zigzag 15 eat"
assert check("fig", "--seed", "1833", rules=rules) == 21
