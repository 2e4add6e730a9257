#!/usr/bin/env python3
"""Checks how large the monkeys and the paw prints look, from a snack to a vast feast.

A size is measured on the slate, from the figure's own drawing and every transform around it.
"""
import bisect
import math
import random
from collections import namedtuple

from marks import TEMPLE_AREA, draw_with_rules, drawings_in, marks_in, points_of, transformed

Figure = namedtuple("Figure", "at width height")


def figures_in(picture, prefix):
    """Each use of a drawing whose name begins so."""
    drawings = drawings_in(picture)
    extents = {}
    for name, drawing in drawings.items():
        points = list(points_of(drawing, drawings))
        across, down = [point.real for point in points], [point.imag for point in points]
        extents[name] = max(across) - min(across), 1j * (max(down) - min(down))

    figures = []
    for mark in marks_in(picture):
        if mark.tag == "use" and mark.style["href"].startswith(prefix):
            place = lambda point: transformed(point, mark.style["transform"])
            at = place(0)
            figures.append(Figure(at, *(abs(place(it) - at) for it in extents[mark.style["href"]])))
    return figures


def cover(figures):
    return sum(figure.width * figure.height for figure in figures) / TEMPLE_AREA


def crowds(monkeys):
    """For each monkey, how many others sit within half of its height."""
    seats = sorted((monkey.at for monkey in monkeys), key=lambda at: at.real)
    across = [seat.real for seat in seats]
    for at, _, height in monkeys:
        first, end = (bisect.bisect(across, at.real + way * height / 2) for way in (-1, 1))
        yield sum(abs(seat - at) < height / 2 for seat in seats[first:end]) - 1


def check_monkeys(monkeys):
    """They're large enough to be seen eating, and small enough to have a place each."""
    assert cover(monkeys) < 0.4, f"the monkeys bury {cover(monkeys):.0%} of the temple"
    assert sum(crowds(monkeys)) < len(monkeys) / 4, "the monkeys are piled on one another"

    # This is the side of one monkey's share of the temple. A few monkeys don't grow to fill it.
    room = min(math.sqrt(TEMPLE_AREA / len(monkeys)), 110)
    for monkey in monkeys:
        assert monkey.height > room / 3 and monkey.width > room / 4, f"a speck: {monkey}"
    usual = sum(monkey.height for monkey in monkeys) / len(monkeys)
    assert 0.45 * room < usual < 0.85 * room, f"monkeys are {usual:.0f} high, with room for {room:.0f}"


def check_paws(paws, monkeys):
    """A print is full size, unless it has had to shrink to leave the routes showing.

    outline.py checks that there's one at every handoff, and that they don't cover too much.
    """
    full_height = 44 if len(monkeys) < 350 else 25  # A feast is drawn more finely.
    for paw in paws:
        is_full_size = min(paw.width, paw.height) > full_height
        has_no_room = cover([paw]) * len(paws) > 0.045
        assert is_full_size or has_no_room, f"one of {len(paws)} prints has room to be larger: {paw}"
        assert max(paw.width, paw.height) < 60, f"a print is as large as a monkey: {paw}"


def check(*arguments, rules=""):
    print("getaway", *arguments, rules)
    picture = draw_with_rules(rules, *arguments)
    monkeys, paws = figures_in(picture, "#pose-"), figures_in(picture, "#sore-paw")
    assert paws, "each of these banquets has handoffs"
    check_monkeys(monkeys)
    check_paws(paws, monkeys)


check()
check("watermelon", "banana", "longan", "durian")
for platters in (1, 3, 5, 8, 20, 60, 200, 1000):
    check(f"durian:{platters}")
for platters in (1, 2, 4, 10, 100):
    check(f"banana:{platters}", "durian")

# Plump monkeys among lean ones, with few handoffs or many.
draw = random.Random(1)
for seed in range(12):
    rules = f"""
        fruit fig {draw.choice([1, 30, 5000])} blue round
          fig -> zigzag {draw.choice([1, 4, 40])} eat
    """
    fruit = draw.choice(["watermelon", "longan", "mango", "rambutan", "mangosteen"])
    orders = f"fig:{draw.choice([1, 3, 20])}", f"{fruit}:{draw.choice([1, 2, 5, 12])}"
    check(*orders, "--seed", str(seed), rules=rules)
