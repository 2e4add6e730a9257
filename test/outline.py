#!/usr/bin/env python3
"""Checks that nothing outlines the towers, by finding a reason for every mark in the picture, and
that what's drawn over the routes leaves them to be seen.

picture.py checks that the branches join up, and that the monkeys sit at their tips.
"""
import random
import re

from marks import (
    NUMBER, TEMPLE_AREA, box_area, draw_with_rules, drawings_in, legs_of, marks_in, middle_line,
    numbers, scale_of, tag_of, transformed,
)

SLATE = [complex(-1500, -1850), complex(1500, 550)]
MOST_WITH_SEAMS = 30  # With more monkeys than this, routes run in bundles, and none has a seam.
FILTER_STEPS = {
    "feTurbulence", "feColorMatrix", "feComposite", "feDisplacementMap", "feGaussianBlur",
    "feComponentTransfer", "feFuncA", "feMerge", "feMergeNode",
}


def check_definitions(definitions):
    """Every figure is small, and a filter only roughens what's there."""
    for definition in definitions:
        if tag_of(definition) == "g":
            assert all(abs(point) < 110 for mark in marks_in(definition) for point in mark.points)
        elif tag_of(definition) == "filter":
            assert {tag_of(step) for step in definition.iter()} - {"filter"} <= FILTER_STEPS
        else:
            assert tag_of(definition) in ("radialGradient", "style")


def is_small(figure):
    return figure.tag == "use" and scale_of(figure) <= 2.51


def is_near(point, others, reach):
    return any(abs(point - other) <= reach for other in others)


def is_off_the_temple(mark):
    """It's down at the tables, or up in one of the two corners that have the captions."""
    return (mark.tag == "path" or is_small(mark)) and (
        all(point.imag > 250 for point in mark.points)
        or all(point.imag < -1520 and point.real < -450 for point in mark.points)
        or all(point.imag < -1520 and point.real > 450 for point in mark.points)
    )


def is_wipe(mark):
    """One broad and faint sweep of a rag."""
    return (
        len(mark.points) == 3
        and float(mark.style.get("stroke-width", 1)) >= 90
        and float(mark.style.get("stroke-opacity", 1)) <= 0.03
        and mark.style.get("fill") == "none"
    )


def is_dust(mark, tips):
    """A short smudge where each monkey sits, or a crumb somewhere below each."""
    if not re.fullmatch(f"(M{NUMBER} {NUMBER}h{NUMBER}){{{len(tips)}}}", mark.style.get("d", "")):
        return False
    dashes = list(zip(mark.points[::2], mark.points[1::2], tips))
    are_smudges = all(abs(b - a) < 100 and abs((a + b) / 2 - tip) < 0.5 for a, b, tip in dashes)
    are_crumbs = all(abs(b - a) < 0.2 and a.imag > tip.imag - 0.5 for a, b, tip in dashes)
    return are_smudges or are_crumbs


def is_seam(mark, branches):
    """A branch gone over exactly as it was, or a little rubbed out beside one."""
    width = lambda mark: float(mark.style["stroke-width"]) * scale_of(mark)
    if mark.style["stroke"] != "#1d2427":
        looks = lambda mark: (mark.points, mark.style["stroke"], width(mark), mark.style["fill"])
        return any(looks(mark) == looks(branch) for branch in branches)
    lines = (
        middle_line(legs_of(it.style["d"], it.style["transform"]), spacing=10)
        for it in branches if 0 < width(mark) - width(it) < 10.1
    )
    return mark.style["fill"] == "none" and any(
        all(is_near(at, line, 8) for at in mark.points) for line in lines
    )


def check_cover(picture, marks):
    """Monkeys aside, all that's drawn over the routes could hide no more than a tenth of them.

    follow.py checks what the seams leave of them.
    """
    figures = {
        link: box_area([at for mark in marks_in(figure) for at in mark.points])
        for link, figure in drawings_in(picture).items()
    }
    last_branch = max(at for at, mark in enumerate(marks) if "tree" in mark.within)
    areas = [
        figures[mark.style["href"]] * scale_of(mark) ** 2 if mark.tag == "use"
        else box_area(mark.points)
        for mark in marks[last_branch + 1:]
        if not {"troop", "route", "seams"} & set(mark.within)
        and not is_off_the_temple(mark)
        and not (mark.points == SLATE and mark.style["fill"] == "none")
    ]
    assert all(areas), "a mark has shrunk to nothing"
    assert sum(areas) < TEMPLE_AREA / 10, f"{sum(areas) / TEMPLE_AREA:.0%} of the temple is covered"


def check(*arguments, rules=""):
    picture = draw_with_rules(rules, *arguments)
    for definitions in picture.findall(".//{*}defs"):
        check_definitions(definitions)

    marks = list(marks_in(picture))
    branches = [mark for mark in marks if "tree" in mark.within]
    width = lambda mark: int(mark.style["stroke-width"])

    # A branch that forks is followed by a thinner one that starts on its end.
    [scale] = numbers(branches[0].style["transform"])
    forks = lambda branch, after: (
        width(after) < width(branch)
        and abs(after.points[0] - branch.points[-1]) < width(branch) * scale / 2 + 0.1
    )
    tips = [it.points[-1] for it, after in zip(branches, branches[1:]) if not forks(it, after)]
    tips.append(branches[-1].points[-1])
    corners = [
        (corner, width(branch) * scale / 2)
        for branch in branches if "C" not in branch.style["d"]
        for corner in branch.points[2:-2]
    ]

    def has_a_reason(mark):
        if "tree" in mark.within or "route" in mark.within:
            return mark.tag == "path" and mark.style["fill"] == "none"
        if "seams" in mark.within:
            return len(tips) <= MOST_WITH_SEAMS and is_seam(mark, branches)
        if "troop" in mark.within:
            return is_small(mark) and is_near(transformed(0, mark.style["transform"]), tips, 0.5)
        if "paws" in mark.within:
            at = mark.points[0]
            return is_small(mark) and any(abs(at - it) < half + 0.5 for it, half in corners)
        is_slate = mark.tag == "rect" and mark.points == SLATE
        return is_slate or is_off_the_temple(mark) or is_wipe(mark) or is_dust(mark, tips)

    for mark in marks:
        assert has_a_reason(mark), f"a stray mark: {mark}"[:600]

    # The towers have only these to show them. A trace dims them, so that its own route stands out.
    shown = [mark.style["opacity"] for mark in marks if {"tree", "troop"} & set(mark.within)]
    assert min(shown) >= (0.4 if "--trace" in arguments else 0.9), "a route or a monkey is faint"
    assert sum("paws" in mark.within for mark in marks) == len(corners), "a paw at each corner"
    assert sum(is_wipe(mark) for mark in marks) < 12, "so many wipes could add up to a shape"
    check_cover(picture, marks)


check()
check("durian")
check("durian:6")
check("durian:30")
check("durian:31")
check("banana")
check("watermelon", "banana", "longan", "durian", "--seed", "7", "--trace", "300")

# Zigzags by the handful and by the hundred, on trunks, boughs and twigs.
draw = random.Random(1)
for _ in range(12):
    trunk, bough, twig = (draw.choice([1, 3, 15]) for _ in range(3))
    rules = f"""
        fruit fig {draw.choice([12, 40, 120])} blue round
          fig -> zigzag {trunk} fan 4*bit
          bit over 2 -> zigzag {bough} split 2*bit
          bit -> zigzag {twig} eat
    """
    check("fig", f"durian:{draw.choice([1, 8, 60])}", rules=rules)
