#!/usr/bin/env python3
"""Checks the built program's studies from their geometry alone, against their tallies.

To try more made-up rules by hand, in an empty folder: PROGRAM=... test/study.py FIRST_SEED END_SEED
"""
import itertools
import random
import re
import subprocess
import sys
from collections import Counter, defaultdict, namedtuple

from marks import (
    cross, draw_picture, drawings_in, legs_of, marks_in, middle_line, numbers, picture_from, points_of,
    run_with_rules, transformed,
)

# `legs` has the ends and handles of each line or curve, on the slate.
Branch = namedtuple("Branch", "piece first last rule width legs")
Monkey = namedtuple("Monkey", "first last at height box")


def mouthfuls_in(title):
    first, last = re.search(r"mouthfuls? (\d+)(?: to (\d+))?", title).groups()
    return int(first), int(last or first)


def read_branch(path, scale):
    title = path.find("{*}title").text
    piece, amount, rule = re.fullmatch(r"(\S+) \((\S+) \w+\), .*, (line \d+|no rule)", title).groups()
    first, last = mouthfuls_in(title)
    assert int(path.get("stroke-width")) == int(amount.replace(",", "")) == last - first + 1
    legs = legs_of(path.get("d"), f"scale({scale})")
    return Branch(piece, first, last, rule, (last - first + 1) * scale, legs)


def read_monkeys(picture):
    drawings = drawings_in(picture)
    outlines = {name: list(points_of(drawing, drawings)) for name, drawing in drawings.items()}
    for figure in picture.findall(".//*[@id='troop']//{*}g[@transform]"):
        pose, transform = figure.find("{*}use").get("href"), figure.get("transform")
        at, right, down = (transformed(point, transform) for point in (0, 1, 1j))
        points = [at + (right - at) * it.real + (down - at) * it.imag for it in outlines[pose]]
        across, below = [it.real for it in points], [it.imag for it in points]
        box = min(across), min(below), max(across), max(below)
        yield Monkey(*mouthfuls_in(figure.find("{*}title").text), at, abs(down - at), box)


def check_forks(branches):
    """Shares lie edge to edge across their branch's end. Returns the branches that don't fork."""
    route, shares = [], defaultdict(list)
    for at, branch in enumerate(branches):
        while route and not branches[route[-1]].first <= branch.first <= branches[route[-1]].last:
            route.pop()
        assert route or at == 0, "there's a loose branch"
        if route:
            shares[route[-1]].append(branch)
        route.append(at)
    for at, own in shares.items():
        stem, edge = branches[at], 0
        for share in own:
            offset = abs(edge + share.width / 2 - stem.width / 2)
            assert abs(abs(share.legs[0][0] - stem.legs[-1][-1]) - offset) < 0.05
            edge += share.width
        assert abs(edge / stem.width - 1) < 1e-9, "the widths don't add up"
    return [branch for at, branch in enumerate(branches) if at not in shares]


def parts(stroke, other):
    one, two = (cross(stroke[1] - stroke[0], end - stroke[0]) for end in other)
    return one * two < 0


def tangled(branches, steps):
    """The branches whose middle lines cross, when each curve is drawn as this many chords."""
    strokes = sorted(
        (min(a.real, b.real), max(a.real, b.real), min(a.imag, b.imag), max(a.imag, b.imag), at, nth)
        + ((a, b),)
        for at, branch in enumerate(branches)
        for nth, (a, b) in enumerate(itertools.pairwise(middle_line(branch.legs, per_curve=steps)))
    )
    found, open_strokes = set(), []
    for this in strokes:
        open_strokes = [it for it in open_strokes if it[1] >= this[0]]
        for it in open_strokes:
            if it[2] <= this[3] and this[2] <= it[3] and parts(it[6], this[6]) and parts(this[6], it[6]):
                found |= {it[4], this[4]}
        open_strokes.append(this)
    return [branches[at] for at in found]


def check_tally(tally, branches, monkeys):
    counts = {name: int(count.replace(",", "")) for name, count in re.findall(r"(.*): ([\d,]+)", tally)}
    by_rule = {name: n for name, n in counts.items() if n and name.startswith(("line", "no rule"))}
    assert by_rule == Counter(branch.rule for branch in branches)
    eating = {int(name.split()[1].replace(",", "")): n for name, n in counts.items() if "eating" in name}
    assert eating == Counter(monkey.last - monkey.first + 1 for monkey in monkeys)


def is_in_frame(point, margin=0):
    return abs(point.real) + margin < 1467 and abs(point.imag + 650) + margin < 1167


def check(*arguments, rules=""):
    print("getaway", *arguments, rules)
    run = run_with_rules(rules, *arguments, timeout=60)
    picture = picture_from(run)
    tree = picture.find(".//*[@id='tree']")
    [scale] = numbers(tree.get("transform"))
    branches = [read_branch(path, scale) for path in tree.findall(".//{*}path")]
    monkeys = sorted(read_monkeys(picture), key=lambda monkey: monkey.first)
    check_tally(run.stderr.decode().partition("satisfied")[2], branches, monkeys)

    for tip, monkey in zip(sorted(check_forks(branches), key=lambda it: it.first), monkeys, strict=True):
        assert (tip.first, tip.last) == (monkey.first, monkey.last)
        assert abs(tip.legs[-1][-1] - monkey.at) < 0.2, "a monkey is off its tip"
        assert is_in_frame(complex(*monkey.box[:2])) and is_in_frame(complex(*monkey.box[2:]))
    assert len({monkey.at for monkey in monkeys}) == len(monkeys), "two share a place"
    for branch in branches:
        assert all(is_in_frame(at, branch.width / 2) for at in middle_line(branch.legs, per_curve=4))

    # A branch's first leg is a stub, and each of the others but the last ends at a handoff.
    corners = [(leg[-1], branch.width) for branch in branches for leg in branch.legs[1:-1]]
    paws = [mark.points[0] for mark in marks_in(picture.find(".//*[@id='paws']"))]
    for (corner, width), paw in zip(corners, paws, strict=True):
        assert abs(abs(paw - corner) - width / 2) < 0.1, "a paw print is off its corner"

    if len(monkeys) <= 500:
        # The chords of nested curves can cross where the curves don't, so look again more closely.
        assert not tangled(tangled(branches, 12), 300), "two branches cross"
        for (_, _, _, _, a), (_, _, _, _, b) in itertools.combinations(monkeys, 2):
            assert a[2] < b[0] or b[2] < a[0] or a[3] < b[1] or b[3] < a[1], "a monkey hides another"
    return monkeys, len(paws)


def check_fig(mouthfuls, rules, seed=1):
    rules = f"fruit fig {mouthfuls} blue round\n{rules}"
    return check("durian", "fig", "--study", "fig", "--seed", str(seed), rules=rules)


def any_move(draw, may_eat):
    handoffs = draw.choice(["", "", "", "zigzag 1", "zigzag 2", "zigzag 6"])
    shares = [
        f"{draw.choice([1, 1, 1, 2, 5, 30])}*{piece}:{draw.choice([1, 1, 2, 7, 40, 1000])}"
        for piece in draw.sample(["fig", "bit"], 2)
    ]
    fork = f"{draw.choice(['split', 'fan', 'spray'])} {' '.join(shares)}"
    return f"{handoffs} {'eat' if may_eat and draw.random() < 0.3 else fork}"


def check_made_up(seed):
    draw = random.Random(seed)
    mouthfuls = draw.choice([9, 100, 500, 500, 1_000_000])
    rules = "\n".join(
        f"{piece} over {max(mouthfuls // draw.choice([5, 50, 500]), 1)} -> "
        + " | ".join(any_move(draw, nth > 0) for nth in range(draw.randint(1, 2)))
        for piece in ("fig", "bit")
    )
    try:
        check_fig(mouthfuls, rules, seed)
    except subprocess.CalledProcessError as refusal:
        assert b"takes a route past 1,000 branches" in refusal.stderr, refusal.stderr


if len(sys.argv) > 1:
    for seed in range(*map(int, sys.argv[1:])):
        check_made_up(seed)
    sys.exit()

feast = list(read_monkeys(draw_picture()))
for fruit in ("watermelon", "banana", "longan", "durian", "mango", "rambutan", "mangosteen"):
    monkeys, paws = check("--study", fruit)
    there = [it for it in feast if monkeys[0].first <= it.first <= monkeys[-1].last]
    assert sorted(it[:2] for it in there) == [it[:2] for it in monkeys]
    assert min(it.height for it in monkeys) >= 2 * max(it.height for it in there)
    assert paws == (15 if fruit == "durian" else 0)

assert check_fig(400, "fig -> zigzag 6 fan 5*bit\nbit -> zigzag 14 eat")[1] == 76
corn, paws = check_fig(40, "fig over 4 -> zigzag 1 split bite=3 fig\nbite -> eat")
assert [it.last - it.first + 1 for it in corn] == [3] * 12 + [4] and paws == 12
check_fig(1, "fig -> zigzag 5000 eat")
check_fig(500, "fig -> split 2*fig")
check_fig(500, "fig -> fan 500*fig")
check_fig(500, "fig -> zigzag 1 spray fig:1000 pip\npip -> eat")
check_fig(1_000_000, "fig -> split lump:1000000 300*pip\nlump -> eat\npip -> eat")
assert len(check_fig(5000, "fig -> split 2*fig | fan 7*fig")[0]) == 5000
for seed in range(12):
    check_made_up(seed)
