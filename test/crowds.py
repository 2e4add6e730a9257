#!/usr/bin/env python3
"""Checks that the temple's small figures don't hide one another, from their own drawings."""
import itertools
import random
import re
from collections import namedtuple

from marks import along, cross, draw_with_rules, drawings_in, marks_in, path_points, transformed

Monkey = namedtuple("Monkey", "at reach face strokes")

COB = "fruit corn {} yellow oval\ncorn over 4 -> zigzag 1 split {}\nbite -> eat"


def hull(points):
    """The corners of the least convex shape around these points, in order."""
    corners = []
    for run in (sorted(points, key=lambda at: (at.real, at.imag), reverse=way) for way in (False, True)):
        side = []
        for at in run:
            while len(side) > 1 and cross(side[-1] - side[-2], at - side[-1]) <= 0:
                side.pop()
            side.append(at)
        corners += side[:-1]
    return corners


def sides(shape):
    return zip(shape, shape[1:] + shape[:1])


def are_apart(one, other):
    return any(
        all(cross(end - start, at - start) < 0 for at in beyond)
        for shape, beyond in ((one, other), (other, one)) for start, end in sides(shape)
    )


def strokes_of(drawing, drawings):
    """A convex shape around each stroke of a drawing, and of any that it uses."""
    for mark in marks_in(drawing):
        if mark.tag == "use":
            yield from placed(mark, strokes_of(drawings[mark.style["href"]], drawings))
        elif mark.tag == "path":
            for stroke in re.findall("M[^M]*", mark.style["d"]):
                yield hull([transformed(at, mark.style["transform"]) for at in path_points(stroke)])
        else:
            yield hull(mark.points)


def placed(use, shapes):
    """Where a <use> puts these shapes."""
    at, right, down = (transformed(point, use.style["transform"]) for point in (0, 1, 1j))
    place = lambda point: use.points[0] + (right - at) * point.real + (down - at) * point.imag
    order = 1 if cross(right - at, down - at) > 0 else -1
    return [[place(point) for point in shape[::order]] for shape in shapes]


def prints_in(picture):
    drawings = drawings_in(picture)
    paw = hull([at for stroke in strokes_of(drawings["#sore-paw"], drawings) for at in stroke])
    return [placed(use, [paw])[0] for use in marks_in(picture.find(".//*[@id='paws']"))]


def monkeys_in(picture):
    """Each monkey, from the back to the front."""
    drawings = drawings_in(picture)
    strokes = {name: list(strokes_of(drawing, drawings)) for name, drawing in drawings.items()}
    [mask] = [it.points for it in marks_in(drawings["#head"]) if it.style.get("fill") == "#fffaf0"]
    face = [along(mask[at:at + 4], step / 4) for at in range(0, len(mask) - 1, 3) for step in range(4)]
    uses = list(marks_in(picture.find(".//*[@id='troop']")))
    for pose, food in zip(uses[::2], uses[1::2], strict=True):
        [head] = [it for it in marks_in(drawings[pose.style["href"]]) if it.tag == "use"]
        at = pose.points[0]
        own = placed(pose, strokes[pose.style["href"]]) + placed(food, strokes[food.style["href"]])
        reach = max(abs(point - at) for stroke in own for point in stroke)
        yield Monkey(at, reach, placed(pose, placed(head, [hull(face)]))[0], own)


def covers(monkey, shape):
    is_near = abs(monkey.at - shape[0]) < monkey.reach + 40  # No face is as wide as that.
    return is_near and not all(are_apart(stroke, shape) for stroke in monkey.strokes)


def check_faces(*arguments, rules=""):
    """No part of a monkey, or of its food, is drawn over another's face."""
    print("getaway", *arguments, rules)
    monkeys = list(monkeys_in(draw_with_rules(rules, *arguments)))
    assert len(monkeys) <= 500
    for behind, in_front in itertools.combinations(monkeys, 2):
        assert not covers(in_front, behind.face), f"the face of the monkey at {behind.at} is hidden"


def check_prints(rules, *arguments, least):
    """The prints can be counted: they're apart, and each is at least this far across."""
    print("getaway", *arguments, rules)
    picture = draw_with_rules(rules, *arguments)
    prints = prints_in(picture)
    for paw in prints:
        across = max(abs(one - other) for one in paw for other in paw)
        assert across > least, f"the print at {paw[0]} is a speck"
    for one, other in itertools.combinations(prints, 2):
        assert are_apart(one, other), f"the prints at {one[0]} and {other[0]} run together"
    return picture


for seed in range(1, 21):
    cob = check_prints(COB.format(100, "bite=3 corn"), "corn", "--seed", str(seed), least=15)
    paws, eaters = list(marks_in(cob.find(".//*[@id='paws']"))), list(monkeys_in(cob))
    assert len(paws) == 32
    for paw in paws:
        [palm] = placed(paw, [[22, 17 + 5j, 12, 17 - 5j]])
        assert not any(covers(it, palm) for it in eaters), f"a monkey sits on the print at {palm[0]}"

# Any cob of up to 40 forks.
draw = random.Random(1)
for seed in range(40):
    bite = draw.choice([1, 3, 10])
    shares = draw.choice(["bite={0} corn", "corn bite={0}", "bite={0} corn bite={0}"]).format(bite)
    rules = COB.format(bite * draw.randint(5, 40), shares)
    check_prints(rules, "corn", "--seed", str(seed), least=7)

check_faces("mango", "--seed", "4")
for mouthful in (26, 28):
    check_faces("mango", "--seed", "4", "--trace", str(mouthful))

# From a snack to 500 monkeys, with plump ones among the lean.
for seed in range(1, 9):
    for menu in ("mango", "rambutan", "durian:12", "watermelon banana longan durian", "banana:5"):
        check_faces(*menu.split(), "--seed", str(seed))
for seed in range(40):
    monkeys = draw.choice([draw.randint(4, 40), draw.randint(40, 500), 500])
    plump = draw.randint(1, monkeys // 2)
    rules = f"""
        fruit fig {draw.choice([1, 30, 5000])} blue {draw.choice(["round", "spiky", "oval"])}
          fig -> eat
        fruit date {monkeys - plump} tan {draw.choice(["wedge", "crescent", "cluster"])}
          date -> split 2*date | fan 5*date
    """
    check_faces(f"fig:{plump}", "date", "--seed", str(seed), rules=rules)
