#!/usr/bin/env python3
"""Checks that a picture's cost follows what's in it, and not the size of the numbers in its rules."""
import os
import random

from marks import run_with_rules

MOUTHFULS = 20_000


def seconds_to_draw(rules, timeout=None):
    """The processor's time, which a busy machine hardly changes."""
    before = os.times()
    run_with_rules(f"fruit fig {MOUTHFULS} blue round\n{rules}", "fig", timeout=timeout)
    after = os.times()
    return after.children_user + after.children_system - before.children_user - before.children_system


def any_fork(piece, draw):
    shares = [
        f"{draw.choice([2, 30, 1000, 1_000_000])}*{piece}:{draw.choice([1, 7, 1_000_000])}"
        for _ in range(draw.randint(1, 3))
    ]
    return f"{draw.choice(['split', 'fan', 'spray'])} {' '.join(shares)}"


# No rules give more branches than halving does.
limit = 10 * max(seconds_to_draw("fig -> split 2*fig"), 0.1)
draw = random.Random(1)
for _ in range(20):
    rules = f"""
        fig -> spray {draw.choice([2, 100, 5000, 10_000])}*bit
        bit -> {any_fork('pip', draw)} | {any_fork('pip', draw)}
        pip -> {any_fork('pip', draw)} | eat
    """
    seconds = seconds_to_draw(rules, timeout=20 * limit)
    assert seconds < limit, f"{seconds:.1f} s, and not under {limit:.1f} s, for {rules}"

# Fixed shares cost no more, whether they all fit or there's far too little for them.
for shares in (f"{MOUTHFULS - 1}*pip=1 pip", "1000000*pip=1000000 pip", "pip=1 1000000*pip"):
    for first_shares in ("pip=1 bit", "5000*bit"):
        rules = f"fig -> spray {first_shares}\nbit -> spray {shares}\npip -> eat"
        seconds = seconds_to_draw(rules, timeout=20 * limit)
        assert seconds < limit, f"{seconds:.1f} s, and not under {limit:.1f} s, for {rules}"
