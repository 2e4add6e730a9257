#!/usr/bin/env python3
"""Checks that a picture's memory follows its number of monkeys, and not the length of its routes.

Run it by hand, from the project's top: stet build && slow/memory.py tmp/main
"""
import os
import subprocess
import sys

MOUTHFULS = 100_000


def megabytes_to_draw(rules):
    command = [sys.argv[1], "fig", "--rules", "/dev/stdin"]
    child = subprocess.Popen(command, stdin=subprocess.PIPE, stdout=subprocess.DEVNULL)
    child.stdin.write(f"fruit fig {MOUTHFULS} blue round\n{rules}".encode())
    child.stdin.close()
    _, status, usage = os.wait4(child.pid, 0)
    assert status == 0
    return usage.ru_maxrss // 1024


halved = megabytes_to_draw("fig -> split 2*fig")
nibbled = megabytes_to_draw(f"""
    fig over {MOUTHFULS - 900} -> split fig:1000000 pip
    fig -> split 2*fig
    pip -> eat
""")
assert nibbled < 2 * halved, f"{nibbled} MB with 900 nibbles, and {halved} MB without"
