#!/usr/bin/env python3
"""Searches far more sites than fit in memory, and compares the output with trying every position.

The map is long and thin, so that it has enough columns for strips within strips at the least
memory, and few enough positions to try them all.
"""
import os
import random
from itertools import accumulate

from helpers.common import as_csv, crowded, expected_report

MAP_WIDTH, MAP_HEIGHT = 20_000, 20
SITE_COUNT, PLACEMENTS = 300_000, 3


def best_corner(sites, width, height):
    """Returns the highest total, and the lowest and then leftmost top right corner that has it."""
    rows = [[0] * MAP_WIDTH for _ in range(MAP_HEIGHT)]
    for _, x, y, value in sites:
        rows[y][x] += value
    best = (0, None, None)
    for top in range(MAP_HEIGHT):
        before = [0, *accumulate(map(sum, zip(*rows[max(top - height, 0) : top + 1])))]
        for right in range(MAP_WIDTH):
            total = before[right + 1] - before[max(right - width, 0)]
            if total > best[0]:
                best = (total, right, top)
    return best


def make_site(rng, number):
    """One site in a hundred is in a town, so the grid prunes at first, and later hardly at all."""
    x = rng.randrange(7_000, 7_100) if number % 100 == 0 else rng.randrange(MAP_WIDTH)
    return (f"P{number}", x, rng.randrange(MAP_HEIGHT), rng.randrange(10**9))


rng = random.Random(1)
sites = [make_site(rng, number) for number in range(SITE_COUNT)]
for half in (sites[::2], sites[1::2]):
    crowded("load", "-", "--memory", "64K", stdin=as_csv(half))
assert crowded("list").stdout == as_csv(sorted(sites))

os.mkdir("scratch")
for width, height in [(0, 0), (150, 19), (9_000, 7)]:
    expected = expected_report(
        sites, width, height, PLACEMENTS, lambda left_over: best_corner(left_over, width, height)
    )
    query = ["worst", "--width", width, "--height", height, "-n", PLACEMENTS]
    for options in (["--memory", "64K", "--scratch", "scratch"], ["--memory", "2M"], []):
        assert crowded(*query, *options).stdout == expected, (width, height, options)

# A cap gives the report for the edited values. With a cap of 1, many positions tie.
for cap in [1, 3 * 10**8]:
    edited = [(name, x, y, min(value, cap)) for name, x, y, value in sites]
    expected = expected_report(
        edited, 150, 7, PLACEMENTS, lambda left_over: best_corner(left_over, 150, 7)
    )
    query = ["worst", "--width", 150, "--height", 7, "--cap", cap, "-n", PLACEMENTS]
    for memory in ["64K", "2M", "64M"]:
        assert crowded(*query, "--memory", memory).stdout == expected, (cap, memory)

assert crowded("list").stdout == as_csv(sorted(sites))
assert os.listdir("db") == ["sites"] and os.listdir("scratch") == []
