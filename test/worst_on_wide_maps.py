#!/usr/bin/env python3
"""Searches large maps that spread both ways around 0, with rectangles far smaller than a region.

They have too many positions to try them all. But a rectangle loses nothing by sliding left and down
until it has a site on its right edge and one on its top, so the reference tries all of those.
"""
import random
import re
from bisect import bisect_left, bisect_right
from collections import defaultdict
from itertools import accumulate

from helpers.common import as_csv, crowded, expected_report

REACH, SITE_COUNT, PLACEMENTS = 1_000_000, 80_000, 4


class Reference:
    def __init__(self, sites, width, height):
        self.width, self.height = width, height
        self.buckets = defaultdict(list)
        for site in sites:
            self.buckets[self.bucket_of(site)].append(site)
        self.left_over = set(sites)
        self.best_at = {site: self.best_with_right_edge_on(site) for site in sites}

    def bucket_of(self, site):
        return site[1] // (self.width + 1), site[2] // (self.height + 1)

    def near(self, site):
        """Includes every site left over that could share a rectangle with this one."""
        column, row = self.bucket_of(site)
        return [
            other
            for across in (-1, 0, 1)
            for up in (-1, 0, 1)
            for other in self.buckets.get((column + across, row + up), ())
            if other in self.left_over
        ]

    def best_with_right_edge_on(self, site):
        """Returns (-total, top, right), of which the least wins."""
        right = site[1]
        pairs = [(y, value) for _, x, y, value in self.near(site) if right - self.width <= x <= right]
        ys, values = zip(*sorted(pairs))
        below = [0, *accumulate(values)]
        return min(
            (below[bisect_left(ys, top - self.height)] - below[bisect_right(ys, top)], top, right)
            for top in ys
            if top - self.height <= site[2] <= top
        )

    def best_corner(self, left_over):
        taken = self.left_over.difference(left_over)
        self.left_over -= taken
        for site in {other for gone in taken for other in self.near(gone)}:
            self.best_at[site] = self.best_with_right_edge_on(site)
        negated_total, top, right = min(self.best_at[site] for site in left_over)
        return -negated_total, right, top


def check(sites, width, height):
    """Compares the reports, and returns the most sites that a placement had to sweep."""
    reference = Reference(sites, width, height)
    expected = expected_report(sites, width, height, PLACEMENTS, reference.best_corner)
    query = ["worst", "--width", width, "--height", height, "-n", PLACEMENTS, "--explain"]
    swept = []
    for memory in ["64K", "2M", "64M"]:
        run = crowded(*query, "--memory", memory)
        assert run.stdout == expected, (width, height, memory)
        swept += map(int, re.findall(r"swept (\d+)", run.stderr))
    return max(swept)


def anywhere(rng):
    return rng.randint(-REACH, REACH), rng.randint(-REACH, REACH)


def make_site(rng, number, towns):
    """Four sites in five are in a town. The towns are alike, so that any of them could win."""
    if number % 5 == 0:
        x, y = anywhere(rng)
    else:
        x, y = (round(rng.gauss(middle, 400)) for middle in rng.choice(towns))
    return (f"P{number}", x, y, rng.randrange(10**9))


rng = random.Random(2)
towns = [(0, 0)] + [anywhere(rng) for _ in range(39)]
sites = [make_site(rng, number, towns) for number in range(SITE_COUNT)]
crowded("load", "-", stdin=as_csv(sites))

# A region is over 3,000 units each way. Even so, the grid dismisses some of the countryside.
assert check(sites, 200, 150) < SITE_COUNT
check(sites, 7, 30)

# One far outlier leaves all the other sites in a single region. It wins only if it's worth enough.
for outlier in [("far", 10**18, -(10**18), 1), ("far", -(10**18), 10**18, 10**15)]:
    crowded("load", "-", stdin=as_csv([outlier]))
    check(sites + [outlier], 60, 40)
crowded("remove", "far")

# On an even map of equal values, the best total is tied in many strips and at many heights.
sites = [(f"P{number}", *anywhere(rng), 1) for number in range(SITE_COUNT)]
crowded("load", "-", stdin=as_csv(sites))
check(sites, 200, 300)
