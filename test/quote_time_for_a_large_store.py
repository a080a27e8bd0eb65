#!/usr/bin/env python3
"""Times an offer of 1,000 sites against 5,000,000 in five dense towns, and checks a few rows."""
import random
import time

from helpers.common import HEADER, as_csv, crowded, quoted_row

SIDE, SPREAD = 400, 2_000
MOST_SECONDS = 45  # It takes about 6. Without charts, it would take over a minute.

rng = random.Random(5)
towns = [(100_000 * number, -70_000 * number) for number in range(5)]


def make_site(name, town):
    x, y = (start + int(SPREAD * rng.random()) for start in town)
    return (name, x, y, rng.getrandbits(30))


with open("book.csv", "w") as file:
    file.write(HEADER)
    for number, town in enumerate(towns):
        stored = [make_site(f"P{number}-{index}", town) for index in range(1_000_000)]
        file.write(as_csv(stored).removeprefix(HEADER))
crowded("load", "book.csv")

offer = [make_site(f"Q{index:03}", towns[index // 200]) for index in range(1_000)]
start = time.monotonic()
run = crowded("quote", "-", "--width", SIDE, "--height", SIDE, stdin=as_csv(offer))
seconds = time.monotonic() - start
assert seconds < MOST_SECONDS, seconds

# The last rows are in the last town, whose sites are still at hand.
rows = run.stdout.splitlines()[1:]
assert len(rows) == len(offer)
for row, site in zip(rows[-3:], offer[-3:]):
    assert row == quoted_row(site, stored + offer, stored, SIDE, SIDE)
