#!/usr/bin/env python3
"""Times large, crowded offers against an empty store, and checks some of their rows."""
import random
import subprocess

from common import HEADER, as_csv, command, crowded, quoted_row

MOST_SECONDS = 40  # The longest takes about 5. Work for each site's whole rectangle takes minutes.

rng = random.Random(6)
crowded("load", "-", stdin=HEADER)


def check(offer, width, height):
    with open("offer.csv", "w") as file:
        file.write(as_csv(offer))
    quote = command("quote", "offer.csv", "--width", width, "--height", height)
    run = subprocess.run(quote, capture_output=True, text=True, check=True, timeout=MOST_SECONDS)
    rows = run.stdout.splitlines()[1:]
    assert len(rows) == len(offer)
    for index in rng.sample(range(len(offer)), 2):
        assert rows[index] == quoted_row(offer[index], offer, [], width, height), (width, height)


lattice = [(f"p{n:06}", n % 1000 * 5, n // 1000 * 5, 1000 + n * 7919 % 997) for n in range(10**6)]
check(lattice, 800, 800)
check(lattice, 400, 400)
check([(f"p{n:06}", n % 10 * 20, n // 10 % 10 * 20, 1000) for n in range(300_000)], 800, 800)
