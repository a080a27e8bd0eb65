#!/usr/bin/env python3
"""Times large, crowded offers against an empty store, and checks some of their rows."""
import random
import subprocess

from helpers.common import HEADER, as_csv, command, crowded, quoted_row

MOST_SECONDS = 40  # The longest takes about 5. Work for each site's whole rectangle takes minutes.

rng = random.Random(6)
crowded("load", "-", stdin=HEADER)


def check(offer, width, height):
    with open("offer.csv", "w") as file:
        file.write(as_csv(offer))
    quote = command("quote", "offer.csv", "--width", width, "--height", height)
    run = subprocess.run(quote, capture_output=True, text=True, check=True, timeout=MOST_SECONDS)
    rows = run.stdout.splitlines()[1:]
    assert len(rows) == len(offer)
    for index in rng.sample(range(len(offer)), 2):
        assert rows[index] == quoted_row(offer[index], offer, [], width, height), (width, height)


lattice = [(f"p{n:06}", n % 1000 * 5, n // 1000 * 5, 1000 + n * 7919 % 997) for n in range(10**6)]
check(lattice, 800, 800)
check(lattice, 400, 400)
check([(f"p{n:06}", n % 10 * 20, n // 10 % 10 * 20, 1000) for n in range(300_000)], 800, 800)

# It's quick however a crowd is laid out, at any size that README.md calls quick.
layouts = [
    lambda n: (rng.randrange(2_000), rng.randrange(2_000)),
    lambda n: (round(rng.gauss(0, 300)), round(rng.gauss(0, 300))),
    lambda n: (n % 500 * 25, n // 500 * 25),  # Each has a few thousand within reach.
    lambda n: (n % 97 * 7, n % 97 * 11 % 500),  # They share 97 spots.
    lambda n: (rng.randrange(20_000), rng.randrange(3)),  # They line a road.
]
for spot_of in layouts:
    offer = [(f"p{n:06}", *spot_of(n), rng.randrange(3)) for n in range(200_000)]
    check(offer, 1_000, 1_000)
    check(offer, rng.randrange(500, 1_000), rng.randrange(1_000))
    check(offer, *rng.choice([(1_000, 10), (10, 1_000)]))
