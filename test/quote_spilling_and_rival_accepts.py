#!/usr/bin/env python3
"""Quotes offers that don't fit in memory, and has several underwriters accept theirs at once."""
import os
import random
import subprocess

from helpers.common import as_csv, command, crowded, quoted_row

rng = random.Random(4)
towns = [(0, 0), (150, -90), (-5_000, 7_000)]


def make_site(number):
    """Values are few, so that totals often tie, and a third of the sites are in the country."""
    spread = 3_000 if number % 3 == 0 else 60
    x, y = (round(rng.gauss(middle, spread)) for middle in rng.choice(towns))
    return (f"P{number}", x, y, rng.choice([0, 0, 1, 2]) * 10**12)


# Half of the offer moves stored sites. The memory decides which are charted and which are swept.
stored = [make_site(number) for number in range(12_000)]
offer = sorted(make_site(number) for number in range(11_000, 13_000))
book = stored[:11_000] + offer
crowded("load", "-", stdin=as_csv(stored))
os.mkdir("scratch")
for width, height in [(0, 0), (12, 9), (2_000, 3), (0, 10**18), (130, 150)]:
    quote = ["quote", "-", "--width", width, "--height", height]
    report = crowded(*quote, stdin=as_csv(offer)).stdout
    rows = report.splitlines()[1:]
    assert [row.split(",")[0] for row in rows] == [site[0] for site in offer]
    for row, site in list(zip(rows, offer))[::10]:
        assert row == quoted_row(site, book, stored, width, height), (width, height)
    for options in (["--memory", "64K", "--scratch", "scratch"], ["--memory", "2M"]):
        assert crowded(*quote, *options, stdin=as_csv(offer)).stdout == report, (width, height)

assert crowded("list").stdout == as_csv(sorted(stored))
assert os.listdir("db") == ["sites"] and os.listdir("scratch") == []

# There's room for three of these eight offers.
accept = ["quote", "--width", 10, "--height", 10, "--limit", 30, "--accept"]
rivals = [(f"rival{number}", 10**9 + number, 0, 10) for number in range(8)]
for site in rivals:
    with open(site[0], "w") as file:
        file.write(as_csv([site]))
silent = {"stdout": subprocess.DEVNULL, "stderr": subprocess.DEVNULL}
runs = [subprocess.Popen(command(*accept, site[0]), **silent) for site in rivals]
codes = [run.wait() for run in runs]
assert sorted(codes) == [0] * 3 + [4] * 5, codes
accepted = [site for site, code in zip(rivals, codes) if code == 0]
assert crowded("list").stdout == as_csv(sorted(stored + accepted))

# A report that's lost doesn't pass for a refusal.
with open("/dev/full", "w") as full:
    again = command(*accept, accepted[0][0])
    run = subprocess.run(again, stdout=full, stderr=subprocess.PIPE, text=True)
assert run.returncode == 101 and run.stderr.startswith("added 0, replaced 1\n"), run

# Nobody else is held up by an offer that's slow to arrive, or by a report that nobody reads.
pipes = {"stdin": subprocess.PIPE, "stdout": subprocess.PIPE, "stderr": subprocess.PIPE}
with subprocess.Popen(command(*accept, "-"), text=True, **pipes) as slow:
    slow.stdin.write(as_csv((f"far{n}", 2 * 10**9 + 100 * n, 0, 1) for n in range(20_000)))
    subprocess.run(command("remove", "P1"), timeout=60, check=True, **silent)
    slow.stdin.close()
    assert slow.stderr.readline() == "added 20000, replaced 0\n"
    subprocess.run(command("remove", "P2"), timeout=60, check=True, **silent)
    assert len(slow.stdout.readlines()) == 20_001
assert slow.returncode == 0
