"""What test/memory.py and slow/memory.py share. Sizes are in kilobytes."""
import random
import shutil
import subprocess

from helpers.common import HEADER, command

MEGABYTE = 1024
OVERHEAD = 4 * MEGABYTE  # The README's "few megabytes", which include the program itself.

LOAD = "load sites.csv"
SMALL = "worst --width 30000 --height 30000 -n 2"
WHOLE_MAP = "worst --width 10000000 --height 10000000"  # It sweeps and lists every site.
QUOTE = f"quote sites.csv --width 30000 --height 30000 --accept --limit {2**63 - 1}"


def has_gnu_time():
    """A child of a script would start with the script's own peak, so a small program has to ask."""
    trial = ["time", "-f%M", "-opeak", "true"]
    return shutil.which("time") and subprocess.run(trial).returncode == 0


def peak_of(arguments, memory, refused_line=None):
    """Expects the command to succeed, or else to refuse that line of its input."""
    measured = ["time", "-f%M", "-opeak", *command(*arguments.split(), "--memory", f"{memory}K")]
    run = subprocess.run(measured, stdout=subprocess.DEVNULL, stderr=subprocess.PIPE, text=True)
    if refused_line is None:
        assert run.returncode == 0, (arguments, run)
    else:
        assert run.returncode == 1, (arguments, run)
        assert run.stderr.startswith(f"crowded: line {refused_line}: "), (arguments, run)
    with open("peak") as peak:
        return int(peak.read().split()[-1])


def check(commands, memories, refused_line=None):
    for memory in memories:
        for arguments in commands:
            peak = peak_of(arguments, memory, refused_line)
            assert peak <= memory + OVERHEAD, f"`{arguments}` used {peak}K with --memory {memory}K"


def write_sites(count, kind, side=10**7):
    """The sites are spread evenly, which leaves the grid little to dismiss."""
    rng = random.Random(3)
    with open("sites.csv", "w") as file:
        file.write(HEADER)
        for number in rng.sample(range(count), count):
            x, y, value = (rng.randrange(side) for _ in range(3))
            file.write(f"P{number},{x},{y},{value},{kind}\n")
