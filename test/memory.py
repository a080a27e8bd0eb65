#!/usr/bin/env python3
"""Checks briefly that each command keeps to --memory. slow/memory.py tries much more."""
import os
import sys

from helpers.peak_memory import (
    LOAD, MEGABYTE, OVERHEAD, QUOTE, SMALL, WHOLE_MAP, check, has_gnu_time, peak_of, write_sites,
)

if not has_gnu_time():
    with open(os.environ["SKIP_FILE"], "w") as reason:
        reason.write("it needs GNU time")
    sys.exit()

MEMORY = 4 * MEGABYTE
write_sites(150_000, "home")
check([LOAD, SMALL, WHOLE_MAP, QUOTE, "list", "remove P7"], [MEMORY])

# That only shows something if these sites would take more when nothing holds them back.
for arguments in [LOAD, SMALL, WHOLE_MAP, QUOTE]:
    assert peak_of(arguments, 1024 * MEGABYTE) > MEMORY + OVERHEAD, arguments

# This town is so crowded that a quote charts it whole, with the largest chart that fits.
write_sites(150_000, "home", side=817)
check(["quote sites.csv --width 10 --height 10"], [16 * MEGABYTE])
