#!/usr/bin/env python3
"""Measures the most memory that each command holds, and compares that with --memory.

It takes about a minute, so the gate doesn't run it. Run it in an empty folder, with the full path
of the built program in PROGRAM.
"""
import os
import shutil
import sys

sys.path.append(os.path.join(os.path.dirname(__file__), "..", "test"))
from helpers.common import HEADER
from helpers.peak_memory import (
    LOAD, MEGABYTE, OVERHEAD, QUOTE, SMALL, WHOLE_MAP, check, has_gnu_time, peak_of, write_sites,
)

if not has_gnu_time():
    sys.exit("it needs GNU time")

write_sites(400_000, "home")
check([LOAD, SMALL, WHOLE_MAP, "list", "remove P7"], [64, 4 * MEGABYTE, 16 * MEGABYTE, 64 * MEGABYTE])

# An offer as long as the store, and one whose sites are each within reach of the whole map.
with open("few.csv", "w") as file:
    file.write(HEADER + "a,1,1,0,\nb,9000000,9000000,0,\n")
QUOTE_WHOLE_MAP = "quote few.csv --width 10000000 --height 10000000"
check([QUOTE, QUOTE_WHOLE_MAP], [64, 4 * MEGABYTE, 16 * MEGABYTE])

# That only shows something if these sites would take far more when nothing holds them back.
for arguments in [LOAD, SMALL, WHOLE_MAP, QUOTE, QUOTE_WHOLE_MAP]:
    assert peak_of(arguments, 1024 * MEGABYTE) > 16 * MEGABYTE + OVERHEAD, arguments

# Each of these makes one row of all the sites. It's refused before it fills the memory.
with open("sites.csv") as file:
    rows = file.read().removeprefix(HEADER)
for name, line, text in [
    ("unclosed_quote", 2, HEADER + '"' + rows),
    ("quote_closed_late", 2, HEADER + '"' + rows + '",1,1\n'),
    ("quote_in_header", 1, '"' + HEADER + rows),
    ("only_crs", 1, (HEADER + rows).replace("\n", "\r")),
    ("no_line_endings", 2, HEADER + rows.replace("\n", "")),
]:
    with open(name, "w") as file:
        file.write(text)
    check([f"load {name}", f"load --multiline {name}"], [64, 4 * MEGABYTE], refused_line=line)

# Cells take far more memory than their text. The least memory has room for 16,384 columns.
for columns, refused_line in [(16_384, None), (16_385, 1)]:
    with open("wide.csv", "w") as file:
        for row in ["id,x,y,value", "a,1,2,3"]:
            file.write(row + ",cell" * (columns - 4) + "\n")
    check(["load wide.csv"], [64], refused_line)

# These towns are so crowded that a quote charts them whole, with the largest charts that fit.
for megabytes, side in [(4, 240), (4, 399), (16, 817), (64, 1_000), (64, 1_654)]:
    shutil.rmtree("db")
    write_sites(400_000, "home", side)
    check([LOAD, "quote sites.csv --width 10 --height 10"], [megabytes * MEGABYTE])

# So are these, whose charts are as thin as can be, or have room for little but the rectangle.
for shape in ["--width 0 --height 60000", "--width 60000 --height 0", "--width 1200 --height 1200"]:
    check([f"quote sites.csv {shape}"], [64 * MEGABYTE])

# Long rows are held whole, but only a few at a time.
shutil.rmtree("db")
write_sites(300, "k" * 100_000)
check([LOAD, WHOLE_MAP, QUOTE], [64, 4 * MEGABYTE])

# So are the longest that a load accepts, which are a sixteenth of the memory, or else 128K.
for memory, count in [(64, 300), (4 * MEGABYTE, 150), (16 * MEGABYTE, 40)]:
    shutil.rmtree("db")
    write_sites(count, "k" * (max(memory // 16, 128) * 1024 - 40))
    check([LOAD, WHOLE_MAP, QUOTE, "list", "remove P7"], [memory])
