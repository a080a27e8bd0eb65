"""What the scripts share. A site is a tuple of its id, x, y and value."""
import os
import subprocess
from bisect import bisect_left, bisect_right
from collections import defaultdict
from itertools import accumulate

HEADER = "id,x,y,value,kind\n"


def command(*arguments):
    return [os.environ["PROGRAM"], "db", *map(str, arguments)]


def crowded(*arguments, stdin=""):
    """Runs the built program on the store db, and expects it to succeed."""
    run = subprocess.run(command(*arguments), input=stdin, capture_output=True, text=True)
    assert run.returncode == 0, (arguments, run.returncode, run.stderr)
    return run


def as_csv(sites):
    return HEADER + "".join(f"{name},{x},{y},{value},\n" for name, x, y, value in sites)


def expected_report(sites, width, height, count, best_corner):
    """What `worst` should print. `best_corner` gives the total, right and top for the sites left."""
    sections = []
    for number in range(1, count + 1):
        total, right, top = best_corner(sites)
        left, bottom = right - width, top - height
        within, left_over = [], []
        for site in sites:
            is_within = left <= site[1] <= right and bottom <= site[2] <= top
            (within if is_within else left_over).append(site)
        sites = left_over
        position = f"x {left} to {right}, y {bottom} to {top}"
        heading = f"placement {number}: total {total}, sites {len(within)}, {position}\n"
        sections.append(heading + as_csv(sorted(within)))
    return "\n".join(sections)


def quoted_row(site, book, today, width, height):
    """What `quote` should print for the site. The lists need only have the sites near it.

    As the rectangle moves right or up, it only gains where an edge arrives at a site. So this tries
    those positions, and the lowest and leftmost that cover the proposed one.
    """
    name, at_x, at_y, _ = site
    near = [s for s in book if abs(s[1] - at_x) <= width and abs(s[2] - at_y) <= height]
    rights = sorted({max(x, at_x) for _, x, _, _ in near})
    changes = defaultdict(list)
    for _, x, y, value in near:
        columns = bisect_left(rights, x), bisect_right(rights, x + width)
        changes[max(y, at_y)].append((*columns, value))
        changes[y + height + 1].append((*columns, -value))

    steps, total = [0] * (len(rights) + 1), -1
    for level in sorted(level for level in changes if level <= at_y + height):
        for first, end, value in changes[level]:
            steps[first] += value
            steps[end] -= value
        totals = list(accumulate(steps[:-1]))
        if max(totals) > total:
            total = max(totals)
            right, top = rights[totals.index(total)], level

    left, bottom = right - width, top - height

    def values_within(sites):
        return [value for _, x, y, value in sites if left <= x <= right and bottom <= y <= top]

    covered = values_within(near)
    assert sum(covered) == total
    cells = [name, total, sum(values_within(today)), len(covered), left, bottom, right, top]
    return ",".join(map(str, cells))
