"""What the scripts share. A site is a tuple of its id, x, y and value."""
import os
import subprocess

HEADER = "id,x,y,value,kind\n"


def command(*arguments):
    return [os.environ["PROGRAM"], "db", *map(str, arguments)]


def crowded(*arguments, stdin=""):
    """Runs the built program on the store db, and expects it to succeed."""
    run = subprocess.run(command(*arguments), input=stdin, capture_output=True, text=True)
    assert run.returncode == 0, (arguments, run.returncode, run.stderr)
    return run


def as_csv(sites):
    return HEADER + "".join(f"{name},{x},{y},{value},\n" for name, x, y, value in sites)


def expected_report(sites, width, height, count, best_corner):
    """What `worst` should print. `best_corner` gives the total, right and top for the sites left."""
    sections = []
    for number in range(1, count + 1):
        total, right, top = best_corner(sites)
        left, bottom = right - width, top - height
        within, left_over = [], []
        for site in sites:
            is_within = left <= site[1] <= right and bottom <= site[2] <= top
            (within if is_within else left_over).append(site)
        sites = left_over
        position = f"x {left} to {right}, y {bottom} to {top}"
        heading = f"placement {number}: total {total}, sites {len(within)}, {position}\n"
        sections.append(heading + as_csv(sorted(within)))
    return "\n".join(sections)
