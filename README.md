# crowded

Keeps insured sites in a store on disk, and finds where an upright rectangle of a given size would
cover the most value. It lists the sites there, and goes on to further placements among those left
over. The sites needn't fit in memory.

## Using it

    stet build -o tmp/crowded

    tmp/crowded tmp/db load - <<'END'
    id,x,y,value,kind
    bakery,10,10,300,shop
    barn,90,80,450,farm
    cottage,12,14,200,home
    mill,20,10,100,shop
    END

    tmp/crowded tmp/db worst --width 10 --height 10 -n 2

The last command prints:

    placement 1: total 600, sites 3, x 10 to 20, y 4 to 14
    id,x,y,value,kind
    bakery,10,10,300,shop
    cottage,12,14,200,home
    mill,20,10,100,shop

    placement 2: total 450, sites 1, x 80 to 90, y 70 to 80
    id,x,y,value,kind
    barn,90,80,450,farm

| After `crowded STORE` | What it does |
|-|-|
| `load FILE` | Adds the sites in a CSV file, or `-` for standard input. A site replaces any stored one with its id. |
| `remove ID...` | Removes sites. |
| `list` | Prints the sites as CSV, sorted by id. |
| `worst --width W --height H` | Finds the worst placement. `-n N` asks for N placements, `--summary` leaves out their sites, and `--explain` says how much the grid ruled out. |

- Coordinates and sizes are whole numbers in one unit, such as metres. Values are whole currency
  units. A site on the rectangle's edge is inside it.
- `list` and `worst` take the filters `--kind KIND` (which can be repeated), `--min-value N`,
  `--max-value N` and `--within LEFT,BOTTOM,RIGHT,TOP`.
- `--memory SIZE` (64M by default) is roughly how much to work in, on top of a few megabytes. The
  rest spills into the store's folder, or into `--scratch FOLDER`.
- It exits with 1 if the data is refused or there's no store, 2 for a wrong option or a file that
  can't be read or written, and 3 for a damaged file.

## How it works

1. **Filter** the store's one checksummed file (src/query.stet, src/site_file.stet).
2. **Bound** each region of a coarse grid by the value that a rectangle could reach from it. Sweeping
   the most promising region gives a total to beat, and regions below that are dismissed
   (src/grid.stet, src/search.stet).
3. **Divide** the rest into strips, sweep each, and save how its best position changes with height
   (src/sweep.stet).
4. **Merge** the saved results. A running total carries value across the borders, so a rectangle may
   span any number of strips (src/peaks.stet).

With ten million sites and the default memory, a load took 6 s. One placement took 2 to 8 s where
the sites were in towns, and 14 to 20 s where they were spread evenly, which leaves the grid little
to dismiss. No run used more than 45 MB. Each further placement is another search, and each change
rewrites the store's file, so load sites in batches.

## What's proved, and what isn't

**Proved,** for every input on which these calls return:
- No placement covers more of the sites given to the grid than its region's bound. One that matches
  or beats the total to beat is never dismissed, and the grid asks for every site that it covers.
- The tree that sweeps a strip and merges the strips gives the highest running total of what it
  holds, across all their borders, and the first column to reach it.

**Checked on every search:** the sites within each placement are added up afresh from the store. If
that isn't the total that the sweep found, the program panics before it prints anything.

**Only tested:**
- That the whole search finds the true maximum, whatever the memory. Sorting, dividing the sites
  among strips, feeding the grid and the tree, and choosing the total to beat aren't proved. They're
  compared with trying every position, on generated maps and on 300,000 sites.
- That the grid dismisses anything, that the filters choose the right sites, and that no site is
  counted twice.
- That a change is all or nothing under kills, power cuts, a failing disk and other commands running
  at once, and that a damaged store is reported.
