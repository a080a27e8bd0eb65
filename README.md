# crowded

Keeps insured sites in a store on disk, and finds where an upright rectangle of a given size would
cover the most value. It lists the sites there, and goes on to further placements among those left
over. It also checks proposed sites against a limit before you take them on. The sites needn't fit
in memory.

## Using it

    stet build -o tmp/crowded

    tmp/crowded tmp/db load - <<'END'
    id,x,y,value,kind
    bakery,10,10,300,shop
    barn,90,80,450,farm
    cottage,12,14,200,home
    mill,20,10,100,shop
    END

    tmp/crowded tmp/db worst --width 10 --height 10 -n 2

The last command prints:

    placement 1: total 600, sites 3, x 10 to 20, y 4 to 14
    id,x,y,value,kind
    bakery,10,10,300,shop
    cottage,12,14,200,home
    mill,20,10,100,shop

    placement 2: total 450, sites 1, x 80 to 90, y 70 to 80
    id,x,y,value,kind
    barn,90,80,450,farm

| After `crowded STORE` | What it does |
|-|-|
| `load FILE` | Adds the sites in a CSV file, or `-` for standard input. A site replaces any stored one with its id. |
| `remove ID...` | Removes sites. |
| `list` | Prints the sites as CSV, sorted by id. |
| `worst --width W --height H` | Finds the worst placement. `-n N` asks for N placements, `--summary` leaves out their sites, `--cap C` counts each site for at most C, and `--explain` says how much the grid ruled out. |
| `quote FILE --width W --height H` | Finds the worst placement that would cover each site in FILE. `--limit L` checks their totals, and `--accept` then loads FILE if none is over. |

- Coordinates and sizes are whole numbers in one unit, such as metres. Values are whole currency
  units. A site on the rectangle's edge is inside it.
- A row of the CSV is one line, so `load` refuses a quoted cell that runs on past the end of its
  line. If your cells really take several lines, use `load --multiline FILE`. **Ditto marks can lose
  rows under that option,** without a warning: two `"` marks make one cell of everything between
  them. So compare the count that it prints with the number of sites that you expect. If an id or a
  kind has a line break, what `list` prints needs `--multiline` to load again.
- The `kind` column is optional, but `load` and `quote` refuse a file without one if it would
  replace a stored site that has a kind. To clear a site's kind, leave its cell in that column
  empty.
- `list`, `worst` and `quote` take the filters `--kind KIND` (which can be repeated),
  `--min-value N`, `--max-value N` and `--within LEFT,BOTTOM,RIGHT,TOP`. They refuse a kind that no
  site has in the store, or in a quote's FILE, whatever the other filters say. `--kind ''` asks for
  the sites that have no kind.
- `--memory SIZE` (64M by default) is roughly how much to work in, on top of a few megabytes. The
  rest spills into the store's folder, or into `--scratch FOLDER`. A row of the CSV has to fit in a
  sixteenth of it, or in 128K.
- If you move a link to the store, start the store afresh or restore a backup during a change, the
  change is refused, and says that the store was replaced. **One instant remains,** between its last
  check and the rename that saves it. A `sites` file that you move or copy into the store's folder
  just then is lost. To rule that out, take a turn: `flock STORE mv backup/sites STORE/sites`.
- It exits with 1 if the data or a kind is refused or there's no store, 2 for a wrong option, a file
  that can't be read or written or a store that was replaced, 3 for a damaged file, and 4 for an
  offer that's over the limit. None of those has changed any store's sites. **101 means
  that a change may have been made:** the disk failed as it was put in place, or its message or
  report couldn't be printed. A panic gives 101 too.

## Capping what each site counts for

If reinsurers pay whatever one site loses above a fixed amount, give that amount as `--cap`:

    tmp/crowded tmp/db worst --width 10 --height 10 --cap 250

With the store above, that prints:

    placement 1: total 550, sites 3, x 10 to 20, y 4 to 14
    id,x,y,value,kind
    bakery,10,10,250,shop
    cottage,12,14,200,home
    mill,20,10,100,shop

- Each site counts for its value or the cap, whichever is less, even where several share a spot.
  Placements are chosen by those totals. The cap is a whole number from 0 to 2^63 - 1.
- **A site that's worth more than the cap is listed at the cap,** as the bakery is here, so that the
  rows add up to the total. Don't load those rows back. The store keeps the full values, and `list`
  prints them.
- `--min-value` and `--max-value` go by a site's full value.
- Only `worst` takes a cap. It takes about as long as it would on a store of the capped values.

## Quoting an offer

    tmp/crowded tmp/db quote - --width 10 --height 10 --limit 650 <<'END'
    id,x,y,value,kind
    inn,15,12,100,shop
    stable,95,85,50,farm
    END

With the store above, that prints this, and exits with 4 since the inn's area would be 50 over:

    id,total,today,sites,left,bottom,right,top,room
    inn,700,600,4,10,4,20,14,-50
    stable,500,450,2,85,75,95,85,150

- FILE is read as `load` reads it. *The book* is the store as it would be with all of FILE loaded,
  so proposed sites count towards each other's totals, and replace stored ones with their ids.
- Each row is the worst placement in the book that covers that site. `total` and `sites` are what it
  covers in the book, and `today` is the value in the same rectangle as the store stands. `room` is
  the limit less the total, and is only there with `--limit`.
- With `--accept`, all of FILE is loaded if no total is more than the limit, and otherwise none of
  it. Other changes wait meanwhile, so two offers can't both use the same room. Plain `load` checks
  no limit.
- The filters apply to the book and to `today`. **A proposed site that fails them gets no row and
  isn't checked, but `--accept` still loads it.** If there are any, the line
  `left unchecked by the filters: N` on standard error says how many.
- **With `--within`, an accepted offer can exceed the limit at the area's edge.** Stored sites just
  outside the area are left out, even where one rectangle would cover them and a proposed site. To
  count them, widen the area by the rectangle's width and height on each side.

**What makes a quote slow** is many proposed sites that each have many others within a rectangle's
width and height of them. Each such neighborhood is swept by itself, at a few million sites a
second. Crowded neighbors share the work instead if the rectangle is small, which means under about
1,000 units each way with the default memory, or 32 with the least. Shared work goes by the area
that they're spread over, at about 50,000,000 square units a second. So a larger rectangle, a finer
unit or less memory can each cost a lot. Against 5,000,000 stored sites:

| Offer | Rectangle | Time |
|-|-|-|
| 1,000 sites, whether the store has 5 towns or 200 | 400 by 400 | 3 to 6 s |
| 1,000 sites, in 40 dense towns | 400 by 400, with `--memory 64K` | 23 s |
| The same | 2,000 by 2,000 | 31 s |
| 1,000,000 sites, spread evenly | 400 by 400 | 9 s |
| 1,000,000 sites, in 40 dense towns | 400 by 400 | 18 s |
| Any | The whole map | 2.5 s for each site |

Against an empty store:

| Offer | Rectangle | Time |
|-|-|-|
| 300,000 sites on 100 spots, 20 apart | 800 by 800 | Under 1 s |
| 1,000,000 sites on a lattice, 5 apart | Up to 1,000 by 1,000 | 2 to 4 s |
| The same | 1,400 by 1,400 | 15 s |
| The same | 1,600 by 1,600 | Minutes, unless you raise `--memory` |
| 1,000,000 sites, scattered over 20,000 by 20,000 | 800 by 800 | 14 s |
| The same, over 40,000 by 40,000 | 800 by 800 | 37 s |

## How it works

1. **Filter** the store's one checksummed file (src/worst_query.stet, src/site_file.stet).
2. **Bound** each region of a coarse grid by the value that a rectangle could reach from it. Sweeping
   the most promising region gives a total to beat, and regions below that are dismissed
   (src/grid.stet, src/search.stet).
3. **Divide** the rest into strips, sweep each, and save how its best position changes with height
   (src/sweep.stet).
4. **Merge** the saved results. A running total carries value across the borders, so a rectangle may
   span any number of strips (src/history.stet, src/peaks.stet).

A quote halves the proposed sites again and again by where they are, and each half keeps only the
sites within its reach (src/groups.stet). At a single spot, it runs the same sweep over those
(src/covering.stet). In a small, crowded area, it adds up every position once for all the proposed
sites there (src/chart.stet), and slides a window over those totals to find each site's worst
(src/survey.stet).

With ten million sites and the default memory, a load took 6 s. One placement took 2 to 8 s where
the sites were in towns, and 14 to 20 s where they were spread evenly, which leaves the grid little
to dismiss. Each further placement is another search, and each change rewrites the store's file, so
load sites in batches.

## What's proved, and what isn't

The proofs hold for any sites and any memory, within these limits:
- They start at the sites that were read, and stop before the answer is printed. Reading your
  options and files, taking every site from the store, what's saved and printing are only tested.
- They assume that whatever is set aside in a scratch file, or its buffer, reads back unchanged.
- They don't show that a command finishes, or that it never fails or panics.

**Proved of the filters:**
- A site passes just if it meets all their limits. The totals below count only the sites that pass.
- No filter is used until its kinds have been checked. That the check refuses just the unknown kinds
  is only tested.

**Proved of `worst`:**
- The first placement's total is just what it covers, and no rectangle of that size covers more,
  even across the strips' borders. Of equal placements, it's the lowest and then the leftmost, so
  the memory can't change which one you get.
- The same goes for each further placement, among the sites that no earlier one covers. There are
  fewer than you asked for only if no value is left over.
- The grid never dismisses a region that could match or beat the best total found.
- With a cap, all of that holds for the capped values, while the filters go by the full ones.
- It never saves the store, with or without a cap. That the store's file stays the same, byte for
  byte, is only tested.

The main claims are on `WorstQuery.run` in src/worst_query.stet, and src/coverage.stet defines their terms.

**Proved of `quote`:**
- Each proposed site that passes the filters has just one row, and there are no other rows. The
  count of unchecked sites is just how many fail them.
- A row's placement covers its site, and `total`, `sites` and `today` are just what it covers. No
  placement that covers that site covers more. Of equal ones, it's the lowest and then the leftmost.
- It saves the store only with `--accept`, and only if every row is within the limit. Then no
  rectangle that covers a row's site holds more than the limit in the book. **That promises nothing
  about sites that fail the filters,** which are loaded too.

It's only tested that an offer within the limit does end up in the store, and that the book is the
very store that results. The claims are on `Quote.run` and `Quote.accept` in src/quote.stet, and on
`quote_offer` in src/main.stet.

**Proved of saving a change** (`Turn.save` in src/turn.stet):
- The new file is renamed into place only if the latest check for a replaced store found none. That
  the check notices each replacement is only tested.
- Once that rename has succeeded, the save can only fail by saying that the change may have been
  made. The exit code is only tested.

**Checked on every run of `worst`,** which panics before it prints its report if a check fails:
- The sites within each placement are added up afresh from the store, each up to any cap, and have
  to give its total.
- Each row that's about to be printed has to be under the first placement that covers it, once and
  in order of id. A placement's rows have to give the total and the number of sites in its heading.

**Only tested:**
- That scratch files and the store read back what was written, and that damage to them is reported.
- Reading the options and the CSV, replacing and removing sites by id, and writing the report's
  text. Whole reports are compared with independent references on small generated maps, on a thin
  map of 300,000 sites, and on 80,000 that are spread both ways: in towns, with a far outlier, and
  evenly. Reports with a cap are compared on the small maps and the thin one.
- A quote's text and messages, the order of its rows, `room` and its exit code. Whole quotes, and
  the stores that they leave, are compared with a model on small generated maps. Some rows are
  compared with an independent reference, for an offer of 2,000 sites and for 1,000 against
  5,000,000.
- That large, crowded offers take seconds, in several layouts and with rectangles of up to 1,000
  each way.
- That of two offers that each fit but together don't, only one is accepted.
- That each line after the header that isn't blank gives one site, if a load without `--multiline`
  succeeds.
- That a site loses its kind only to a row that has a `kind` cell.
- That a kind is refused just if no stored site has it, nor for a quote any proposed one.
- That each command stays within `--memory` plus 4 MB, measured from 64K to 64M on 400,000 sites.
  That's also measured on the longest rows that a load accepts, and on broken input whose rows run
  together. That test is slow/memory.py, which is run by hand, since it takes about a minute. The
  everyday tests have a short form of it, test/memory.py. Both need GNU time, and the program that
  `stet build` makes. A development build is about 2 MB larger and can fail them.
- That the grid dismisses anything.
- That a change is all or nothing under kills, power cuts, a failing disk and other commands running
  at once.
- That a change goes into the store that it read or into none, if that's replaced by hand in any of
  five ways, before any one of its file operations.
- That a change's exit code says whether it was made, whichever of its calls the disk fails.
