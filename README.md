# crowded

`crowded` tells a property insurer the most insured value that could lie within one area of a given
size. It keeps your sites in a *store*, which is a folder on disk, so they needn't fit in memory. It
finds the *worst placement*, which is where an upright rectangle of your size would cover the most
value, and lists the sites there. It can also check proposed sites against a limit before you take
them on.

## Finding the worst placement

Build the program, and load some sites into a new store, tmp/db:

    stet build -o tmp/crowded

    tmp/crowded tmp/db load - <<'END'
    id,x,y,value,kind
    bakery,10,10,300,shop
    barn,90,80,450,farm
    cottage,12,14,200,home
    mill,20,10,100,shop
    END

Then ask for the two worst placements of a rectangle that's 10 by 10:

    tmp/crowded tmp/db worst --width 10 --height 10 -n 2

That prints:

    placement 1: total 600, sites 3, x 10 to 20, y 4 to 14
    id,x,y,value,kind
    bakery,10,10,300,shop
    cottage,12,14,200,home
    mill,20,10,100,shop

    placement 2: total 450, sites 1, x 80 to 90, y 70 to 80
    id,x,y,value,kind
    barn,90,80,450,farm

Coordinates and sizes are whole numbers in one unit, such as metres, and values are whole currency
units. A site on the rectangle's edge is inside it. Each further placement counts only the sites
that the earlier ones left over.

## The commands

| After `crowded STORE` | What it does |
|-|-|
| `load FILE` | It adds the sites in a CSV file, or in standard input if FILE is `-`. A site replaces any stored one with its id. |
| `remove ID...` | It removes the sites with those ids. |
| `list` | It prints the sites as CSV, sorted by id. |
| `worst --width W --height H` | It finds the worst placement. `-n N` asks for N placements, `--summary` leaves out their sites, and `--explain` says how much of the map the search could skip. |
| `quote FILE --width W --height H` | It finds the worst placement that would cover each of the proposed sites in FILE. |

Every command takes `--memory SIZE`, which is 64M by default. That's roughly how much memory it
works in, on top of a few megabytes. Whatever doesn't fit goes into scratch files in the store's
folder, or in the one that you give as `--scratch FOLDER`.

### Loading sites

A file needs the columns `id`, `x`, `y` and `value`. The `kind` column is optional, but a file
without one is refused, by `quote` too, if it would replace a stored site that has a kind. To clear
a site's kind, leave its cell in that column empty.

A row has to fit in a sixteenth of the memory, or in 128K if that's more. It also has to be on one
line, so `load` refuses a quoted cell that runs on past the end of its line. If your cells really
take several lines, use `load --multiline FILE`. You also need that to load what `list` prints, if
an id or a kind has a line break.

**With `--multiline`, ditto marks can lose rows without a warning,** since two `"` marks make one
cell of everything between them. So compare the count that `load` prints with the number of sites
that you expect.

### Filtering sites

`list`, `worst` and `quote` take the filters `--kind KIND`, `--min-value N`, `--max-value N` and
`--within LEFT,BOTTOM,RIGHT,TOP`. A site has to pass all that you give. Repeat `--kind` to allow
several kinds, and use `--kind ''` for the sites that have none.

A kind is refused if no site has it, in the store or in a quote's FILE, whatever the other filters
say.

### Capping what each site counts for

If reinsurers pay whatever one site loses above a fixed amount, give that amount as `--cap`:

    tmp/crowded tmp/db worst --width 10 --height 10 --cap 250

With the store above, that prints:

    placement 1: total 550, sites 3, x 10 to 20, y 4 to 14
    id,x,y,value,kind
    bakery,10,10,250,shop
    cottage,12,14,200,home
    mill,20,10,100,shop

- Each site counts for its value or the cap, whichever is less, even where several share a spot.
  Placements are chosen by those totals. The cap is a whole number from 0 to 2^63 - 1.
- **A site that's worth more than the cap is listed at the cap,** as the bakery is here, so that the
  rows add up to the total. Don't load those rows back. The store keeps the full values, and `list`
  prints them.
- `--min-value` and `--max-value` go by a site's full value.
- Only `worst` takes a cap.

### Quoting an offer

An *offer* is a file of proposed sites. This checks whether one would put more than 650 in any
rectangle that covers one of its sites:

    tmp/crowded tmp/db quote - --width 10 --height 10 --limit 650 <<'END'
    id,x,y,value,kind
    inn,15,12,100,shop
    stable,95,85,50,farm
    END

With the store above, that prints this, and exits with 4 since the inn's area would be 50 over:

    id,total,today,sites,left,bottom,right,top,room
    inn,700,600,4,10,4,20,14,-50
    stable,500,450,2,85,75,95,85,150

- FILE is read as `load` reads it. *The book* is the store as it would be with all of FILE loaded,
  so proposed sites count towards each other's totals, and replace stored ones with their ids.
- Each row is the worst placement in the book that covers that site. `total` and `sites` are what it
  covers in the book, and `today` is the value in the same rectangle as the store stands. `room` is
  the limit less the total, and is only there with `--limit`.
- With `--accept`, all of FILE is loaded if no total is more than the limit, and otherwise none of
  it. Other changes wait meanwhile, so two offers can't both use the same room. **Plain `load`
  checks no limit.**
- The filters apply to the book and to `today`. **A proposed site that fails them gets no row and
  isn't checked, but `--accept` still loads it.** If there are any, the line
  `left unchecked by the filters: N` on standard error says how many.
- **With `--within`, an accepted offer can exceed the limit at the area's edge.** Stored sites just
  outside the area are left out, even where one rectangle would cover them and a proposed site. To
  count them, widen the area by the rectangle's width and height on each side.

### Moving a store or restoring a backup

Commands that change a store take turns, by holding a lock on its folder. If you move a link to the
store, start the store afresh or restore a backup during a change, the change is refused, and says
that the store was replaced.

**One instant remains,** between the change's last check and the rename that saves it. A `sites`
file that you move or copy into the store's folder just then is lost. To rule that out, hold the
same lock while you restore it, as in `flock STORE mv backup/sites STORE/sites`.

### Exit codes

| Code | What happened |
|-|-|
| 0 | The command succeeded. |
| 1 | The data or a kind was refused, or there's no store. |
| 2 | An option was wrong, a file couldn't be read or written, or the store was replaced. |
| 3 | A file is damaged. |
| 4 | The offer is over the limit. |
| 101 | The disk failed as a change was put in place, the change's message or report couldn't be printed, or the program panicked. |

A command that exits with 1, 2, 3 or 4 has changed no store's sites. **After 101, a change may have
been made.**

## How it works

The program finds a placement by a *sweep*, which moves a line up the map and keeps track of the
best position for the rectangle at each height. `worst` has four stages:

1. It reads the store's one checksummed file, and filters the sites (src/worst_query.stet,
   src/site_file.stet).
2. It bounds each region of a coarse grid by the value that a rectangle could reach from it.
   Sweeping the most promising region gives a total to beat, and regions below that are dismissed
   (src/grid.stet, src/search.stet).
3. It divides the rest into strips, sweeps each, and saves how the strip's best position changes
   with height (src/sweep.stet).
4. It merges the saved results. A running total carries value across the borders, so a rectangle may
   span any number of strips (src/history.stet, src/peaks.stet).

A quote halves the proposed sites again and again by where they are, and each half keeps only the
sites within its reach (src/groups.stet). Once a group is on a single spot, it sweeps those sites
(src/covering.stet). A small, crowded group may share a *chart* instead, which has the total for
every position of the rectangle nearby (src/chart_choice.stet, src/chart.stet). A window then slides
over those totals to find each site's worst (src/survey.stet).

Every change writes the store's file anew, and renames it into place (src/store.stet,
src/turn.stet).

## How long it takes

With ten million sites and the default memory, a load took 6 s. Each change rewrites the whole
store, so load sites in batches.

On such a store, one placement took 2 to 8 s where the sites were in towns. It took 14 to 20 s where
they were spread evenly, which leaves the grid little to dismiss. Each further placement is another
search. A search with a cap takes about as long as it would on a store of the capped values.

A quote is slow if many proposed sites each have many others within a rectangle's width and height
of them. Each such neighborhood is swept by itself, at a few million sites a second. Crowded
neighbors share a chart instead if the rectangle is small, which means under about 1,000 units each
way with the default memory, or 32 with the least. Charts take time by the area that the sites are
spread over, at about 50,000,000 square units a second. So a larger rectangle, a finer unit or less
memory can each cost a lot. These quotes were against 5,000,000 stored sites:

| Offer | Rectangle | Time |
|-|-|-|
| 1,000 sites, whether the store has 5 towns or 200 | 400 by 400 | 3 to 6 s |
| 1,000 sites, in 40 dense towns | 400 by 400, with `--memory 64K` | 23 s |
| The same | 2,000 by 2,000 | 31 s |
| 1,000,000 sites, spread evenly | 400 by 400 | 9 s |
| 1,000,000 sites, in 40 dense towns | 400 by 400 | 18 s |
| Any | The whole map | 2.5 s for each site |

These were against an empty store:

| Offer | Rectangle | Time |
|-|-|-|
| 300,000 sites on 100 spots, 20 apart | 800 by 800 | Under 1 s |
| 1,000,000 sites on a lattice, 5 apart | Up to 1,000 by 1,000 | 2 to 4 s |
| The same | 1,400 by 1,400 | 15 s |
| The same | 1,600 by 1,600 | Minutes, unless you raise `--memory` |
| 1,000,000 sites, scattered over 20,000 by 20,000 | 800 by 800 | 14 s |
| The same, over 40,000 by 40,000 | 800 by 800 | 37 s |

## What's proved, and what isn't

The proofs hold for any sites and any memory, within these limits:
- They start at the sites that were read, and stop before the answer is printed. Reading your
  options and files, taking every site from the store, what's saved and printing are only tested.
- They assume that whatever is set aside in a scratch file, or its buffer, reads back unchanged.
- They don't show that a command finishes, or that it never fails or panics.

**Proved of the filters:**
- A site passes just if it meets all their limits. The totals below count only the sites that pass.
- No filter is used until its kinds have been checked. That the check refuses just the unknown kinds
  is only tested.

**Proved of `worst`:**
- The first placement's total is just what it covers, and no rectangle of that size covers more,
  even across the strips' borders. Of equal placements, it's the lowest and then the leftmost, so
  the memory can't change which one you get.
- The same goes for each further placement, among the sites that no earlier one covers. There are
  fewer than you asked for only if no value is left over.
- The grid never dismisses a region that could match or beat the best total found.
- With a cap, all of that holds for the capped values, while the filters go by the full ones.
- It never saves the store, with or without a cap. That the store's file stays the same, byte for
  byte, is only tested.

The main claims are on `WorstQuery.run` in src/worst_query.stet, and src/coverage.stet defines their
terms.

**Proved of `quote`:**
- Each proposed site that passes the filters has just one row, and there are no other rows. The
  count of unchecked sites is just how many fail them.
- A row's placement covers its site, and `total`, `sites` and `today` are just what it covers. No
  placement that covers that site covers more. Of equal ones, it's the lowest and then the leftmost.
- It saves the store only with `--accept`, and only if every row is within the limit. Then no
  rectangle that covers a row's site holds more than the limit in the book. **That promises nothing
  about sites that fail the filters,** which are loaded too.

It's only tested that an offer within the limit does end up in the store, and that the book is the
very store that results. The claims are on `Quote.run` and `Quote.accept` in src/quote.stet, and on
`quote_offer` in src/main.stet.

**Proved of saving a change** (`Turn.save` in src/turn.stet):
- The new file is renamed into place only if the latest check for a replaced store found none. That
  the check notices each replacement is only tested.
- Once that rename has succeeded, the save can only fail by saying that the change may have been
  made. The exit code is only tested.

**Checked on every run of `worst`,** which panics before it prints its report if a check fails:
- The sites within each placement are added up afresh from the store, each up to any cap, and have
  to give its total.
- Each row that's about to be printed has to be under the first placement that covers it, once and
  in order of id. A placement's rows have to give the total and the number of sites in its heading.

**Only tested:**
- Scratch files and the store read back what was written, and damage to them is reported.
- The options and the CSV are read correctly, sites are replaced and removed by id, and the report's
  text is right. Whole reports are compared with independent references on small generated maps, on
  a thin map of 300,000 sites, and on 80,000 that are spread both ways: in towns, with a far
  outlier, and evenly. Reports with a cap are compared on the small maps and the thin one.
- A quote's text and messages, the order of its rows, `room` and its exit code are right. Whole
  quotes, and the stores that they leave, are compared with a model on small generated maps. Some
  rows are compared with an independent reference, for an offer of 2,000 sites and for 1,000 against
  5,000,000.
- Large, crowded offers take seconds, in several layouts and with rectangles of up to 1,000 each
  way.
- Of two offers that each fit but together don't, only one is accepted.
- If a load without `--multiline` succeeds, each line after the header that isn't blank has given
  one site.
- A site loses its kind only to a row that has a `kind` cell.
- A kind is refused just if no stored site has it, nor for a quote any proposed one.
- Each command stays within `--memory` plus 4 MB. That's measured from 64K to 64M on 400,000 sites,
  on the longest rows that a load accepts, and on broken input whose rows run together.
- The grid does dismiss regions.
- A change is all or nothing under kills, power cuts, a failing disk and other commands running at
  once.
- If a store is replaced by hand, in any of five ways and before any one of a change's file
  operations, the change goes into the store that it read or into none.
- A change's exit code says whether it was made, whichever of its calls the disk fails.

## Running the checks

`stet prove --thorough` proves the claims, and `stet test --thorough --scripts` runs the tests. A
module's own tests are beside it in src/. Those that run whole commands are in src/end_to_end/, with
a file for each subject. The scripts in test/ try the built program on large inputs.

The full test of `--memory` is slow/memory.py, which is run by hand, since it takes about a minute.
test/memory.py is a short form of it. Both need GNU time, and the program that `stet build` makes. A
development build is about 2 MB larger and can fail them.
