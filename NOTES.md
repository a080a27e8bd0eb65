# Notes

## Open questions
None.

## Rules that must always hold
1. No upright rectangle of my size covers more value than the first placement, wherever the strips'
   borders fall. The same goes for each further placement, among the sites left over. With `--cap`,
   that's the capped value.
2. A region is dismissed only if nothing in it could beat the best total found.
3. The sites listed under a placement are all those left over inside it, and they add up to its
   total. No site is counted twice, whether by two placements or because I loaded it twice.
4. A quoted row's total is just what its placement covers in the book, which is the store as it
   would be with the whole offer loaded. No placement that covers that site covers more.
5. The memory that I allow changes how long a search or a quote takes, and never its answer.
6. Only `load`, `remove` and `quote --accept` change a store, and the last only if every row is
   within the limit in the very store that results, whatever else runs at once. A change happens
   completely or not at all, and lasts once it's reported. It never overwrites a store other than
   the one that it read, but for the instant that README.md warns of. A command that exits with 1,
   2, 3 or 4 has changed no store's sites.
7. A damaged store is reported, and never gives me an answer.
8. When a load without `--multiline` succeeds, every line after the header that isn't blank has
   given one site.
9. I never get a list or a placement for a command that names a kind which the store doesn't have.
   For `quote`, it's enough that the offer has it.
10. A site loses its kind only to a row that has a `kind` cell.

## Other rules

### Numbers and options
- Coordinates are on a flat map, so latitudes and longitudes have to be projected first.
- So that sums fit in 64 bits, coordinates are within ±10^18, sizes are from 0 to 2 × 10^18, and a
  store's values add up to at most 2^63 - 1. So do a quote's book's, before any filter.
- No value is negative, and a row with one is refused. The grid's bounds rely on that.
- An option that takes a value is refused if it's given twice, except for `--kind`. A flag, such as
  `--multiline`, may be repeated.
- `--memory` is at least 64K, where K, M and G are powers of 1,024. Rows are held whole, so those
  that were loaded with more memory can exceed it. The placements found are all held too.

### Reading and printing CSV
- Columns are found by name, in any order and any case, and unknown ones are ignored. A row may have
  one cell for each 8 bytes of the longest row that's allowed, so at least 16,384.
- Spaces of any kind around a cell's text are dropped. If it has quotes, a space outside them
  refuses the row.
- A line ends with LF or CR LF. The refusal of a quote that's still open there holds for any column
  and for the header. Its message gives that line and mentions `--multiline`.
- One bad row, or an id that's in the input twice, refuses the whole load. One unknown id refuses
  the whole removal, and an id that it names twice counts once.
- A file that needs a `kind` column is refused whatever the filters, and the message names the site
  with the first id. A bad row, a repeated id or a damaged store is reported before that, and an
  unknown kind after it.
- Ids and kinds are compared exactly, and ids are sorted by their bytes. They're printed as they're
  stored, and aren't escaped for a spreadsheet.

### Filters
- The filters' limits are inclusive. `--within` chooses sites, and the rectangle may stick out of
  that area.
- A kind is known even if its only site is worth 0, or is one that a quote's offer replaces. Of
  several unknown kinds, the message names the first on the command line. A damaged store is
  reported as damaged, whichever kinds are named.

### Placements
- A further placement may overlap an earlier one.
- If no placement covers any value, `worst` prints just that, and exits with 0.
- A site worth 0 is listed under the first placement that covers it, but causes none in `worst`. In
  a quote it gets its row like any other.
- An offer that's over the limit also gets a line on standard error that says so. The count of
  unchecked sites comes before that line, and after an accepted offer's `added` and `replaced`.

### Commands that run at once
- A search doesn't wait for a change, and sees the store as it was when it began. If another
  program overwrites the store's file meanwhile, the search reports it as damaged.
- A change is refused for a replaced store even if the store that it read is still somewhere, or
  it's an offer that was over the limit there. One that's only waiting for its turn goes on with the
  new store.
- A quote sees the store as it is once the offer has been read. With `--accept`, it keeps its turn
  from before it looks at the store until the offer is loaded or turned down, but not while it reads
  the offer or prints the report. An accepted offer stays loaded if that printing fails.
