# Notes

## Open questions
None.

## Rules that must always hold
1. No upright rectangle of my size covers more value than the first placement, wherever the strips'
   borders fall. The same goes for each further placement, among the sites left over. With `--cap`,
   that's the capped value, where each site counts for its value or the cap, whichever is less.
2. A region is dismissed only if nothing in it could beat the best total found.
3. The sites listed under a placement are all those left over inside it, and they add up to its
   total.
4. No site is counted twice, whether by two placements or because I loaded it twice.
5. The memory that I allow changes how long a search takes, and never its answer.
6. A change to the store happens completely or not at all, and lasts once it's reported.
7. A damaged store is reported, and never gives me an answer.
8. When a load without `--multiline` succeeds, every line after the header that isn't blank has
   given one site.
9. I never get a list or a placement for a command that names a kind which the store doesn't have.
   For `quote`, it's enough that the offer has it.
10. A quoted row's total is just what its placement covers in the book, which is the store as it
    would be with the whole offer loaded. No placement that covers that site covers more, whatever
    the memory.
11. `quote` changes the store only by `--accept`, and only if every row is within the limit in the
    very store that results, whatever else runs at once.
12. A cap never changes the store.
13. A change never overwrites a store other than the one that it read, but for the instant that
    README.md warns of.
14. A command that exits with 1, 2, 3 or 4 has changed no store's sites.
15. A site loses its kind only to a row that has a `kind` cell.

## Other rules
- A site on the rectangle's edge is inside it, on all four edges.
- Coordinates are whole numbers on a flat map, such as metres on a national grid. Latitudes and
  longitudes have to be projected first.
- A further placement may overlap an earlier one, but only counts the sites that are left over.
- No value is negative, and a row with one is refused. The grid's bounds rely on that.
- A row may be as long as a sixteenth of `--memory` (so 4M by default), or 128K if that's more.
- Sites are printed just as they're stored, with no id or kind escaped for a spreadsheet. The one
  exception is that `worst --cap` lists a site at the value that it counts for, so that the rows
  add up.
- Of equally bad placements, the lowest wins, and then the leftmost. So it has a site on its top
  edge and one on its right edge, in a quote too. A region that could only tie is kept, to keep that
  so.
- There are fewer placements than were asked for if no value is left over. With none at all, `worst`
  prints "no placement covers any value" and exits with 0.
- A site worth 0 is listed under the first placement that covers it, but causes none in `worst`.
  In a quote it gets its row like any other.
- A width or a height may be 0. Several sites may share a spot, and a cap is for each of them.
- A cap is a whole number from 0 to 2^63 - 1. With 0, no placement covers any value.
- So that sums fit in 64 bits, coordinates are within ±10^18, sizes are at most 2 × 10^18, and a
  store's values add up to at most 2^63 - 1. So do a quote's book's, before any filter.
- The CSV's columns are found by name, in any order and any case. `kind` is optional, and unknown
  columns are ignored. Spaces of any kind around a cell's text are dropped. If it has quotes,
  a space outside them refuses the row.
- A line ends with LF or CR LF. Without `--multiline`, a quote that's still open there refuses the
  load, in any column or in the header. The message gives that line and mentions `--multiline`.
- One bad row, or an id that's in the input twice, refuses the whole load. One unknown id refuses
  the whole removal.
- A file that needs a `kind` column is refused whatever the filters, and the message names the site
  with the first id. A bad row, a repeated id or a damaged store is reported before that, and an
  unknown kind after it.
- Ids and kinds are compared exactly, and ids are sorted by their bytes.
- A site has to pass every filter, and their limits are inclusive. `--within` chooses sites, and the
  rectangle may stick out of that area.
- A kind is known if any stored site has it, even one that's worth 0 or is filtered out. An empty
  store knows none. Of several unknown kinds, the message names the first on the command line. A
  damaged store is reported as damaged, whichever kinds are named.
- For `quote`, a stored site's kind is known even if the offer replaces that site.
- An option that takes a value is refused if it's given twice, except for `--kind`. Repeating a
  flag, such as `--multiline`, changes nothing.
- Changes wait their turn. A search doesn't wait, and sees the store as it was when it began. If
  another program overwrites the store's file meanwhile, the search reports it as damaged.
- A change whose store is moved, removed or replaced by hand is refused with 2, even if the store
  that it read is still somewhere, or it's an offer that was over the limit there. One that's only
  waiting for its turn goes on with the new store.
- A quote sees the store as it is once the offer has been read. With `--accept` it's a change, and
  keeps its turn from before it looks at the store until the offer is loaded or turned down. It
  doesn't keep it while it reads the offer or prints the report.
- An offer that's over the limit also gets a line on standard error that says so. The count of
  unchecked sites comes before that line, and after an accepted offer's `added` and `replaced`.
- An accepted offer is loaded before its report is printed, and stays loaded if that fails.
- `--memory` is at least 64K, where K, M and G are powers of 1,024. Rows are held whole, so those
  that were loaded with more memory can exceed it. The placements found are all held too.
- A row may have one cell for each 8 bytes of the longest row that's allowed, so at least 16,384.
