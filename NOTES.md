# Notes

## Open questions
SPEC.md is a short brief. These choices were made without the owner.

- **Is a site on the rectangle's edge inside it?** Yes, on all four edges. That's the cautious
  reading for an insurer.
- **What are coordinates?** Whole numbers on a flat map, such as metres on a national grid.
  Latitudes and longitudes have to be projected first.
- **May a further placement overlap an earlier one?** Yes, but it only counts the sites that are
  left over.
- **Can a value be negative?** No. The grid's bounds rely on that, so such a row is refused.

## Rules that must always hold
1. No upright rectangle of my size covers more value than the first placement, wherever the strips'
   borders fall. The same goes for each further placement, among the sites left over.
2. A region is dismissed only if nothing in it could beat the best total found.
3. The sites listed under a placement are all those left over inside it, and they add up to its
   total.
4. No site is counted twice, whether by two placements or because I loaded it twice.
5. The memory that I allow changes how long a search takes, and never its answer.
6. A change to the store happens completely or not at all, and lasts once it's reported.
7. A damaged store is reported, and never gives me an answer.
