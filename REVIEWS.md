# Reviews

## 2027-01-09, at cfc172a
I found one bug, which is about time. I found no wrong total, lost site or panic.

### Bug: a quote takes minutes where seconds would do, if many proposed sites share their spots
That's what an offer looks like when its sites are located by postcode. This one has 300,000 sites
on 100 spots, and the store is empty:

    echo id,x,y,value | tmp/crowded tmp/db load -
    awk 'BEGIN { print "id,x,y,value"; for (i = 0; i < 300000; i++)
      print "p" i "," i % 10 * 20 "," int(i / 10) % 10 * 20 ",1000" }' > tmp/offer.csv
    tmp/crowded tmp/db quote tmp/offer.csv --width 800 --height 800

**It should take seconds.** Sites on one spot have the same row but for the id, so there are only
100 answers to find. The program itself prints the same report, byte for byte, in 9 s with
`--memory 16M`. At 1,100 by 1,100 it takes 8 s.

**It took 163 s** with the default memory. README.md says that a rectangle under about 1,000 each
way is the quick case, and that a larger one or less memory is what costs. Here it's the reverse.
With `--accept`, every other change would wait that long too. Other offers show it as well:

| Offer | Stored sites | Rectangle | Default memory | Less memory |
|-|-|-|-|-|
| 100,000 sites on 2 spots, about 200 apart | 200,000 in one city | 800 by 800 | 52 s | 0.4 s with 1M |
| 100,000 on 50 spots | The same | 800 by 800 | 49 s | 4.5 s with 1M |
| 1,000,000 on 5,000 spots | 5,000,000 in 40 towns | 400 by 400 | 52 s | 23 s with 8M |

### For the owner to decide
README.md names each of these, so I don't count them as bugs. I tried each, and each could hurt.

1. **`worst --cap` lists a site at the cap, and not at its own value.** With `--cap 100`, a site
   worth 500 is printed as `a,1,1,100,s`, under the same header as in `list`, and nothing in the
   report marks it as capped. I piped the rows into `load`, and the store then had 100 for that
   site, with exit 0. The ticket says that the cap is "only for working out the totals" and that
   sites "keep their full values", which I read as asking for 500 in that row. But SPEC.md says that
   listed sites add up to the total. Which should give way? It's the open question in NOTES.md.
2. **`quote --accept` loads a proposed site that fails the filters, unchecked and with no warning.**
   With a home worth 500 stored at 0,0, I offered `big,0,0,9000,Home` and `ok,1,1,10,home`, using
   `--width 10 --height 10 --kind home --limit 600 --accept`. Because of its capital letter, `big`
   got no row, but both were loaded with exit 0. The ticket asked for that. Should it say how many
   sites went unchecked?
3. **Ditto marks still lose rows under `--multiline`.** Four rows, two of them with a lone `"` in a
   street column, gave `added 3` and exit 0. You've accepted that before.
4. **A quote with a large rectangle is slow in a city.** 5,000 proposed sites among 200,000 took 2 s
   at 400 by 400, 44 s at 1,000 by 1,000 and 61 s at 1,100 by 1,100. With a rectangle that covers
   the whole map, 10 sites against 5,000,000 took 30 s, for ten rows with the same placement.
5. **Asking for many placements is slow, even on a small store.** `-n 1000` took 45 s on 100,000
   sites, and all 7,893 placements of 20,000 sites took 32 s.

### What else I tried, which all worked
- About 75,000 random stores, comparing `worst`, `quote --accept` and the store that's left with a
  brute-force reference. They mixed caps, filters, ties, values of 0, replaced sites, coordinates
  of ±10^18, sizes from 0 to 2 × 10^18, totals of 2^63 - 1 and four sizes of memory.
- About 40 odd CSV files: lone CRs, byte-order marks, other encodings, stray quotes, a repeated
  header, short and long rows, and other ways to write numbers. Also malformed and repeated options.
- A small store cut short at every byte, changed in every byte, and with bytes added. Every command
  exited with 3, printed nothing and left the file alone.
- A store that's overwritten or loaded into during a search, reached through links, or inside
  another, and `list` piped into `load` and `quote --accept`. Also output to a full disk.
- 30 offers at once with room for 10, 30 first loads at once, and 30 loads sent a kill partway.
- 5,000,000 sites, which took about 3 s with or without a cap. With `--memory 64K` and only 256 open
  files allowed, the uncapped search gave the same answer.
