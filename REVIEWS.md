# Reviews

## 2027-01-09, at cfc172a
I found one bug, which is about time. I found no wrong total, lost site or panic.

### Bug: a quote takes minutes where seconds would do, if many proposed sites share their spots
That's what an offer looks like when its sites are located by postcode. This one has 300,000 sites
on 100 spots, and the store is empty:

    echo id,x,y,value | tmp/crowded tmp/db load -
    awk 'BEGIN { print "id,x,y,value"; for (i = 0; i < 300000; i++)
      print "p" i "," i % 10 * 20 "," int(i / 10) % 10 * 20 ",1000" }' > tmp/offer.csv
    tmp/crowded tmp/db quote tmp/offer.csv --width 800 --height 800

**It should take seconds.** Sites on one spot have the same row but for the id, so there are only
100 answers to find. The program itself prints the same report, byte for byte, in 9 s with
`--memory 16M`. At 1,100 by 1,100 it takes 8 s.

**It took 163 s** with the default memory. README.md says that a rectangle under about 1,000 each
way is the quick case, and that a larger one or less memory is what costs. Here it's the reverse.
With `--accept`, every other change would wait that long too. Other offers show it as well:

| Offer | Stored sites | Rectangle | Default memory | Less memory |
|-|-|-|-|-|
| 100,000 sites on 2 spots, about 200 apart | 200,000 in one city | 800 by 800 | 52 s | 0.4 s with 1M |
| 100,000 on 50 spots | The same | 800 by 800 | 49 s | 4.5 s with 1M |
| 1,000,000 on 5,000 spots | 5,000,000 in 40 towns | 400 by 400 | 52 s | 23 s with 8M |

### For the owner to decide
README.md names each of these, so I don't count them as bugs. I tried each, and each could hurt.

1. **`worst --cap` lists a site at the cap, and not at its own value.** With `--cap 100`, a site
   worth 500 is printed as `a,1,1,100,s`, under the same header as in `list`, and nothing in the
   report marks it as capped. I piped the rows into `load`, and the store then had 100 for that
   site, with exit 0. The ticket says that the cap is "only for working out the totals" and that
   sites "keep their full values", which I read as asking for 500 in that row. But SPEC.md says that
   listed sites add up to the total. Which should give way? It's the open question in NOTES.md.
2. **`quote --accept` loads a proposed site that fails the filters, unchecked and with no warning.**
   With a home worth 500 stored at 0,0, I offered `big,0,0,9000,Home` and `ok,1,1,10,home`, using
   `--width 10 --height 10 --kind home --limit 600 --accept`. Because of its capital letter, `big`
   got no row, but both were loaded with exit 0. The ticket asked for that. Should it say how many
   sites went unchecked?
3. **Ditto marks still lose rows under `--multiline`.** Four rows, two of them with a lone `"` in a
   street column, gave `added 3` and exit 0. You've accepted that before.
4. **A quote with a large rectangle is slow in a city.** 5,000 proposed sites among 200,000 took 2 s
   at 400 by 400, 44 s at 1,000 by 1,000 and 61 s at 1,100 by 1,100. With a rectangle that covers
   the whole map, 10 sites against 5,000,000 took 30 s, for ten rows with the same placement.
5. **Asking for many placements is slow, even on a small store.** `-n 1000` took 45 s on 100,000
   sites, and all 7,893 placements of 20,000 sites took 32 s.

### What else I tried, which all worked
- About 75,000 random stores, comparing `worst`, `quote --accept` and the store that's left with a
  brute-force reference. They mixed caps, filters, ties, values of 0, replaced sites, coordinates
  of ±10^18, sizes from 0 to 2 × 10^18, totals of 2^63 - 1 and four sizes of memory.
- About 40 odd CSV files: lone CRs, byte-order marks, other encodings, stray quotes, a repeated
  header, short and long rows, and other ways to write numbers. Also malformed and repeated options.
- A small store cut short at every byte, changed in every byte, and with bytes added. Every command
  exited with 3, printed nothing and left the file alone.
- A store that's overwritten or loaded into during a search, reached through links, or inside
  another, and `list` piped into `load` and `quote --accept`. Also output to a full disk.
- 30 offers at once with room for 10, 30 first loads at once, and 30 loads sent a kill partway.
- 5,000,000 sites, which took about 3 s with or without a cap. With `--memory 64K` and only 256 open
  files allowed, the uncapped search gave the same answer.

## 2027-01-09, a second review, at 58ee691
I looked where the first review didn't, and found two bugs. One loses a whole store. The code is the
same as it was then, so that review's bug and questions still stand.

### Bug 1: `quote --accept` overwrites another store, if its path comes to name that one meanwhile
Here a link is moved on to next year's book while an offer is being accepted:

    awk 'BEGIN { print "id,x,y,value"; for (i = 0; i < 5000000; i++)
      print "old" i "," i % 2000 "," int(i / 2000) ",1" }' | tmp/crowded tmp/2026 load -
    printf 'id,x,y,value\nnew,0,0,7\n' | tmp/crowded tmp/2027 load -
    ln -s 2026 tmp/current
    printf 'id,x,y,value\noffer,1000,1000,5\n' |
      tmp/crowded tmp/current quote - --width 1000 --height 1000 --limit 9000000 --accept &
    sleep 0.5; ln -sfn 2027 tmp/current; wait
    tmp/crowded tmp/2027 list | grep -v ^old

**tmp/2027 should still have `new`,** since its load was reported, and rule 6 in NOTES.md says that
such a change lasts. The offer should go into the store that it was checked against, or be refused.

**All that tmp/2027 held was lost,** in three runs of three. It had 2026's 5,000,000 sites and the
offer in place of its own, and tmp/2026 didn't get the offer. The quote printed `added 1, replaced 0`
and exited with 0. The chance lasts for as long as the quote takes, which is seconds to minutes.

It needs no link. Each of these during an accept lost the newer store too, with no error:
- Starting afresh, by `rm -r db` or `mv db db.old`, and then `crowded db load`. That load didn't wait
  its turn. It was reported and could be listed, and then the old sites came back in its place.
- Restoring a backup by `mv backup/sites db/sites`. Doing that by `cp` is noticed, and exits with 3.

I couldn't make `load` or `remove` do it.

### Bug 2: a large offer in a city takes minutes, even if no two of its sites share a spot
This is wider than the first review's bug, so answering once for each spot won't mend it. Here are
1,000,000 sites, 5 apart each way, against an empty store:

    echo id,x,y,value | tmp/crowded tmp/db load -
    awk 'BEGIN { print "id,x,y,value"; for (i = 0; i < 1000000; i++)
      print "p" i "," i % 1000 * 5 "," int(i / 1000) * 5 "," 1000 + i * 7919 % 997 }' > tmp/offer.csv
    tmp/crowded tmp/db quote tmp/offer.csv --width 800 --height 800

**It should take seconds.** README.md says that crowded neighbors share the work when the rectangle
is under about 1,000 each way, and gives 9 s for 1,000,000 even sites at 400 by 400. A short C
program, which holds the whole city in memory, printed the same report, byte for byte, in 1.4 s.

**It took 248 s,** or 66 s at 400 by 400 and 5 s at 100 by 100. An offer of 1,000,000 sites scattered
in 40 towns, against 5,000,000 stored there, took 181 s at 400 by 400, beside other runs.

### For the owner to decide
The spec and the notes allow each of these, but each could hurt.

1. **`quote --within --accept` can take a rectangle over the limit at the area's edge.** With 900
   stored at 101,50, I offered 500 at 100,50, using `--width 10 --height 10 --within 0,0,100,100
   --limit 600 --accept`. Its row had a total of 500, and it was loaded. `worst` then
   found 1,400 in a rectangle that covers it. Should stored sites just outside the area count?
2. **Loading a file with no `kind` column wipes the kinds of the sites that it replaces.** With homes
   worth 500 and 100, I revalued the first to 550 from a file whose column was headed `type`. That
   gave `replaced 1` and no warning, and `worst --kind home` then found 100 rather than 650.
3. **Exit code 2 doesn't always mean that the store is as it was.** I made the last sync of a change
   fail, by `strace -e inject=fsync:error=EIO:when=2`. `quote --accept` exited with 2, printed no
   report and said only that the system had reported an error, but the offer was loaded. `load` and
   `remove` do the same. README.md names only 101 for a change that was made but not reported.
4. **An id such as `=1+1` is printed as it is,** as NOTES.md says. A spreadsheet would run it, and in
   a quote's report the ids may come from whoever sent the offer.

### What else I tried, which all worked
- About 6,400 random stores of up to 14,000 sites, some of them wide enough for strips within strips.
  Whole quotes and first placements matched an independent reference, with memory from 64K to 1G,
  many ties, and totals of just 2^63 - 1.
- About 880 runs of the five commands in which one read, write, sync, lock or rename was made to
  fail. None exited with 0 after a wrong answer or left half a change. Item 3 came from these.
- Scratch files cut short or changed during 80 searches. Each exited with 3 and printed nothing, or
  gave the right answer.
- 2,000,000 sites on one spot, on a line, on a lattice of ties and spread over 18 powers of ten,
  with long ids and with 999 `--kind`s. Each command took at most about 5 s, and kept to its memory.
- Closed standard streams, named pipes, a limit on file size, a missing `--scratch`, and input,
  output or a rival's turn that stalls for two minutes. A killed change leaves one hidden file, which
  the next change removes.
- Ids, kinds and stores named like options or commands, and options with empty values.
