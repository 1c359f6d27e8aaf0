# Reviews

## 2027-01-07, at 5ed9a8d
I found one bug, which is a slow answer. I saw no wrong answer and no panic.

### Bug: a conflict between origin and destination totals takes minutes
Count what leaves and enters each of N zones, and let the two totals differ by 50 vehicles:

    awk -v n=600 'BEGIN { for (i = 0; i < n; i++) {
      print "link out" i, (i ? 1000 : 1050); print "link in" i, 1000
      for (j = 0; j < n; j++) if (i != j) print "route", i, j, "via out" i, "in" j } }' | tmp/main

It should report the conflict in seconds. This is the textbook use of such scaling, and real totals
seldom agree. README.md says that a search of 2,048 links takes from 5 to 35 seconds, and names only
the number of links as what its time depends on.

It reports the right conflict, but prints nothing for this long, on a four-core machine:

| Zones | Links | Time |
|-|-|-|
| 150 | 300 | 1 s |
| 300 | 600 | 12 s |
| 600 | 1,200 | about 2.5 minutes |
| 1,000 | 2,000 | 11 minutes |

Uneven counts take about as long. If the totals agree, 1,000 zones fit in 1.3 s, and with
`--margin 1%` the 600 above fit in 3 s. At 1,100 zones, I stopped it after 20 minutes with no output.

### Known gaps, for the owner to decide
README.md or NOTES.md names each of these. I tried them, and they could hurt a user.
1. **Margins without guesses move counts that were right, and exit with 0.** In a town of 22,350
   routes and 800 true counts, with mostly short trips, `--margin 20%` put 196 links more than 10%
   off. The busiest counted 23,158 and got 18,533. Should the summary warn that the level was used?
2. **A forgotten guess counts as 1, with no warning.** On a count of 1000, a route with a guess of
   500 gets 998, and a route with none gets 2.
3. **Round numbers can land on a margin's edge, and never finish.** Take `link a 100 within 10%`,
   `link b 110` and one route over both. It prints the only possible flow, 110, but as unfinished,
   and advises more sweeps. A small town like this was still unfinished after 5,000,000.
4. **Counts that were added up in floating point can keep a quiet hour from fitting.** With counts
   such as 156.20000000000002, as a script might write them, a town ended unfinished after 49 s. A
   similar town with whole counts fits in 6 s.
5. **A conflict of more links than `--max-search-links` is called unfinished.** The summary does say
   to raise the limit. I saw it with 150 zones above and a limit of 280.
6. **One unseen route with no guess blanks a link's load,** even if 1,000 fitted vehicles pass it.
   That's the open question in NOTES.md.

### What I tried
- 47,000 random surveys of up to 7 counted links, with margins, guesses, zeros, ties, links passed
  twice, and numbers from 1e-29 to 1e28. Fits, conflicts, spare links and `--links` were checked in
  exact fractions. Outside the most extreme set, fits were also compared with Newton's method in 80
  digits. Three differed, only in flows of about 1e-8 of a large count, as the tolerance allows.
- 25,000 random small towns, for panics and for searches that give up. There were none. 116 ended
  unfinished. Of 36 that I ran for longer, 31 fitted.
- Cities of up to 39,800 routes and 3,000 counts, motorways, bus lines, and 1,000 separate routes
  with no room. The largest city took 3 minutes to fit exact counts, in 64,173 sweeps.
- Odd numbers, keywords and quotes as names, empty and cut input, its own output as input, limits
  of 0, and full or closed streams. A file that's cut between two links of a route is read as a
  shorter route, which the layout gives no way to notice.

## 2027-01-07, second review, at b58f743
I found one bug, which is a slow answer. It may be the one above, but it needs no disagreement
between the totals, so try these inputs on any fix. I saw no wrong answer and no panic.

### Bug: a table of zones takes minutes if it's stopped early, or has one stray link
These totals agree:

    awk -v n=1000 'BEGIN { for (i = 0; i < n; i++) {
      print "link out" i, 1000 + i; print "link in" i, 1000 + i
      for (j = 0; j < n; j++) if (i != j) print "route", i, j, "via out" i, "in" j } }' > tmp/zones

    tmp/main tmp/zones                                 # fitted after 13 sweeps
    tmp/main --max-sweeps 5 tmp/zones                  # unfinished, with no conflict
    (cat tmp/zones; echo link stray 40) | tmp/main     # conflict: 0 >= stray

Each should answer in seconds. README.md gives 5 to 35 seconds for a search of 2,048 links. Someone
who lowers `--max-sweeps` wants a quicker answer, and a counted link that no route names is an easy
slip. The answers are right, but nothing is printed for this long, on a four-core machine:

| Zones | Links | Full fit | `--max-sweeps 5` | Stray link |
|-|-|-|-|-|
| 300 | 600 | 0.1 s | 3 s | 2 s |
| 600 | 1,200 | 0.5 s | 75 s | 30 s |
| 1,000 | 2,000 | 1.7 s | 5 minutes | 2 minutes |

I stopped `--max-sweeps 1` on 1,000 zones after 9.5 minutes, with no output.

Guesses of 0 don't help. I gave 1,000 zones a guess of 0 for all but about 8 routes each, and raised
three counts, keeping the totals equal. The conflict took 6 minutes to report. With the lines of
those empty routes deleted, it took 1.3 s.

### More known gaps, for the owner to decide
README.md or NOTES.md names each of these, and the first review doesn't list them.
1. **A margin that only allows for rounding may never finish.** I rounded the true loads on a town's
   1,529 links to whole vehicles. As exact counts, they gave 79 conflicts. With `--margin 1`, the run
   was unfinished after 3 minutes. A town of 269 links ended unfinished too.
2. **An unconnected survey in the same file changes the answer, with exit code 0.** With
   `--margin 50`, a lone route over `link lane 100` gets 100. Add a route over a separate link of
   50,000, and it gets 149.4. The level is shared by roads that have no route in common.
3. **A margin on a count of 0 is dropped without a word.** One route over `link a 0 within 10` and
   `link b 3 within 1` is a conflict, with the evidence "even at their margins  0 < 2". SPEC.md asks
   for the zero, but the summary doesn't say that a's margin was ignored.
4. **The default limits give out on easy input.** README.md's counts of 20000 and 19999 end
   unfinished in 0.02 s, and would fit in 0.04 s, at sweep 170,343. And 1,100 separate pairs of
   links, each with a route that has no room, end unfinished, but fit with
   `--max-search-links 2200`. Both summaries name the limit to raise.

### What I tried
- 3,779 random towns of up to 300 counts, with turning counts, zone totals, dead counters, guesses
  of 0, and exact counts among margins. Fits, loads and evidence were checked in exact fractions, and
  6,925 groups for spare links. Taking out the named links always left no conflict. 34 towns ended
  unfinished, and the 11 that I ran for longer all fitted.
- Each of those again, with its lines shuffled and CR LF endings. No flow moved by over 1% plus 0.01
  vehicles, and no conflict came or went. In 9 towns, only one of the two orders finished.
- 29 cities of up to 159,600 routes and 2,624 counts, with noise, rounding or quiet hours. The
  largest quiet hours took about 4 minutes to fit. I stopped one city with mostly short trips after
  280 s, and didn't find out how it ends.
- Corridors and chains of 2,000 links, triangular and hub tables with no room, 10,000 separate
  junctions, and `--links` with 300,000 links that have no count.
- Names with commas, quotes and invisible characters, a byte-order mark in mid-file, the same file
  twice, huge and repeated options, a symbolic link, a named pipe, and non-blocking input and output.
