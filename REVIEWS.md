# Reviews

## 2027-01-07, at 5ed9a8d
I found one bug, which is a slow answer. I saw no wrong answer and no panic.

### Bug: a conflict between origin and destination totals takes minutes
Count what leaves and enters each of N zones, and let the two totals differ by 50 vehicles:

    awk -v n=600 'BEGIN { for (i = 0; i < n; i++) {
      print "link out" i, (i ? 1000 : 1050); print "link in" i, 1000
      for (j = 0; j < n; j++) if (i != j) print "route", i, j, "via out" i, "in" j } }' | tmp/main

It should report the conflict in seconds. This is the textbook use of such scaling, and real totals
seldom agree. README.md says that a search of 2,048 links takes from 5 to 35 seconds, and names only
the number of links as what its time depends on.

It reports the right conflict, but prints nothing for this long, on a four-core machine:

| Zones | Links | Time |
|-|-|-|
| 150 | 300 | 1 s |
| 300 | 600 | 12 s |
| 600 | 1,200 | about 2.5 minutes |
| 1,000 | 2,000 | 11 minutes |

Uneven counts take about as long. If the totals agree, 1,000 zones fit in 1.3 s, and with
`--margin 1%` the 600 above fit in 3 s. At 1,100 zones, I stopped it after 20 minutes with no output.

### Known gaps, for the owner to decide
README.md or NOTES.md names each of these. I tried them, and they could hurt a user.
1. **Margins without guesses move counts that were right, and exit with 0.** In a town of 22,350
   routes and 800 true counts, with mostly short trips, `--margin 20%` put 196 links more than 10%
   off. The busiest counted 23,158 and got 18,533. Should the summary warn that the level was used?
2. **A forgotten guess counts as 1, with no warning.** On a count of 1000, a route with a guess of
   500 gets 998, and a route with none gets 2.
3. **Round numbers can land on a margin's edge, and never finish.** Take `link a 100 within 10%`,
   `link b 110` and one route over both. It prints the only possible flow, 110, but as unfinished,
   and advises more sweeps. A small town like this was still unfinished after 5,000,000.
4. **Counts that were added up in floating point can keep a quiet hour from fitting.** With counts
   such as 156.20000000000002, as a script might write them, a town ended unfinished after 49 s. A
   similar town with whole counts fits in 6 s.
5. **A conflict of more links than `--max-search-links` is called unfinished.** The summary does say
   to raise the limit. I saw it with 150 zones above and a limit of 280.
6. **One unseen route with no guess blanks a link's load,** even if 1,000 fitted vehicles pass it.
   That's the open question in NOTES.md.

### What I tried
- 47,000 random surveys of up to 7 counted links, with margins, guesses, zeros, ties, links passed
  twice, and numbers from 1e-29 to 1e28. Fits, conflicts, spare links and `--links` were checked in
  exact fractions. Outside the most extreme set, fits were also compared with Newton's method in 80
  digits. Three differed, only in flows of about 1e-8 of a large count, as the tolerance allows.
- 25,000 random small towns, for panics and for searches that give up. There were none. 116 ended
  unfinished. Of 36 that I ran for longer, 31 fitted.
- Cities of up to 39,800 routes and 3,000 counts, motorways, bus lines, and 1,000 separate routes
  with no room. The largest city took 3 minutes to fit exact counts, in 64,173 sweeps.
- Odd numbers, keywords and quotes as names, empty and cut input, its own output as input, limits
  of 0, and full or closed streams. A file that's cut between two links of a route is read as a
  shorter route, which the layout gives no way to notice.
