# Notes

## Open questions about the spec
None.

## Rules that must always hold
1. If it says that it succeeded, the printed flows put every link within its margin, plus 1e-8 of
   its count. An exact count has a margin of 0.
2. No flow is negative, and every flow over a link that counted zero is exactly zero.
3. The fit assumes the least beyond my guesses: it's the maximum-entropy one. Each flow is its guess
   times a factor for each link, and a link with a margin has the factor that README.md gives. If any
   link has a margin, README.md's level serves for a missing guess, and otherwise 1 does.
4. If it says that some links conflict, no traffic could bring them all within their margins.
5. It doesn't send me to recount a link that has no part in a conflict.
6. A run that's merely slow is called unfinished, and never a success or a conflict.
7. A route that no counter sees is never passed off as an estimate.
8. A route is only emptied for lack of room if no traffic within the margins could use it.
9. A route whose guess is 0 never carries traffic.
10. `--max-sweeps` bounds all of a run's sweeps, and the summary reports them all.
11. With margins and no guesses, the unit doesn't matter: multiplying every count, and every margin
    in vehicles, by 1,000 multiplies every fitted flow by 1,000, to the fit's accuracy.
12. Every load that's printed agrees with the flows that the same input and options give without
    `--links`.
13. A link with no count never affects the fit, and is never named in a conflict.
14. If a missing guess was filled in beside given ones, or by the level, the summary says so.

## Other rules
- Rows come in the order of the input's routes, and a flow is printed with all of its digits.
- A number is read to about 17 significant digits, but whether a route has room is judged by the
  counts as written. Names are case-sensitive.
- Lines end with LF or CR LF. Any other line ending inside a line is refused, even in a comment.
- Guesses that already fit are a success after 0 sweeps, and so is an input with nothing counted.
  Guesses that are merely within the margins are still scaled, until they settle.
- A link that no route crosses is a conflict by itself, unless its margin reaches down to zero.
- A percentage is written like a count, so one above 0 is at least 1e-30.
- `within 0` and `within 0%` make a count exact, whatever `--margin` says.
- A margin brings in the level even if no open route crosses its link. One of 0 doesn't, and nor
  does one on a count of 0.
- Only exact counts can leave a route no room. One that a margin's edge squeezes isn't emptied.
- An unfinished summary names the link that's furthest beyond its margin, as a fraction of its
  count. If none is beyond it, it names no link, and says that the flows haven't settled.
- The advice to widen the margins is an unfinished summary's last line. A margin on a count of 0
  doesn't bring it.
- The line on missing guesses comes before the one on uncounted routes. Its count has commas, like
  the summary's other counts, and its last number is printed like a flow.
- A link's own `within 0`, or its own percentage, keeps `--margin` from being reported as ignored.
  An unfinished summary's slight conflicts name ignored margins too.
- A guess of 0 is blamed only for a conflict that the counts don't have by themselves.
- Where a conflict has no small whole weights, its inequality has weights of about 14 digits.
- If a flow falls below 1e-270 on the way, the run starts again from the guesses by a slower method,
  once it fits or an early search of all links finds no conflict. The sweeps of both are counted.
- If rounding defeats a search that also left links out, the summary mentions only the rounding.
- Counts that disagree by about the tolerance may end unfinished, with their links named.
- A real conflict that rounding kept from being narrowed is reported, with a warning, though it may
  then have a link to spare.
- A second route for a pair is refused, and so is a route that passes the same counter twice.
- Emptying routes never costs a fit that plain scaling would reach in half of `--max-sweeps`, and a
  conflict never blames a guess of 0 that the user didn't write.
