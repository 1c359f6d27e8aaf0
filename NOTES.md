# Notes

## Rules that must always hold
1. If a run says that it succeeded, the printed flows put every link within its margin, plus 1e-8 of
   its count. An exact count has a margin of 0.
2. No flow is negative. A route whose guess is 0, or that crosses a link that counted 0, carries
   exactly nothing.
3. The fit is the maximum-entropy one, which assumes the least beyond the guesses. Each flow is its
   guess times a factor for each link, and a link with a margin has the factor that README.md gives.
4. A missing guess is README.md's level if any link has a margin, and otherwise 1. If one was filled
   in beside given ones, or by the level, the summary says so.
5. If a run says that some links conflict, no traffic could bring them all within their margins. It
   sends nobody to recount a link that has no part in the conflict.
6. A run that's merely slow is called unfinished, and never a success or a conflict.
7. A route that no counter sees is never passed off as an estimate.
8. A route is only emptied for lack of room if no traffic within the margins could use it.
9. `--max-sweeps` bounds all of a run's sweeps, and the summary reports them all.
10. With margins and no guesses, the unit doesn't matter: multiplying every count, and every margin
    in vehicles, by 1,000 multiplies every fitted flow by 1,000, to the fit's accuracy.
11. Every load that's printed agrees with the flows that the same input and options give without
    `--links`.
12. A link with no count never affects the fit, and is never named in a conflict.

## Other rules
Input:
- Names are case-sensitive.
- Lines end with LF or CR LF. Any other line ending inside a line is refused, even in a comment.
- A second route for a pair is refused, and so is a route that passes the same counter twice.
- A margin brings in the level, and the advice to widen margins, even if no open route crosses its
  link. A margin of 0 or 0% brings in neither, and nor does one on a count of 0.

Fitting:
- Guesses that already fit are a success after 0 sweeps, and so is an input with nothing counted.
  Guesses that are merely within the margins are still scaled, until they settle.
- If a flow falls below 1e-270 on the way, the run starts again from the guesses by a slower method,
  once it fits or an early search of all links finds no conflict. A second attempt does so at once.
- Emptying routes never costs a fit that plain scaling would reach in half of `--max-sweeps`.

Conflicts:
- A link that no route crosses is a conflict by itself, unless its margin reaches down to zero.
- A guess of 0 is blamed only if the user wrote it, and only for a conflict that the counts don't
  have by themselves.
- Where a conflict has no small whole weights, its inequality has weights of about 14 digits.
- If counts that disagree by about the tolerance end unfinished, the summary gives their links and
  evidence as it would for a conflict, with any ignored margins.
- A link's own `within 0`, or its own percentage, keeps `--margin` from being reported as ignored.
- If rounding defeats a search that also left links out, the summary mentions only the rounding.

Tables and summaries:
- Rows of flows come in the order of the input's routes. A flow is printed with all of its digits,
  and so is the number that missing guesses started at. A summary's counts have commas.
- An unfinished summary names the link that's furthest beyond its margin, as a fraction of its
  count. If none is beyond it, it names no link, and says that the flows haven't settled.
- A summary adds up an exact link's load in floating point, so its last digit can differ from the
  one in `--links`, which adds up the printed digits.
- The line on missing guesses comes before the one on uncounted routes.
