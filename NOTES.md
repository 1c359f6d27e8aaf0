# Notes

## Open questions about the spec
None.

## Rules that must always hold
1. If it says that it succeeded, the printed flows match every count to within 1e-8 of that count.
2. No flow is negative, and every flow over a link that counted zero is exactly zero.
3. The fit assumes the least beyond my guesses: it's the maximum-entropy one.
4. If it says that some links conflict, no traffic could give those links their counts.
5. It doesn't send me to recount a link that has no part in a conflict.
6. A run that's merely slow is called unfinished, and never a success or a conflict.
7. A route that no counter sees is never passed off as an estimate.
8. A route is only emptied for lack of room if no traffic that gives the counts could use it.
9. A route whose guess is 0 never carries traffic.

## Other rules
- Rows come in the order of the input's routes, and a flow is printed with all of its digits.
- A number is read to about 17 significant digits, but whether a route has room is judged by the
  counts as written. Names are case-sensitive.
- Lines end with LF or CR LF. Any other line ending inside a line is refused, even in a comment.
- Guesses that already fit are a success after 0 sweeps, and so is an input with nothing counted.
- A link with a count above zero that no route crosses is a conflict by itself.
- A guess of 0 is blamed only for a conflict that the counts don't have by themselves.
- Where a conflict has no small whole weights, its inequality has weights of about 14 digits.
- If a flow falls below 1e-270 on the way, the run starts again from the guesses by a slower method,
  once it fits or an early search of all links finds no conflict. The sweeps of both are counted.
- If rounding defeats a search that also left links out, the summary mentions only the rounding.
- Counts that disagree by about the tolerance may end unfinished, with their links named.
- A real conflict that rounding kept from being narrowed is reported, with a warning, though it may
  then have a link to spare.
- A second route for a pair is refused, and so is a route that passes the same counter twice.
- Emptying routes never costs a fit that plain scaling would reach, and a conflict never blames a
  guess of 0 that the user didn't write.
