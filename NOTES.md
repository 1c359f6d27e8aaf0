# Notes

## Open questions about the spec
- **Is a starting guess of 0 a statement that nobody makes the trip?** Scaling can never raise a
  zero, so it's taken that way. A conflict that depends on such a guess names the route too.
- **Do counts conflict if they disagree by less than the 1e-8 tolerance?** They aren't given the
  verdict "conflict", since a fit within the tolerance may exist. If scaling doesn't reach one, the
  run is unfinished, and the report names those links. That can happen up to 1.02e-8.
- **Can an origin and a destination have several routes?** The spec speaks of "each trip's route",
  so a second route for a pair is refused as a mistake.
- **Can a route pass the same counter twice?** The spec's scaling step counts each flow once, and
  would give a wrong answer for such a route, so it's refused.
- **Is it better to name a link too many, or no links?** If rounding defeats the attempt to narrow a
  conflict, rule 5 can't be vouched for. The conflict is real, so it's reported, with the warning
  that rounding defeated part of the search. No input is known to leave a link to spare.
- **May the search end with no answer?** It says "rounding defeated the search" on some chains of
  about 40 or more links where each route overlaps the next few, and rarely on flows that span 1e20.
  A search in exact arithmetic would always answer, but much more slowly.
- **Should true counts that leave no room for some route reach a fit?** The spec's scaling only
  empties such a route at the rate 1 / sweeps, so the run ends unfinished. That was so for half of
  the trial towns in which most routes were unused. Closing those routes first would help, but goes
  beyond the spec's method.
- **Should the last search take in every link, however long that takes?** It keeps to
  `--max-search-links`, and says so. With more links than that, slow links can crowd out a small
  conflict, such as 200,000 against 200,001, and a run whose flows underflow may never finish.

## Rules that must always hold
1. If it says that it succeeded, the printed flows match every count to within 1e-8 of that count.
2. No flow is negative, and every flow over a link that counted zero is exactly zero.
3. The fit assumes the least beyond my guesses: it's the maximum-entropy one.
4. If it says that some links conflict, no traffic could give those links their counts.
5. It doesn't send me to recount a link that has no part in a conflict.
6. A run that's merely slow is called unfinished, and never a success or a conflict.
7. A route that no counter sees is never passed off as an estimate.

## Other rules
- Rows come in the order of the input's routes, and a flow is printed with all of its digits.
- A number is read to about 17 significant digits. Names are case-sensitive.
- Lines end with LF or CR LF. Any other line ending inside a line is refused, even in a comment.
- Guesses that already fit are a success after 0 sweeps, and so is an input with nothing counted.
- A link with a count above zero that no route crosses is a conflict by itself.
- A guess of 0 is blamed only for a conflict that the counts don't have by themselves.
- Where a conflict has no small whole weights, its inequality has weights of about 14 digits.
- If a flow falls below 1e-270 on the way, the run starts again from the guesses by a slower method,
  once it fits or an early search of all links finds no conflict. The sweeps of both are counted.
- If rounding defeats a search that also left links out, the summary mentions only the rounding.
