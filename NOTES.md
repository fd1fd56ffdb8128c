# Notes

## Open questions
- SPEC.md doesn't say which plan is best when many meet both limits. Here it's the one with the
  least average workload, taking a good lot and a bad lot as equally likely. A buyer whose lots are
  nearly always good might prefer to weigh the good lot more.
- May a first sample be unable to accept (or to reject) the lot? Here it may, since such a plan is
  sometimes the cheapest, or the only one within the sample limit.
- A risk limit of 100% is refused. It limits nothing, and `1` is more likely a slip for `1%`.
- Should a very long search give up? Here it runs, silently, until it has the best plan, which for
  the cases that README.md lists may take too long to wait for. It could instead stop after a while
  with a plan that meets both limits but may not need the least work. That would weaken rule 7.

## Rules that must always hold
1. A recommended plan never rejects a good lot, or accepts a bad one, more often than I allowed, not
   even by a rounding error. A risk that's exactly at its limit is allowed.
2. I'm told that there's no plan only when no one-stage or two-stage plan within my sample limit
   meets both risk limits.
3. A plan never asks for more parts than my sample limit, or than the lot has.
4. The chances and workloads are those of sampling without putting parts back, in both stages.
5. Whatever I find, I get exactly one of accept, reject or sample again, and never a third sample.
6. Finding more defective parts never gets a lot a better verdict.
7. No plan that meets my limits needs less work than the recommended one.

## Other rules
- A sample that's begun is finished, so the workload counts whole samples.
- A two-stage plan is shown only if it needs strictly less work than every one-stage plan.
- Between plans with equal work, the smaller total wins, then the smaller first sample, and then the
  lower accept and reject numbers.
- A sample limit above the lot's size means the whole lot. With a limit of 0 there's no plan.
- A count may be at most 2^56, and a risk may have at most 5,000 digits.
- Chances are rounded to the nearest, with two decimals, or one more than the longer limit has. Only
  the impossible shows as 0%, and only the certain as 100%.
- The table has a flawless lot, and steps of a quarter of the gap between good and bad (at least one
  part), from two steps below good to six above it.
- `verdict` refuses a second count if the first sample has already settled the lot.
- `verdict` refuses a plan that could never reject, or whose first stage decides everything, or
  goes on with more defects than its second stage accepts.
- An option other than `--at` can't be given twice.
