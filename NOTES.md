# Notes

## Open questions
None.

## Rules that must always hold
1. A recommended plan never rejects a good lot, or accepts a bad one, more often than I allowed, not
   even by a rounding error. A risk that's exactly at its limit is allowed.
2. `design` tells me that there's no plan only when no one-stage or two-stage plan within my sample
   limit meets both risk limits, and `check` only when none that I gave does.
3. A plan that's offered or passed never asks for more parts than my sample limit, or than the lot
   has.
4. The chances and workloads are those of sampling without putting parts back, in both stages.
5. Whatever I find, I get exactly one of accept, reject or sample again, and never a third sample.
6. Finding more defective parts never gets a lot a better verdict.
7. No plan that meets my limits needs less work than the one that `design` recommends. For `check`,
   that goes for the plans that I gave.
8. `check` says that a plan meets my limits exactly when it does, and recommends no other. Any plan
   that `design` offers passes `check` on the same options, with the same risks.
9. Each limit holds for every lot in the range that `check` gives for it, and for no lot outside it.
10. The order in which I give the plans never changes which is recommended.
11. A percentage of the lot gives the same report and exit code as the count that it equals.
12. A lot is good just if it's at or below my `--good` percentage, and bad just if it's at or above my
    `--bad` one. A plan is within my `--max-sample` percentage just if it can't test more than that.
    So `--good` and `--max-sample` round down to whole parts, and `--bad` rounds up.
13. Every chance and workload that's printed is the true one, correctly rounded, however large the
    plan. Only the impossible shows as 0%, and only the certain as 100%.

## Other rules
- Work weighs a good and a bad lot equally.
- A first stage may be unable to accept, or to reject.
- A risk limit of 100% is refused.
- A long search runs, silently, until it has the best plan.
- A sample that's begun is finished, so the workload counts whole samples.
- `design` shows a two-stage plan only if it needs strictly less work than every one-stage plan.
- Between plans with equal work, a one-stage plan wins, then the smaller total, the smaller first
  sample, and the lower accept and reject numbers in their written order.
- A sample limit above the lot's size, or above 100%, means the whole lot. With a limit of less than
  one part there's no plan.
- `--bad` or `--at` above 100% is refused, however slightly it's over.
- A count may be at most 2^56, and a risk or a percentage may have at most 5,000 digits.
- Chances are rounded to the nearest, with two decimals, or one more than the longer limit has.
- The table has a flawless lot, and steps of a quarter of the gap between good and bad (at least one
  part), from two steps below good to six above it.
- `verdict` refuses a second count if the first sample has already settled the lot.
- `verdict` and `check` refuse a plan that could never reject, or whose first stage decides
  everything, or goes on with more defects than its second stage accepts.
- With no plan, or any refused plan, `check` prints only the error, which is for the first such plan.
- `check` counts a repeated plan once, at its first place, even if it's spelled differently, as
  `80:2` and `080:2` are.
- `check` lists a plan's failures in the order of sample limit, supplier's risk and buyer's risk. A
  risk that's just over its limit fails, even if it prints as equal.
- A plan whose samples together exceed the lot gets only its title and one line that says so, and no
  columns in the table. If no plan fits the lot, there's no table.
- An option other than `--at` can't be given twice.
