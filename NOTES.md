# Notes

## Rules that must always hold
1. A plan meets my limits just if it can't ask for more parts than my sample limit or the lot, and
   neither of its risks is over its limit, not even by a rounding error. A risk that's exactly at
   its limit is allowed. `design` offers only such plans, and `check` passes exactly those and
   recommends no other. So a plan that `design` offers passes `check` on the same options, with the
   same risks.
2. If any plan meets my limits, one is recommended, and none that meets them needs less work. For
   `design` that covers every one-stage and two-stage plan. For `check` it covers the plans that I
   gave, and their order never changes which is recommended.
3. Every chance and workload that's printed is the true one for sampling without putting parts back,
   in both stages, correctly rounded however large the plan. Only the impossible shows as 0%, and
   only the certain as 100%.
4. Each limit holds for every lot in the range that `check` gives for it, and for no lot outside it.
5. Whatever I find, I get exactly one of accept, reject or sample again, and never a third sample.
6. Finding more defective parts never gets a lot a better verdict.
7. A percentage of the lot means just what it says. A lot is good just if it's at or below my
   `--good`, and bad just if it's at or above my `--bad`, and a plan is within my `--max-sample`
   just if it can't test more than that. One that equals a count gives that count's report and exit
   code.

## Other rules

### Plans
- A first stage may be unable to reject.
- A sample that's begun is finished, so the workload counts whole samples.
- `design` shows a two-stage plan only if it needs strictly less work than every one-stage plan.
- Between plans with equal work, a one-stage plan wins, then the smaller total, the smaller first
  sample, and the lower accept and reject numbers in their written order.

### Reports
- Chances are rounded to the nearest, with two decimals, or one more than the longer limit has.
- The table has a flawless lot, and steps of a quarter of the gap between good and bad (at least one
  part), from two steps below good to six above it.
- `check` counts a repeated plan once, at its first place, even if it's spelled differently, as
  `80:2` and `080:2` are.
- `check` lists a plan's failures in the order of sample limit, supplier's risk and buyer's risk. A
  risk that's just over its limit fails, even if it prints as equal.
- A plan whose samples together exceed the lot gets only its title and one line that says so, and no
  columns in the table. If no plan fits the lot, there's no table.

### Input
- A count may be at most 2^56, and a risk or a percentage may have at most 5,000 digits.
- A sample limit above the lot's size means the whole lot. With one of less than one part, there's
  no plan.
- An option other than `--at` can't be given twice.
- `verdict` refuses a second count if the first sample has already settled the lot.
- `verdict` and `check` refuse a plan that could never reject, or whose first stage decides
  everything, or goes on with more defects than its second stage accepts.
- With no plan, or any refused plan, `check` prints only the error, which is for the first such
  plan.
