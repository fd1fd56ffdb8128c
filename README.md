# lotplan

Designs one-stage and two-stage sampling plans for an incoming lot, within both the supplier's and
the buyer's limits on risk. It also checks the plans that you've been given, and gives the verdict
for what you find. Sampled parts aren't put back.

Build it with `stet release -o out/lotplan`, and put out/ on your PATH.

## Design a plan

    $ lotplan design --lot 1000 --good 10 --bad 50 --supplier-risk 5% --buyer-risk 10%
    A lot of 1,000 parts is good with 10 or fewer defective, and bad with 50 or more.

    One-stage plan 128:3
      Test 128 parts. Accept with 3 or fewer defective. Reject with 4 or more.
      Supplier's risk of a good lot being rejected: 2.90% (limit 5%)
      Buyer's risk of a bad lot being accepted: 9.68% (limit 10%)

    Two-stage plan 58:0/3+77:3
      Test 58 parts. Accept with 0 defective. Reject with 3 or more.
      Otherwise test 77 more. Accept with 3 or fewer defective in all. Reject with 4 or more.
      Average workload: 91.5 parts for a good lot, 87.9 for a bad one
      Supplier's risk of a good lot being rejected: 3.97% (limit 5%)
      Buyer's risk of a bad lot being accepted: 9.90% (limit 10%)

     Defective        One-stage   Average  Two-stage   Average
    in the lot          accepts  workload    accepts  workload
             0             100%     128.0       100%      58.0
            10  good     97.10%     128.0     96.03%      91.5
            20           75.31%     128.0     72.39%     103.9
            30           45.12%     128.0     42.71%     103.3
            40           22.37%     128.0     21.50%      96.5
            50  bad       9.68%     128.0      9.90%      87.9
            60            3.78%     128.0      4.39%      79.8
            70            1.36%     128.0      1.95%      73.2

    Recommended: 58:0/3+77:3
    After testing, run: lotplan verdict 58:0/3+77:3 FOUND [FOUND-IN-SECOND]

- A risk is a percentage or a decimal, such as `5%` or `0.05`. It may be 0, but not 100%.
- `--max-sample N` limits both samples together. Without it, a plan may test the whole lot.
- `--at N` adds a row to the table, for a lot with N defective parts. It can be repeated.
- The recommended plan has the least workload, averaged over a good lot and a bad one.
- It exits with 0 if there's a plan, 1 if there's none, and 2 for a mistake in the command.

Most searches take less than a second, but some take far longer, and print nothing until they
finish. See [How long it takes](#how-long-it-takes).

## Give percentages of the lot

In `design` and `check`, each of `--good`, `--bad`, `--max-sample` and `--at` takes a count or a
percentage of the lot, so you can type what the contract says. The report still speaks in counts.

    $ lotplan design --lot 1050 --good 1% --bad 5% --max-sample 20% --supplier-risk 5% --buyer-risk 10%
    A lot of 1,050 parts is good with 10 or fewer defective, and bad with 53 or more.
    ...

- A percentage has its `%` sign, as in `4%` or `0.65%`. A number without one is a count, so
  `--good 0.01` is refused. You can mix the two, but `--lot` is always a count.
- If a percentage isn't a whole number of parts, `--good` and `--max-sample` round down, and `--bad`
  rounds up. Above, 11 defective would be more than 1%, and 52 would be less than 5%. `--at` takes
  the nearest count, and a half goes up.
- Good has to be below bad before either is rounded, so `--good 5% --bad 5%` is always refused.
- `0%` and `100%` are allowed. Above 100%, `--bad` and `--at` are refused, and `--max-sample` means
  the whole lot.

## Check the plans that you've been given

    $ lotplan check 80:2 128:3 --lot 1000 --good 10 --bad 50 --supplier-risk 5% --buyer-risk 10%
    A lot of 1,000 parts is good with 10 or fewer defective, and bad with 50 or more.

    One-stage plan 80:2
      Test 80 parts. Accept with 2 or fewer defective. Reject with 3 or more.
      Supplier's risk of a good lot being rejected: 3.92% (limit 5%)
      Buyer's risk of a bad lot being accepted: 21.86% (limit 10%)
      The supplier's limit holds for lots with 10 or fewer defective.
      The buyer's limit holds for lots with 64 or more defective.
      Fails: the buyer's risk is over its limit.

    One-stage plan 128:3
      Test 128 parts. Accept with 3 or fewer defective. Reject with 4 or more.
      Supplier's risk of a good lot being rejected: 2.90% (limit 5%)
      Buyer's risk of a bad lot being accepted: 9.68% (limit 10%)
      The supplier's limit holds for lots with 11 or fewer defective.
      The buyer's limit holds for lots with 50 or more defective.
      Meets your limits.

     Defective           80:2   Average    128:3   Average
    in the lot        accepts  workload  accepts  workload
             0           100%      80.0     100%     128.0
            10  good   96.08%      80.0   97.10%     128.0
            20         78.92%      80.0   75.31%     128.0
            30         56.41%      80.0   45.12%     128.0
            40         36.45%      80.0   22.37%     128.0
            50  bad    21.86%      80.0    9.68%     128.0
            60         12.39%      80.0    3.78%     128.0
            70          6.70%      80.0    1.36%     128.0

    Recommended: 128:3
    After testing, run: lotplan verdict 128:3 FOUND

- It takes one plan or more, written as for `verdict`, and all of `design`'s options.
- A plan fails if either risk is over its limit, however slightly, or if it may test more parts than
  your sample limit or the lot. Each limit holds for the range of lots that's shown, and no others.
- Of the plans that meet your limits, it recommends the one with the least work.
- It exits with 0 if a plan meets your limits, 1 if none does, and 2 for a mistake in the command.

## Get a verdict

    $ lotplan verdict 58:0/3+77:3 2
    Sample again: 2 defective in 58 parts doesn't settle it. Keep the first sample out of the lot, and test another 77 parts.
    $ lotplan verdict 58:0/3+77:3 2 1
    Accept the lot: 3 defective in 135 parts, and the plan accepts 3 or fewer.

Give the plan, and then each sample's own count of defective parts. It exits with 0 to accept, 1 to
reject, 3 to sample again, and 2 for a mistake in the command. Each command exits with 101 if it
can't write its output, and with 0 after `--help`.

A one-stage plan is written `SIZE:ACCEPT`, and a two-stage plan `SIZE:ACCEPT/REJECT+SIZE:ACCEPT`,
where the last number counts both samples. A `-` for the first ACCEPT means that the first sample
can't accept.

## How long it takes

These times were measured on one core, with risks of 5% and 10% unless a row gives others. "Over"
means that the command was stopped unfinished. A lot that's nearly all defective takes as long as
the opposite question about a few defects.

| `design` | Lot | Good | Bad | Time |
|-|-:|-:|-:|-:|
| Rare defects | a billion | 0.01% | 0.02% | 0.1 s |
| A supplier's risk of 0 | a million | 1% | 5% | 0.2 s |
| | 10 million | 1% | 5% | 2 s |
| | 100 million | 1% | 5% | 20 s |
| | a billion | 1% | 5% | over 100 s |
| A buyer's risk of 0, or both | 10 million | 1% | 5% | 0.3 s |
| | 100 million | 1% | 5% | 2 to 5 s |
| A buyer's risk of 0, and about half defective | a million | 40% | 50% | 7 s |
| | 10 million | 40% | 50% | 70 s |
| The same, with a supplier's risk of 50% | a million | 40% | 50% | 25 s |
| Very similar lots | a million | 1% | 1.2% | 17 s |
| | a million | 1% | 1.1% | over 100 s |
| | 10,000 | 49% | 50% | over 120 s |
| The same, with a buyer's risk of 90% and `--max-sample 300` | 10,000 | 61% | 62% | 7 s |
| | 10,000 | 49% | 50% | 12 s |
| Huge samples | a billion | 0 | 1 | 6 s |
| | 10 billion | 0 | 1 | over 100 s |
| A supplier's risk of 10^-300 | 100,000 | 1% | 5% | over 100 s |

So neither low accept numbers nor a low `--max-sample` ensures a short search. A risk that isn't 0,
but is within 10^-280 of 0 or of 100%, can be slow in other lots too.

A chance that's plainly `<0.01%` or `>99.99%` is quick to tell at any size, in a table or in `check`.
Others take longer as the samples hold more defects, and `check` needs dozens of those to find a
plan's ranges.

| `check` | Lot | Time |
|-|-:|-:|
| `5000000:0` or `5000000:50000` | a billion | under 0.1 s |
| `5000:4999` or `500000000:250000000` | a billion | 1 s |
| `10000:4900/5100+10000:10000` | a billion | 4 s |
| `1000000:9900/10100+1000000:20000` | a billion | 7 s |
| `1000000:499000/501000+1000000:1000000` | a billion | over 100 s |
| `1000000000000:10000000000` | 2^56 | 45 s |

A chance that's exactly at a limit or halfway between two printed values, or within a hair of that,
has to be worked out in full. That's slow if the plan is huge and the lot has many parts of both
kinds. In a lot of a billion, checking `1:0/2+5000000:1` takes 40 seconds and 190 MB, and
`5000001:2500000` with a buyer's risk of 50% takes over two minutes.

**A long search can use much memory.** None of the commands in the tables used as much as 20 MB, but
larger lots do. After two minutes, telling 0 from 1 in a lot of 10^12 had used 170 MB. A supplier's
risk of 0, for 1% and 5%, had used 140 MB in a lot of 10^13, and 1.7 GB in one of 10^15.

## How sure it is

The proofs cover runs that finish. That a run doesn't crash or go on for too long is only tested.

**Proved**
- The acceptance chance and the average workload are exactly those of drawing parts one at a time
  without putting any back, with the second sample coming from what the first one left.
- The figure that's written for a chance or a workload is the true one, correctly rounded, even where
  it comes from bounds and not from the full value. A chance is written as 0% only if it's
  impossible, and as 100% only if it's certain. Where each goes in the table is only tested.
- A risk limit is exactly the number that you typed. So is the count or percentage that's read for
  `--good`, `--bad`, `--max-sample` or `--at`.
- A lot counts as good just if it's at or below your `--good` percentage, and as bad just if it's at
  or above your `--bad` one. A sample that fits the lot is too large just if it's over your
  `--max-sample` percentage. `--at` becomes the nearest count.
- A percentage that's a whole number of parts becomes just that count, and the report and the exit
  code are worked out from the counts.
- The test of a plan against your limits is exact. It passes just those plans that fit the sample
  limit and the lot, and whose risks at the good and bad counts are at most their limits.
- No plan accepts a worse lot more often than a better one. So the limits hold for every lot with
  the good count or fewer, and for every lot with the bad count or more.
- Each plan that `design` offers meets your limits, which is checked on every call by that exact
  test. For mostly defective lots it checks the plan's mirror image, with sound and defective parts
  swapped, and the rest is proved from that. If it offers two plans, the two-stage one needs less work.
- If `design` finds a plan, it recommends one that it found and exits with 0. Otherwise it says that
  there's none and exits with 1. That it misses no plan depends on the floats, as told below.
- `design` prints a paragraph for each plan that it offers. It gives the plan's own two risks,
  correctly rounded, and your two limits, with no digit lost. A risk shows as 0% only if it's
  impossible.
- `check` has a paragraph for each plan that you give. That ends with "Meets your limits." just if
  the plan passes the same test as `design`'s plans, and otherwise names each limit that it's over.
  Its risks are right in the same way as `design`'s. A plan that exceeds the lot gets only the line
  that says so.
- Each limit holds for every lot in the range that `check` prints for it, and for no other. The two
  lots at a range's edge are checked on every call, and the rest is proved from them.
- `check` exits with 0 just if a given plan meets your limits. It then recommends the one of those
  with the least work, and otherwise says that there's none and exits with 1. The order of the plans
  never changes its choice. No float decides any of this. If it refuses a plan, it prints no report
  and exits with 2.
- `check` and `verdict` read a plan correctly if it's spelled as `design` would print it.
- `verdict`'s opening words and its exit code are the plan's verdict on your findings. If it refuses
  the plan or the findings, it prints no verdict and exits with 2.
- Every possible finding gets exactly one of accept, reject or sample again, by the same rule that
  the chances count. Impossible findings are refused, and there's never a third sample.
- More defective parts in a sample never get a better verdict.

**Proved if the floats are safe**

The search uses floats to rule plans out. They're *safe* if they never put a plan's risk over a limit
that it meets, or its work over an amount that it doesn't exceed (`floats_are_safe` in
src/search.stet). That includes the formulas that feed them, and the shortcut that stands in for them
when a limit is 0 or the first sample uses all of it. It's only tested. Given that, at any size:
- It says that there's no plan only if no one-stage or two-stage plan meets your limits.
- No plan that meets your limits needs less work than the recommended one.
- The one-stage plan is the smallest that meets them, and is left out only if there's none.

**Only tested**
- That the floats are safe. Their risks are compared with exact ones for all the stages that fit a
  lot of 5, and for random ones in lots of up to 2^55, where the samples have up to 1,000 parts or
  the lot has up to 40 defective. Their work is compared for every two-stage plan on a lot of 6, and
  for random ones in lots of up to about 100,000.
- The search as a whole, including its choice between plans with equal work. It's compared with
  trying every plan, on every arrangement of lots of up to 8 parts, and on larger lots with samples
  of up to 10. At ordinary sizes, with samples of up to about 600, it's compared with a second search
  that tries each plan in turn. Larger searches have only a few fixed answers. No test has a search
  with a tie that the accept numbers decide, but the mirror image is tested to rank ties the same way.
- Which of the given plans `check` prefers if their work is equal. Each rule for ties has examples,
  and random choices are compared with every arrangement of lots of up to 6 parts.
- The order of `check`'s paragraphs, that a repeated plan counts once, its table, and its time for
  plans of 2,500 parts. These have fixed examples.
- Time and memory. The search is tried with risk limits from 0 to nearly 100% where a good lot has a
  few dozen defective parts at most, and with up to 90% where it has that few sound ones. With a
  limit of 0 it's tried on any share of defects in lots of up to 60,000, and on a few lots of
  millions. Plain chances are tried for plans of up to about 2^55 parts. The tables above aren't
  tested.
- The rest of what's printed. The table and the workloads' line are compared with every arrangement
  of a lot of 9, and the instructions with the verdicts of every plan of up to 6 parts. The first
  line and the rest of a verdict's sentence have fixed examples.
- Splitting the command line into options, and reading `--lot`, `verdict`'s counts and other spellings
  of a plan, such as `080:2`.
- Refusing a malformed plan, or options that don't fit together, such as a `--good` that isn't below
  `--bad`.
