# Reviews

## 2027-01-07, at c2d6868

No wrong answer and no panic was found. There are two bugs, and both are about time.

### Bugs
1. **With a supplier's risk of 0, `design` takes minutes on ordinary terms in a large lot.**

       lotplan design --lot 3000000 --good 1% --bad 5% --supplier-risk 0 --buyer-risk 10%

   - Right: `603889:30000` and `377:13/378+608416:30000`, in seconds. A short Python script, using
     floats and first samples under 1,500, finds the same one-stage plan and first stage in 3 seconds.
   - Seen: those plans, after 4 minutes with nothing printed. A lot of a million takes 44 seconds, and
     one of ten million was stopped after 200.
   - Also `--lot 35000 --good 90% --bad 100% --supplier-risk 0 --buyer-risk 1%` takes 7 minutes, where
     the first stage that it finds can be worked out in 0.03 seconds. And
     `--lot 1000000 --good 10% --bad 50% --supplier-risk 0 --buyer-risk 0` takes 7 minutes.
   - With the buyer's risk at 0 instead, `--lot 10000000 --good 1% --bad 5% --supplier-risk 5%
     --buyer-risk 0` was stopped after 200 seconds.
   - README.md allows a risk of 0, and doesn't list it as slow. It warns of accept numbers in the
     thousands only under "very similar lots", which these aren't.
2. **One `--at` row can turn an instant report into minutes.** This needs a plan with millions of
   parts, so few users will meet it.

       lotplan design --lot 1000000000 --good 1 --bad 2 --supplier-risk 5% --buyer-risk 10% --at 1%

   - Right: the report at once, as it is without `--at` (under 0.1 seconds), with one more row. Both
     plans test most of the lot and reject with 2 defective, so their chances are plainly `<0.01%`.
   - Seen: 102 seconds with nothing printed. `--lot 10000000 --good 0 --bad 5 --at 50%`, with the same
     risks, takes 21 seconds, against under 0.1. README.md doesn't say that `--at` can be slow.

### For the owner to decide
- `lotplan verdict 5:0/3+5:3 1 --help` exits with 0, which is also the code for "accept". README.md
  says so, but a script that passes on a stray `-h` would release the lot.
- The slow cases that README.md names give no sign of progress, and never give up. Telling 0 from 1
  defective in a lot of 10^12, and `check 2000000:20000` on a lot of a billion with 0.9% and 1.1%, were
  each stopped after 3 minutes. Should the program warn first?
- "A `--max-sample` of a few hundred keeps them short" is loose where the lots are very similar and the
  two risks add up to nearly 100%. `--lot 10000 --good 61% --bad 62% --supplier-risk 5% --buyer-risk
  90% --max-sample 300` takes 20 seconds to say that there's no plan.

### What was tried
- About 16,000 random `design` and `check` commands on lots of up to 300, mixing counts and
  percentages, against a separate program in exact fractions. It compared refusals, rounding, risks,
  workloads, tables, exit codes and the choice of plan, with ties, and ranges for lots of up to 60.
  `design`'s sample limit was at most 12.
- About 5,800 designs with samples of up to 160, in lots of up to 5,000, against trying every plan
  with accept numbers up to 21. None was beaten, and no plan was missed.
- `verdict` on every plan of up to 5 parts, with every finding and the first impossible ones.
- Odd spellings of counts and percentages, 0% and 100% and just over, lots of 0, 1 and 2^56, repeated
  options, and a full output device.
- About 11,000 designs for time and panics, with lots of up to 2^56 and risks from 0 to nearly 100%.
  Times are for `stet build`'s program, mostly with four running at once on four cores. The first
  command above took as long alone.

## 2027-01-07, second review, at 737ef3c

No new bug was found: no wrong answer, and no panic. The code is the same as at c2d6868, so the two
bugs above are still open. This review looked where that one didn't.

### For the owner to decide
These are about time, and use `--supplier-risk 5% --buyer-risk 10%`. They aren't counted as bugs, since
README.md warns of each in part, and few users would have such terms.
- Bug 2 doesn't need `--at`, so try `check` too when fixing it. `check 5000000:0 --lot 1000000000
  --good 1% --bad 5%` takes 2 minutes, and `1000000:0` takes 17 seconds. With `--good 10 --bad 50` both
  are instant. README.md suggests that a large plan is quick if "its ranges end at few defects", and
  the first plan's end at 10 and 460.
- A long search can also take a lot of memory, which README.md doesn't say. `design --lot 100000 --good
  99.99% --bad 100%` had 450 MB after 150 seconds, and 1 GB when it was stopped after 240. Its mirror
  image, `--good 0 --bad 0.01%` with the two risks swapped, is instant. That answer, mirrored, is
  `9746:9745/9747+16140:25885`, which `check` passes.
- Low accept numbers don't always mean a quick search. `design --lot 1000000000 --good 0.01% --bad
  0.02%` takes 16 seconds to find `64377:7/12+92473:23`. In a lot of ten million it takes 0.3.

### What was tried
- 20,000 designs in lots of 10 to 60, most with no sample limit, against a separate program that tries
  every plan in exact integers. The recommended plan, the one-stage plan and the exit code always
  matched. None had a tie that the accept numbers decide, so that rule is still untried in `design`.
- The floats, which are only tested, with limits built from a known plan: its own two risks, rounded up
  at the 30th digit. About 4,750 had samples of up to about 900, any share of defects, and lots of up
  to 2^56. `design` always did as well as that plan, and needed exactly the same work with sound and
  defective parts swapped. With the limits just above its own answer's risks it kept that answer, and
  with the supplier's just below it dropped it. Another 43 were stopped after 8 seconds, unchecked.
- About 1,300 more known plans, sampling much of a lot of up to a billion with at most 20 defective.
  `design` always did as well. Another 21 were stopped after 5 seconds, unchecked.
- About 12,600 `check` commands in lots of 300 to 2^56, against exact fractions: both edges of each
  range, every cell of the table, the workloads, repeats, the choice of plan and the exit code.
- 990 contract-like terms in lots of 500 to 150,000, with risks from 0 to 50%, passing each recommended
  plan to `check`. All passed. Only those with a risk of 0 took over 5 seconds, which is bug 1, and five
  of them were stopped after 10.
- Risks of 10^-300 and of 4,990 digits, 5,000 plans in one `check`, 1,001 `--at` rows, `verdict` with
  samples of 2^56, odd and non-UTF-8 findings, misplaced operands, and closed output streams.

Times are for `stet build`'s program, mostly with four running at once on four cores.
