# lotplan

Designs one-stage and two-stage sampling plans for an incoming lot, within both the supplier's and
the buyer's limits on risk, and gives the verdict for what you find. Sampled parts aren't put back.

Build it with `stet release -o out/lotplan`, and put out/ on your PATH.

## Design a plan

    $ lotplan design --lot 1000 --good 10 --bad 50 --supplier-risk 5% --buyer-risk 10%
    A lot of 1,000 parts is good with 10 or fewer defective, and bad with 50 or more.

    One-stage plan 128:3
      Test 128 parts. Accept with 3 or fewer defective. Reject with 4 or more.
      Supplier's risk of a good lot being rejected: 2.90% (limit 5%)
      Buyer's risk of a bad lot being accepted: 9.68% (limit 10%)

    Two-stage plan 58:0/3+77:3
      Test 58 parts. Accept with 0 defective. Reject with 3 or more.
      Otherwise test 77 more. Accept with 3 or fewer defective in all. Reject with 4 or more.
      Average workload: 91.5 parts for a good lot, 87.9 for a bad one
      Supplier's risk of a good lot being rejected: 3.97% (limit 5%)
      Buyer's risk of a bad lot being accepted: 9.90% (limit 10%)

     Defective        One-stage   Average  Two-stage   Average
    in the lot          accepts  workload    accepts  workload
             0             100%     128.0       100%      58.0
            10  good     97.10%     128.0     96.03%      91.5
            20           75.31%     128.0     72.39%     103.9
            30           45.12%     128.0     42.71%     103.3
            40           22.37%     128.0     21.50%      96.5
            50  bad       9.68%     128.0      9.90%      87.9
            60            3.78%     128.0      4.39%      79.8
            70            1.36%     128.0      1.95%      73.2

    Recommended: 58:0/3+77:3
    After testing, run: lotplan verdict 58:0/3+77:3 FOUND [FOUND-IN-SECOND]

- A risk is a percentage or a decimal, such as `5%` or `0.05`. It may be 0.
- `--max-sample N` limits both samples together. Without it, a plan may test the whole lot.
- `--at N` adds a row to the table, for a lot with N defective parts. It can be repeated.
- The recommended plan has the least workload, averaged over a good lot and a bad one.
- It exits with 0 if there's a plan, 1 if there's none, and 2 for a mistake in the command.

A search whose accept numbers stay under 50 or so usually takes less than a second. Telling very
similar lots apart takes longer: 1% from 1.2% defective in a lot of a million takes about 20 seconds,
and accept numbers in the thousands can take many minutes. A low `--max-sample` keeps it short.

## Get a verdict

    $ lotplan verdict 58:0/3+77:3 2
    Sample again: 2 defective in 58 parts doesn't settle it. Keep the first sample out of the lot, and test another 77 parts.
    $ lotplan verdict 58:0/3+77:3 2 1
    Accept the lot: 3 defective in 135 parts, and the plan accepts 3 or fewer.

Give the plan, and then each sample's own count of defective parts. It exits with 0 to accept, 1 to
reject, 3 to sample again, and 2 for a mistake in the command.

A one-stage plan is written `SIZE:ACCEPT`, and a two-stage plan `SIZE:ACCEPT/REJECT+SIZE:ACCEPT`,
where the last number counts both samples. A `-` for the first ACCEPT means that the first sample
can't accept.

## How sure it is

**Proved**
- The acceptance chance and the average workload are exactly those of drawing parts one at a time
  without putting any back, with the second sample coming from what the first one left.
- The test of a plan against your limits is exact. It passes just those plans that fit the sample
  limit and the lot, and whose risks at the good and bad counts are at most their limits.
- No plan accepts a worse lot more often than a better one. So the limits hold for every lot with
  the good count or fewer, and for every lot with the bad count or more.
- The search returns no plan that hasn't passed that test, which is run on every call. Floats only
  ever rule plans out.
- Every possible finding gets exactly one of accept, reject or sample again, by the same rule that
  the chances count. Impossible findings are refused, and there's never a third sample.
- More defective parts in a sample never turn a rejection into an acceptance.

**Only tested**
- That the search misses nothing: it says that there's no plan only if there's none, and no plan
  needs less work than the recommended one. It's compared with trying every plan, on every
  arrangement of lots of up to 8 parts, and on larger lots with samples of up to 10. At ordinary
  sizes, with samples of about 50 to 600, it's compared with a second search that tries each plan
  in turn.
- That the floats which rule plans out are well inside their safety margin.
- Reading the command line, risks and plans, and all that's printed, including its rounding.
