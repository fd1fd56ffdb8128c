# lotplan

When a shipment has too many parts to test them all, you test a sample, and accept or reject the
whole lot by what you find. lotplan tells you how many parts to test and how many defective ones to
allow, so that both the supplier and the buyer run no more risk than they've agreed to. It can also
check a plan that you've been given. Tested parts are never put back in the lot.

## From a shipment to a verdict

Build the program with the Stet toolchain, and put it on your PATH. The build takes a few minutes,
since it also runs the proofs and the tests.

    stet release -o out/lotplan
    export PATH="$PWD/out:$PATH"

Say that a lot of 1,000 parts is good if 10 or fewer are defective, and bad if 50 or more are. The
supplier accepts a 5% risk that a good lot is rejected, and the buyer accepts a 10% risk that a bad
one is accepted. Ask `design` for a plan.

    $ lotplan design --lot 1000 --good 10 --bad 50 --supplier-risk 5% --buyer-risk 10%
    A lot of 1,000 parts is good with 10 or fewer defective, and bad with 50 or more.

    One-stage plan 128:3
      Test 128 parts. Accept with 3 or fewer defective. Reject with 4 or more.
      Supplier's risk of a good lot being rejected: 2.90% (limit 5%)
      Buyer's risk of a bad lot being accepted: 9.68% (limit 10%)

    Two-stage plan 58:0/3+77:3
      Test 58 parts. Accept with 0 defective. Reject with 3 or more.
      Otherwise test 77 more. Accept with 3 or fewer defective in all. Reject with 4 or more.
      Average workload: 91.5 parts for a good lot, 87.9 for a bad one
      Supplier's risk of a good lot being rejected: 3.97% (limit 5%)
      Buyer's risk of a bad lot being accepted: 9.90% (limit 10%)

     Defective        One-stage   Average  Two-stage   Average
    in the lot          accepts  workload    accepts  workload
             0             100%     128.0       100%      58.0
            10  good     97.10%     128.0     96.03%      91.5
            20           75.31%     128.0     72.39%     103.9
            30           45.12%     128.0     42.71%     103.3
            40           22.37%     128.0     21.50%      96.5
            50  bad       9.68%     128.0      9.90%      87.9
            60            3.78%     128.0      4.39%      79.8
            70            1.36%     128.0      1.95%      73.2

    Recommended: 58:0/3+77:3
    After testing, run: lotplan verdict 58:0/3+77:3 FOUND [FOUND-IN-SECOND]

A one-stage plan tests one sample, and a two-stage plan takes a second if the first doesn't settle
it. The table shows how often each plan accepts lots of other qualities, and how many parts it tests
on average. The recommended plan needs the least work, which is that workload averaged equally over
a good lot and a bad one.

Now test 58 parts. If 2 are defective, give `verdict` the plan and that count.

    $ lotplan verdict 58:0/3+77:3 2
    Sample again: 2 defective in 58 parts doesn't settle it. Keep the first sample out of the lot, and test another 77 parts.

If 1 of the next 77 is defective, give it each sample's own count.

    $ lotplan verdict 58:0/3+77:3 2 1
    Accept the lot: 3 defective in 135 parts, and the plan accepts 3 or fewer.

A one-stage plan is written `SIZE:ACCEPT`, and a two-stage plan `SIZE:ACCEPT/REJECT+SIZE:ACCEPT`,
where the last number counts both samples. A `-` for the first ACCEPT means that the first sample
can't accept.

## Checking a plan that you've been given

`check` takes one plan or more, and the same options as `design`.

    lotplan check 80:2 128:3 --lot 1000 --good 10 --bad 50 --supplier-risk 5% --buyer-risk 10%

For each plan it prints the two risks, the range of lots for which each limit holds, and whether the
plan meets your limits. A plan fails if either risk is over its limit, however slightly, or if it
may test more parts than your sample limit or the lot. Of those that pass, `check` recommends the
one with the least work. Here `80:2` fails, with a buyer's risk of 21.86%, and `128:3` is
recommended.

## Options and exit codes

| Option | What it gives |
|-|-|
| `--lot N` | The number of parts in the lot. |
| `--good N` | A lot with this many defective parts or fewer is good. |
| `--bad N` | A lot with this many or more is bad. |
| `--supplier-risk CHANCE` | The tolerable chance of rejecting a good lot. |
| `--buyer-risk CHANCE` | The tolerable chance of accepting a bad lot. |
| `--max-sample N` | The most parts to test in both samples together. Without it, a plan may test the whole lot. |
| `--at N` | An extra row in the table, for a lot with this many defective. It's optional, and can be repeated. |

A chance is a percentage or a decimal, such as `5%` or `0.05`. It may be 0, but has to be below
100%.

`--good`, `--bad`, `--max-sample` and `--at` also take a percentage of the lot, such as `0.65%`. A
number without the `%` sign is a count, so `--good 0.01` is refused. `--good` and `--max-sample`
round down to whole parts, `--bad` rounds up, and `--at` takes the nearest count, with a half going
up. Good has to be below bad before either is rounded. `0%` and `100%` are allowed. However slightly
they're above 100%, `--bad` and `--at` are refused, and `--max-sample` means the whole lot.

`design` and `check` exit with 0 if they recommend a plan, and with 1 if none meets your limits.
`verdict` exits with 0 to accept, 1 to reject and 3 to sample again. Each command exits with 2 for a
mistake in what you typed, with 101 if it can't write its output, and with 0 after `--help`.

## Which terms are slow

Most commands answer in less than a second, even for a lot of a billion. A slow one prints nothing
until it has finished, and never gives up. These times are rough. They're for risks of 5% and 10%,
and for good and bad lots of 1% and 5%, unless others are given.

- **Good and bad lots that are very alike are slow to tell apart.** In a lot of a million, 1%
  against 1.2% takes 20 seconds, and 1% against 1.1% takes over 100. So does 49% against 50% in a
  lot of 10,000. A low `--max-sample` doesn't ensure a short search.
- **A risk of 0 is slow in a huge lot.** If it's the supplier's, a lot of 10 million takes 2
  seconds, 100 million takes 25, and a billion takes over 100. If it's the buyer's, 100 million
  takes 3 seconds, but 40% against 50% takes 8 in a lot of only a million, and 90 in 10 million. A
  risk that's within 10^-280 of 0 or of 100% can take over 100 seconds even in a lot of 100,000.
- **A plan that tests most of a huge lot can be slow to find.** Telling 0 defective parts from 1
  takes 8 seconds in a lot of a billion, and over 100 in 10 billion.
- **`check` is slow if the samples hold many defective parts.** In a lot of a billion,
  `1000000:9900/10100+1000000:20000` takes 10 seconds, and `1000000:499000/501000+1000000:1000000`
  takes over 100.
- **A huge plan is slow if a chance is within a hair of a limit,** or of halfway between two printed
  values. In a lot of a billion, checking `1:0/2+5000000:1` takes a minute and 190 MB of memory.

The other commands above use less than 20 MB in the times given, but a search in a still larger lot
can use far more. Within two minutes, telling 0 from 1 in a lot of 10^12 had used 170 MB, and a
supplier's risk of 0 in a lot of 10^15 had used 1.7 GB.

## What's proved, and what's only tested

**These are proved** for every input, on runs that finish.

- The chances and workloads are exactly those of drawing parts without putting any back, and each is
  rounded correctly when it's written. Only the impossible shows as 0%, and only the certain as
  100%.
- Your risks, and your counts or percentages of the lot, are read as exactly what you typed.
  Percentages are rounded to whole parts as told above.
- Every plan that `design` offers meets your limits, and is printed with its own true risks. The
  limits are checked exactly on every call, before a plan is offered. If it offers two plans, the
  two-stage one needs less work.
- No plan accepts a worse lot more often than a better one. So your limits hold for every good lot
  and every bad one, and not just at the two counts that you gave.
- `check` passes a plan just if it meets your limits, and otherwise names each limit that it's over,
  or says that it exceeds the lot. It recommends the passing plan with the least work, in whatever
  order you give them.
- Each limit holds for just the range of lots that `check` prints. The lots at a range's edge are
  checked on every call, and the rest is proved from them.
- Every possible finding gets exactly one of accept, reject or sample again, and there's never a
  third sample. Impossible findings are refused, and more defective parts never get a better
  verdict.
- A plan is read correctly if it's spelled as `design` prints it. `verdict`'s opening words and exit
  code are that plan's verdict. `design` and `check` exit with 0 just if they recommend a plan.

**That `design` misses no better plan is proved only in part.** To be quick, its search discards
plans by rough estimates and shortcuts. It's proved that if those never overstate a plan's risk or
work, then the recommended plan needs the least work, the one-stage plan is the smallest, and
`design` says that there's no plan only when there's none. That they never do is only tested,
against exact values. The search as a whole is also compared with trying every plan on small lots,
and with a second search for samples of up to about 600 parts. Larger searches have only a few fixed
answers.

**These are only tested.**

- The program doesn't crash, and is quick on a range of terms. The times given above aren't tested.
- A tie between plans with equal work goes to the right one.
- The rest of each report is right, such as the testing instructions, where each figure goes in the
  table, the order of `check`'s paragraphs and the rest of a verdict's sentence.
- The command line is split into the right options, and `--lot`, `verdict`'s counts and odd
  spellings of a plan are read correctly. Malformed plans, and options that don't fit together, are
  refused.

## Working on it

NOTES.md has the rules that must always hold and the finer points of behavior, and AGENTS.md has a
map of the code. `stet prove` checks the proofs, and `stet test --scripts` runs the tests.
