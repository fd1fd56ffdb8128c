#!/bin/sh
# Large lots, large plans and long numbers, which the built program has to answer rightly and in time.
set -eu
. "$(dirname "$0")/helpers.sh"

# Large searches: thousands of parts, a limit that's just too low, most of a big lot, the largest lot.
run 0 design --lot 100000 --good 1000 --bad 1500 $risks
expect_plan 2088:22/31+2417:56
run 1 design --lot 100000 --good 1000 --bad 1500 $risks --max-sample 3980
expect_text 'No one-stage or two-stage plan'
run 0 design --lot 1000000 --good 0 --bad 5 $risks
expect_text 'One-stage plan 369042:0'
run 0 design --lot 72057594037927936 --good 1000000000000000 --bad 5000000000000000 $risks
expect_text 'One-stage plan 95:3'

# All of a huge lot. A plan that design offers can be checked, even then.
run 0 design --lot 1000000000 --good 1 --bad 2 $risks
expect_plan 683772234:0/2+316227766:1
run 0 check 683772234:0/2+316227766:1 --lot 1000000000 --good 1 --bad 2 $risks
expect_text "The supplier's limit holds for lots with 1 or fewer defective."

# Plans of 2,500 parts, with the highest accept numbers and the most counts left open.
run 0 check 1250:-/1251+1250:1250 --lot 1000000000 --good 400000000 --bad 700000000 $risks
expect_text 'Meets your limits.'

# Each of these rejects only if all 2,500 are defective, so they have the same range.
for plan in 2500:2499 2400:2300/2401+100:2499 1250:600/1251+1250:2499 1:-/2+2499:2499; do
  run 1 check "$plan" --lot 1000000000 --good 400000000 --bad 700000000 $risks
  expect_text "The buyer's limit holds for lots with 999,957,857 or more defective."
done

# The longest percentages, of the largest lot.
zeros=$(printf '%04998d' 0)
run 0 design --lot 72057594037927936 --good "1.${zeros}1%" --bad "5.${zeros}1%" $risks \
  --max-sample "10${zeros}%" --at "50.${zeros}%"
mv out from_percentages
run 0 design --lot 72057594037927936 --good 720575940379279 --bad 3602879701896397 $risks \
  --at 36028797018963968
expect_report < from_percentages

# A lot that's nearly all defective.
run 0 design --lot 10000 --good 9999 --bad 10000 $risks
expect_report <<'END'
A lot of 10,000 parts is good with 9,999 or fewer defective, and bad with 10,000 or more.

One-stage plan 9500:9499
  Test 9,500 parts. Accept with 9,499 or fewer defective. Reject with 9,500 or more.
  Supplier's risk of a good lot being rejected: 5.00% (limit 5%)
  Buyer's risk of a bad lot being accepted: 0% (limit 10%)

Two-stage plan 4750:4749/4751+4750:9499
  Test 4,750 parts. Accept with 4,749 or fewer defective. Don't reject yet.
  Otherwise test 4,750 more. Accept with 9,499 or fewer defective in all. Reject with 9,500 or more.
  Average workload: 7,243.8 parts for a good lot, 9,500.0 for a bad one
  Supplier's risk of a good lot being rejected: 5.00% (limit 5%)
  Buyer's risk of a bad lot being accepted: 0% (limit 10%)

 Defective        One-stage   Average  Two-stage   Average
in the lot          accepts  workload    accepts  workload
         0             100%   9,500.0       100%   4,750.0
     9,997           99.99%   9,500.0     99.99%   5,437.2
     9,998           99.75%   9,500.0     99.75%   6,059.1
     9,999  good     95.00%   9,500.0     95.00%   7,243.8
    10,000  bad          0%   9,500.0         0%   9,500.0

Recommended: 4750:4749/4751+4750:9499
After testing, run: lotplan verdict 4750:4749/4751+4750:9499 FOUND [FOUND-IN-SECOND]
END

# A large plan on a lot with many defects.
run 0 design --lot 10000000 --good 0 --bad 5 $risks --at 50% --at 6309574 --at 6309575
expect_report <<'END'
A lot of 10,000,000 parts is good with 0 defective, and bad with 5 or more.

One-stage plan 3690426:0
  Test 3,690,426 parts. Accept with 0 defective. Reject with 1 or more.
  Supplier's risk of a good lot being rejected: 0% (limit 5%)
  Buyer's risk of a bad lot being accepted: 10.00% (limit 10%)

Two-stage plan 1519597:-/1+2170829:0
  Test 1,519,597 parts. Don't accept yet. Reject with 1 or more defective.
  Otherwise test 2,170,829 more. Accept with 0 defective in all. Reject with 1 or more.
  Average workload: 3,690,426.0 parts for a good lot, 2,471,752.7 for a bad one
  Supplier's risk of a good lot being rejected: 0% (limit 5%)
  Buyer's risk of a bad lot being accepted: 10.00% (limit 10%)

 Defective        One-stage      Average  Two-stage      Average
in the lot          accepts     workload    accepts     workload
         0  good       100%  3,690,426.0       100%  3,690,426.0
         1           63.10%  3,690,426.0     63.10%  3,360,547.5
         2           39.81%  3,690,426.0     39.81%  3,080,797.2
         3           25.12%  3,690,426.0     25.12%  2,843,557.6
         5  bad      10.00%  3,690,426.0     10.00%  2,471,752.7
         6            6.31%  3,690,426.0      6.31%  2,327,063.4
         7            3.98%  3,690,426.0      3.98%  2,204,360.9
 5,000,000           <0.01%  3,690,426.0     <0.01%  1,519,597.0
 6,309,574           <0.01%  3,690,426.0     <0.01%  1,519,597.0
 6,309,575               0%  3,690,426.0         0%  1,519,597.0

Recommended: 1519597:-/1+2170829:0
After testing, run: lotplan verdict 1519597:-/1+2170829:0 FOUND [FOUND-IN-SECOND]
END

run 0 design --lot 1000000000 --good 1 --bad 2 $risks --at 1%
expect_report <<'END'
A lot of 1,000,000,000 parts is good with 1 or fewer defective, and bad with 2 or more.

One-stage plan 948683299:1
  Test 948,683,299 parts. Accept with 1 or fewer defective. Reject with 2 or more.
  Supplier's risk of a good lot being rejected: 0% (limit 5%)
  Buyer's risk of a bad lot being accepted: 10.00% (limit 10%)

Two-stage plan 683772234:0/2+316227766:1
  Test 683,772,234 parts. Accept with 0 defective. Reject with 2 or more.
  Otherwise test 316,227,766 more. Accept with 1 or fewer defective in all. Reject with 2 or more.
  Average workload: 900,000,000.0 parts for a good lot, 820,526,680.9 for a bad one
  Supplier's risk of a good lot being rejected: 0% (limit 5%)
  Buyer's risk of a bad lot being accepted: 10.00% (limit 10%)

 Defective        One-stage        Average  Two-stage        Average
in the lot          accepts       workload    accepts       workload
         0             100%  948,683,299.0       100%  683,772,234.0
         1  good       100%  948,683,299.0       100%  900,000,000.0
         2  bad      10.00%  948,683,299.0     10.00%  820,526,680.9
         3            0.76%  948,683,299.0      3.16%  748,640,563.8
         4            0.05%  948,683,299.0      1.00%  711,123,123.3
         5           <0.01%  948,683,299.0      0.32%  694,583,622.2
         6           <0.01%  948,683,299.0      0.10%  687,874,867.3
         7           <0.01%  948,683,299.0      0.03%  685,285,828.3
10,000,000           <0.01%  948,683,299.0     <0.01%  683,772,234.0

Recommended: 683772234:0/2+316227766:1
After testing, run: lotplan verdict 683772234:0/2+316227766:1 FOUND [FOUND-IN-SECOND]
END

run 1 check 5000000:0 --lot 1000000000 --good 1% --bad 5% $risks
expect_report <<'END'
A lot of 1,000,000,000 parts is good with 10,000,000 or fewer defective, and bad with 50,000,000 or more.

One-stage plan 5000000:0
  Test 5,000,000 parts. Accept with 0 defective. Reject with 1 or more.
  Supplier's risk of a good lot being rejected: >99.99% (limit 5%)
  Buyer's risk of a bad lot being accepted: <0.01% (limit 10%)
  The supplier's limit holds for lots with 10 or fewer defective.
  The buyer's limit holds for lots with 460 or more defective.
  Fails: the supplier's risk is over its limit.

 Defective        5000000:0      Average
in the lot          accepts     workload
         0             100%  5,000,000.0
10,000,000  good     <0.01%  5,000,000.0
20,000,000           <0.01%  5,000,000.0
30,000,000           <0.01%  5,000,000.0
40,000,000           <0.01%  5,000,000.0
50,000,000  bad      <0.01%  5,000,000.0
60,000,000           <0.01%  5,000,000.0
70,000,000           <0.01%  5,000,000.0

No plan that you gave meets your limits. Try lotplan design.
END

# A risk of 0.
run 0 design --lot 500000 --good 1% --bad 5% --supplier-risk 0 --buyer-risk 10%
expect_report <<'END'
A lot of 500,000 parts is good with 5,000 or fewer defective, and bad with 25,000 or more.

One-stage plan 101599:5000
  Test 101,599 parts. Accept with 5,000 or fewer defective. Reject with 5,001 or more.
  Supplier's risk of a good lot being rejected: 0% (limit 0%)
  Buyer's risk of a bad lot being accepted: 9.99% (limit 10%)

Two-stage plan 307:10/308+103005:5000
  Test 307 parts. Accept with 10 or fewer defective. Don't reject yet.
  Otherwise test 103,005 more. Accept with 5,000 or fewer defective in all. Reject with 5,001 or more.
  Average workload: 340.0 parts for a good lot, 93,370.7 for a bad one
  Supplier's risk of a good lot being rejected: 0% (limit 0%)
  Buyer's risk of a bad lot being accepted: 10.00% (limit 10%)

 Defective        One-stage    Average  Two-stage    Average
in the lot          accepts   workload    accepts   workload
         0             100%  101,599.0       100%      307.0
     5,000  good       100%  101,599.0       100%      340.0
    10,000          >99.99%  101,599.0    >99.99%    5,134.7
    15,000          >99.99%  101,599.0    >99.99%   33,029.2
    20,000          >99.99%  101,599.0    >99.99%   70,984.1
    25,000  bad       9.99%  101,599.0     10.00%   93,370.7
    30,000           <0.01%  101,599.0      2.15%  101,095.3
    35,000           <0.01%  101,599.0      0.37%  102,928.8

Recommended: 307:10/308+103005:5000
After testing, run: lotplan verdict 307:10/308+103005:5000 FOUND [FOUND-IN-SECOND]
END

run 0 design --lot 35000 --good 90% --bad 100% --supplier-risk 0 --buyer-risk 1%
expect_report <<'END'
A lot of 35,000 parts is good with 31,500 or fewer defective, and bad with 35,000 or more.

One-stage plan 31501:31500
  Test 31,501 parts. Accept with 31,500 or fewer defective. Reject with 31,501 or more.
  Supplier's risk of a good lot being rejected: 0% (limit 0%)
  Buyer's risk of a bad lot being accepted: 0% (limit 1%)

Two-stage plan 77:76/78+31424:31500
  Test 77 parts. Accept with 76 or fewer defective. Don't reject yet.
  Otherwise test 31,424 more. Accept with 31,500 or fewer defective in all. Reject with 31,501 or more.
  Average workload: 86.3 parts for a good lot, 31,501.0 for a bad one
  Supplier's risk of a good lot being rejected: 0% (limit 0%)
  Buyer's risk of a bad lot being accepted: 0% (limit 1%)

 Defective        One-stage   Average  Two-stage   Average
in the lot          accepts  workload    accepts  workload
         0             100%  31,501.0       100%      77.0
    29,750             100%  31,501.0       100%      77.1
    30,625             100%  31,501.0       100%      78.1
    31,500  good       100%  31,501.0       100%      86.3
    32,375          >99.99%  31,501.0    >99.99%     154.1
    33,250          >99.99%  31,501.0    >99.99%     679.7
    34,125          >99.99%  31,501.0    >99.99%   4,540.6
    35,000  bad          0%  31,501.0         0%  31,501.0

Recommended: 77:76/78+31424:31500
After testing, run: lotplan verdict 77:76/78+31424:31500 FOUND [FOUND-IN-SECOND]
END

run 0 design --lot 1000000 --good 1% --bad 5% --supplier-risk 5% --buyer-risk 0
expect_report <<'END'
A lot of 1,000,000 parts is good with 10,000 or fewer defective, and bad with 50,000 or more.

One-stage plan 959629:9628
  Test 959,629 parts. Accept with 9,628 or fewer defective. Reject with 9,629 or more.
  Supplier's risk of a good lot being rejected: 4.86% (limit 5%)
  Buyer's risk of a bad lot being accepted: 0% (limit 0%)

Two-stage plan 471:-/9+959196:9666
  Test 471 parts. Don't accept yet. Reject with 9 or more defective.
  Otherwise test 959,196 more. Accept with 9,666 or fewer defective in all. Reject with 9,667 or more.
  Average workload: 911,840.8 parts for a good lot, 619.8 for a bad one
  Supplier's risk of a good lot being rejected: 5.00% (limit 5%)
  Buyer's risk of a bad lot being accepted: 0% (limit 0%)

 Defective        One-stage    Average  Two-stage    Average
in the lot          accepts   workload    accepts   workload
         0             100%  959,629.0       100%  959,667.0
    10,000  good     95.14%  959,629.0     95.00%  911,840.8
    20,000           <0.01%  959,629.0     <0.01%  384,058.0
    30,000           <0.01%  959,629.0     <0.01%   53,724.0
    40,000           <0.01%  959,629.0     <0.01%    4,040.5
    50,000  bad          0%  959,629.0         0%      619.8
    60,000               0%  959,629.0         0%      475.4
    70,000               0%  959,629.0         0%      471.1

Recommended: 471:-/9+959196:9666
After testing, run: lotplan verdict 471:-/9+959196:9666 FOUND [FOUND-IN-SECOND]
END

run 0 design --lot 200000 --good 10% --bad 50% --supplier-risk 0 --buyer-risk 0
expect_report <<'END'
A lot of 200,000 parts is good with 20,000 or fewer defective, and bad with 100,000 or more.

One-stage plan 120001:20000
  Test 120,001 parts. Accept with 20,000 or fewer defective. Reject with 20,001 or more.
  Supplier's risk of a good lot being rejected: 0% (limit 0%)
  Buyer's risk of a bad lot being accepted: 0% (limit 0%)

Two-stage plan 40579:-/20001+79422:20000
  Test 40,579 parts. Don't accept yet. Reject with 20,001 or more defective.
  Otherwise test 79,422 more. Accept with 20,000 or fewer defective in all. Reject with 20,001 or more.
  Average workload: 120,001.0 parts for a good lot, 40,631.0 for a bad one
  Supplier's risk of a good lot being rejected: 0% (limit 0%)
  Buyer's risk of a bad lot being accepted: 0% (limit 0%)

 Defective        One-stage    Average  Two-stage    Average
in the lot          accepts   workload    accepts   workload
         0             100%  120,001.0       100%  120,001.0
    20,000  good       100%  120,001.0       100%  120,001.0
    40,000           <0.01%  120,001.0     <0.01%  120,001.0
    60,000           <0.01%  120,001.0     <0.01%  120,001.0
    80,000           <0.01%  120,001.0     <0.01%  120,001.0
   100,000  bad          0%  120,001.0         0%   40,631.0
   120,000               0%  120,001.0         0%   40,579.0
   140,000               0%  120,001.0         0%   40,579.0

Recommended: 40579:-/20001+79422:20000
After testing, run: lotplan verdict 40579:-/20001+79422:20000 FOUND [FOUND-IN-SECOND]
END

# The same in larger lots, where only the choice of plan is compared.
run 0 design --lot 1000000 --good 0 --bad 10000 --supplier-risk 5% --buyer-risk 0
expect_plan 916:-/1+989085:0
run 0 design --lot 3000000 --good 1% --bad 5% --supplier-risk 0 --buyer-risk 10%
expect_plan 377:13/378+608416:30000
run 0 design --lot 3000000 --good 1% --bad 5% --supplier-risk 5% --buyer-risk 0
expect_plan 771:-/13+2878146:28916
run 0 design --lot 1000000 --good 10% --bad 50% --supplier-risk 0 --buyer-risk 0
expect_plan 201388:-/100001+398613:100000

# Here a thousand lower accept numbers need all but exactly the same work.
run 0 design --lot 20000 --good 20% --bad 25% --supplier-risk 0 --buyer-risk 0
expect_plan 16216:1215/4001+2785:4000

# Here every first sample of an odd size can use up exactly the buyer's whole limit.
run 0 design --lot 100000 --good 1% --bad 50% --supplier-risk 0 --buyer-risk 50%
expect_plan 40:19/41+2011:1000
