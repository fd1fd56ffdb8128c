// What `lotplan check` prints, and its exit codes.
import server/scenarios { run_command }
import ../main { printed, refused, risks, with_tool }

test "check says what a failing plan does protect against" with scenarios {
  with_tool(() => {
    options = "--lot 1000 --good 10 --bad 50 {risks}"
    expect run_command("check 80:2 {options}") == printed(1, """
      A lot of 1,000 parts is good with 10 or fewer defective, and bad with 50 or more.

      One-stage plan 80:2
        Test 80 parts. Accept with 2 or fewer defective. Reject with 3 or more.
        Supplier's risk of a good lot being rejected: 3.92% (limit 5%)
        Buyer's risk of a bad lot being accepted: 21.86% (limit 10%)
        The supplier's limit holds for lots with 10 or fewer defective.
        The buyer's limit holds for lots with 64 or more defective.
        Fails: the buyer's risk is over its limit.

       Defective           80:2   Average
      in the lot        accepts  workload
               0           100%      80.0
              10  good   96.08%      80.0
              20         78.92%      80.0
              30         56.41%      80.0
              40         36.45%      80.0
              50  bad    21.86%      80.0
              60         12.39%      80.0
              70          6.70%      80.0

      No plan that you gave meets your limits. Try lotplan design.
      """)
  })
}

test "check lists each failure, and gives no chances for a plan that exceeds the lot"
    with scenarios {
  with_tool(() => {
    options = "--lot 100 --good 3 --bad 5 {risks} --max-sample 40"
    expect run_command("check 80:1/4+80:4 50:1 100:3 {options}") == printed(1, """
      A lot of 100 parts is good with 3 or fewer defective, and bad with 5 or more.

      Two-stage plan 80:1/4+80:4
        Fails: it may test 160 parts, and the lot has 100.

      One-stage plan 50:1
        Test 50 parts. Accept with 1 or fewer defective. Reject with 2 or more.
        Supplier's risk of a good lot being rejected: 50.00% (limit 5%)
        Buyer's risk of a bad lot being accepted: 18.11% (limit 10%)
        The supplier's limit holds for lots with 1 or fewer defective.
        The buyer's limit holds for lots with 7 or more defective.
        Fails: it may test 50 parts, and your sample limit is 40.
        Fails: the supplier's risk is over its limit.
        Fails: the buyer's risk is over its limit.

      One-stage plan 100:3
        Test 100 parts. Accept with 3 or fewer defective. Reject with 4 or more.
        Supplier's risk of a good lot being rejected: 0% (limit 5%)
        Buyer's risk of a bad lot being accepted: 0% (limit 10%)
        The supplier's limit holds for lots with 3 or fewer defective.
        The buyer's limit holds for lots with 4 or more defective.
        Fails: it may test 100 parts, and your sample limit is 40.

       Defective           50:1   Average    100:3   Average
      in the lot        accepts  workload  accepts  workload
               0           100%      50.0     100%     100.0
               1           100%      50.0     100%     100.0
               2         75.25%      50.0     100%     100.0
               3  good   50.00%      50.0     100%     100.0
               4         30.87%      50.0       0%     100.0
               5  bad    18.11%      50.0       0%     100.0
               6         10.22%      50.0       0%     100.0
               7          5.59%      50.0       0%     100.0
               8          2.97%      50.0       0%     100.0
               9          1.54%      50.0       0%     100.0

      No plan that you gave meets your limits. Try lotplan design.
      """)
  })
}

test "check fails a risk that's just over its limit, though it prints as equal" with scenarios {
  with_tool(() => {
    options = "--lot 700 --good 7 --bad 44 {risks}"
    expect run_command("check 80:2 45:0 {options}") == printed(1, """
      A lot of 700 parts is good with 7 or fewer defective, and bad with 44 or more.

      One-stage plan 80:2
        Test 80 parts. Accept with 2 or fewer defective. Reject with 3 or more.
        Supplier's risk of a good lot being rejected: 3.58% (limit 5%)
        Buyer's risk of a bad lot being accepted: 10.00% (limit 10%)
        The supplier's limit holds for lots with 7 or fewer defective.
        The buyer's limit holds for lots with 45 or more defective.
        Fails: the buyer's risk is over its limit.

      One-stage plan 45:0
        Test 45 parts. Accept with 0 defective. Reject with 1 or more.
        Supplier's risk of a good lot being rejected: 37.32% (limit 5%)
        Buyer's risk of a bad lot being accepted: 4.88% (limit 10%)
        The supplier's limit holds for lots with 0 defective.
        The buyer's limit holds for lots with 34 or more defective.
        Fails: the supplier's risk is over its limit.

       Defective           80:2   Average     45:0   Average
      in the lot        accepts  workload  accepts  workload
               0           100%      80.0     100%      45.0
               7  good   96.42%      80.0   62.68%      45.0
              16         72.72%      80.0   34.13%      45.0
              25         44.03%      80.0   18.43%      45.0
              34         23.07%      80.0    9.87%      45.0
              44  bad    10.00%      80.0    4.88%      45.0
              53          4.36%      80.0    2.56%      45.0
              62          1.79%      80.0    1.33%      45.0

      No plan that you gave meets your limits. Try lotplan design.
      """)
  })
}

test "check has no table if no plan fits the lot" with scenarios {
  with_tool(() => {
    options = "--lot 1200 --good 0 --bad 30 --supplier-risk 0.05 --buyer-risk 2.5% --max-sample 500"
    expect run_command("check 1250:3 {options}") == printed(1, """
      A lot of 1,200 parts is good with 0 defective, and bad with 30 or more.

      One-stage plan 1250:3
        Fails: it may test 1,250 parts, and the lot has 1,200.

      No plan that you gave meets your limits. Try lotplan design.
      """)
  })
}

test "check passes a risk that's at its limit, and breaks ties in work" with scenarios {
  with_tool(() => {
    options = "--lot 10 --good 1 --bad 9 --supplier-risk 40% --buyer-risk 0"
    expect run_command("check 2:-/3+2:2 4:2 4:0 {options}") == printed(0, """
      A lot of 10 parts is good with 1 or fewer defective, and bad with 9 or more.

      Two-stage plan 2:-/3+2:2
        Test 2 parts. Don't accept yet. Don't reject yet.
        Otherwise test 2 more. Accept with 2 or fewer defective in all. Reject with 3 or more.
        Average workload: 4.0 parts for a good lot, 4.0 for a bad one
        Supplier's risk of a good lot being rejected: 0% (limit 40%)
        Buyer's risk of a bad lot being accepted: 0% (limit 0%)
        The supplier's limit holds for lots with 5 or fewer defective.
        The buyer's limit holds for lots with 9 or more defective.
        Meets your limits.

      One-stage plan 4:2
        Test 4 parts. Accept with 2 or fewer defective. Reject with 3 or more.
        Supplier's risk of a good lot being rejected: 0% (limit 40%)
        Buyer's risk of a bad lot being accepted: 0% (limit 0%)
        The supplier's limit holds for lots with 5 or fewer defective.
        The buyer's limit holds for lots with 9 or more defective.
        Meets your limits.

      One-stage plan 4:0
        Test 4 parts. Accept with 0 defective. Reject with 1 or more.
        Supplier's risk of a good lot being rejected: 40.00% (limit 40%)
        Buyer's risk of a bad lot being accepted: 0% (limit 0%)
        The supplier's limit holds for lots with 1 or fewer defective.
        The buyer's limit holds for lots with 7 or more defective.
        Meets your limits.

       Defective        2:-/3+2:2   Average      4:2   Average      4:0   Average
      in the lot          accepts  workload  accepts  workload  accepts  workload
               0             100%       4.0     100%       4.0     100%       4.0
               1  good       100%       4.0     100%       4.0   60.00%       4.0
               3           96.67%       4.0   96.67%       4.0   16.67%       4.0
               5           73.81%       4.0   73.81%       4.0    2.38%       4.0
               7           33.33%       4.0   33.33%       4.0       0%       4.0
               9  bad          0%       4.0       0%       4.0       0%       4.0

      Recommended: 4:0
      After testing, run: lotplan verdict 4:0 FOUND
      """)
  })
}

test "check counts a repeated plan once, and recommends the passing one with the least work"
    with scenarios {
  with_tool(() => {
    options = "--lot 1000 --good 10 --bad 50 {risks} --max-sample 135 --at 25"
    expect run_command("check 128:3 50:0/3+50:3 128:3 58:0/3+77:3 {options}") == printed(0, """
      A lot of 1,000 parts is good with 10 or fewer defective, and bad with 50 or more.

      One-stage plan 128:3
        Test 128 parts. Accept with 3 or fewer defective. Reject with 4 or more.
        Supplier's risk of a good lot being rejected: 2.90% (limit 5%)
        Buyer's risk of a bad lot being accepted: 9.68% (limit 10%)
        The supplier's limit holds for lots with 11 or fewer defective.
        The buyer's limit holds for lots with 50 or more defective.
        Meets your limits.

      Two-stage plan 50:0/3+50:3
        Test 50 parts. Accept with 0 defective. Reject with 3 or more.
        Otherwise test 50 more. Accept with 3 or fewer defective in all. Reject with 4 or more.
        Average workload: 69.6 parts for a good lot, 73.3 for a bad one
        Supplier's risk of a good lot being rejected: 1.85% (limit 5%)
        Buyer's risk of a bad lot being accepted: 24.57% (limit 10%)
        The supplier's limit holds for lots with 13 or fewer defective.
        The buyer's limit holds for lots with 65 or more defective.
        Fails: the buyer's risk is over its limit.

      Two-stage plan 58:0/3+77:3
        Test 58 parts. Accept with 0 defective. Reject with 3 or more.
        Otherwise test 77 more. Accept with 3 or fewer defective in all. Reject with 4 or more.
        Average workload: 91.5 parts for a good lot, 87.9 for a bad one
        Supplier's risk of a good lot being rejected: 3.97% (limit 5%)
        Buyer's risk of a bad lot being accepted: 9.90% (limit 10%)
        The supplier's limit holds for lots with 10 or fewer defective.
        The buyer's limit holds for lots with 50 or more defective.
        Meets your limits.

       Defective          128:3   Average  50:0/3+50:3   Average  58:0/3+77:3   Average
      in the lot        accepts  workload      accepts  workload      accepts  workload
               0           100%     128.0         100%      50.0         100%      58.0
              10  good   97.10%     128.0       98.15%      69.6       96.03%      91.5
              20         75.31%     128.0       85.21%      78.6       72.39%     103.9
              25         59.95%     128.0       74.78%      80.1       57.01%     104.7
              30         45.12%     128.0       63.29%      80.2       42.71%     103.3
              40         22.37%     128.0       41.38%      77.7       21.50%      96.5
              50  bad     9.68%     128.0       24.57%      73.3        9.90%      87.9
              60          3.78%     128.0       13.59%      68.4        4.39%      79.8
              70          1.36%     128.0        7.14%      64.0        1.95%      73.2

      Recommended: 58:0/3+77:3
      After testing, run: lotplan verdict 58:0/3+77:3 FOUND [FOUND-IN-SECOND]
      """)
  })
}

test "check counts a plan once however it's spelled" with scenarios {
  with_tool(() => {
    options = "--lot 1000 --good 10 --bad 50 {risks}"
    expect run_command("check 080:2 128:3 {options} 80:02")
      == run_command("check 80:2 128:3 {options}")
  })
}

test "check writes a plan without its leading zeros, and rounds a half up" with scenarios {
  with_tool(() => {
    options = "--lot 32 --good 1 --bad 31 {risks}"
    expect run_command("check 01:0 1:0 {options}") == printed(0, """
      A lot of 32 parts is good with 1 or fewer defective, and bad with 31 or more.

      One-stage plan 1:0
        Test 1 part. Accept with 0 defective. Reject with 1 or more.
        Supplier's risk of a good lot being rejected: 3.13% (limit 5%)
        Buyer's risk of a bad lot being accepted: 3.13% (limit 10%)
        The supplier's limit holds for lots with 1 or fewer defective.
        The buyer's limit holds for lots with 29 or more defective.
        Meets your limits.

       Defective            1:0   Average
      in the lot        accepts  workload
               0           100%       1.0
               1  good   96.88%       1.0
               8         75.00%       1.0
              16         50.00%       1.0
              23         28.13%       1.0
              31  bad     3.13%       1.0

      Recommended: 1:0
      After testing, run: lotplan verdict 1:0 FOUND
      """)
  })
}

test "check takes thousands of parts from a lot of a billion" with scenarios {
  with_tool(() => {
    options = "--lot 1000000000 --good 6500000 --bad 15000000 --supplier-risk 2.5% --buyer-risk 10%"
    expect run_command("check 2000:21 1250:11/16+1250:26 {options}") == printed(0, """
      A lot of 1,000,000,000 parts is good with 6,500,000 or fewer defective, and bad with 15,000,000 or more.

      One-stage plan 2000:21
        Test 2,000 parts. Accept with 21 or fewer defective. Reject with 22 or more.
        Supplier's risk of a good lot being rejected: 1.38% (limit 2.5%)
        Buyer's risk of a bad lot being accepted: 5.31% (limit 10%)
        The supplier's limit holds for lots with 6,906,126 or fewer defective.
        The buyer's limit holds for lots with 14,066,792 or more defective.
        Meets your limits.

      Two-stage plan 1250:11/16+1250:26
        Test 1,250 parts. Accept with 11 or fewer defective. Reject with 16 or more.
        Otherwise test 1,250 more. Accept with 26 or fewer defective in all. Reject with 27 or more.
        Average workload: 1,389.1 parts for a good lot, 1,489.5 for a bad one
        Supplier's risk of a good lot being rejected: 1.38% (limit 2.5%)
        Buyer's risk of a bad lot being accepted: 5.29% (limit 10%)
        The supplier's limit holds for lots with 6,916,224 or fewer defective.
        The buyer's limit holds for lots with 14,013,883 or more defective.
        Meets your limits.

       Defective        2000:21   Average  1250:11/16+1250:26   Average
      in the lot        accepts  workload             accepts  workload
               0           100%   2,000.0                100%   1,250.0
       2,250,000        >99.99%   2,000.0             >99.99%   1,250.0
       4,375,000         99.99%   2,000.0              99.98%   1,262.8
       6,500,000  good   98.62%   2,000.0              98.62%   1,389.1
       8,625,000         84.80%   2,000.0              84.89%   1,642.5
      10,750,000         51.42%   2,000.0              50.63%   1,769.3
      12,875,000         20.21%   2,000.0              19.42%   1,669.9
      15,000,000  bad     5.31%   2,000.0               5.29%   1,489.5
      17,125,000          1.00%   2,000.0               1.19%   1,355.0
      19,250,000          0.14%   2,000.0               0.24%   1,287.5

      Recommended: 1250:11/16+1250:26
      After testing, run: lotplan verdict 1250:11/16+1250:26 FOUND [FOUND-IN-SECOND]
      """)
  })
}

test "check writes one part in the singular, and its counts with commas" with scenarios {
  with_tool(() => {
    options = "--good 0 --bad 1 --supplier-risk 0 --buyer-risk 0"
    tiny = run_command("check 1:0 2:0 --lot 1 --max-sample 0 {options}").stdout
    expect tiny.contains("\n  Fails: it may test 1 part, and your sample limit is 0.\n\n")
    expect tiny.contains("\n  Fails: it may test 2 parts, and the lot has 1.\n\n")
    large = run_command("check 1001:0 --lot 1001 --max-sample 1000 {options}").stdout
    expect large.contains("\n  Fails: it may test 1,001 parts, and your sample limit is 1,000.\n\n")
  })
}

test "check prints only the error if it has no plan, or one that verdict refuses" with scenarios {
  with_tool(() => {
    options = "--lot 1000 --good 10 --bad 50 {risks}"
    expect run_command("check {options}")
      == refused("too few arguments for PLAN...: expected at least 1 (see --help)")
    expect run_command("check 128:3 5:5 {options}")
      == refused("that plan would accept a lot even if every sampled part were defective")
    for mistake in ["128", "0:0", "60:2/3+90:3", "60:0/5+90:3"] {
      expect run_command("check 128:3 {mistake} 5:5 {options}")
        == run_command("verdict {mistake} 0")
    }
  })
}

test "check refuses the options that design does" with scenarios {
  with_tool(() => {
    for mistake in [
      "--good 5 --bad 5 --buyer-risk 10%",
      "--good 5 --bad 101 --buyer-risk 10%",
      "--good 1 --bad 5 --buyer-risk 100%",
      "--good 1 --bad 5 --buyer-risk 10% --at 101",
      "--good 1 --bad 5 --buyer-risk 10% --lot 50",
      "--good 1 --bad 5",
    ] {
      options = "--lot 100 --supplier-risk 5% {mistake}"
      refusal = run_command("design {options}")
      expect refusal.exit_code == 2 and run_command("check 20:1 {options}") == refusal
    }
  })
}
