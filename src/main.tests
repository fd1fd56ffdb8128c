// These tests run the real main on a simulated machine.
import server/scenarios { CommandResult, run_command }

fn with_tool(scene: fn()) { scenarios.run(main, autostart: false, scene) }

fn printed(exit_code: u8, text: Str) -> CommandResult {
  CommandResult { exit_code, stdout: "{text}\n" }
}

fn refused(message: Str) -> CommandResult {
  CommandResult { exit_code: 2, stderr: "lotplan: {message}\n" }
}

const risks = "--supplier-risk 5% --buyer-risk 10%"

test "each verdict has its own words and exit code" with scenarios {
  with_tool(() => {
    expect run_command("verdict 128:3 3")
      == printed(0, "Accept the lot: 3 defective in 128 parts, and the plan accepts 3 or fewer.")
    expect run_command("verdict 60:0/3+90:4 3")
      == printed(1, "Reject the lot: 3 defective in 60 parts, and the plan rejects 3 or more.")
    expect run_command("verdict 60:0/3+90:4 2") == printed(
      3,
      "Sample again: 2 defective in 60 parts doesn't settle it. Keep the first sample out of the "
        + "lot, and test another 90 parts.",
    )
    expect run_command("verdict 60:0/3+90:4 2 2")
      == printed(0, "Accept the lot: 4 defective in 150 parts, and the plan accepts 4 or fewer.")
    expect run_command("verdict 60:0/3+90:4 2 3")
      == printed(1, "Reject the lot: 5 defective in 150 parts, and the plan rejects 5 or more.")
  })
}

test "impossible findings and plans get no verdict" with scenarios {
  with_tool(() => {
    expect run_command("verdict 5:1 6")
      == refused("a sample can't have more defective parts than it has parts")
    expect run_command("verdict 60:0/3+90:4 0 1")
      == refused("the first sample settles it, so there's no second one to count")
    expect run_command("verdict 0:0 0") == refused("a sample needs at least one part")
    expect run_command("verdict 5:1 -1").exit_code == 2
    expect run_command("verdict 5:1").exit_code == 2
  })
}

test "design prints both plans, their risks and their chances" with scenarios {
  with_tool(() => {
    options = "--lot 1000 --good 10 --bad 50 --supplier-risk 5% --buyer-risk 0.1"
    expect run_command("design {options} --at 200 --at 5 --at 10") == printed(0, """
      A lot of 1,000 parts is good with 10 or fewer defective, and bad with 50 or more.

      One-stage plan 128:3
        Test 128 parts. Accept with 3 or fewer defective. Reject with 4 or more.
        Supplier's risk of a good lot being rejected: 2.90% (limit 5%)
        Buyer's risk of a bad lot being accepted: 9.68% (limit 10%)

      Two-stage plan 58:0/3+77:3
        Test 58 parts. Accept with 0 defective. Reject with 3 or more.
        Otherwise test 77 more. Accept with 3 or fewer defective in all. Reject with 4 or more.
        Average workload: 91.5 parts for a good lot, 87.9 for a bad one
        Supplier's risk of a good lot being rejected: 3.97% (limit 5%)
        Buyer's risk of a bad lot being accepted: 9.90% (limit 10%)

       Defective        One-stage   Average  Two-stage   Average
      in the lot          accepts  workload    accepts  workload
               0             100%     128.0       100%      58.0
               5           99.88%     128.0     99.73%      77.8
              10  good     97.10%     128.0     96.03%      91.5
              20           75.31%     128.0     72.39%     103.9
              30           45.12%     128.0     42.71%     103.3
              40           22.37%     128.0     21.50%      96.5
              50  bad       9.68%     128.0      9.90%      87.9
              60            3.78%     128.0      4.39%      79.8
              70            1.36%     128.0      1.95%      73.2
             200           <0.01%     128.0     <0.01%      58.0

      Recommended: 58:0/3+77:3
      After testing, run: lotplan verdict 58:0/3+77:3 FOUND [FOUND-IN-SECOND]
      """)
  })
}

test "design says so when no plan is within the sample limit" with scenarios {
  with_tool(() => {
    expect run_command("design --lot 1000 --good 10 --bad 50 {risks} --max-sample 121")
      == printed(1, """
        A lot of 1,000 parts is good with 10 or fewer defective, and bad with 50 or more.

        No one-stage or two-stage plan meets both risk limits within 121 parts.
        """)
  })
}

test "design says which kind of plan it couldn't find" with scenarios {
  with_tool(() => {
    tight = run_command("design --lot 1000 --good 10 --bad 50 {risks} --max-sample 122")
    expect tight.exit_code == 0
    expect tight.stdout.contains("No one-stage plan meets both risk limits within 122 parts.")
    expect tight.stdout.contains("Recommended: 81:0/3+41:3\n")

    easy = run_command("design --lot 9 --good 0 --bad 9 --supplier-risk 0 --buyer-risk 0")
    expect easy.exit_code == 0
    expect easy.stdout.contains("No two-stage plan meets both risk limits within 9 parts with less")
    expect easy.stdout.ends_with(
      "Recommended: 1:0\nAfter testing, run: lotplan verdict 1:0 FOUND\n"
    )
  })
}

test "a risk is shown with more decimals than its limit" with scenarios {
  with_tool(() => {
    output = run_command("design --lot 3 --good 0 --bad 1 --supplier-risk 0 --buyer-risk 66.667%")
    expect output.stdout.contains("accepted: 66.6667% (limit 66.667%)")
  })
}

test "design refuses terms that make no sense" with scenarios {
  with_tool(() => {
    expect run_command("design --lot 100 --good 5 --bad 5 {risks}")
      == refused("--good has to be below --bad (see --help)")
    expect run_command("design --lot 100 --good 5 --bad 101 {risks}")
      == refused("--bad can't be above --lot (see --help)")
    expect run_command("design --lot 100 --good 1 --bad 5 --supplier-risk 5 --buyer-risk 10%")
      == refused("--supplier-risk must be a chance below 100%, such as 5% or 0.05 (see --help)")
    expect run_command("design --lot 1000 --good 10 --bad 50 {risks} --at 1001")
      == refused("--at can't be above --lot (see --help)")
    expect run_command("design --lot 1000 --good 10 --bad 50 {risks} --lot 5")
      == refused("--lot was given twice (see --help)")
  })
}

test "check says what a failing plan does protect against" with scenarios {
  with_tool(() => {
    options = "--lot 1000 --good 10 --bad 50 {risks}"
    expect run_command("check 80:2 {options}") == printed(1, """
      A lot of 1,000 parts is good with 10 or fewer defective, and bad with 50 or more.

      One-stage plan 80:2
        Test 80 parts. Accept with 2 or fewer defective. Reject with 3 or more.
        Supplier's risk of a good lot being rejected: 3.92% (limit 5%)
        Buyer's risk of a bad lot being accepted: 21.86% (limit 10%)
        The supplier's limit holds for lots with 10 or fewer defective.
        The buyer's limit holds for lots with 64 or more defective.
        Fails: the buyer's risk is over its limit.

       Defective           80:2   Average
      in the lot        accepts  workload
               0           100%      80.0
              10  good   96.08%      80.0
              20         78.92%      80.0
              30         56.41%      80.0
              40         36.45%      80.0
              50  bad    21.86%      80.0
              60         12.39%      80.0
              70          6.70%      80.0

      No plan that you gave meets your limits. Try lotplan design.
      """)
  })
}

test "check counts a repeated plan once, and recommends the passing one with the least work"
    with scenarios {
  with_tool(() => {
    options = "--lot 1000 --good 10 --bad 50 {risks} --max-sample 135 --at 25"
    expect run_command("check 128:3 50:0/3+50:3 128:3 58:0/3+77:3 {options}") == printed(0, """
      A lot of 1,000 parts is good with 10 or fewer defective, and bad with 50 or more.

      One-stage plan 128:3
        Test 128 parts. Accept with 3 or fewer defective. Reject with 4 or more.
        Supplier's risk of a good lot being rejected: 2.90% (limit 5%)
        Buyer's risk of a bad lot being accepted: 9.68% (limit 10%)
        The supplier's limit holds for lots with 11 or fewer defective.
        The buyer's limit holds for lots with 50 or more defective.
        Meets your limits.

      Two-stage plan 50:0/3+50:3
        Test 50 parts. Accept with 0 defective. Reject with 3 or more.
        Otherwise test 50 more. Accept with 3 or fewer defective in all. Reject with 4 or more.
        Average workload: 69.6 parts for a good lot, 73.3 for a bad one
        Supplier's risk of a good lot being rejected: 1.85% (limit 5%)
        Buyer's risk of a bad lot being accepted: 24.57% (limit 10%)
        The supplier's limit holds for lots with 13 or fewer defective.
        The buyer's limit holds for lots with 65 or more defective.
        Fails: the buyer's risk is over its limit.

      Two-stage plan 58:0/3+77:3
        Test 58 parts. Accept with 0 defective. Reject with 3 or more.
        Otherwise test 77 more. Accept with 3 or fewer defective in all. Reject with 4 or more.
        Average workload: 91.5 parts for a good lot, 87.9 for a bad one
        Supplier's risk of a good lot being rejected: 3.97% (limit 5%)
        Buyer's risk of a bad lot being accepted: 9.90% (limit 10%)
        The supplier's limit holds for lots with 10 or fewer defective.
        The buyer's limit holds for lots with 50 or more defective.
        Meets your limits.

       Defective          128:3   Average  50:0/3+50:3   Average  58:0/3+77:3   Average
      in the lot        accepts  workload      accepts  workload      accepts  workload
               0           100%     128.0         100%      50.0         100%      58.0
              10  good   97.10%     128.0       98.15%      69.6       96.03%      91.5
              20         75.31%     128.0       85.21%      78.6       72.39%     103.9
              25         59.95%     128.0       74.78%      80.1       57.01%     104.7
              30         45.12%     128.0       63.29%      80.2       42.71%     103.3
              40         22.37%     128.0       41.38%      77.7       21.50%      96.5
              50  bad     9.68%     128.0       24.57%      73.3        9.90%      87.9
              60          3.78%     128.0       13.59%      68.4        4.39%      79.8
              70          1.36%     128.0        7.14%      64.0        1.95%      73.2

      Recommended: 58:0/3+77:3
      After testing, run: lotplan verdict 58:0/3+77:3 FOUND [FOUND-IN-SECOND]
      """)
  })
}

test "check lists each failure, and gives no chances for a plan that exceeds the lot"
    with scenarios {
  with_tool(() => {
    options = "--lot 100 --good 3 --bad 5 {risks} --max-sample 40"
    expect run_command("check 80:1/4+80:4 50:1 100:3 {options}") == printed(1, """
      A lot of 100 parts is good with 3 or fewer defective, and bad with 5 or more.

      Two-stage plan 80:1/4+80:4
        Fails: it may test 160 parts, and the lot has 100.

      One-stage plan 50:1
        Test 50 parts. Accept with 1 or fewer defective. Reject with 2 or more.
        Supplier's risk of a good lot being rejected: 50.00% (limit 5%)
        Buyer's risk of a bad lot being accepted: 18.11% (limit 10%)
        The supplier's limit holds for lots with 1 or fewer defective.
        The buyer's limit holds for lots with 7 or more defective.
        Fails: it may test 50 parts, and your sample limit is 40.
        Fails: the supplier's risk is over its limit.
        Fails: the buyer's risk is over its limit.

      One-stage plan 100:3
        Test 100 parts. Accept with 3 or fewer defective. Reject with 4 or more.
        Supplier's risk of a good lot being rejected: 0% (limit 5%)
        Buyer's risk of a bad lot being accepted: 0% (limit 10%)
        The supplier's limit holds for lots with 3 or fewer defective.
        The buyer's limit holds for lots with 4 or more defective.
        Fails: it may test 100 parts, and your sample limit is 40.

       Defective           50:1   Average    100:3   Average
      in the lot        accepts  workload  accepts  workload
               0           100%      50.0     100%     100.0
               1           100%      50.0     100%     100.0
               2         75.25%      50.0     100%     100.0
               3  good   50.00%      50.0     100%     100.0
               4         30.87%      50.0       0%     100.0
               5  bad    18.11%      50.0       0%     100.0
               6         10.22%      50.0       0%     100.0
               7          5.59%      50.0       0%     100.0
               8          2.97%      50.0       0%     100.0
               9          1.54%      50.0       0%     100.0

      No plan that you gave meets your limits. Try lotplan design.
      """)
  })
}

test "check has no table if no plan fits the lot" with scenarios {
  with_tool(() => {
    options = "--lot 1200 --good 0 --bad 30 --supplier-risk 0.05 --buyer-risk 2.5% --max-sample 500"
    expect run_command("check 1250:3 {options}") == printed(1, """
      A lot of 1,200 parts is good with 0 defective, and bad with 30 or more.

      One-stage plan 1250:3
        Fails: it may test 1,250 parts, and the lot has 1,200.

      No plan that you gave meets your limits. Try lotplan design.
      """)
  })
}

test "check fails a risk that's just over its limit, though it prints as equal" with scenarios {
  with_tool(() => {
    options = "--lot 700 --good 7 --bad 44 {risks}"
    expect run_command("check 80:2 45:0 {options}") == printed(1, """
      A lot of 700 parts is good with 7 or fewer defective, and bad with 44 or more.

      One-stage plan 80:2
        Test 80 parts. Accept with 2 or fewer defective. Reject with 3 or more.
        Supplier's risk of a good lot being rejected: 3.58% (limit 5%)
        Buyer's risk of a bad lot being accepted: 10.00% (limit 10%)
        The supplier's limit holds for lots with 7 or fewer defective.
        The buyer's limit holds for lots with 45 or more defective.
        Fails: the buyer's risk is over its limit.

      One-stage plan 45:0
        Test 45 parts. Accept with 0 defective. Reject with 1 or more.
        Supplier's risk of a good lot being rejected: 37.32% (limit 5%)
        Buyer's risk of a bad lot being accepted: 4.88% (limit 10%)
        The supplier's limit holds for lots with 0 defective.
        The buyer's limit holds for lots with 34 or more defective.
        Fails: the supplier's risk is over its limit.

       Defective           80:2   Average     45:0   Average
      in the lot        accepts  workload  accepts  workload
               0           100%      80.0     100%      45.0
               7  good   96.42%      80.0   62.68%      45.0
              16         72.72%      80.0   34.13%      45.0
              25         44.03%      80.0   18.43%      45.0
              34         23.07%      80.0    9.87%      45.0
              44  bad    10.00%      80.0    4.88%      45.0
              53          4.36%      80.0    2.56%      45.0
              62          1.79%      80.0    1.33%      45.0

      No plan that you gave meets your limits. Try lotplan design.
      """)
  })
}

test "check passes a risk that's at its limit, and breaks ties in work" with scenarios {
  with_tool(() => {
    options = "--lot 10 --good 1 --bad 9 --supplier-risk 40% --buyer-risk 0"
    expect run_command("check 2:-/3+2:2 4:2 4:0 {options}") == printed(0, """
      A lot of 10 parts is good with 1 or fewer defective, and bad with 9 or more.

      Two-stage plan 2:-/3+2:2
        Test 2 parts. Don't accept yet. Don't reject yet.
        Otherwise test 2 more. Accept with 2 or fewer defective in all. Reject with 3 or more.
        Average workload: 4.0 parts for a good lot, 4.0 for a bad one
        Supplier's risk of a good lot being rejected: 0% (limit 40%)
        Buyer's risk of a bad lot being accepted: 0% (limit 0%)
        The supplier's limit holds for lots with 5 or fewer defective.
        The buyer's limit holds for lots with 9 or more defective.
        Meets your limits.

      One-stage plan 4:2
        Test 4 parts. Accept with 2 or fewer defective. Reject with 3 or more.
        Supplier's risk of a good lot being rejected: 0% (limit 40%)
        Buyer's risk of a bad lot being accepted: 0% (limit 0%)
        The supplier's limit holds for lots with 5 or fewer defective.
        The buyer's limit holds for lots with 9 or more defective.
        Meets your limits.

      One-stage plan 4:0
        Test 4 parts. Accept with 0 defective. Reject with 1 or more.
        Supplier's risk of a good lot being rejected: 40.00% (limit 40%)
        Buyer's risk of a bad lot being accepted: 0% (limit 0%)
        The supplier's limit holds for lots with 1 or fewer defective.
        The buyer's limit holds for lots with 7 or more defective.
        Meets your limits.

       Defective        2:-/3+2:2   Average      4:2   Average      4:0   Average
      in the lot          accepts  workload  accepts  workload  accepts  workload
               0             100%       4.0     100%       4.0     100%       4.0
               1  good       100%       4.0     100%       4.0   60.00%       4.0
               3           96.67%       4.0   96.67%       4.0   16.67%       4.0
               5           73.81%       4.0   73.81%       4.0    2.38%       4.0
               7           33.33%       4.0   33.33%       4.0       0%       4.0
               9  bad          0%       4.0       0%       4.0       0%       4.0

      Recommended: 4:0
      After testing, run: lotplan verdict 4:0 FOUND
      """)
  })
}

test "check takes thousands of parts from a lot of a billion" with scenarios {
  with_tool(() => {
    options = "--lot 1000000000 --good 6500000 --bad 15000000 --supplier-risk 2.5% --buyer-risk 10%"
    expect run_command("check 2000:21 1250:11/16+1250:26 {options}") == printed(0, """
      A lot of 1,000,000,000 parts is good with 6,500,000 or fewer defective, and bad with 15,000,000 or more.

      One-stage plan 2000:21
        Test 2,000 parts. Accept with 21 or fewer defective. Reject with 22 or more.
        Supplier's risk of a good lot being rejected: 1.38% (limit 2.5%)
        Buyer's risk of a bad lot being accepted: 5.31% (limit 10%)
        The supplier's limit holds for lots with 6,906,126 or fewer defective.
        The buyer's limit holds for lots with 14,066,792 or more defective.
        Meets your limits.

      Two-stage plan 1250:11/16+1250:26
        Test 1,250 parts. Accept with 11 or fewer defective. Reject with 16 or more.
        Otherwise test 1,250 more. Accept with 26 or fewer defective in all. Reject with 27 or more.
        Average workload: 1,389.1 parts for a good lot, 1,489.5 for a bad one
        Supplier's risk of a good lot being rejected: 1.38% (limit 2.5%)
        Buyer's risk of a bad lot being accepted: 5.29% (limit 10%)
        The supplier's limit holds for lots with 6,916,224 or fewer defective.
        The buyer's limit holds for lots with 14,013,883 or more defective.
        Meets your limits.

       Defective        2000:21   Average  1250:11/16+1250:26   Average
      in the lot        accepts  workload             accepts  workload
               0           100%   2,000.0                100%   1,250.0
       2,250,000        >99.99%   2,000.0             >99.99%   1,250.0
       4,375,000         99.99%   2,000.0              99.98%   1,262.8
       6,500,000  good   98.62%   2,000.0              98.62%   1,389.1
       8,625,000         84.80%   2,000.0              84.89%   1,642.5
      10,750,000         51.42%   2,000.0              50.63%   1,769.3
      12,875,000         20.21%   2,000.0              19.42%   1,669.9
      15,000,000  bad     5.31%   2,000.0               5.29%   1,489.5
      17,125,000          1.00%   2,000.0               1.19%   1,355.0
      19,250,000          0.14%   2,000.0               0.24%   1,287.5

      Recommended: 1250:11/16+1250:26
      After testing, run: lotplan verdict 1250:11/16+1250:26 FOUND [FOUND-IN-SECOND]
      """)
  })
}

test "check prints only the error if it has no plan, or one that verdict refuses" with scenarios {
  with_tool(() => {
    options = "--lot 1000 --good 10 --bad 50 {risks}"
    expect run_command("check {options}")
      == refused("too few arguments for PLAN...: expected at least 1 (see --help)")
    expect run_command("check 128:3 5:5 {options}")
      == refused("that plan would accept a lot even if every sampled part were defective")
    for mistake in ["128", "0:0", "60:2/3+90:3", "60:0/5+90:3"] {
      expect run_command("check 128:3 {mistake} 5:5 {options}")
        == run_command("verdict {mistake} 0")
    }
  })
}

test "check refuses the options that design does" with scenarios {
  with_tool(() => {
    for mistake in [
      "--good 5 --bad 5 --buyer-risk 10%",
      "--good 5 --bad 101 --buyer-risk 10%",
      "--good 1 --bad 5 --buyer-risk 100%",
      "--good 1 --bad 5 --buyer-risk 10% --at 101",
      "--good 1 --bad 5 --buyer-risk 10% --lot 50",
      "--good 1 --bad 5",
    ] {
      options = "--lot 100 --supplier-risk 5% {mistake}"
      refusal = run_command("design {options}")
      expect refusal.exit_code == 2 and run_command("check 20:1 {options}") == refusal
    }
  })
}

test "check counts a plan once however it's spelled" with scenarios {
  with_tool(() => {
    options = "--lot 1000 --good 10 --bad 50 {risks}"
    expect run_command("check 080:2 128:3 {options} 80:02")
      == run_command("check 80:2 128:3 {options}")
  })
}

test "check writes one part in the singular, and its counts with commas" with scenarios {
  with_tool(() => {
    options = "--good 0 --bad 1 --supplier-risk 0 --buyer-risk 0"
    tiny = run_command("check 1:0 2:0 --lot 1 --max-sample 0 {options}").stdout
    expect tiny.contains("\n  Fails: it may test 1 part, and your sample limit is 0.\n\n")
    expect tiny.contains("\n  Fails: it may test 2 parts, and the lot has 1.\n\n")
    large = run_command("check 1001:0 --lot 1001 --max-sample 1000 {options}").stdout
    expect large.contains("\n  Fails: it may test 1,001 parts, and your sample limit is 1,000.\n\n")
  })
}

test "design takes good and bad as percentages of the lot" with scenarios {
  with_tool(() => {
    options = "--lot 500 --good 1% --bad 10% {risks}"
    expect run_command("design {options}") == printed(0, """
      A lot of 500 parts is good with 5 or fewer defective, and bad with 50 or more.

      One-stage plan 37:1
        Test 37 parts. Accept with 1 or fewer defective. Reject with 2 or more.
        Supplier's risk of a good lot being rejected: 4.63% (limit 5%)
        Buyer's risk of a bad lot being accepted: 9.49% (limit 10%)

      Two-stage plan 25:0/2+17:1
        Test 25 parts. Accept with 0 defective. Reject with 2 or more.
        Otherwise test 17 more. Accept with 1 or fewer defective in all. Reject with 2 or more.
        Average workload: 28.5 parts for a good lot, 28.3 for a bad one
        Supplier's risk of a good lot being rejected: 4.98% (limit 5%)
        Buyer's risk of a bad lot being accepted: 9.69% (limit 10%)

       Defective        One-stage   Average  Two-stage   Average
      in the lot          accepts  workload    accepts  workload
               0             100%      37.0       100%      25.0
               5  good     95.37%      37.0     95.02%      28.5
              16           66.53%      37.0     65.14%      31.4
              27           38.89%      37.0     37.77%      31.2
              38           20.57%      37.0     20.19%      29.9
              50  bad       9.49%      37.0      9.69%      28.3
              61            4.41%      37.0      4.80%      27.2
              72            1.95%      37.0      2.35%      26.4

      Recommended: 25:0/2+17:1
      After testing, run: lotplan verdict 25:0/2+17:1 FOUND [FOUND-IN-SECOND]
      """)
  })
}

test "check takes percentages for all four options, mixed with counts" with scenarios {
  with_tool(() => {
    options =
      "--lot 2000 --good 0.65% --bad 4.5% {risks} --max-sample 7.5% " + "--at 2.5% --at 7 --at 50"
    expect run_command("check 125:2 80:0/3+80:3 {options}") == printed(0, """
      A lot of 2,000 parts is good with 13 or fewer defective, and bad with 90 or more.

      One-stage plan 125:2
        Test 125 parts. Accept with 2 or fewer defective. Reject with 3 or more.
        Supplier's risk of a good lot being rejected: 4.30% (limit 5%)
        Buyer's risk of a bad lot being accepted: 7.00% (limit 10%)
        The supplier's limit holds for lots with 13 or fewer defective.
        The buyer's limit holds for lots with 83 or more defective.
        Meets your limits.

      Two-stage plan 80:0/3+80:3
        Test 80 parts. Accept with 0 defective. Reject with 3 or more.
        Otherwise test 80 more. Accept with 3 or fewer defective in all. Reject with 4 or more.
        Average workload: 112.0 parts for a good lot, 101.4 for a bad one
        Supplier's risk of a good lot being rejected: 2.28% (limit 5%)
        Buyer's risk of a bad lot being accepted: 6.71% (limit 10%)
        The supplier's limit holds for lots with 16 or fewer defective.
        The buyer's limit holds for lots with 83 or more defective.
        Fails: it may test 160 parts, and your sample limit is 150.

       Defective          125:2   Average  80:0/3+80:3   Average
      in the lot        accepts  workload      accepts  workload
               0           100%     125.0         100%      80.0
               7         99.31%     125.0       99.74%      99.8
              13  good   95.70%     125.0       97.72%     112.0
              32         67.69%     125.0       73.29%     127.9
              50         38.50%     125.0       41.76%     124.0
              51         37.13%     125.0       40.22%     123.5
              70         17.40%     125.0       17.96%     112.6
              90  bad     7.00%     125.0        6.71%     101.4
             109          2.72%     125.0        2.46%      93.3
             128          1.00%     125.0        0.87%      87.8

      Recommended: 125:2
      After testing, run: lotplan verdict 125:2 FOUND
      """)
  })
}

test "a good lot can be 0% defective" with scenarios {
  with_tool(() => {
    options = "--lot 200 --good 0% --bad 20 {risks} --max-sample 25%"
    expect run_command("design {options}") == printed(0, """
      A lot of 200 parts is good with 0 defective, and bad with 20 or more.

      One-stage plan 21:0
        Test 21 parts. Accept with 0 defective. Reject with 1 or more.
        Supplier's risk of a good lot being rejected: 0% (limit 5%)
        Buyer's risk of a bad lot being accepted: 9.65% (limit 10%)

      Two-stage plan 8:-/1+13:0
        Test 8 parts. Don't accept yet. Reject with 1 or more defective.
        Otherwise test 13 more. Accept with 0 defective in all. Reject with 1 or more.
        Average workload: 21.0 parts for a good lot, 13.5 for a bad one
        Supplier's risk of a good lot being rejected: 0% (limit 5%)
        Buyer's risk of a bad lot being accepted: 9.65% (limit 10%)

       Defective        One-stage   Average  Two-stage   Average
      in the lot          accepts  workload    accepts  workload
               0  good       100%      21.0       100%      21.0
               5           57.09%      21.0     57.09%      18.6
              10           32.09%      21.0     32.09%      16.6
              15           17.75%      21.0     17.75%      14.9
              20  bad       9.65%      21.0      9.65%      13.5
              25            5.15%      21.0      5.15%      12.4
              30            2.70%      21.0      2.70%      11.5

      Recommended: 8:-/1+13:0
      After testing, run: lotplan verdict 8:-/1+13:0 FOUND [FOUND-IN-SECOND]
      """)
  })
}

test "design gives a percentage sample limit in parts when it has no plan" with scenarios {
  with_tool(() => {
    options = "--lot 400 --good 4 --bad 5% {risks} --max-sample 10%"
    expect run_command("design {options}") == printed(1, """
      A lot of 400 parts is good with 4 or fewer defective, and bad with 20 or more.

      No one-stage or two-stage plan meets both risk limits within 40 parts.
      """)
  })
}

test "a bad lot can be 100% defective, and a sample limit can be above 100%" with scenarios {
  with_tool(() => {
    options = "--lot 8 --good 12.5% --bad 100% {risks} --max-sample 150% --at 100%"
    expect run_command("check 2:1 {options}") == printed(0, """
      A lot of 8 parts is good with 1 or fewer defective, and bad with 8 or more.

      One-stage plan 2:1
        Test 2 parts. Accept with 1 or fewer defective. Reject with 2 or more.
        Supplier's risk of a good lot being rejected: 0% (limit 5%)
        Buyer's risk of a bad lot being accepted: 0% (limit 10%)
        The supplier's limit holds for lots with 2 or fewer defective.
        The buyer's limit holds for lots with 8 or more defective.
        Meets your limits.

       Defective            2:1   Average
      in the lot        accepts  workload
               0           100%       2.0
               1  good     100%       2.0
               2         96.43%       2.0
               4         78.57%       2.0
               6         46.43%       2.0
               8  bad        0%       2.0

      Recommended: 2:1
      After testing, run: lotplan verdict 2:1 FOUND
      """)
  })
}

test "a percentage gets the report of the whole count that the contract's words give"
    with scenarios {
  with_tool(() => {
    for (percentages, counts) in [
      ("1000 --good 1% --bad 5% --at 0%", "1000 --good 10 --bad 50"),
      ("1090 --good 1% --bad 4.5%", "1090 --good 10 --bad 50"),
      ("1010 --good 50 --bad 5% --max-sample 9", "1010 --good 50 --bad 51 --max-sample 9"),
      ("1010 --good 5% --bad 5.01% --max-sample 9", "1010 --good 50 --bad 51 --max-sample 9"),
      ("10 --good 1% --bad 5%", "10 --good 0 --bad 1"),
      ("99 --good 0 --bad 10 --max-sample 20%", "99 --good 0 --bad 10 --max-sample 19"),
      ("99 --good 0 --bad 10 --max-sample 1%", "99 --good 0 --bad 10 --max-sample 0"),
      ("99 --good 0 --bad 10 --max-sample {"9".repeat(40)}%", "99 --good 0 --bad 10"),
      ("50 --good 0 --bad 4 --at 40.9% --at 61%", "50 --good 0 --bad 4 --at 20 --at 31"),
    ] {
      for command in ["design", "check 20:0 19:0"] {
        expected = run_command("{command} {risks} --lot {counts}")
        expect expected.exit_code <= 1
        expect run_command("{command} {risks} --lot {percentages}") == expected
      }
    }
  })
}

test "a percentage that makes no sense is refused, even if rounding would hide that"
    with scenarios {
  with_tool(() => {
    misfit = "must be a count from 0 to 2^56, or a percentage of the lot such as 4% or 0.65%"
    for (mistake, message) in [
      ("1000 --good 5% --bad 50", "--good has to be below --bad"),
      ("1010 --good 5% --bad 5%", "--good has to be below --bad"),
      ("10 --good 5% --bad 1%", "--good has to be below --bad"),
      ("0 --good 1% --bad 5%", "--good has to be below --bad"),
      ("1000 --good {"9".repeat(40)}% --bad 5%", "--good has to be below --bad"),
      ("1000 --good 1% --bad 101%", "--bad can't be above --lot"),
      ("1000 --good 1% --bad 100.001%", "--bad can't be above --lot"),
      ("1000 --good 1% --bad {"9".repeat(40)}%", "--bad can't be above --lot"),
      ("1000 --good 1% --bad 5% --at 1% --at 100.001%", "--at can't be above --lot"),
      ("1000 --good 0.01 --bad 5%", "--good {misfit}"),
      ("1000 --good 1% --bad 5% --max-sample -1%", "--max-sample {misfit}"),
      ("1000 --good 1% --bad 5% --at 1%%", "--at {misfit}"),
      ("100% --good 1% --bad 5%", "--lot has to be an integer"),
    ] {
      for command in ["design", "check 128:3"] {
        expect run_command("{command} --lot {mistake} {risks}") == refused("{message} (see --help)")
      }
    }
  })
}

type SmallLot = Int where 1 <= it <= 3000
type Thousandths = Int where 0 <= it <= 1000

fn as_percentage(share: Int) -> Text { "{share / 10}.{share % 10}%" }

test "the terms class every count as the contract's percentages do" (
  lot: SmallLot,
  good: Thousandths,
  bad: Thousandths,
  most: u16,
) {
  line = "--lot {lot} --good {as_percentage(good)} --bad {as_percentage(bad)} "
    + "--max-sample {as_percentage(most)} {risks}"
  options = cli.parse<Options>("lotplan", line.words().list()) catch _ {
    expect good >= bad
    return
  }

  expect good < bad
  asked = options.terms()
  for count in 0..=lot {
    expect (count <= asked.good) == (1000 * count <= good * lot)
    expect (count >= asked.bad) == (1000 * count >= bad * lot)
    expect (count <= asked.max_sample) == (1000 * count <= most * lot)
  }
}
