// Giving `design` and `check` percentages of the lot in place of counts.
import server/scenarios { run_command }
import ../main { printed, refused, risks, with_tool }

test "design takes good and bad as percentages of the lot" with scenarios {
  with_tool(() => {
    options = "--lot 500 --good 1% --bad 10% {risks}"
    expect run_command("design {options}") == printed(0, """
      A lot of 500 parts is good with 5 or fewer defective, and bad with 50 or more.

      One-stage plan 37:1
        Test 37 parts. Accept with 1 or fewer defective. Reject with 2 or more.
        Supplier's risk of a good lot being rejected: 4.63% (limit 5%)
        Buyer's risk of a bad lot being accepted: 9.49% (limit 10%)

      Two-stage plan 25:0/2+17:1
        Test 25 parts. Accept with 0 defective. Reject with 2 or more.
        Otherwise test 17 more. Accept with 1 or fewer defective in all. Reject with 2 or more.
        Average workload: 28.5 parts for a good lot, 28.3 for a bad one
        Supplier's risk of a good lot being rejected: 4.98% (limit 5%)
        Buyer's risk of a bad lot being accepted: 9.69% (limit 10%)

       Defective        One-stage   Average  Two-stage   Average
      in the lot          accepts  workload    accepts  workload
               0             100%      37.0       100%      25.0
               5  good     95.37%      37.0     95.02%      28.5
              16           66.53%      37.0     65.14%      31.4
              27           38.89%      37.0     37.77%      31.2
              38           20.57%      37.0     20.19%      29.9
              50  bad       9.49%      37.0      9.69%      28.3
              61            4.41%      37.0      4.80%      27.2
              72            1.95%      37.0      2.35%      26.4

      Recommended: 25:0/2+17:1
      After testing, run: lotplan verdict 25:0/2+17:1 FOUND [FOUND-IN-SECOND]
      """)
  })
}

test "design rounds each percentage in its own direction" with scenarios {
  with_tool(() => {
    options = "--lot 250 --good 1% --bad 7% {risks} --max-sample 33% --at 5% --at 4.9%"
    expect run_command("design {options}") == printed(0, """
      A lot of 250 parts is good with 2 or fewer defective, and bad with 18 or more.

      One-stage plan 49:1
        Test 49 parts. Accept with 1 or fewer defective. Reject with 2 or more.
        Supplier's risk of a good lot being rejected: 3.78% (limit 5%)
        Buyer's risk of a bad lot being accepted: 9.75% (limit 10%)

      Two-stage plan 31:0/2+31:1
        Test 31 parts. Accept with 0 defective. Reject with 2 or more.
        Otherwise test 31 more. Accept with 1 or fewer defective in all. Reject with 2 or more.
        Average workload: 37.8 parts for a good lot, 38.2 for a bad one
        Supplier's risk of a good lot being rejected: 4.58% (limit 5%)
        Buyer's risk of a bad lot being accepted: 9.98% (limit 10%)

       Defective        One-stage   Average  Two-stage   Average
      in the lot          accepts  workload    accepts  workload
               0             100%      49.0       100%      31.0
               2  good     96.22%      49.0     95.42%      37.8
               6           66.53%      49.0     62.81%      43.1
              10           38.32%      49.0     35.34%      42.9
              12           27.95%      49.0     25.93%      41.9
              13           23.69%      49.0     22.15%      41.3
              14           19.99%      49.0     18.90%      40.7
              18  bad       9.75%      49.0      9.98%      38.2
              22            4.52%      49.0      5.28%      36.0
              26            2.01%      49.0      2.81%      34.4

      Recommended: 31:0/2+31:1
      After testing, run: lotplan verdict 31:0/2+31:1 FOUND [FOUND-IN-SECOND]
      """)
  })
}

test "check takes percentages for all four options, mixed with counts" with scenarios {
  with_tool(() => {
    options =
      "--lot 2000 --good 0.65% --bad 4.5% {risks} --max-sample 7.5% " + "--at 2.5% --at 7 --at 50"
    expect run_command("check 125:2 80:0/3+80:3 {options}") == printed(0, """
      A lot of 2,000 parts is good with 13 or fewer defective, and bad with 90 or more.

      One-stage plan 125:2
        Test 125 parts. Accept with 2 or fewer defective. Reject with 3 or more.
        Supplier's risk of a good lot being rejected: 4.30% (limit 5%)
        Buyer's risk of a bad lot being accepted: 7.00% (limit 10%)
        The supplier's limit holds for lots with 13 or fewer defective.
        The buyer's limit holds for lots with 83 or more defective.
        Meets your limits.

      Two-stage plan 80:0/3+80:3
        Test 80 parts. Accept with 0 defective. Reject with 3 or more.
        Otherwise test 80 more. Accept with 3 or fewer defective in all. Reject with 4 or more.
        Average workload: 112.0 parts for a good lot, 101.4 for a bad one
        Supplier's risk of a good lot being rejected: 2.28% (limit 5%)
        Buyer's risk of a bad lot being accepted: 6.71% (limit 10%)
        The supplier's limit holds for lots with 16 or fewer defective.
        The buyer's limit holds for lots with 83 or more defective.
        Fails: it may test 160 parts, and your sample limit is 150.

       Defective          125:2   Average  80:0/3+80:3   Average
      in the lot        accepts  workload      accepts  workload
               0           100%     125.0         100%      80.0
               7         99.31%     125.0       99.74%      99.8
              13  good   95.70%     125.0       97.72%     112.0
              32         67.69%     125.0       73.29%     127.9
              50         38.50%     125.0       41.76%     124.0
              51         37.13%     125.0       40.22%     123.5
              70         17.40%     125.0       17.96%     112.6
              90  bad     7.00%     125.0        6.71%     101.4
             109          2.72%     125.0        2.46%      93.3
             128          1.00%     125.0        0.87%      87.8

      Recommended: 125:2
      After testing, run: lotplan verdict 125:2 FOUND
      """)
  })
}

test "a good lot can be 0% defective" with scenarios {
  with_tool(() => {
    options = "--lot 200 --good 0% --bad 20 {risks} --max-sample 25%"
    expect run_command("design {options}") == printed(0, """
      A lot of 200 parts is good with 0 defective, and bad with 20 or more.

      One-stage plan 21:0
        Test 21 parts. Accept with 0 defective. Reject with 1 or more.
        Supplier's risk of a good lot being rejected: 0% (limit 5%)
        Buyer's risk of a bad lot being accepted: 9.65% (limit 10%)

      Two-stage plan 8:-/1+13:0
        Test 8 parts. Don't accept yet. Reject with 1 or more defective.
        Otherwise test 13 more. Accept with 0 defective in all. Reject with 1 or more.
        Average workload: 21.0 parts for a good lot, 13.5 for a bad one
        Supplier's risk of a good lot being rejected: 0% (limit 5%)
        Buyer's risk of a bad lot being accepted: 9.65% (limit 10%)

       Defective        One-stage   Average  Two-stage   Average
      in the lot          accepts  workload    accepts  workload
               0  good       100%      21.0       100%      21.0
               5           57.09%      21.0     57.09%      18.6
              10           32.09%      21.0     32.09%      16.6
              15           17.75%      21.0     17.75%      14.9
              20  bad       9.65%      21.0      9.65%      13.5
              25            5.15%      21.0      5.15%      12.4
              30            2.70%      21.0      2.70%      11.5

      Recommended: 8:-/1+13:0
      After testing, run: lotplan verdict 8:-/1+13:0 FOUND [FOUND-IN-SECOND]
      """)
  })
}

test "a bad lot can be 100% defective, and a sample limit can be above 100%" with scenarios {
  with_tool(() => {
    options = "--lot 8 --good 12.5% --bad 100% {risks} --max-sample 150% --at 100%"
    expect run_command("check 2:1 {options}") == printed(0, """
      A lot of 8 parts is good with 1 or fewer defective, and bad with 8 or more.

      One-stage plan 2:1
        Test 2 parts. Accept with 1 or fewer defective. Reject with 2 or more.
        Supplier's risk of a good lot being rejected: 0% (limit 5%)
        Buyer's risk of a bad lot being accepted: 0% (limit 10%)
        The supplier's limit holds for lots with 2 or fewer defective.
        The buyer's limit holds for lots with 8 or more defective.
        Meets your limits.

       Defective            2:1   Average
      in the lot        accepts  workload
               0           100%       2.0
               1  good     100%       2.0
               2         96.43%       2.0
               4         78.57%       2.0
               6         46.43%       2.0
               8  bad        0%       2.0

      Recommended: 2:1
      After testing, run: lotplan verdict 2:1 FOUND
      """)
  })
}

test "design gives a percentage sample limit in parts when it has no plan" with scenarios {
  with_tool(() => {
    options = "--lot 400 --good 4 --bad 5% {risks} --max-sample 10%"
    expect run_command("design {options}") == printed(1, """
      A lot of 400 parts is good with 4 or fewer defective, and bad with 20 or more.

      No one-stage or two-stage plan meets both risk limits within 40 parts.
      """)
  })
}

test "a percentage gets the report of the whole count that the contract's words give"
    with scenarios {
  with_tool(() => {
    for (percentages, counts) in [
      ("1000 --good 1% --bad 5% --at 0%", "1000 --good 10 --bad 50"),
      ("1090 --good 1% --bad 4.5%", "1090 --good 10 --bad 50"),
      ("1010 --good 50 --bad 5% --max-sample 9", "1010 --good 50 --bad 51 --max-sample 9"),
      ("1010 --good 5% --bad 5.01% --max-sample 9", "1010 --good 50 --bad 51 --max-sample 9"),
      ("10 --good 1% --bad 5%", "10 --good 0 --bad 1"),
      ("99 --good 0 --bad 10 --max-sample 20%", "99 --good 0 --bad 10 --max-sample 19"),
      ("99 --good 0 --bad 10 --max-sample 1%", "99 --good 0 --bad 10 --max-sample 0"),
      ("99 --good 0 --bad 10 --max-sample {"9".repeat(40)}%", "99 --good 0 --bad 10"),
      ("50 --good 0 --bad 4 --at 40.9% --at 61%", "50 --good 0 --bad 4 --at 20 --at 31"),
    ] {
      for command in ["design", "check 20:0 19:0"] {
        expected = run_command("{command} {risks} --lot {counts}")
        expect expected.exit_code <= 1
        expect run_command("{command} {risks} --lot {percentages}") == expected
      }
    }
  })
}

test "a percentage that makes no sense is refused, even if rounding would hide that"
    with scenarios {
  with_tool(() => {
    misfit = "must be a count from 0 to 2^56, or a percentage of the lot such as 4% or 0.65%"
    for (mistake, message) in [
      ("1000 --good 5% --bad 50", "--good has to be below --bad"),
      ("1010 --good 5% --bad 5%", "--good has to be below --bad"),
      ("10 --good 5% --bad 1%", "--good has to be below --bad"),
      ("0 --good 1% --bad 5%", "--good has to be below --bad"),
      ("1000 --good {"9".repeat(40)}% --bad 5%", "--good has to be below --bad"),
      ("1000 --good 1% --bad 101%", "--bad can't be above --lot"),
      ("1000 --good 1% --bad 100.001%", "--bad can't be above --lot"),
      ("1000 --good 1% --bad {"9".repeat(40)}%", "--bad can't be above --lot"),
      ("1000 --good 1% --bad 5% --at 1% --at 100.001%", "--at can't be above --lot"),
      ("1000 --good 0.01 --bad 5%", "--good {misfit}"),
      ("1000 --good 1% --bad 5% --max-sample -1%", "--max-sample {misfit}"),
      ("1000 --good 1% --bad 5% --at 1%%", "--at {misfit}"),
      ("100% --good 1% --bad 5%", "--lot has to be an integer"),
    ] {
      for command in ["design", "check 128:3"] {
        expect run_command("{command} --lot {mistake} {risks}") == refused("{message} (see --help)")
      }
    }
  })
}
