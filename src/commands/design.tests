// What `lotplan design` prints, and its exit codes.
import server/scenarios { run_command }
import ../main { printed, refused, risks, with_tool }

test "design prints both plans, their risks and their chances" with scenarios {
  with_tool(() => {
    options = "--lot 1000 --good 10 --bad 50 --supplier-risk 5% --buyer-risk 0.1"
    expect run_command("design {options} --at 200 --at 5 --at 10") == printed(0, """
      A lot of 1,000 parts is good with 10 or fewer defective, and bad with 50 or more.

      One-stage plan 128:3
        Test 128 parts. Accept with 3 or fewer defective. Reject with 4 or more.
        Supplier's risk of a good lot being rejected: 2.90% (limit 5%)
        Buyer's risk of a bad lot being accepted: 9.68% (limit 10%)

      Two-stage plan 58:0/3+77:3
        Test 58 parts. Accept with 0 defective. Reject with 3 or more.
        Otherwise test 77 more. Accept with 3 or fewer defective in all. Reject with 4 or more.
        Average workload: 91.5 parts for a good lot, 87.9 for a bad one
        Supplier's risk of a good lot being rejected: 3.97% (limit 5%)
        Buyer's risk of a bad lot being accepted: 9.90% (limit 10%)

       Defective        One-stage   Average  Two-stage   Average
      in the lot          accepts  workload    accepts  workload
               0             100%     128.0       100%      58.0
               5           99.88%     128.0     99.73%      77.8
              10  good     97.10%     128.0     96.03%      91.5
              20           75.31%     128.0     72.39%     103.9
              30           45.12%     128.0     42.71%     103.3
              40           22.37%     128.0     21.50%      96.5
              50  bad       9.68%     128.0      9.90%      87.9
              60            3.78%     128.0      4.39%      79.8
              70            1.36%     128.0      1.95%      73.2
             200           <0.01%     128.0     <0.01%      58.0

      Recommended: 58:0/3+77:3
      After testing, run: lotplan verdict 58:0/3+77:3 FOUND [FOUND-IN-SECOND]
      """)
  })
}

test "a risk is shown with more decimals than its limit" with scenarios {
  with_tool(() => {
    output = run_command("design --lot 3 --good 0 --bad 1 --supplier-risk 0 --buyer-risk 66.667%")
    expect output.stdout.contains("accepted: 66.6667% (limit 66.667%)")
  })
}

test "a long limit gives the table more decimals too, and a first stage may be unable to reject"
    with scenarios {
  with_tool(() => {
    options = "--lot 40 --good 4 --bad 39 --supplier-risk 0.125% --buyer-risk 10%"
    expect run_command("design {options}") == printed(0, """
      A lot of 40 parts is good with 4 or fewer defective, and bad with 39 or more.

      One-stage plan 3:2
        Test 3 parts. Accept with 2 or fewer defective. Reject with 3 or more.
        Supplier's risk of a good lot being rejected: 0.0405% (limit 0.125%)
        Buyer's risk of a bad lot being accepted: 7.5000% (limit 10%)

      Two-stage plan 1:0/2+2:2
        Test 1 part. Accept with 0 defective. Don't reject yet.
        Otherwise test 2 more. Accept with 2 or fewer defective in all. Reject with 3 or more.
        Average workload: 1.2 parts for a good lot, 3.0 for a bad one
        Supplier's risk of a good lot being rejected: 0.0405% (limit 0.125%)
        Buyer's risk of a bad lot being accepted: 7.5000% (limit 10%)

       Defective        One-stage   Average  Two-stage   Average
      in the lot          accepts  workload    accepts  workload
               0             100%       3.0       100%       1.0
               4  good   99.9595%       3.0   99.9595%       1.2
              12         97.7733%       3.0   97.7733%       1.6
              21         86.5385%       3.0   86.5385%       2.1
              30         58.9069%       3.0   58.9069%       2.5
              39  bad     7.5000%       3.0    7.5000%       3.0

      Recommended: 1:0/2+2:2
      After testing, run: lotplan verdict 1:0/2+2:2 FOUND [FOUND-IN-SECOND]
      """)
  })
}

test "design says which kind of plan it couldn't find" with scenarios {
  with_tool(() => {
    tight = run_command("design --lot 1000 --good 10 --bad 50 {risks} --max-sample 122")
    expect tight.exit_code == 0
    expect tight.stdout.contains("No one-stage plan meets both risk limits within 122 parts.")
    expect tight.stdout.contains("Recommended: 81:0/3+41:3\n")

    easy = run_command("design --lot 9 --good 0 --bad 9 --supplier-risk 0 --buyer-risk 0")
    expect easy.exit_code == 0
    expect easy.stdout.contains("No two-stage plan meets both risk limits within 9 parts with less")
    expect easy.stdout.ends_with(
      "Recommended: 1:0\nAfter testing, run: lotplan verdict 1:0 FOUND\n"
    )
  })
}

test "with no one-stage plan, design's table has only the two-stage one" with scenarios {
  with_tool(() => {
    options = "--lot 1000 --good 10 --bad 50 {risks} --max-sample 122"
    expect run_command("design {options}") == printed(0, """
      A lot of 1,000 parts is good with 10 or fewer defective, and bad with 50 or more.

      No one-stage plan meets both risk limits within 122 parts.

      Two-stage plan 81:0/3+41:3
        Test 81 parts. Accept with 0 defective. Reject with 3 or more.
        Otherwise test 41 more. Accept with 3 or fewer defective in all. Reject with 4 or more.
        Average workload: 102.8 parts for a good lot, 89.1 for a bad one
        Supplier's risk of a good lot being rejected: 4.96% (limit 5%)
        Buyer's risk of a bad lot being accepted: 9.99% (limit 10%)

       Defective        Two-stage   Average
      in the lot          accepts  workload
               0             100%      81.0
              10  good     95.04%     102.8
              20           71.57%     105.7
              30           43.05%     100.7
              40           22.00%      94.3
              50  bad       9.99%      89.1
              60            4.15%      85.6
              70            1.61%      83.5

      Recommended: 81:0/3+41:3
      After testing, run: lotplan verdict 81:0/3+41:3 FOUND [FOUND-IN-SECOND]
      """)
  })
}

test "design says so when no plan is within the sample limit" with scenarios {
  with_tool(() => {
    expect run_command("design --lot 1000 --good 10 --bad 50 {risks} --max-sample 121")
      == printed(1, """
        A lot of 1,000 parts is good with 10 or fewer defective, and bad with 50 or more.

        No one-stage or two-stage plan meets both risk limits within 121 parts.
        """)
  })
}

test "a sample limit above the lot means the whole lot" with scenarios {
  with_tool(() => {
    options = "--lot 9 --good 0 --bad 9 --supplier-risk 0 --buyer-risk 0"
    command = each("design", "check 9:0 10:0")
    expected = run_command("{command} {options} --max-sample 9")
    expect expected.exit_code == 0
    expect run_command("{command} {options} --max-sample {each(10, 1 << 56)}") == expected
  })
}

test "design refuses terms that make no sense" with scenarios {
  with_tool(() => {
    expect run_command("design --lot 100 --good 5 --bad 5 {risks}")
      == refused("--good has to be below --bad (see --help)")
    expect run_command("design --lot 100 --good 5 --bad 101 {risks}")
      == refused("--bad can't be above --lot (see --help)")
    expect run_command("design --lot 100 --good 1 --bad 5 --supplier-risk 5 --buyer-risk 10%")
      == refused("--supplier-risk must be a chance below 100%, such as 5% or 0.05 (see --help)")
    expect run_command("design --lot 1000 --good 10 --bad 50 {risks} --at 1001")
      == refused("--at can't be above --lot (see --help)")
    expect run_command("design --lot 1000 --good 10 --bad 50 {risks} --lot 5")
      == refused("--lot was given twice (see --help)")
  })
}
