// What `lotplan verdict` prints, and its exit codes.
import server/scenarios { run_command }
import ../main { printed, refused, with_tool }

test "each verdict has its own words and exit code" with scenarios {
  with_tool(() => {
    expect run_command("verdict 128:3 3")
      == printed(0, "Accept the lot: 3 defective in 128 parts, and the plan accepts 3 or fewer.")
    expect run_command("verdict 60:0/3+90:4 3")
      == printed(1, "Reject the lot: 3 defective in 60 parts, and the plan rejects 3 or more.")
    expect run_command("verdict 60:0/3+90:4 2") == printed(
      3,
      "Sample again: 2 defective in 60 parts doesn't settle it. Keep the first sample out of the "
        + "lot, and test another 90 parts.",
    )
    expect run_command("verdict 60:0/3+90:4 2 2")
      == printed(0, "Accept the lot: 4 defective in 150 parts, and the plan accepts 4 or fewer.")
    expect run_command("verdict 60:0/3+90:4 2 3")
      == printed(1, "Reject the lot: 5 defective in 150 parts, and the plan rejects 5 or more.")
  })
}

test "a verdict counts the parts of the samples that were tested" with scenarios {
  with_tool(() => {
    expect run_command("verdict 58:0/3+77:3 2") == printed(
      3,
      "Sample again: 2 defective in 58 parts doesn't settle it. Keep the first sample out of the "
        + "lot, and test another 77 parts.",
    )
    expect run_command("verdict 1250:11/16+1250:26 15 12")
      == printed(1, "Reject the lot: 27 defective in 2,500 parts, and the plan rejects 27 or more.")
  })
}

test "impossible findings and plans get no verdict" with scenarios {
  with_tool(() => {
    expect run_command("verdict 5:1 6")
      == refused("a sample can't have more defective parts than it has parts")
    expect run_command("verdict {each("60:0/3+90:4", "58:0/3+77:3")} 0 1")
      == refused("the first sample settles it, so there's no second one to count")
    expect run_command("verdict 0:0 0") == refused("a sample needs at least one part")
    expect run_command("verdict 5:1 -1").exit_code == 2
    expect run_command("verdict 5:1").exit_code == 2
  })
}
