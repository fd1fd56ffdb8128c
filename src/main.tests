// The tests in commands/ use these helpers to run the real main on a simulated machine.
import server/scenarios { CommandResult }

pub fn with_tool(scene: fn()) { scenarios.run(main, autostart: false, scene) }

pub fn printed(exit_code: u8, text: Str) -> CommandResult {
  CommandResult { exit_code, stdout: "{text}\n" }
}

pub fn refused(message: Str) -> CommandResult {
  CommandResult { exit_code: 2, stderr: "lotplan: {message}\n" }
}

pub const risks = "--supplier-risk 5% --buyer-risk 10%"

type SmallLot = Int where 1 <= it <= 3000
type Thousandths = Int where 0 <= it <= 1000

fn as_percentage(share: Int) -> Text { "{share / 10}.{share % 10}%" }

test "the terms class every count as the contract's percentages do" (
  lot: SmallLot,
  good: Thousandths,
  bad: Thousandths,
  most: u16,
) {
  line = "--lot {lot} --good {as_percentage(good)} --bad {as_percentage(bad)} "
    + "--max-sample {as_percentage(most)} {risks}"
  options = cli.parse<Options>("lotplan", line.words().list()) catch _ {
    expect good >= bad
    return
  }

  expect good < bad
  asked = options.terms()
  for count in 0..=lot {
    expect (count <= asked.good) == (1000 * count <= good * lot)
    expect (count >= asked.bad) == (1000 * count >= bad * lot)
    expect (count <= asked.max_sample) == (1000 * count <= most * lot)
  }
}
