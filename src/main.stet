// The command line of `lotplan`.
import cli
import io
import ./notation
import ./plan { Verdict }
import ./report

// Designs sampling plans for an incoming lot, and gives the verdict for what you find.
type Command =
  // accept, reject or sample again, given the defective parts in each sample tested so far
  | verdict(plan: Text, found: Size, found_in_second: Size?)

Command is cli.Cli

const bad_input: u8 = 2

// Only an accepted lot gives 0, so a script can't release a lot by overlooking a case.
table exit_code(verdict: Verdict) -> u8 {
  :accept       => 0
  :reject       => 1
  :sample_again => 3
}

fn give_verdict(written_plan: Str, in_first: Size, in_second: Size?) -> u8 {
  chosen = notation.read(written_plan) catch mistake { return refuse(mistake.message) }
  verdict = chosen.verdict(in_first, in_second) catch problem {
    return refuse(match problem {
      :more_than_sampled => "a sample can't have more defective parts than it has parts"
      :no_second_sample => "the first sample settles it, so there's no second one to count"
    })
  }

  Console.print(report.explain(chosen, in_first, in_second, verdict))
  exit_code(verdict)
}

fn refuse(message: LogLine) -> u8 { io.report(bad_input, "lotplan: {message}") }

fn main() -> u8 {
  command = cli.read<Command>("lotplan", reject_repeats: true) catch e { return cli.report(e) }
  match command {
    :verdict(written_plan, in_first, in_second) => give_verdict(written_plan, in_first, in_second)
  }
}
