// The command line of `lotplan`.
part proofs/main

import cli
import io
import ./amount { Amount }
import ./notation
import ./plan { Plan, Verdict }
import ./planner
import ./ranking
import ./report
import ./risk { RiskLimit }
import ./terms { Terms }

// Designs or checks sampling plans for an incoming lot, and gives the verdict for what you find.
// --good, --bad, --max-sample and --at each take a count, or a percentage of the lot such as 0.65%.
type Command =
  // find the plans that meet both risk limits with the least work
  | design(Options)
  // say whether each plan that you've been given meets your limits, and which of them to use
  | check(plan: WrittenPlans, Options)
  // accept, reject or sample again, given the defective parts in each sample tested so far
  | verdict(plan: Text, found: Size, found_in_second: Size?)

type WrittenPlans = List<Text> where it.size > 0

data Options {
  // how many parts the lot has
  lot: Size,
  // a lot with this many defective parts or fewer is good; a percentage of the lot rounds down
  good: Amount,
  // a lot with this many or more is bad; a percentage rounds up
  bad: Amount,
  // the tolerable chance of rejecting a good lot, such as 5% or 0.05
  supplier_risk: RiskLimit,
  // the tolerable chance of accepting a bad lot
  buyer_risk: RiskLimit,
  // the most parts to test, in both samples together; a percentage rounds down (default: the lot)
  max_sample: Amount?,
  // also show the chances for a lot with this many defective; a percentage rounds to the nearest
  at: List<Amount>,
}
  where good.is_below(bad, lot), "--good has to be below --bad",
    bad.fits(lot), "--bad can't be above --lot",
    at.all(defective => defective.fits(lot)), "--at can't be above --lot"

Command is cli.Cli

Options is cli.Cli {
  good as "--good N|P%",
  bad as "--bad N|P%",
  supplier_risk as "--supplier-risk CHANCE",
  buyer_risk as "--buyer-risk CHANCE",
  max_sample as "--max-sample N|P%",
  at as "--at N|P%"
}

const no_plan: u8 = 1
const bad_input: u8 = 2

// Only an accepted lot gives 0, so a script can't release a lot by overlooking a case.
table exit_code(verdict: Verdict) -> u8 {
  :accept       => 0
  :reject       => 1
  :sample_again => 3
}

// The claims use this and not `terms`, so that a slip in one can't change the other too.
spec fn Options.typed(self) -> Terms {
  Terms {
    lot_size: @lot,
    good: @good.rounded_down(@lot),
    bad: @bad.rounded_up(@lot),
    supplier_limit: @supplier_risk,
    buyer_limit: @buyer_risk,
    max_sample: if @max_sample is some(most) { min(most.rounded_down(@lot), @lot) } else { @lot },
  }
}

fn Options.terms(self) -> Terms {
  claim identical(result, @typed())

  // Rounding puts no lot on the wrong side of good or bad, and no sample on the wrong side of its
  // limit.
  claim every count in 0..=@lot {
    (count <= result.good) == (count * @good.bottom() <= @good.top(@lot))
      and (count >= result.bad) == (count * @bad.bottom() >= @bad.top(@lot))
      and (count > result.max_sample)
        == (@max_sample is some(most) and count * most.bottom() > most.top(@lot))
  }

  Terms {
    lot_size: @lot,
    good: @good.to_count(@lot, :floor),
    bad: @bad.to_count(@lot, :ceiling),
    supplier_limit: @supplier_risk,
    buyer_limit: @buyer_risk,
    max_sample: if @max_sample is some(most) and most.fits(@lot) {
      most.to_count(@lot, :floor)
    } else {
      @lot
    },
  }
}

fn Options.extra_rows(self) -> List<Size> {
  claim result.size == @at.size
  claim every row, defective in @at { result[row] == defective.nearest(@lot) }

  @at.map(defective => defective.to_count(@lot, :half_up))
}

fn design(options: Options) -> u8 {
  spec typed = options.typed()

  // It prints the report on the best plans for the terms that were typed, and nothing else.
  spec best = planner.best_plans(typed)
  claim io.printed() == "{report.design(typed, best, options.extra_rows())}\n"
  claim result == if best.recommended() is none { 1 } else { 0 }

  // With exit code 0, what it printed recommends a plan that meets those terms, and shows its
  // risks.
  claim if result == 0 {
    any text: Text, plan: Plan {
      io.printed() == text + "\n"
        and typed.allow(plan)
        and report.recommends(text, plan)
        and report.offers(text, typed, plan)
    }
  }

  asked = options.terms()
  plans = planner.best_plans(asked)
  Console.print(report.design(asked, plans, options.extra_rows()))
  if plans.recommended() is none { no_plan } else { 0 }
}

// The report judges each plan, and recommends the best that meets the terms, if any does.
spec fn is_check_of(text: [u8], code: u8, asked: Terms, plans: [Plan]) -> Bool {
  opaque

  report.judges_each(text, asked, plans)
    and if code == 0 {
      any plan: Plan {
        ranking.is_best_of(plan, asked, plans) and report.recommends(text, plan)
      }
    } else {
      code == 1 and ranking.is_best_of(none, asked, plans) and report.passes_none(text)
    }
}

fn check(written_plans: [Text], options: Options) -> u8 {
  // It checks the plans against the terms that were typed, or refuses one and prints nothing.
  claim if read_plans(written_plans) returns plans {
    best = ranking.best_of(options.typed(), plans)
    text = report.check(options.typed(), plans, best, options.extra_rows())
    io.printed() == text + "\n" and is_check_of(text, result, options.typed(), plans)
  } else {
    result == 2 and io.printed() == ""
  }

  given = read_plans(written_plans) catch mistake { return refuse(mistake.message) }
  asked = options.terms()
  chosen = ranking.best_of(asked, given)
  findings = report.check(asked, given, chosen, options.extra_rows())
  code = if chosen is none { no_plan } else { 0 }
  proof outcome_is_check(findings, code, asked, given, chosen)
  Console.print(findings)
  code
}

fn read_plans(written_plans: [Text]) -> List<Plan> {
  claim if succeeds { result.size == written_plans.size }
  claim if succeeds {
    every at, text in written_plans { notation.read(text) returns plan and result[at] == plan }
  }

  written_plans.map(text => notation.read(text))
}

fn give_verdict(written_plan: Str, in_first: Size, in_second: Size?) -> u8 {
  // For a plan as `design` writes it, the words and the exit code are that plan's verdict.
  claim every plan: Plan {
    if written_plan == notation.written(plan) {
      if plan.verdict(in_first, in_second) returns verdict {
        io.printed() is some(text)
          and report.announces(text, verdict)
          and result == match verdict {
            :accept => 0
            :reject => 1
            :sample_again => 3
          }
      } else {
        result == 2
      }
    }
  }

  // Whatever was typed, it either gives the verdict of the plan that it read, or prints none.
  claim if notation.read(written_plan) returns plan
      and plan.verdict(in_first, in_second) returns verdict {
    result == exit_code(verdict) and io.printed() is some(text) and report.announces(text, verdict)
  } else {
    result == 2 and io.printed() == ""
  }

  chosen = notation.read(written_plan) catch mistake { return refuse(mistake.message) }
  verdict = chosen.verdict(in_first, in_second) catch problem {
    return refuse(match problem {
      :more_than_sampled => "a sample can't have more defective parts than it has parts"
      :no_second_sample => "the first sample settles it, so there's no second one to count"
    })
  }

  Console.print(report.explain(chosen, in_first, in_second, verdict))
  exit_code(verdict)
}

fn refuse(message: LogLine) -> u8 { io.report(bad_input, "lotplan: {message}") }

fn main() -> u8 {
  command = cli.read<Command>("lotplan", reject_repeats: true) catch e { return cli.report(e) }
  match command {
    :design(options) => design(options)
    :check(written_plans, options) => check(written_plans, options)
    :verdict(written_plan, in_first, in_second) => give_verdict(written_plan, in_first, in_second)
  }
}
