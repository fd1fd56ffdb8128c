// The sentence that `verdict` prints.
part of report

// Explains a verdict that `plan` gave for these findings.
pub fn explain(plan: Plan, in_first: Size, in_second: Size?, verdict: Verdict) -> Text {
  claim announces(result, verdict)

  found = in_first + (in_second else 0)
  tested = if in_second is none { plan.first.size } else { plan.total_size() }
  stage = if in_second is none { plan.first } else { plan.last_stage() }
  findings = "{found.with_commas()} defective in {parts(tested)}"
  match verdict {
    :accept => "Accept the lot: {findings}, and the plan accepts {at_most(stage.accept)}."
    :reject => "Reject the lot: {findings}, and the plan rejects {at_least(stage.reject)}."
    :sample_again =>
      "Sample again: {findings} doesn't settle it. Keep the first sample out of the lot, and "
        + "test another {parts(plan.second_size())}."
  }
}
