// The report that `design` prints.
part of report

// What `design` prints for the plans that it found. `extra_rows` are defect counts for its table.
pub fn design(terms: Terms, plans: Plans, extra_rows: [Size]) -> Text {
  claim if plans.one_stage is some(plan) { offers(result, terms, plan) }
  claim if plans.two_stage is some(plan) { offers(result, terms, plan) }
  claim if plans.recommended() is some(plan) {
    recommends(result, plan)
  } else {
    result.ends_with(
      "\n\nNo one-stage or two-stage plan meets both risk limits within {parts(terms.max_sample)}."
    )
  }

  heading = state_terms(terms)
  within = "meets both risk limits within {parts(terms.max_sample)}"
  best = plans.recommended() else return "{heading}\n\nNo one-stage or two-stage plan {within}."
  single = plans.one_stage.map(plan => describe(terms, plan)) else "No one-stage plan {within}."
  double = plans.two_stage.map(plan => describe(terms, plan))
    else "No two-stage plan {within} with less work."
  shown = [plans.one_stage, plans.two_stage].filter_map(plan => plan)
  offered = "{heading}\n\n{single}\n\n{double}\n\n{curve(terms, shown, extra_rows, kind)}"
  recommend(offered, best)
}
