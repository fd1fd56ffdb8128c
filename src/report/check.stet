// The report that `check` prints.
part of report

// What `check` prints for the given plans, where `best` is the one to recommend.
pub fn check(terms: Terms, given: [Plan], best: Plan?, extra_rows: [Size]) -> Text {
  claim judges_each(result, terms, given)
  claim if best is some(plan) { recommends(result, plan) } else { passes_none(result) }

  plans = without_repeats(given)
  var text = state_terms(terms)
  for at, plan in plans {
    invariant judges_each(text, terms, plans[..at])

    text.add("\n\n{review(terms, plan)}")
  }

  proof judgments_stay(text, terms, given)

  fitting = plans.filter(plan => plan.total_size() <= terms.lot_size)
  if not fitting.is_empty() {
    text.add("\n\n{curve(terms, fitting, extra_rows, notation.write)}")
  }

  chosen = best else return "{text}\n\nNo plan that you gave meets your limits. Try lotplan design."
  recommend(text, chosen)
}

fn without_repeats(plans: [Plan]) -> List<Plan> {
  claim every plan: Plan { result.has(plan) == plans.has(plan) }

  Set.of(plans).keys()
}

fn review(terms: Terms, plan: Plan) -> Text {
  claim reviews(result, terms, plan)

  if plan.total_size() > terms.lot_size {
    return "{title(plan)}\n  Fails: it may test {parts(plan.total_size())}, "
      + "and the lot has {terms.lot_size.with_commas()}."
  }

  "{describe(terms, plan)}{state_ranges(terms, plan)}{conclusion(terms, plan)}"
}

fn state_ranges(terms: Terms, plan: Plan) -> Text {
  claim states_ranges(result, terms, plan)

  write_ranges(terms.most_for_supplier(plan), terms.fewest_for_buyer(plan))
}

fn write_ranges(most: Size, fewest: Size) -> Text {
  claim result == range_lines(most, fewest)

  "\n  The supplier's limit holds for lots with {at_most(most)} defective."
    + "\n  The buyer's limit holds for lots with {at_least(fewest)} defective."
}

fn conclusion(terms: Terms, plan: Plan) -> Text {
  require plan.total_size() <= terms.lot_size
  claim concludes(result, terms, plan)

  var failures = ""
  if plan.total_size() > terms.max_sample {
    failures.add("\n  Fails: it may test {parts(plan.total_size())}, ")
    failures.add("and your sample limit is {terms.max_sample.with_commas()}.")
  }

  if not terms.supplier_limit_holds(plan, terms.good) {
    failures.add("\n  Fails: the supplier's risk is over its limit.")
  }

  if not terms.buyer_limit_holds(plan, terms.bad) {
    failures.add("\n  Fails: the buyer's risk is over its limit.")
  }

  if failures.is_empty() { "\n  Meets your limits." } else { failures }
}
