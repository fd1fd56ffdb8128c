part of search

spec fn opening_of(plan: Plan) -> Opening {
  if plan.second is none { return Opening { size: 0, accept: -1, reject: 1 } }
  Opening { size: plan.first.size, accept: plan.first.accept, reject: plan.first.reject }
}

// No plan that's too long for an Ending fits in a lot.
spec fn ending_of(plan: Plan) -> Ending {
  Ending { total: min(plan.total_size(), 1 << 56), accept: (plan.second else plan.first).accept }
}

// The plan meets the terms, and its ending is in the range that's being searched.
spec fn is_in_reach(terms: Terms, plan: Plan, from: Ending, max_total: Int) -> Bool {
  terms.allow(plan) and from.is_at_most(ending_of(plan)) and plan.total_size() <= max_total
}

// Neither side can rightly rule this ending out.
spec fn is_open(good: Outlook, bad: Outlook, ending: Ending) -> Bool {
  ending.accept < ending.total and not good.is_too_strict(ending) and not bad.is_too_lenient(ending)
}

proof fn allowed_is_open(terms: Terms, plan: Plan, good: Outlook, bad: Outlook) {
  spec ending = ending_of(plan)

  require terms.allow(plan)
  require good.lot == terms.good_lot(), good.exact_limit == terms.supplier_limit
  require bad.lot == terms.bad_lot(), bad.exact_limit == terms.buyer_limit
  require rule_of(plan).is_as_strict_as(good.opening.with_ending(ending))
  require bad.opening.with_ending(ending).is_as_strict_as(rule_of(plan))

  claim is_open(good, bad, ending)

  allowed_by_rule(terms, plan)
  rule.risks_spread(rule_of(plan), good.opening.with_ending(ending), good.lot, good.exact_limit)
  rule.risks_spread(bad.opening.with_ending(ending), rule_of(plan), bad.lot, bad.exact_limit)
}
