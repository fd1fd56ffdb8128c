part of search

// The floats never put a risk over its limit when it isn't.
spec fn risks_are_safe(terms: Terms) -> Bool {
  float_risks.is_safe_for(terms.good_lot(), terms.supplier_limit)
    and float_risks.is_safe_for(terms.bad_lot(), terms.buyer_limit)
}

// Nor do they put a plan's work over an amount when it isn't. Both are only tested, so a change to
// the floats can make this false, and the claims that start from it empty, with no proof failing.
pub spec fn floats_are_safe(terms: Terms) -> Bool {
  risks_are_safe(terms) and every average: Fraction, rival: Plan {
    if with_margin(average) returns most
        and terms.allow(rival)
        and is_priced_out(terms, rival, most) {
      average.top.value() * orders(terms.lot_size, terms.lot_size)
        < work(terms, rival) * average.bottom.value()
    }
  }
}

spec fn opening_of(plan: Plan) -> Opening {
  if plan.second is none { return no_opening }
  Opening { size: plan.first.size, accept: plan.first.accept, reject: plan.first.reject }
}

// No plan that's too long for an Ending fits in a lot.
spec fn ending_of(plan: Plan) -> Ending {
  Ending { total: min(plan.total_size(), 1 << 56), accept: plan.last_stage().accept }
}

// The plan meets the terms, and its ending is in the range that's being searched.
spec fn is_in_reach(terms: Terms, plan: Plan, from: Ending, max_total: Int) -> Bool {
  terms.allow(plan) and from.is_at_most(ending_of(plan)) and plan.total_size() <= max_total
}

// Neither side can rightly rule this ending out.
spec fn is_open(good: Outlook, bad: Outlook, ending: Ending) -> Bool {
  ending.accept < ending.total and not good.is_too_strict(ending) and not bad.is_too_lenient(ending)
}

proof fn allowed_is_open(terms: Terms, plan: Plan, good: Outlook, bad: Outlook) {
  spec ending = ending_of(plan)

  require terms.allow(plan)
  require good.lot == terms.good_lot(), good.exact_limit == terms.supplier_limit
  require bad.lot == terms.bad_lot(), bad.exact_limit == terms.buyer_limit
  require rule_of(plan).is_as_strict_as(good.opening.with_ending(ending))
  require bad.opening.with_ending(ending).is_as_strict_as(rule_of(plan))

  claim is_open(good, bad, ending)

  // The plan is within both limits, and each side's opening only suits that side better.
  allowed_by_rule(terms, plan)
  rule.risks_spread(rule_of(plan), good.opening.with_ending(ending), good.lot, good.exact_limit)

  // The buyer's side is the mirror image of the supplier's.
  rule.risks_spread(bad.opening.with_ending(ending), rule_of(plan), bad.lot, bad.exact_limit)
}

// A bad lot can't give the first sample this few defective parts.
spec fn sure_accept(terms: Terms, plan: Plan) -> Int {
  plan.first.size - terms.bad_lot().sound() - 1
}

// The two-stage plans that the search looks at.
spec fn is_candidate(terms: Terms, single: Plan?, plan: Plan) -> Bool {
  terms.allow(plan)
    and plan.second is not none
    and plan.first.reject <= terms.good + 1
    and plan.first.accept >= sure_accept(terms, plan)
    and (if single is some(simple) { plan.first.size < simple.first.size })
}

spec fn is_match_for(terms: Terms, found: Plan?, rival: Plan) -> Bool {
  found is some(plan) and work(terms, plan) <= work(terms, rival)
}

spec fn is_member(plan: Plan, family: Family) -> Bool {
  plan.second is not none and family.has(plan.first.size, plan.first.accept, plan.first.reject)
}

spec fn Lead.covers(self, terms: Terms, plan: Plan) -> Bool {
  is_member(plan, @family)
    and @ending.is_at_most(ending_of(plan))
    and @family.size.low < @ending.total
    and least_unsure(terms, @family) returns _
    and identical(least_unsure(terms, @family), @unsure)
}

spec fn is_pending(terms: Terms, leads: [Lead], plan: Plan) -> Bool {
  any lead in leads { lead.covers(terms, plan) }
}

// The floats say that the plan needs more than `most` work.
spec fn is_priced_out(terms: Terms, plan: Plan, most: F64) -> Bool {
  any lead: Lead, total: Int {
    lead.covers(terms, plan)
      and lead.ending.total <= total <= plan.total_size()
      and lead.work_with(total) > most
  }
}

// No plan that the floats give more than `most` work is better than `best`.
spec fn prunes_safely(terms: Terms, best: Plan?, most: F64) -> Bool {
  every rival: Plan {
    if floats_are_safe(terms) and terms.allow(rival) and is_priced_out(terms, rival, most) {
      is_match_for(terms, best, rival)
    }
  }
}

proof fn pruning_is_safe(terms: Terms, best: Plan, average: Fraction, most: F64) {
  spec all = orders(terms.lot_size, terms.lot_size)

  require work(terms, best) * average.bottom.value() <= average.top.value() * all
  require with_margin(average) returns _ and identical(with_margin(average), most)

  claim prunes_safely(terms, best, most)
}

// The plan, but rejecting at once where its first sample shows that the lot isn't good.
spec fn trimmed(terms: Terms, plan: Plan) -> Plan {
  first = plan.first
  if plan.second is none or first.reject <= terms.good + 1 { return plan }
  if first.accept >= terms.good {
    return Plan { first: Stage { ..first, reject: first.accept + 1 } }
  }

  Plan { ..plan, first: Stage { ..first, reject: terms.good + 1 } }
}

proof fn trimming_is_harmless(terms: Terms, plan: Plan) {
  require terms.allow(plan)
  claim terms.allow(trimmed(terms, plan))

  if plan.second is not none and plan.first.reject > terms.good + 1 {
    reject = max(terms.good, plan.first.accept) + 1
    stricter = Rule { ..rule_of(plan), reject }
    good = terms.good_lot()
    bad = terms.bad_lot()
    allowed_by_rule(terms, plan)
    allowed_by_rule(terms, trimmed(terms, plan))
    rule.reject_is_out_of_reach(rule_of(plan), reject, good.defective, good.sound())
    rule.risks_spread(stricter, rule_of(plan), bad, terms.buyer_limit)
    if reject == plan.first.accept + 1 {
      rule.decided_at_once(stricter, good.defective, good.sound())
      rule.decided_at_once(stricter, bad.defective, bad.sound())
    }
  }
}

// The plan, but accepting at once where its first sample shows that the lot isn't bad.
spec fn hastened(terms: Terms, plan: Plan) -> Plan {
  first = plan.first
  if plan.second is none or first.accept >= sure_accept(terms, plan) { return plan }
  if first.reject - 1 <= sure_accept(terms, plan) {
    return Plan { first: Stage { ..first, accept: first.reject - 1 } }
  }

  Plan { ..plan, first: Stage { ..first, accept: sure_accept(terms, plan) } }
}

proof fn hastening_is_harmless(terms: Terms, plan: Plan) {
  require terms.allow(plan)
  claim terms.allow(hastened(terms, plan))

  if plan.second is not none and plan.first.accept < sure_accept(terms, plan) {
    accept = min(sure_accept(terms, plan), plan.first.reject - 1)
    lenient = Rule { ..rule_of(plan), accept }
    good = terms.good_lot()
    bad = terms.bad_lot()
    allowed_by_rule(terms, plan)
    allowed_by_rule(terms, hastened(terms, plan))
    rule.accept_is_out_of_reach(rule_of(plan), accept, bad.defective, bad.sound())
    rule.risks_spread(rule_of(plan), lenient, good, terms.supplier_limit)
    if accept == plan.first.reject - 1 {
      rule.decided_at_once(lenient, good.defective, good.sound())
      rule.decided_at_once(lenient, bad.defective, bad.sound())
    }
  }
}

// A plan that the search doesn't look at is no better than one that it does, or than `single`.
proof fn others_are_no_better(terms: Terms, single: Plan?, rival: Plan) {
  spec stand_in = hastened(terms, trimmed(terms, rival))

  require terms.allow(rival)
  require if single is some(simple) { simple.second is none }
  require if stand_in.second is none and terms.allow(stand_in) {
    single is some(simple) and simple.first.size <= stand_in.first.size
  }

  claim is_match_for(terms, single, rival)
    or (is_candidate(terms, single, stand_in) and work(terms, stand_in) <= work(terms, rival))

  trimming_is_harmless(terms, rival)
  hastening_is_harmless(terms, trimmed(terms, rival))
  work.no_longer_is_no_more_work(terms, stand_in, rival)

  // A first sample as large as the one-stage plan's can't save work.
  if single is some(simple) and simple.first.size <= rival.first.size {
    work.no_longer_is_no_more_work(terms, simple, rival)
  }
}
