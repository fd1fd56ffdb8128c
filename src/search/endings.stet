// Finds the smallest ending that meets the terms after a given opening.
part of search

// Where every search for an ending starts.
fn lowest_ending(terms: Terms) -> Ending {
  claim result.total == 1
  claim every rival: Plan {
    if terms.allow(rival) { result.is_at_most(ending_of(rival)) }
  }

  Ending { total: 1, accept: zero_limit.least_last_accept(terms) }
}

// The smallest plan that begins with `opening` and meets the terms with at most `max_total` parts.
// No ending with a lower total or accept number than `from` may meet them.
fn complete(terms: Terms, opening: Opening, from: Ending, max_total: Size) -> Plan? {
  claim if result is some(plan) {
    terms.allow(plan) and (plan.second is none) == (opening.size == 0)
  }

  claim if result is some(plan) and opening.size > 0 { opening_of(plan) == opening }
  claim every rival: Plan {
    if risks_are_safe(terms)
        and opening.size <= from.total
        and max_total <= terms.lot_size
        and is_in_reach(terms, rival, from, max_total)
        and opening_of(rival) == opening {
      result is some(plan) and plan.total_size() <= rival.total_size()
    }
  }

  good = Outlook(terms.good_lot(), opening, terms.supplier_limit)
  bad = Outlook(terms.bad_lot(), opening, terms.buyer_limit)
  var ending = from
  proof float_risks.endings_spread(good)
  proof float_risks.endings_spread(bad)
  prove every rival: Plan {
    if terms.allow(rival) and opening_of(rival) == opening { is_open(good, bad, ending_of(rival)) }
  } by {
    allowed_is_open(terms, rival, good, bad)
  }

  loop {
    invariant from.total <= ending.total
    invariant every rival: Plan {
      if risks_are_safe(terms)
          and opening.size <= from.total
          and max_total <= terms.lot_size
          and is_in_reach(terms, rival, from, max_total)
          and opening_of(rival) == opening {
        ending.is_at_most(ending_of(rival))
      }
    }

    ending = try least_ending(good, bad, ending, max_total)
    plan = opening.plan_with(ending)
    prove if opening.size > 0 or opening == no_opening {
      rule_of(plan) == opening.with_ending(ending)
    }

    match terms.objection(plan) else return plan {
      :too_lenient => ending.total += 1
      :too_strict => ending.accept += 1
      :too_large => panic("the search went past the sample limit")
    }
  }
}

// Raises an ending until the estimates no longer rule it out. Only a larger sample can help the
// buyer, and only a higher accept number can help the supplier, so each step is forced.
fn least_ending(good: Outlook, bad: Outlook, from: Ending, max_total: Size) -> Ending? {
  spec is_safe = good.is_safe()
    and bad.is_safe()
    and good.opening.size <= from.total
    and max_total <= min(good.lot.size, bad.lot.size)
  claim if result is some(least) { from.is_at_most(least) }
  claim every goal: Ending {
    if is_safe and from.is_at_most(goal) and goal.total <= max_total and is_open(good, bad, goal) {
      result is some(least) and least.is_at_most(goal)
    }
  }

  proof float_risks.endings_spread(good)
  proof float_risks.endings_spread(bad)

  // No second sample can make up for this, and in a huge lot it would take long to try them all.
  if bad.surely_too_lenient_at_once() { return none }

  // If even the largest total would usually find too few defects, try that before all the others.
  is_doubtful = i128(max_total) * bad.lot.defective <= i128(from.accept) * bad.lot.size
  if is_doubtful and bad.surely_too_lenient(Ending { ..from, total: max_total }) { return none }

  var ending = from
  loop {
    invariant from.is_at_most(ending)
    invariant every goal: Ending {
      if is_safe
          and from.is_at_most(goal)
          and goal.total <= max_total
          and is_open(good, bad, goal) {
        ending.is_at_most(goal)
      }
    }

    total = try first_where(max(ending.total, ending.accept + 1), max_total, total => {
      not bad.surely_too_lenient(Ending { total, accept: ending.accept })
    })

    accept = try first_where(ending.accept, total, accept => {
      not good.surely_too_strict(Ending { total, accept })
    })

    if accept == ending.accept { return Ending { total, accept } }
    ending = Ending { total, accept }
  }
}
