part of bounded_chances

proof fn stages_bound_plan(plan: Plan, lot: Lot, last: Stage, one: Int) {
  require plan.second == some(last), plan.total_size() <= lot.size, one > 0

  spec all = orders(lot.size, plan.total_size())
  spec accepted = accepting_orders(plan, lot)
  spec at_once = first_orders_below(plan, lot, plan.first.accept + 1)
  spec not_rejected = first_orders_below(plan, lot, plan.first.reject)
  spec few_in_all = orders_below(lot.defective, lot.sound(), plan.total_size(), last.reject)
  claim at_once * one <= accepted * one <= not_rejected * one
  claim (not_rejected + few_in_all - all) * one <= accepted * one <= (at_once + few_in_all) * one

  // It holds for the orders of the whole lot, and the unsampled parts may come in any order.
  unsampled = lot.size - plan.total_size()
  rest = orders(unsampled, unsampled)
  rule.stages_bound_rule(rule_of(plan), lot.defective, lot.sound())
  rule.rule_matches_plan(plan, lot)
  rule.one_stage_accepts(plan.first.size, plan.first.accept, lot)
  rule.one_stage_accepts(plan.first.size, plan.first.reject - 1, lot)
  rule.one_stage_accepts(plan.total_size(), last.accept, lot)
  draws.orders_split(lot.size, plan.total_size(), unsampled)
  draws.orders_split(lot.size - plan.first.size, last.size, unsampled)

  // Each of the four comparisons in the claims carries over.
  same_order(at_once, accepted, rest, one)
  same_order(accepted, not_rejected, rest, one)
  same_order(not_rejected + few_in_all - all, accepted, rest, one)
  same_order(accepted, at_once + few_in_all, rest, one)
}

proof fn same_order(less: Int, more: Int, factor: Int, other: Int) {
  require factor > 0, other > 0, less * factor <= more * factor
  claim less * other <= more * other
}

// A chance for the first sample stays the same if the second one's orders are counted too.
proof fn over_both_samples(near: Bounds, top: Int, plan: Plan, lot: Lot) {
  spec endings = orders(lot.size - plan.first.size, plan.second_size())

  require plan.total_size() <= lot.size, near.hold(top, orders(lot.size, plan.first.size))

  claim near.hold(top * endings, orders(lot.size, plan.total_size()))

  draws.orders_split(lot.size, plan.first.size, plan.second_size())
}

proof fn cuts_subtract(plan: Plan, lot: Lot, from: Cut, to: Cut, reached: Bounds, one: Int) {
  spec all = orders(lot.size, plan.first.size)
  spec openings = orders_below(lot.defective, lot.sound(), plan.first.size, to.count)
    - orders_below(lot.defective, lot.sound(), plan.first.size, from.count)

  require from.count >= 0, from.is_right(plan, lot, one), to.is_right(plan, lot, one)
  require reached.low.value() == to.below.low.value() - from.below.high.value()
  require reached.high.value() == to.below.high.value() - from.below.low.value()

  claim reached.hold(openings * one, all)
  claim if to.count == from.count + 1 {
    reached.hold(orders_finding(lot.defective, lot.sound(), plan.first.size, from.count) * one, all)
  }
}

proof fn later_is_less(plan: Plan, lot: Lot, low: Int, high: Int, reached: Bounds, one: Int) {
  spec openings = orders_below(lot.defective, lot.sound(), plan.first.size, high)
    - orders_below(lot.defective, lot.sound(), plan.first.size, low)
  spec later = accepting_below(plan, lot, high) - accepting_below(plan, lot, low)

  require plan.total_size() <= lot.size, 0 <= low <= high, one > 0
  require reached.hold(openings * one, orders(lot.size, plan.first.size))

  claim 0 <= later * one <= reached.high.value() * orders(lot.size, plan.total_size())

  exact_chances.accepting_is_a_share(plan, lot, low, high)
  over_both_samples(reached, openings * one, plan, lot)
}

proof fn later_is_product(
  plan: Plan,
  lot: Lot,
  last: Stage,
  found: Int,
  reached: Bounds,
  accepted: Bounds,
  both: Bounds,
  one: Int,
) {
  spec left = lot.size - plan.first.size
  spec openings = orders_finding(lot.defective, lot.sound(), plan.first.size, found)
  spec endings = orders_below(
    lot.defective - found,
    left - (lot.defective - found),
    last.size,
    last.reject - found,
  )

  require plan.total_size() <= lot.size, plan.second == some(last), one > 0
  require plan.first.accept < found < plan.first.reject
  require reached.hold(openings * one, orders(lot.size, plan.first.size)), reached.low.value() >= 0
  require accepted.hold(endings * one, orders(left, last.size)), accepted.low.value() >= 0
  require both.is_product(reached, accepted, one)

  claim both.hold(
    (accepting_below(plan, lot, found + 1) - accepting_below(plan, lot, found)) * one,
    orders(lot.size, plan.total_size()),
  )

  exact_chances.accepted_later(plan, lot, found)
  draws.orders_split(lot.size, plan.first.size, last.size)
  bounds.product_holds(
    both,
    one,
    reached,
    openings,
    orders(lot.size, plan.first.size),
    accepted,
    endings,
    orders(left, last.size),
  )
}
