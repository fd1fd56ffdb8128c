part of odds

// If `near` is on one side of a chance, and `top / bottom` is no nearer, then that is too.
proof fn order_is_kept(near: Fraction, chance: Fraction, top: Int, bottom: Int) {
  require bottom > 0

  spec from_near = top * near.bottom.value() - near.top.value() * bottom
  spec gap = near.top.value() * chance.bottom.value() - chance.top.value() * near.bottom.value()
  spec from_chance = top * chance.bottom.value() - chance.top.value() * bottom
  claim if gap > 0 and from_near >= 0 { from_chance > 0 }
  claim if gap < 0 and from_near <= 0 { from_chance < 0 }
  claim if gap == 0 and from_near == 0 { from_chance == 0 }

  prove from_chance * near.bottom.value() == from_near * chance.bottom.value() + gap * bottom
}

proof fn stages_bound_plan(plan: Plan, lot: Lot, last: Stage, one: Int) {
  require plan.second == some(last), plan.total_size() <= lot.size, one > 0

  spec all = orders(lot.size, plan.total_size())
  spec accepted = accepting_orders(plan, lot)
  spec at_once = first_orders_below(plan, lot, plan.first.accept + 1)
  spec not_rejected = first_orders_below(plan, lot, plan.first.reject)
  spec few_in_all = orders_below(lot.defective, lot.sound(), plan.total_size(), last.reject)
  claim at_once * one <= accepted * one <= not_rejected * one
  claim (not_rejected + few_in_all - all) * one <= accepted * one <= (at_once + few_in_all) * one

  // It holds for the orders of the whole lot, and the unsampled parts may come in any order.
  unsampled = lot.size - plan.total_size()
  rest = orders(unsampled, unsampled)
  rule.stages_bound_rule(rule_of(plan), lot.defective, lot.sound())
  rule.rule_matches_plan(plan, lot)
  rule.one_stage_accepts(plan.first.size, plan.first.accept, lot)
  rule.one_stage_accepts(plan.first.size, plan.first.reject - 1, lot)
  rule.one_stage_accepts(plan.total_size(), last.accept, lot)
  draws.orders_split(lot.size, plan.total_size(), unsampled)
  draws.orders_split(lot.size - plan.first.size, last.size, unsampled)
  same_order(at_once, accepted, rest, one)
  same_order(accepted, not_rejected, rest, one)
  same_order(not_rejected + few_in_all - all, accepted, rest, one)
  same_order(accepted, at_once + few_in_all, rest, one)
}

proof fn same_order(less: Int, more: Int, factor: Int, other: Int) {
  require factor > 0, other > 0, less * factor <= more * factor
  claim less * other <= more * other
}

proof fn unsure_is_a_count(plan: Plan, lot: Lot) {
  claim unsure_orders(plan, lot) >= 0

  Stage { size, accept, reject } = plan.first
  chances.sum_between(lot, size, accept + 1, reject)
  draws.below_grows(lot.defective, lot.sound(), size, accept + 1, reject)
}
