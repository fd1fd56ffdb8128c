part of mirror

// Every order of the whole lot is accepted either by the plan or, mirrored, by its image.
pub proof fn verdicts_swap(plan: Plan, lot: Lot) {
  require plan.total_size() <= lot.size
  claim rule_of(plan).accepted(lot.defective, lot.sound())
      + rule_of(of_plan(plan)).accepted(lot.sound(), lot.defective)
    == orders(lot.size, lot.size)

  image = rule_of(plan).mirrored()
  rule.mirror_accepts_the_rest(rule_of(plan), lot.defective, lot.sound())
  if plan.second is not none {
    reject = min(image.reject, max(image.last_accept, image.accept) + 1)
    if reject < image.reject {
      rule.reject_is_too_late(image, reject, lot.sound(), lot.defective)
    }

    if reject == image.accept + 1 {
      rule.decided_at_once(Rule { ..image, reject }, lot.sound(), lot.defective)
    }
  }
}

pub proof fn risks_swap(plan: Plan, lot: Lot, limit: RiskLimit) {
  require plan.total_size() <= lot.size

  spec image = rule_of(of_plan(plan))
  claim image.accepts_too_often(of_lot(lot), limit) == rule_of(plan).rejects_too_often(lot, limit)
  claim image.rejects_too_often(of_lot(lot), limit) == rule_of(plan).accepts_too_often(lot, limit)

  verdicts_swap(plan, lot)
}

pub proof fn chances_swap(plan: Plan, lot: Lot) {
  require plan.total_size() <= lot.size

  spec all = orders(lot.size, plan.total_size())
  spec all_images = orders(lot.size, of_plan(plan).total_size())
  claim accepting_orders(plan, lot) * all_images
    == (all_images - accepting_orders(of_plan(plan), of_lot(lot))) * all

  image = of_plan(plan)
  unsampled = lot.size - plan.total_size()
  verdicts_swap(plan, lot)
  rule.rule_matches_plan(plan, lot)
  rule.rule_matches_plan(image, of_lot(lot))
  draws.orders_split(lot.size, plan.total_size(), unsampled)
  draws.orders_split(lot.size, image.total_size(), lot.size - image.total_size())
  shares_add_up(
    accepting_orders(plan, lot),
    all,
    orders(unsampled, unsampled),
    accepting_orders(image, of_lot(lot)),
    all_images,
    orders(lot.size - image.total_size(), lot.size - image.total_size()),
  )
}

proof fn shares_add_up(a: Int, all_a: Int, rest_a: Int, b: Int, all_b: Int, rest_b: Int) {
  require rest_a > 0, all_a * rest_a == all_b * rest_b, a * rest_a + b * rest_b == all_a * rest_a
  claim a * all_b == (all_b - b) * all_a
}

pub proof fn image_is_unsure_no_more(plan: Plan, lot: Lot) {
  require plan.total_size() <= lot.size
  claim 0 <= unsure_orders(of_plan(plan), of_lot(lot)) <= unsure_orders(plan, lot)

  Stage { size, accept, reject } = plan.first
  image = of_plan(plan).first
  exact_chances.sum_between(lot, size, accept + 1, reject)
  exact_chances.sum_between(of_lot(lot), size, image.accept + 1, image.reject)
  draws.below_mirrors(lot.defective, lot.sound(), size, accept + 1)
  draws.below_mirrors(lot.defective, lot.sound(), size, reject)
  draws.below_grows(lot.sound(), lot.defective, size, image.reject, size - accept)
}
