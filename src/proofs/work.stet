part of work

proof fn bounds_cover_whole_lot(near: Bounds, one: Int, plan: Plan, lot: Lot) {
  spec openings = orders(lot.size, plan.first.size)
  spec total = plan.first.size * openings + plan.second_size() * unsure_orders(plan, lot)

  require plan.first.size <= lot.size, near.hold(total * one, openings)

  claim near.hold(tested(plan, lot) * one, orders(lot.size, lot.size))

  rest = lot.size - plan.first.size
  draws.orders_split(lot.size, plan.first.size, rest)
  bounds.hold_scaled(near, total * one, openings, orders(rest, rest))
}

pub proof fn bounds_compare(terms: Terms, a: Bounds, plan: Plan, b: Bounds, other: Plan) {
  require is_bounded_by(a, terms, plan), is_bounded_by(b, terms, other)
  claim if a.high.value() < b.low.value() { work(terms, plan) < work(terms, other) }
}

proof fn over_whole_lot(average: Fraction, plan: Plan, lot: Lot) {
  spec openings = orders(lot.size, plan.first.size)

  require plan.first.size <= lot.size
  require average.equals(
    plan.first.size * openings + plan.second_size() * unsure_orders(plan, lot),
    openings,
  )

  claim average.equals(tested(plan, lot), orders(lot.size, lot.size))

  draws.orders_split(lot.size, plan.first.size, lot.size - plan.first.size)
}

proof fn sum_of_shares(a: Fraction, b: Fraction, first: Int, second: Int, all: Int) {
  require a.equals(first, all), b.equals(second, all)
  claim (a.top.value() * b.bottom.value() + b.top.value() * a.bottom.value()) * all
    == (first + second) * (a.bottom.value() * b.bottom.value())
}

pub proof fn averages_compare(terms: Terms, a: Fraction, plan: Plan, b: Fraction, other: Plan) {
  require is_work_of(a, terms, plan), is_work_of(b, terms, other)

  spec left = a.top.value() * b.bottom.value()
  spec right = b.top.value() * a.bottom.value()
  claim (left < right) == (work(terms, plan) < work(terms, other))
  claim (left == right) == (work(terms, plan) == work(terms, other))

  all = orders(terms.lot_size, terms.lot_size)

  // Both sides have the same positive factor.
  prove left * all == work(terms, plan) * (a.bottom.value() * b.bottom.value())
  prove right * all == work(terms, other) * (a.bottom.value() * b.bottom.value())
}

// The plan's first sample is no larger than the other's. If it has a second one, so does the other,
// after the same first sample, and the plan's is no larger and is needed for no more counts.
pub spec fn is_no_longer(plan: Plan, other: Plan) -> Bool {
  if plan.second is none { return plan.first.size <= other.first.size }
  plan.first.size == other.first.size
    and plan.first.accept >= other.first.accept
    and plan.first.reject <= other.first.reject
    and plan.second_size() <= other.second_size()
}

pub proof fn no_longer_is_no_more_work(terms: Terms, plan: Plan, other: Plan) {
  require is_no_longer(plan, other), other.first.size <= terms.lot_size
  claim work(terms, plan) <= work(terms, other)

  // It holds for each lot by itself.
  tests_no_more(plan, other, terms.good_lot())
  tests_no_more(plan, other, terms.bad_lot())
}

proof fn tests_no_more(plan: Plan, other: Plan, lot: Lot) {
  require is_no_longer(plan, other), other.first.size <= lot.size
  claim tested(plan, lot) <= tested(other, lot)

  Stage { size, accept, reject } = plan.first
  exact_chances.sum_between(lot, size, accept + 1, reject)
  exact_chances.sum_between(lot, other.first.size, other.first.accept + 1, other.first.reject)
  draws.below_grows(
    lot.defective,
    lot.sound(),
    other.first.size,
    other.first.accept + 1,
    other.first.reject,
  )
  if plan.second is not none {
    // The counts that call for a second sample are no wider at either end.
    draws.below_grows(lot.defective, lot.sound(), size, other.first.accept + 1, accept + 1)
    draws.below_grows(lot.defective, lot.sound(), size, reject, other.first.reject)
    prove plan.second_size() * unsure_orders(plan, lot)
      <= other.second_size() * unsure_orders(other, lot)
  }
}

pub proof fn image_is_no_more_work(terms: Terms, plan: Plan) {
  require plan.total_size() <= terms.lot_size
  claim work(terms.mirrored(), mirror.of_plan(plan)) <= work(terms, plan)

  // It holds for each lot by itself.
  image_tests_no_more(plan, terms.good_lot())
  image_tests_no_more(plan, terms.bad_lot())
}

proof fn image_tests_no_more(plan: Plan, lot: Lot) {
  require plan.total_size() <= lot.size
  claim tested(mirror.of_plan(plan), mirror.of_lot(lot)) <= tested(plan, lot)

  image = mirror.of_plan(plan)
  mirror.image_is_unsure_no_more(plan, lot)
  prove image.second_size() * unsure_orders(image, mirror.of_lot(lot))
    <= plan.second_size() * unsure_orders(plan, lot)
}
