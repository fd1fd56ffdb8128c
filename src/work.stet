// A plan's *work* is its average workload for a good lot plus that for a bad one.
import ./bounds { Bounds }
import ./chances { Lot, unsure_orders }
import ./draws { orders }
import ./fraction { Fraction }
import ./mirror
import ./odds
import ./plan { Plan, Stage }
import ./terms { Terms }

// The parts tested, added up over every order of the whole lot. All plans have the same orders, so
// the one with the lower total has the lower average.
pub spec fn tested(plan: Plan, lot: Lot) -> Int {
  rest = lot.size - plan.first.size
  plan.first.size * orders(lot.size, lot.size)
    + plan.second_size() * unsure_orders(plan, lot) * orders(rest, rest)
}

pub spec fn work(terms: Terms, plan: Plan) -> Int {
  opaque

  tested(plan, Lot { size: terms.lot_size, defective: terms.good })
    + tested(plan, Lot { size: terms.lot_size, defective: terms.bad })
}

pub spec fn is_work_of(average: Fraction, terms: Terms, plan: Plan) -> Bool {
  average.equals(work(terms, plan), orders(terms.lot_size, terms.lot_size))
}

pub fn average(terms: Terms, plan: Plan) -> Fraction {
  claim is_work_of(result, terms, plan)

  good = chances.workload(plan, terms.good_lot())
  bad = chances.workload(plan, terms.bad_lot())
  proof over_whole_lot(good, plan, terms.good_lot())
  proof over_whole_lot(bad, plan, terms.bad_lot())
  proof sum_of_shares(
    good,
    bad,
    tested(plan, terms.good_lot()),
    tested(plan, terms.bad_lot()),
    orders(terms.lot_size, terms.lot_size),
  )
  good.add(bad)
}

// Two short fractions that a plan's average is between. They're far quicker to work out.
pub data Range { least: Fraction, most: Fraction }

pub spec fn Range.holds(self, terms: Terms, plan: Plan) -> Bool {
  all = orders(terms.lot_size, terms.lot_size)
  @least.top.value() * all <= work(terms, plan) * @least.bottom.value()
    and work(terms, plan) * @most.bottom.value() <= @most.top.value() * all
}

pub fn range(terms: Terms, plan: Plan) -> Range {
  claim result.holds(terms, plan)

  // With so few factors, the average itself is short, and quicker still.
  if min(plan.first.size, terms.bad) <= 100 {
    exact = average(terms, plan)
    return Range { least: exact, most: exact }
  }

  one = odds.scale(terms.lot_size, 1)
  good = odds.bound_workload(plan, terms.good_lot(), one)
  bad = odds.bound_workload(plan, terms.bad_lot(), one)
  proof bounds_cover_whole_lot(good, one.value(), plan, terms.good_lot())
  proof bounds_cover_whole_lot(bad, one.value(), plan, terms.bad_lot())
  both = good.add(bad)
  Range { least: Fraction(both.low, one), most: Fraction(both.high, one) }
}

proof fn bounds_cover_whole_lot(near: Bounds, one: Int, plan: Plan, lot: Lot) {
  spec openings = orders(lot.size, plan.first.size)
  spec total = plan.first.size * openings + plan.second_size() * unsure_orders(plan, lot)

  require plan.first.size <= lot.size, near.hold(total * one, openings)

  claim near.hold(tested(plan, lot) * one, orders(lot.size, lot.size))

  rest = lot.size - plan.first.size
  draws.orders_split(lot.size, plan.first.size, rest)
  bounds.hold_scaled(near, total * one, openings, orders(rest, rest))
}

pub proof fn ranges_compare(terms: Terms, a: Range, plan: Plan, b: Range, other: Plan) {
  require a.holds(terms, plan), b.holds(terms, other)

  spec left = a.most.top.value() * b.least.bottom.value()
  spec right = b.least.top.value() * a.most.bottom.value()
  claim if left < right { work(terms, plan) < work(terms, other) }
}

proof fn over_whole_lot(average: Fraction, plan: Plan, lot: Lot) {
  spec openings = orders(lot.size, plan.first.size)

  require plan.first.size <= lot.size
  require average.equals(
    plan.first.size * openings + plan.second_size() * unsure_orders(plan, lot),
    openings,
  )

  claim average.equals(tested(plan, lot), orders(lot.size, lot.size))

  draws.orders_split(lot.size, plan.first.size, lot.size - plan.first.size)
}

proof fn sum_of_shares(a: Fraction, b: Fraction, first: Int, second: Int, all: Int) {
  require a.equals(first, all), b.equals(second, all)
  claim (a.top.value() * b.bottom.value() + b.top.value() * a.bottom.value()) * all
    == (first + second) * (a.bottom.value() * b.bottom.value())
}

pub proof fn averages_compare(terms: Terms, a: Fraction, plan: Plan, b: Fraction, other: Plan) {
  require is_work_of(a, terms, plan), is_work_of(b, terms, other)

  spec left = a.top.value() * b.bottom.value()
  spec right = b.top.value() * a.bottom.value()
  claim (left < right) == (work(terms, plan) < work(terms, other))
  claim (left == right) == (work(terms, plan) == work(terms, other))

  all = orders(terms.lot_size, terms.lot_size)

  // Both sides have the same positive factor.
  prove left * all == work(terms, plan) * (a.bottom.value() * b.bottom.value())
  prove right * all == work(terms, other) * (a.bottom.value() * b.bottom.value())
}

// The plan's first sample is no larger than the other's. If it has a second one, so does the other,
// after the same first sample, and the plan's is no larger and is needed for no more counts.
pub spec fn is_no_longer(plan: Plan, other: Plan) -> Bool {
  if plan.second is none { return plan.first.size <= other.first.size }
  plan.first.size == other.first.size
    and plan.first.accept >= other.first.accept
    and plan.first.reject <= other.first.reject
    and plan.second_size() <= other.second_size()
}

pub proof fn no_longer_is_no_more_work(terms: Terms, plan: Plan, other: Plan) {
  require is_no_longer(plan, other), other.first.size <= terms.lot_size
  claim work(terms, plan) <= work(terms, other)

  // It holds for each lot by itself.
  tests_no_more(plan, other, terms.good_lot())
  tests_no_more(plan, other, terms.bad_lot())
}

proof fn tests_no_more(plan: Plan, other: Plan, lot: Lot) {
  require is_no_longer(plan, other), other.first.size <= lot.size
  claim tested(plan, lot) <= tested(other, lot)

  Stage { size, accept, reject } = plan.first
  chances.sum_between(lot, size, accept + 1, reject)
  chances.sum_between(lot, other.first.size, other.first.accept + 1, other.first.reject)
  draws.below_grows(
    lot.defective,
    lot.sound(),
    other.first.size,
    other.first.accept + 1,
    other.first.reject,
  )
  if plan.second is not none {
    // The counts that call for a second sample are no wider at either end.
    draws.below_grows(lot.defective, lot.sound(), size, other.first.accept + 1, accept + 1)
    draws.below_grows(lot.defective, lot.sound(), size, reject, other.first.reject)
    prove plan.second_size() * unsure_orders(plan, lot)
      <= other.second_size() * unsure_orders(other, lot)
  }
}

pub proof fn image_is_no_more_work(terms: Terms, plan: Plan) {
  require plan.total_size() <= terms.lot_size
  claim work(terms.mirrored(), mirror.of_plan(plan)) <= work(terms, plan)

  // It holds for each lot by itself.
  image_tests_no_more(plan, terms.good_lot())
  image_tests_no_more(plan, terms.bad_lot())
}

proof fn image_tests_no_more(plan: Plan, lot: Lot) {
  require plan.total_size() <= lot.size
  claim tested(mirror.of_plan(plan), mirror.of_lot(lot)) <= tested(plan, lot)

  image = mirror.of_plan(plan)
  mirror.image_is_unsure_no_more(plan, lot)
  prove image.second_size() * unsure_orders(image, mirror.of_lot(lot))
    <= plan.second_size() * unsure_orders(plan, lot)
}
