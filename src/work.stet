// A plan's *work* is its average workload for a good lot plus that for a bad one.
part proofs/work

import ./bounded_chances
import ./bounds { Bounds }
import ./draws { orders }
import ./exact_chances { unsure_orders }
import ./exact_cost
import ./fraction { Fraction }
import ./lot { Lot }
import ./mirror
import ./plan { Plan, Stage }
import ./terms { Terms }

// The parts tested, added up over every order of the whole lot. All plans have the same orders, so
// the one with the lower total has the lower average.
pub spec fn tested(plan: Plan, lot: Lot) -> Int {
  rest = lot.size - plan.first.size
  plan.first.size * orders(lot.size, lot.size)
    + plan.second_size() * unsure_orders(plan, lot) * orders(rest, rest)
}

pub spec fn work(terms: Terms, plan: Plan) -> Int {
  opaque

  tested(plan, Lot { size: terms.lot_size, defective: terms.good })
    + tested(plan, Lot { size: terms.lot_size, defective: terms.bad })
}

pub spec fn is_work_of(average: Fraction, terms: Terms, plan: Plan) -> Bool {
  average.equals(work(terms, plan), orders(terms.lot_size, terms.lot_size))
}

pub fn average(terms: Terms, plan: Plan) -> Fraction {
  claim is_work_of(result, terms, plan)

  good = exact_chances.workload(plan, terms.good_lot())
  bad = exact_chances.workload(plan, terms.bad_lot())
  proof over_whole_lot(good, plan, terms.good_lot())
  proof over_whole_lot(bad, plan, terms.bad_lot())
  proof sum_of_shares(
    good,
    bad,
    tested(plan, terms.good_lot()),
    tested(plan, terms.bad_lot()),
    orders(terms.lot_size, terms.lot_size),
  )
  good.add(bad)
}

// Two short fractions that a plan's average is between. They're far quicker to work out.
pub data Range { least: Fraction, most: Fraction }

pub spec fn Range.holds(self, terms: Terms, plan: Plan) -> Bool {
  all = orders(terms.lot_size, terms.lot_size)
  @least.top.value() * all <= work(terms, plan) * @least.bottom.value()
    and work(terms, plan) * @most.bottom.value() <= @most.top.value() * all
}

pub fn range(terms: Terms, plan: Plan) -> Range {
  claim result.holds(terms, plan)

  if exact_cost.is_cheap_for_work(terms.bad_lot(), plan.first.size) {
    exact = average(terms, plan)
    return Range { least: exact, most: exact }
  }

  one = bounded_chances.scale(terms.lot_size, 1)
  good = bounded_chances.workload(plan, terms.good_lot(), one)
  bad = bounded_chances.workload(plan, terms.bad_lot(), one)
  proof bounds_cover_whole_lot(good, one.value(), plan, terms.good_lot())
  proof bounds_cover_whole_lot(bad, one.value(), plan, terms.bad_lot())
  both = good.add(bad)
  Range { least: Fraction(both.low, one), most: Fraction(both.high, one) }
}

// The plan's first sample is no larger than the other's. If it has a second one, so does the other,
// after the same first sample, and the plan's is no larger and is needed for no more counts.
pub spec fn is_no_longer(plan: Plan, other: Plan) -> Bool {
  if plan.second is none { return plan.first.size <= other.first.size }
  plan.first.size == other.first.size
    and plan.first.accept >= other.first.accept
    and plan.first.reject <= other.first.reject
    and plan.second_size() <= other.second_size()
}
