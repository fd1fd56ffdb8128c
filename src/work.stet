// A plan's *work* is its average workload for a good lot plus that for a bad one.
part proofs/work

import big { Integer }
import ./bounded_chances { scale, scale_of }
import ./bounds { Bounds }
import ./draws { orders }
import ./exact_chances { unsure_orders }
import ./exact_cost
import ./fraction { Fraction }
import ./lot { Lot }
import ./mirror
import ./plan { Plan, Stage }
import ./terms { Terms }

// The parts tested, added up over every order of the whole lot. All plans have the same orders, so
// the one with the lower total has the lower average.
pub spec fn tested(plan: Plan, lot: Lot) -> Int {
  rest = lot.size - plan.first.size
  plan.first.size * orders(lot.size, lot.size)
    + plan.second_size() * unsure_orders(plan, lot) * orders(rest, rest)
}

pub spec fn work(terms: Terms, plan: Plan) -> Int {
  opaque

  tested(plan, Lot { size: terms.lot_size, defective: terms.good })
    + tested(plan, Lot { size: terms.lot_size, defective: terms.bad })
}

pub spec fn is_work_of(average: Fraction, terms: Terms, plan: Plan) -> Bool {
  average.equals(work(terms, plan), orders(terms.lot_size, terms.lot_size))
}

pub fn average(terms: Terms, plan: Plan) -> Fraction {
  claim is_work_of(result, terms, plan)

  good = exact_chances.workload(plan, terms.good_lot())
  bad = exact_chances.workload(plan, terms.bad_lot())
  proof over_whole_lot(good, plan, terms.good_lot())
  proof over_whole_lot(bad, plan, terms.bad_lot())
  proof sum_of_shares(
    good,
    bad,
    tested(plan, terms.good_lot()),
    tested(plan, terms.bad_lot()),
    orders(terms.lot_size, terms.lot_size),
  )
  good.add(bad)
}

// The number that stands for one part, in the bounds on any plan's average.
pub fn one_part(terms: Terms) -> Integer { scale(terms.lot_size, 1) }

pub spec fn is_bounded_by(near: Bounds, terms: Terms, plan: Plan) -> Bool {
  near.hold(work(terms, plan) * scale_of(terms.lot_size, 1), orders(terms.lot_size, terms.lot_size))
}

// Close bounds on the average. For a large plan, they're far quicker to work out.
pub fn bound(terms: Terms, plan: Plan) -> Bounds {
  claim is_bounded_by(result, terms, plan)

  one = one_part(terms)
  if exact_cost.is_cheap_for_work(terms.bad_lot(), plan.first.size) {
    return Bounds.around(average(terms, plan), one)
  }

  good = bounded_chances.workload(plan, terms.good_lot(), one)
  bad = bounded_chances.workload(plan, terms.bad_lot(), one)
  proof bounds_cover_whole_lot(good, one.value(), plan, terms.good_lot())
  proof bounds_cover_whole_lot(bad, one.value(), plan, terms.bad_lot())
  good.add(bad)
}
