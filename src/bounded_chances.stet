// Proved bounds on how a plan treats a lot: how often it accepts, and how many parts it tests. They
// stay short where the values of exact_chances.stet would have millions of digits.
part proofs/bounded_chances

import big { Integer }
import ./bounded_tails { chance_below }
import ./bounds { Bounds }
import ./draws { orders, orders_below, orders_finding }
import ./exact_chances { accepting_below, accepting_orders, unsure_orders }
import ./fraction
import ./lot { Lot }
import ./plan { Plan, Stage }
import ./proofs/rule { rule_of }

// These two affect how seldom bounds are too wide to use, and never a result.
pub const spare_digits = 10
const close_enough = 100  // in the last of those digits

// The number that stands for 100%, in bounds that have to settle `places` decimals. One part more
// or less moves a chance least in a large lot, so that gets more digits.
pub fn scale(lot_size: Size, places: Size) -> Integer {
  claim result.value() > 0 and result.value() == scale_of(lot_size, places)

  fraction.power_of_ten(places + spare_digits).mul_int(lot_size + 1)
}

pub spec fn scale_of(lot_size: Size, places: Size) -> Int {
  opaque

  claim result > 0

  Int(10).power(places + spare_digits) * (lot_size + 1)
}

// The average number of parts tested, where `one` stands for one part.
pub fn workload(plan: Plan, lot: Lot, one: Integer) -> Bounds {
  require plan.total_size() <= lot.size, one.sign() > 0
  spec openings = orders(lot.size, plan.first.size)
  claim result.hold(
    (plan.first.size * openings + plan.second_size() * unsure_orders(plan, lot)) * one.value(),
    openings,
  )

  Stage { size, accept, reject } = plan.first
  first = Bounds.exactly(one.mul_int(size))
  last = plan.second else return first
  unsure = chance_below(lot, size, reject, one).sub(chance_below(lot, size, accept + 1, one))
  proof exact_chances.sum_between(lot, size, accept + 1, reject)
  proof bounds.hold_scaled(unsure, unsure_orders(plan, lot) * one.value(), openings, last.size)
  first.add(unsure.mul_int(last.size))
}

// The chance that the plan accepts the lot, where `one` stands for 100%.
pub fn acceptance(plan: Plan, lot: Lot, one: Integer) -> Bounds {
  require plan.total_size() <= lot.size, one.sign() > 0
  claim result.hold(accepting_orders(plan, lot) * one.value(), orders(lot.size, plan.total_size()))

  Stage { size, accept, reject } = plan.first
  at_once = cut(plan, lot, accept + 1, one)
  proof exact_chances.accepted_at_once(plan, lot, accept + 1)
  proof exact_chances.rejected_at_once(plan, lot, size + 1)
  last = plan.second else return at_once.below
  not_rejected = cut(plan, lot, reject, one)

  // A plan accepts if its first sample does, or if that goes on and both together have few enough
  // defects. So if one of those is plainly impossible or certain, the others give its chance.
  few_in_all = chance_below(lot, plan.total_size(), last.reject, one)
  proof stages_bound_plan(plan, lot, last, one.value())
  rough = Bounds { low: at_once.below.low, high: not_rejected.below.high }.within(Bounds {
    low: not_rejected.below.low.add(few_in_all.low).sub(one),
    high: at_once.below.high.add(few_in_all.high),
  })

  if rough.high.compare(rough.low.add_int(close_enough)) <= 0 { return rough }
  at_once.below.add(bound_later(plan, lot, last, at_once, not_rejected, one))
}

// A count, and the chance that the first sample has fewer defective parts than that.
data Cut { count: Int, below: Bounds }

spec fn Cut.is_right(self, plan: Plan, lot: Lot, one: Int) -> Bool {
  @below.hold(
    orders_below(lot.defective, lot.sound(), plan.first.size, @count) * one,
    orders(lot.size, plan.first.size),
  )
}

// The orders of both samples whose first has fewer than `limit` defective parts.
spec fn first_orders_below(plan: Plan, lot: Lot, limit: Int) -> Int {
  orders_below(lot.defective, lot.sound(), plan.first.size, limit)
    * orders(lot.size - plan.first.size, plan.second_size())
}

fn cut(plan: Plan, lot: Lot, count: Int, one: Integer) -> Cut {
  require plan.total_size() <= lot.size, one.sign() > 0
  claim result.count == count and result.is_right(plan, lot, one.value())
  claim result.below.hold(
    first_orders_below(plan, lot, count) * one.value(),
    orders(lot.size, plan.total_size()),
  )

  below = chance_below(lot, plan.first.size, count, one)
  proof over_both_samples(
    below,
    orders_below(lot.defective, lot.sound(), plan.first.size, count) * one.value(),
    plan,
    lot,
  )
  Cut { count, below }
}

// The chance that the first sample's count is between the cuts, and the second sample then accepts.
// It halves that range, so as to skip the counts that all but never happen.
fn bound_later(plan: Plan, lot: Lot, last: Stage, from: Cut, to: Cut, one: Integer) -> Bounds {
  require plan.total_size() <= lot.size, one.sign() > 0, plan.second == some(last)
  require plan.first.accept < from.count < to.count <= plan.first.reject
  proved require from.is_right(plan, lot, one.value()), to.is_right(plan, lot, one.value())
  claim result.hold(
    (accepting_below(plan, lot, to.count) - accepting_below(plan, lot, from.count)) * one.value(),
    orders(lot.size, plan.total_size()),
  )

  reached = to.below.sub(from.below)
  proof cuts_subtract(plan, lot, from, to, reached, one.value())
  if reached.low.sign() <= 0 {
    proof later_is_less(plan, lot, from.count, to.count, reached, one.value())
    return Bounds { low: Integer.from_int(0), high: reached.high }
  }

  if to.count > from.count + 1 {
    middle = cut(plan, lot, (from.count + to.count) / 2, one)
    lower = bound_later(plan, lot, last, from, middle, one)
    return lower.add(bound_later(plan, lot, last, middle, to, one))
  }

  rest = Lot { size: lot.size - plan.first.size, defective: lot.defective - from.count }
  accepted = chance_below(rest, last.size, last.reject - from.count, one)
  both = reached.product(accepted, one)
  proof later_is_product(plan, lot, last, from.count, reached, accepted, both, one.value())
  both
}
