// Exactly how a plan treats a lot: how often it accepts, and how many parts it tests.
part proofs/chances

import big { Integer }
import ./draws { orders, orders_below, orders_finding }
import ./fraction { Fraction }
import ./plan { Plan }

pub data Lot { size: Size, defective: Size } where defective <= size

pub fn Lot.sound(self) -> Size { @size - @defective }

// The orders of both samples that end in acceptance. A second sample is counted even where it
// wouldn't be drawn, so that all of the orders are equally likely.
pub spec fn accepting_orders(plan: Plan, lot: Lot) -> Int {
  range_list(0, plan.first.size + 1).sum(in_first => accepting_with(plan, lot, in_first))
}

// Those in which the first sample has `in_first` defective parts. The second sample comes from what
// the first one left.
pub spec fn accepting_with(plan: Plan, lot: Lot, in_first: Int) -> Int {
  defective_left = lot.defective - in_first
  sound_left = lot.sound() - (plan.first.size - in_first)
  orders_finding(lot.defective, lot.sound(), plan.first.size, in_first)
    * range_list(0, plan.second_size() + 1).sum(in_second => {
      if plan.accepts(in_first, in_second) {
        orders_finding(defective_left, sound_left, plan.second_size(), in_second)
      } else {
        0
      }
    })
}

// The orders of the first sample that call for a second one.
pub spec fn unsure_orders(plan: Plan, lot: Lot) -> Int {
  range_list(plan.first.accept + 1, plan.first.reject)
    .sum(found => orders_finding(lot.defective, lot.sound(), plan.first.size, found))
}

// The chance that the plan accepts the lot.
pub fn acceptance(plan: Plan, lot: Lot) -> Fraction {
  require plan.total_size() <= lot.size
  claim result.top.value() == accepting_orders(plan, lot)
  claim result.bottom.value() == orders(lot.size, plan.total_size())
  claim 0 <= result.top.value() <= result.bottom.value()

  first = plan.first
  var accepting = first_below(plan, lot, first.accept + 1)
    .mul(draws.count(lot.size - first.size, plan.second_size()))
  proof accepted_at_once(plan, lot, first.accept + 1)

  if plan.second is some(last) {
    for found in first.accept + 1..first.reject {
      invariant accepting.value() == accepting_below(plan, lot, found)

      openings = first_below(plan, lot, found + 1).sub(first_below(plan, lot, found))
      sound_left = lot.sound() - (first.size - found)
      endings = draws.count_below(lot.defective - found, sound_left, last.size, last.reject - found)
      accepting = accepting.add(openings.mul(endings))
      proof accepted_later(plan, lot, found)
    }
  }

  proof rejected_at_once(plan, lot, first.size + 1)
  proof accepting_is_a_share(plan, lot, first.size + 1)
  proof draws.every_order_counts(lot.defective, lot.sound(), first.size)
  proof draws.orders_split(lot.size, first.size, plan.second_size())
  Fraction(accepting, draws.count(lot.size, plan.total_size()))
}

// The average number of parts tested. A sample that's begun is always finished.
pub fn workload(plan: Plan, lot: Lot) -> Fraction {
  require plan.total_size() <= lot.size
  claim result.bottom.value() == orders(lot.size, plan.first.size)
  claim result.top.value()
    == plan.first.size * result.bottom.value() + plan.second_size() * unsure_orders(plan, lot)

  first = plan.first
  openings = draws.count(lot.size, first.size)
  unsure = first_below(plan, lot, first.reject).sub(first_below(plan, lot, first.accept + 1))
  proof sum_between(lot, first.size, first.accept + 1, first.reject)
  Fraction(openings.mul_int(first.size).add(unsure.mul_int(plan.second_size())), openings)
}

// Counts the first samples that have fewer than `limit` defective parts.
fn first_below(plan: Plan, lot: Lot, limit: Int) -> Integer {
  claim result.value() == orders_below(lot.defective, lot.sound(), plan.first.size, limit)

  draws.count_below(lot.defective, lot.sound(), plan.first.size, limit)
}
