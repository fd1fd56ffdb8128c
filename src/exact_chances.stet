// Exactly how a plan treats a lot: how often it accepts, and how many parts it tests.
part proofs/exact_chances

import big { Integer }
import ./draws { orders, orders_below, orders_finding, orders_of_both }
import ./fraction { Fraction }
import ./lot { Lot }
import ./mirror
import ./patterns { Samples }
import ./plan { Plan, Stage }
import ./proofs/rule { rule_of }

// The orders of both samples that end in acceptance. A second sample is counted even where it
// wouldn't be drawn, so that all of the orders are equally likely.
pub spec fn accepting_orders(plan: Plan, lot: Lot) -> Int {
  range_list(0, plan.first.size + 1).sum(in_first => accepting_with(plan, lot, in_first))
}

// Those in which the first sample has `in_first` defective parts. The second sample comes from what
// the first one left.
pub spec fn accepting_with(plan: Plan, lot: Lot, in_first: Int) -> Int {
  defective_left = lot.defective - in_first
  sound_left = lot.sound() - (plan.first.size - in_first)
  orders_finding(lot.defective, lot.sound(), plan.first.size, in_first)
    * range_list(0, plan.second_size() + 1).sum(in_second => {
      if plan.accepts(in_first, in_second) {
        orders_finding(defective_left, sound_left, plan.second_size(), in_second)
      } else {
        0
      }
    })
}

// The orders of the first sample that call for a second one.
pub spec fn unsure_orders(plan: Plan, lot: Lot) -> Int {
  range_list(plan.first.accept + 1, plan.first.reject)
    .sum(found => orders_finding(lot.defective, lot.sound(), plan.first.size, found))
}

// The order that's likeliest to be accepted has all of the sound parts first.
pub fn can_accept(plan: Plan, lot: Lot) -> Bool {
  require plan.total_size() <= lot.size
  claim if result { accepting_orders(plan, lot) > 0 } else { accepting_orders(plan, lot) == 0 }

  proof rule.best_order_decides(rule_of(plan), lot.defective, lot.sound())
  proof rule.rule_matches_plan(plan, lot)
  in_first = lot.fewest_defects_in(plan.first.size)
  in_first <= plan.first.accept
    or (in_first < plan.first.reject
      and lot.fewest_defects_in(plan.total_size()) <= plan.last_stage().accept)
}

pub fn can_reject(plan: Plan, lot: Lot) -> Bool {
  require plan.total_size() <= lot.size
  spec all = orders(lot.size, plan.total_size())
  claim if result { accepting_orders(plan, lot) < all } else { accepting_orders(plan, lot) == all }

  proof mirror.chances_swap(plan, lot)
  can_accept(mirror.of_plan(plan), mirror.of_lot(lot))
}

// The chance that the plan accepts the lot.
pub fn acceptance(plan: Plan, lot: Lot) -> Fraction {
  require plan.total_size() <= lot.size
  claim result.equals(accepting_orders(plan, lot), orders(lot.size, plan.total_size()))
  claim 0 <= result.top.value() <= result.bottom.value()

  if not can_accept(plan, lot) { return Fraction.of(0, 1) }
  if not can_reject(plan, lot) { return Fraction.of(1, 1) }
  if not is_quicker_mirrored(lot, plan.last_stage()) { return count_acceptance(plan, lot) }

  image = mirror.of_plan(plan)
  rejection = count_acceptance(image, mirror.of_lot(lot))
  proof mirror.chances_swap(plan, lot)
  proof same_value(
    rejection.complement(),
    orders(lot.size, image.total_size()) - accepting_orders(image, mirror.of_lot(lot)),
    orders(lot.size, image.total_size()),
    accepting_orders(plan, lot),
    orders(lot.size, plan.total_size()),
  )
  rejection.complement()
}

// A sum has a term for each count that the stage doesn't reject, and a mirrored one has at most one
// for each sound part.
fn is_quicker_mirrored(lot: Lot, stage: Stage) -> Bool {
  lot.sound() < min(stage.reject - 1, lot.defective)
}

fn count_acceptance(plan: Plan, lot: Lot) -> Fraction {
  require plan.total_size() <= lot.size
  claim result.equals(accepting_orders(plan, lot), orders(lot.size, plan.total_size()))
  claim 0 <= result.top.value() <= result.bottom.value()

  proof accepting_is_a_share(plan, lot, 0, plan.first.size + 1)
  proof draws.every_order_counts(lot.defective, lot.sound(), plan.first.size)
  proof draws.orders_split(lot.size, plan.first.size, plan.second_size())

  // The counts have a factor for each sampled part, or for each defect, so take the shorter way.
  if plan.total_size() <= lot.defective {
    Fraction(count_accepting_orders(plan, lot), draws.count(lot.size, plan.total_size()))
  } else {
    placements = count_accepting_placements(plan, lot)
    proof same_share(
      placements.value(),
      orders(lot.size, lot.defective),
      accepting_orders(plan, lot),
      orders(lot.size, plan.total_size()),
    )
    Fraction(placements, draws.count(lot.size, lot.defective))
  }
}

fn count_accepting_orders(plan: Plan, lot: Lot) -> Integer {
  require plan.total_size() <= lot.size
  claim result.value() == accepting_orders(plan, lot)

  first = plan.first
  at_once = draws.count_below(lot.defective, lot.sound(), first.size, first.accept + 1)
    .mul(draws.count(lot.size - first.size, plan.second_size()))
  proof accepted_at_once(plan, lot, first.accept + 1)
  proof rejected_at_once(plan, lot, first.size + 1)

  last = plan.second else return at_once
  proof accepted_after_both(plan, lot, last, first.reject)
  later = draws.count_both(lot.defective, lot.sound(), unsure_samples(plan), last.accept)
  at_once.add(later.mul(draws.count(lot.sound(), plan.total_size() - last.accept)))
}

// Fixes which parts are sampled, and has the defects "draw" the parts that they fall on.
fn count_accepting_placements(plan: Plan, lot: Lot) -> Integer {
  require plan.total_size() <= lot.size
  spec all_orders = orders(lot.size, plan.total_size())
  spec all_placements = orders(lot.size, lot.defective)
  claim result.value() * all_orders == accepting_orders(plan, lot) * all_placements

  first = plan.first
  unsampled = lot.size - plan.total_size()
  at_once = draws.count_below(first.size, lot.size - first.size, lot.defective, first.accept + 1)
  proof placed_at_once(plan, lot)
  proof rejected_at_once(plan, lot, first.size + 1)

  last = plan.second else return at_once
  proof accepted_after_both(plan, lot, last, first.reject)
  most = min(last.accept, lot.defective)
  later = draws.count_both(lot.defective, lot.sound(), unsure_samples(plan), most)
  proof draws.both_level_off(lot.defective, lot.sound(), unsure_samples(plan), last.reject)
  proof placed_later(lot, plan.total_size(), most, later.value())
  at_once.add(later.mul(draws.count(unsampled, lot.defective - most)))
}

// Both samples, where the first calls for the second.
fn unsure_samples(plan: Plan) -> Samples {
  first = plan.first
  Samples {
    first: first.size,
    second: plan.second_size(),
    low: first.accept + 1,
    high: first.reject,
  }
}

// The average number of parts tested. A sample that's begun is always finished.
pub fn workload(plan: Plan, lot: Lot) -> Fraction {
  require plan.total_size() <= lot.size
  spec openings = orders(lot.size, plan.first.size)
  claim result.equals(
    plan.first.size * openings + plan.second_size() * unsure_orders(plan, lot),
    openings,
  )

  first = plan.first
  low = first.accept + 1
  proof sum_between(lot, first.size, low, first.reject)

  // Both ends of the range have their mirror images.
  proof draws.below_mirrors(lot.defective, lot.sound(), first.size, low)
  proof draws.below_mirrors(lot.defective, lot.sound(), first.size, first.reject)
  unsure = if is_quicker_mirrored(lot, first) {
    end = first.size + 1
    chance_between(mirror.of_lot(lot), first.size, end - first.reject, end - low)
  } else {
    chance_between(lot, first.size, low, first.reject)
  }

  prove unsure.equals(unsure_orders(plan, lot), openings)
  Fraction(
    unsure.bottom.mul_int(first.size).add(unsure.top.mul_int(plan.second_size())),
    unsure.bottom,
  )
}

// The chance that a sample has at least `low` defective parts, and fewer than `high`.
fn chance_between(lot: Lot, size: Size, low: Int, high: Int) -> Fraction {
  require size <= lot.size
  claim result.equals(
    orders_below(lot.defective, lot.sound(), size, high)
      - orders_below(lot.defective, lot.sound(), size, low),
    orders(lot.size, size),
  )

  // The sample's size and the number of defects can trade places, so draw the smaller.
  drawn = min(size, lot.defective)
  marked = max(size, lot.defective)
  between = draws.count_below(marked, lot.size - marked, drawn, high)
    .sub(draws.count_below(marked, lot.size - marked, drawn, low))
  proof draws.below_swaps(lot.size, lot.defective, size, high)
  proof draws.below_swaps(lot.size, lot.defective, size, low)
  Fraction(between, draws.count(lot.size, drawn))
}
