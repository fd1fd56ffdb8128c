part of exact_chances

// The accepting orders whose first sample has fewer than `limit` defective parts.
pub spec fn accepting_below(plan: Plan, lot: Lot, limit: Int) -> Int {
  range_list(0, limit).sum(in_first => accepting_with(plan, lot, in_first))
}

// A second sample leads to acceptance if it has fewer defective parts than this.
pub spec fn second_limit(plan: Plan, in_first: Int) -> Int {
  if in_first <= plan.first.accept { return plan.second_size() + 1 }
  if in_first < plan.first.reject and plan.second is some(last) {
    last.reject - in_first
  } else {
    0
  }
}

proof fn sum_of_endings(plan: Plan, defective: Int, sound: Int, in_first: Int, end: Int) {
  require 0 <= end <= plan.second_size() + 1
  decreases end
  claim range_list(0, end).sum(in_second => {
    if plan.accepts(in_first, in_second) {
      orders_finding(defective, sound, plan.second_size(), in_second)
    } else {
      0
    }
  }) == orders_below(defective, sound, plan.second_size(), min(end, second_limit(plan, in_first)))

  if end > 0 { sum_of_endings(plan, defective, sound, in_first, end - 1) }
}

pub proof fn accepted_later(plan: Plan, lot: Lot, in_first: Int) {
  require in_first >= 0

  spec defective_left = lot.defective - in_first
  spec sound_left = lot.sound() - (plan.first.size - in_first)
  claim accepting_below(plan, lot, in_first + 1)
    == accepting_below(plan, lot, in_first)
      + orders_finding(lot.defective, lot.sound(), plan.first.size, in_first) * orders_below(
        defective_left,
        sound_left,
        plan.second_size(),
        second_limit(plan, in_first),
      )

  sum_of_endings(plan, defective_left, sound_left, in_first, plan.second_size() + 1)
  draws.below_levels_off(
    defective_left,
    sound_left,
    plan.second_size(),
    second_limit(plan, in_first),
  )
}

pub proof fn accepted_at_once(plan: Plan, lot: Lot, limit: Int) {
  require 0 <= limit <= plan.first.accept + 1
  decreases limit
  claim accepting_below(plan, lot, limit)
    == orders_below(lot.defective, lot.sound(), plan.first.size, limit)
      * orders(lot.size - plan.first.size, plan.second_size())

  if limit > 0 {
    found = limit - 1
    accepted_at_once(plan, lot, found)
    accepted_later(plan, lot, found)
    draws.every_order_counts(
      lot.defective - found,
      lot.sound() - (plan.first.size - found),
      plan.second_size(),
    )
  }
}

pub proof fn rejected_at_once(plan: Plan, lot: Lot, limit: Int) {
  require limit >= plan.first.reject
  decreases limit
  claim accepting_below(plan, lot, limit) == accepting_below(plan, lot, plan.first.reject)

  if limit > plan.first.reject {
    rejected_at_once(plan, lot, limit - 1)
    accepted_later(plan, lot, limit - 1)
  }
}

pub proof fn accepting_is_a_share(plan: Plan, lot: Lot, from: Int, limit: Int) {
  require 0 <= from <= limit, plan.total_size() <= lot.size
  decreases limit
  claim 0
    <= accepting_below(plan, lot, limit) - accepting_below(plan, lot, from)
    <= (
      orders_below(lot.defective, lot.sound(), plan.first.size, limit)
        - orders_below(lot.defective, lot.sound(), plan.first.size, from)
    ) * orders(lot.size - plan.first.size, plan.second_size())

  if limit > from {
    found = limit - 1
    accepting_is_a_share(plan, lot, from, found)
    accepted_later(plan, lot, found)
    defective_left = lot.defective - found
    sound_left = lot.sound() - (plan.first.size - found)
    size = plan.second_size()
    if defective_left < 0 or sound_left < 0 {
      draws.no_part_is_drawn_twice(lot.defective, lot.sound(), plan.first.size, found)
    } else {
      end = min(second_limit(plan, found), size + 1)
      draws.below_levels_off(defective_left, sound_left, size, second_limit(plan, found))
      draws.below_grows(defective_left, sound_left, size, 0, end)
      draws.below_grows(defective_left, sound_left, size, end, size + 1)
      draws.every_order_counts(defective_left, sound_left, size)
    }
  }
}

pub proof fn sum_between(lot: Lot, size: Int, low: Int, high: Int) {
  require 0 <= low <= high
  decreases high - low
  claim range_list(low, high).sum(found => orders_finding(lot.defective, lot.sound(), size, found))
    == orders_below(lot.defective, lot.sound(), size, high)
      - orders_below(lot.defective, lot.sound(), size, low)

  if low < high { sum_between(lot, size, low, high - 1) }
}

proof fn placed_at_once(plan: Plan, lot: Lot) {
  spec size = plan.first.size
  spec limit = plan.first.accept + 1
  claim orders_below(size, lot.size - size, lot.defective, limit)
      * orders(lot.size, plan.total_size())
    == accepting_below(plan, lot, limit) * orders(lot.size, lot.defective)

  accepted_at_once(plan, lot, limit)
  draws.below_swaps(lot.size, lot.defective, size, limit)
  draws.orders_split(lot.size, size, plan.second_size())
}

proof fn accepted_after_both(plan: Plan, lot: Lot, last: Stage, high: Int) {
  require plan.second == some(last), plan.first.accept < high <= plan.first.reject
  decreases high
  claim accepting_below(plan, lot, high)
    == accepting_below(plan, lot, plan.first.accept + 1)
      + orders_of_both(lot.defective, lot.sound(), unsure_samples(plan), high, last.reject)

  if high > plan.first.accept + 1 {
    accepted_after_both(plan, lot, last, high - 1)
    accepted_later(plan, lot, high - 1)
  }
}

// Placing the defects beyond `most` among the unsampled parts is like drawing the sound parts.
proof fn placed_later(lot: Lot, sampled: Int, most: Int, later: Int) {
  require 0 <= most <= min(sampled, lot.defective)
  claim later * orders(lot.size - sampled, lot.defective - most) * orders(lot.size, sampled)
    == later * orders(lot.sound(), sampled - most) * orders(lot.size, lot.defective)

  draws.orders_split(lot.size, sampled, lot.defective - most)
  draws.orders_split(lot.size, lot.defective, sampled - most)
}

// A fraction that equals one between 0 and 1 is between them too.
proof fn same_share(top: Int, bottom: Int, part: Int, whole: Int) {
  require bottom > 0, whole > 0, 0 <= part <= whole, top * whole == part * bottom
  claim 0 <= top <= bottom
}

proof fn same_value(chance: Fraction, top: Int, bottom: Int, part: Int, whole: Int) {
  require chance.equals(top, bottom), whole > 0, part * bottom == top * whole
  claim chance.equals(part, whole)
}
