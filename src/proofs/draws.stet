part of draws

// The binomial coefficient, by Pascal's triangle.
pub spec fn choose(n: Int, k: Int) -> Int {
  decreases n
  claim if k < 0 or k > max(n, 0) { result == 0 }
  claim if k == 0 { result == 1 }

  if n <= 0 {
    return if k == 0 { 1 } else { 0 }
  }

  choose(n - 1, k - 1) + choose(n - 1, k)
}

pub proof fn choose_step(n: Int, k: Int) {
  require n >= 0
  decreases n
  claim choose(n, k + 1) * (k + 1) == choose(n, k) * (n - k)

  if n > 0 {
    choose_step(n - 1, k)
    choose_step(n - 1, k - 1)
  }
}

pub proof fn orders_split(parts: Int, first: Int, second: Int) {
  require first >= 0, second >= 0
  decreases first
  claim orders(parts, first + second) == orders(parts, first) * orders(parts - first, second)

  if first > 0 { orders_split(parts - 1, first - 1, second) }
}

pub proof fn finding_by_formula(defective: Int, sound: Int, draws: Int, found: Int) {
  require draws >= 0
  decreases draws
  claim orders_finding(defective, sound, draws, found)
    == choose(draws, found) * orders(defective, found) * orders(sound, draws - found)

  if draws > 0 and 0 <= found <= draws {
    finding_by_formula(defective - 1, sound, draws - 1, found - 1)
    finding_by_formula(defective, sound - 1, draws - 1, found)
  }
}

pub proof fn term_step(defective: Int, draws: Int, found: Int) {
  require draws >= 0, found >= 0
  claim choose(draws, found) * orders(defective, found) * (draws - found) * (defective - found)
    == choose(draws, found + 1) * orders(defective, found + 1) * (found + 1)

  choose_step(draws, found)
}

pub proof fn below_levels_off(defective: Int, sound: Int, draws: Int, limit: Int) {
  require draws >= 0
  decreases limit
  claim orders_below(defective, sound, draws, limit)
    == orders_below(defective, sound, draws, min(limit, draws + 1))

  if limit > draws + 1 { below_levels_off(defective, sound, draws, limit - 1) }
}

pub proof fn below_by_first_draw(defective: Int, sound: Int, draws: Int, limit: Int) {
  require draws > 0
  decreases limit
  claim orders_below(defective, sound, draws, limit)
    == defective * orders_below(defective - 1, sound, draws - 1, limit - 1)
      + sound * orders_below(defective, sound - 1, draws - 1, limit)

  if limit > 0 { below_by_first_draw(defective, sound, draws, limit - 1) }
}

// Every order has some number of defective parts, so the chances of those numbers add up to 1.
pub proof fn every_order_counts(defective: Int, sound: Int, draws: Int) {
  require draws >= 0
  decreases draws
  claim orders_below(defective, sound, draws, draws + 1) == orders(defective + sound, draws)

  if draws > 0 {
    below_by_first_draw(defective, sound, draws, draws + 1)
    every_order_counts(defective - 1, sound, draws - 1)
    every_order_counts(defective, sound - 1, draws - 1)
  }
}

// No order has more defective or more sound parts than the lot does.
pub proof fn no_part_is_drawn_twice(defective: Int, sound: Int, draws: Int, found: Int) {
  require defective >= 0, sound >= 0, draws >= 0, found > defective or draws - found > sound
  decreases draws
  claim orders_finding(defective, sound, draws, found) == 0

  if draws > 0 and defective > 0 {
    no_part_is_drawn_twice(defective - 1, sound, draws - 1, found - 1)
  }

  if draws > 0 and sound > 0 {
    no_part_is_drawn_twice(defective, sound - 1, draws - 1, found)
  }
}

pub proof fn below_grows(defective: Int, sound: Int, draws: Int, low: Int, high: Int) {
  require defective >= 0, sound >= 0, low <= high
  decreases high - low
  claim orders_below(defective, sound, draws, low) <= orders_below(defective, sound, draws, high)

  if low < high { below_grows(defective, sound, draws, low, high - 1) }
}

proof fn fillings_swap(defective: Int, draws: Int, found: Int) {
  require defective >= 0, draws >= 0, found >= 0
  decreases found
  claim choose(draws, found) * orders(defective, found)
    == choose(defective, found) * orders(draws, found)

  if found > 0 {
    fillings_swap(defective, draws, found - 1)
    term_step(defective, draws, found - 1)
    term_step(draws, defective, found - 1)
  }
}

// The chance of a count stays the same if the sample's size and the number of defects trade places.
pub proof fn finding_swaps(parts: Int, defective: Int, draws: Int, found: Int) {
  require defective >= 0, draws >= 0, found >= 0
  claim orders_finding(defective, parts - defective, draws, found) * orders(parts, defective)
    == orders_finding(draws, parts - draws, defective, found) * orders(parts, draws)

  finding_by_formula(defective, parts - defective, draws, found)
  fillings_swap(defective, draws, found)
  if found <= defective and found <= draws {
    orders_split(parts, defective, draws - found)
    orders_split(parts, draws, defective - found)
  }
}

pub proof fn below_swaps(parts: Int, defective: Int, draws: Int, limit: Int) {
  require defective >= 0, draws >= 0
  decreases limit
  claim orders_below(defective, parts - defective, draws, limit) * orders(parts, defective)
    == orders_below(draws, parts - draws, defective, limit) * orders(parts, draws)

  if limit > 0 {
    below_swaps(parts, defective, draws, limit - 1)
    finding_swaps(parts, defective, draws, limit - 1)
  }
}

// The ways to fill `open` draws, with fewer than `limit` defective parts, in patterns that have
// `others` more defects than that.
spec fn fillings(
  defective: Int,
  sound: Int,
  samples: Samples,
  others: Int,
  open: Int,
  limit: Int,
) -> Int {
  decreases limit

  if limit <= 0 { return 0 }
  found = limit - 1
  fillings(defective, sound, samples, others, open, found)
    + samples.patterns_below(samples.high, others + found) * orders(defective, found)
      * orders(sound, open - found)
}

proof fn lower_fillings(
  defective: Int,
  sound: Int,
  samples: Samples,
  others: Int,
  half: Int,
  rest: Int,
  limit: Int,
) {
  require limit <= half, rest >= 0
  decreases limit
  claim fillings(defective, sound, samples, others, half + rest - 1, limit)
    == fillings(defective, sound - rest, samples, others, half - 1, limit) * orders(sound, rest)

  if limit > 0 {
    lower_fillings(defective, sound, samples, others, half, rest, limit - 1)
    orders_split(sound, rest, half - limit)
  }
}

proof fn fillings_split(
  defective: Int,
  sound: Int,
  samples: Samples,
  others: Int,
  half: Int,
  rest: Int,
  limit: Int,
) {
  require half >= 0, rest >= 0, limit >= 0
  decreases limit
  claim fillings(defective, sound, samples, others, half + rest - 1, half + limit)
    == fillings(defective, sound - rest, samples, others, half - 1, half) * orders(sound, rest)
      + fillings(defective - half, sound, samples, others + half, rest - 1, limit) * orders(
        defective, half,
      )

  if limit > 0 {
    fillings_split(defective, sound, samples, others, half, rest, limit - 1)
    orders_split(defective, half, limit - 1)
  } else {
    lower_fillings(defective, sound, samples, others, half, rest, half)
  }
}

// Every pattern with `found` defects can be filled in the same number of ways.
proof fn both_by_formula(defective: Int, sound: Int, samples: Samples, high: Int, found: Int) {
  decreases high - samples.low
  claim orders_of_both(defective, sound, samples, high, found + 1)
    == orders_of_both(defective, sound, samples, high, found)
      + samples.patterns_below(high, found) * orders(defective, found)
        * orders(sound, samples.first + samples.second - found)

  if high > samples.low {
    both_by_formula(defective, sound, samples, high - 1, found)
    findings_join(defective, sound, samples, high - 1, found)
  }
}

proof fn findings_join(defective: Int, sound: Int, samples: Samples, in_first: Int, found: Int) {
  spec in_second = found - in_first
  spec sound_left = sound - (samples.first - in_first)

  require in_first >= 0

  claim orders_finding(defective, sound, samples.first, in_first)
      * orders_finding(defective - in_first, sound_left, samples.second, in_second)
    == samples.patterns_with(in_first, found) * orders(defective, found)
      * orders(sound, samples.first + samples.second - found)

  // Each sample has its formula, and the second one's factors carry on from the first one's.
  if in_first <= samples.first and 0 <= in_second <= samples.second {
    finding_by_formula(defective, sound, samples.first, in_first)
    finding_by_formula(defective - in_first, sound_left, samples.second, in_second)
    orders_split(defective, in_first, in_second)
    orders_split(sound, samples.first - in_first, samples.second - in_second)
  }
}

proof fn fillings_are_orders(defective: Int, sound: Int, samples: Samples, most: Int, limit: Int) {
  spec common = samples.first + samples.second - most

  require common >= 0, 0 <= limit <= most + 1
  decreases limit

  claim fillings(defective, sound - common, samples, 0, most, limit) * orders(sound, common)
    == orders_of_both(defective, sound, samples, samples.high, limit)

  if limit > 0 {
    fillings_are_orders(defective, sound, samples, most, limit - 1)
    both_by_formula(defective, sound, samples, samples.high, limit - 1)
    orders_split(sound, common, most - (limit - 1))
  } else {
    none_below_zero(defective, sound, samples, samples.high)
  }
}

proof fn none_below_zero(defective: Int, sound: Int, samples: Samples, high: Int) {
  decreases high - samples.low
  claim orders_of_both(defective, sound, samples, high, 0) == 0

  if high > samples.low { none_below_zero(defective, sound, samples, high - 1) }
}

proof fn one_sample_alone(defective: Int, sound: Int, samples: Samples, high: Int, limit: Int) {
  require samples.second == 0, samples.low == 0, high <= limit
  decreases high
  claim orders_of_both(defective, sound, samples, high, limit)
    == orders_below(defective, sound, samples.first, high)

  if high > 0 {
    found = high - 1
    one_sample_alone(defective, sound, samples, found, limit)
    below_levels_off(defective - found, sound - (samples.first - found), 0, limit - found)
  }
}

// Both samples together never have more defective parts than the lot does.
pub proof fn both_level_off(defective: Int, sound: Int, samples: Samples, limit: Int) {
  require defective >= 0
  decreases limit
  claim orders_of_both(defective, sound, samples, samples.high, limit)
    == orders_of_both(defective, sound, samples, samples.high, min(limit, defective + 1))

  if limit > defective + 1 {
    both_level_off(defective, sound, samples, limit - 1)
    both_by_formula(defective, sound, samples, samples.high, limit - 1)
    orders_split(defective, defective, limit - 1 - defective)
  }
}

pub proof fn finding_mirrors(defective: Int, sound: Int, draws: Int, found: Int) {
  require draws >= 0
  decreases draws
  claim orders_finding(defective, sound, draws, found)
    == orders_finding(sound, defective, draws, draws - found)

  if draws > 0 {
    finding_mirrors(defective - 1, sound, draws - 1, found - 1)
    finding_mirrors(defective, sound - 1, draws - 1, found)
  }
}

// An order has either fewer than `limit` defective parts, or no more sound ones than that leaves.
pub proof fn below_mirrors(defective: Int, sound: Int, draws: Int, limit: Int) {
  require draws >= 0
  decreases limit
  claim orders_below(defective, sound, draws, limit)
      + orders_below(sound, defective, draws, draws + 1 - limit)
    == orders(defective + sound, draws)

  if limit > 0 {
    below_mirrors(defective, sound, draws, limit - 1)
    finding_mirrors(defective, sound, draws, limit - 1)
  } else {
    every_order_counts(sound, defective, draws)
  }
}
