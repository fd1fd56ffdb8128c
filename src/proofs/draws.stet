part of draws

// The binomial coefficient, by Pascal's triangle.
pub spec fn choose(n: Int, k: Int) -> Int {
  decreases n
  claim if k < 0 or k > max(n, 0) { result == 0 }
  claim if k == 0 { result == 1 }

  if n <= 0 {
    return if k == 0 { 1 } else { 0 }
  }

  choose(n - 1, k - 1) + choose(n - 1, k)
}

proof fn choose_step(n: Int, k: Int) {
  require n >= 0
  decreases n
  claim choose(n, k + 1) * (k + 1) == choose(n, k) * (n - k)

  if n > 0 {
    choose_step(n - 1, k)
    choose_step(n - 1, k - 1)
  }
}

pub proof fn orders_split(parts: Int, first: Int, second: Int) {
  require first >= 0, second >= 0
  decreases first
  claim orders(parts, first + second) == orders(parts, first) * orders(parts - first, second)

  if first > 0 { orders_split(parts - 1, first - 1, second) }
}

pub proof fn finding_by_formula(defective: Int, sound: Int, draws: Int, found: Int) {
  require draws >= 0
  decreases draws
  claim orders_finding(defective, sound, draws, found)
    == choose(draws, found) * orders(defective, found) * orders(sound, draws - found)

  if draws > 0 and 0 <= found <= draws {
    finding_by_formula(defective - 1, sound, draws - 1, found - 1)
    finding_by_formula(defective, sound - 1, draws - 1, found)
  }
}

proof fn term_step(defective: Int, draws: Int, found: Int) {
  require draws >= 0, found >= 0
  claim choose(draws, found) * orders(defective, found) * (draws - found) * (defective - found)
    == choose(draws, found + 1) * orders(defective, found + 1) * (found + 1)

  choose_step(draws, found)
}

pub proof fn below_levels_off(defective: Int, sound: Int, draws: Int, limit: Int) {
  require draws >= 0
  decreases limit
  claim orders_below(defective, sound, draws, limit)
    == orders_below(defective, sound, draws, min(limit, draws + 1))

  if limit > draws + 1 { below_levels_off(defective, sound, draws, limit - 1) }
}

pub proof fn below_by_first_draw(defective: Int, sound: Int, draws: Int, limit: Int) {
  require draws > 0
  decreases limit
  claim orders_below(defective, sound, draws, limit)
    == defective * orders_below(defective - 1, sound, draws - 1, limit - 1)
      + sound * orders_below(defective, sound - 1, draws - 1, limit)

  if limit > 0 { below_by_first_draw(defective, sound, draws, limit - 1) }
}

// Every order has some number of defective parts, so the chances of those numbers add up to 1.
pub proof fn every_order_counts(defective: Int, sound: Int, draws: Int) {
  require draws >= 0
  decreases draws
  claim orders_below(defective, sound, draws, draws + 1) == orders(defective + sound, draws)

  if draws > 0 {
    below_by_first_draw(defective, sound, draws, draws + 1)
    every_order_counts(defective - 1, sound, draws - 1)
    every_order_counts(defective, sound - 1, draws - 1)
  }
}

// No order has more defective or more sound parts than the lot does.
pub proof fn no_part_is_drawn_twice(defective: Int, sound: Int, draws: Int, found: Int) {
  require defective >= 0, sound >= 0, draws >= 0, found > defective or draws - found > sound
  decreases draws
  claim orders_finding(defective, sound, draws, found) == 0

  if draws > 0 and defective > 0 {
    no_part_is_drawn_twice(defective - 1, sound, draws - 1, found - 1)
  }

  if draws > 0 and sound > 0 {
    no_part_is_drawn_twice(defective, sound - 1, draws - 1, found)
  }
}

pub proof fn below_grows(defective: Int, sound: Int, draws: Int, low: Int, high: Int) {
  require defective >= 0, sound >= 0, low <= high
  decreases high - low
  claim orders_below(defective, sound, draws, low) <= orders_below(defective, sound, draws, high)

  if low < high { below_grows(defective, sound, draws, low, high - 1) }
}

proof fn fillings_swap(defective: Int, draws: Int, found: Int) {
  require defective >= 0, draws >= 0, found >= 0
  decreases found
  claim choose(draws, found) * orders(defective, found)
    == choose(defective, found) * orders(draws, found)

  if found > 0 {
    fillings_swap(defective, draws, found - 1)
    term_step(defective, draws, found - 1)
    term_step(draws, defective, found - 1)
  }
}

// The chance of a count stays the same if the sample's size and the number of defects trade places.
pub proof fn finding_swaps(parts: Int, defective: Int, draws: Int, found: Int) {
  require defective >= 0, draws >= 0, found >= 0
  claim orders_finding(defective, parts - defective, draws, found) * orders(parts, defective)
    == orders_finding(draws, parts - draws, defective, found) * orders(parts, draws)

  finding_by_formula(defective, parts - defective, draws, found)
  fillings_swap(defective, draws, found)
  if found <= defective and found <= draws {
    orders_split(parts, defective, draws - found)
    orders_split(parts, draws, defective - found)
  }
}

pub proof fn below_swaps(parts: Int, defective: Int, draws: Int, limit: Int) {
  require defective >= 0, draws >= 0
  decreases limit
  claim orders_below(defective, parts - defective, draws, limit) * orders(parts, defective)
    == orders_below(draws, parts - draws, defective, limit) * orders(parts, draws)

  if limit > 0 {
    below_swaps(parts, defective, draws, limit - 1)
    finding_swaps(parts, defective, draws, limit - 1)
  }
}
