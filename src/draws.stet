// Counts the ways to draw a sample, exactly.
//
// An *order* is a list of distinct parts, in the sequence in which they're drawn. Every order of
// the same length is equally likely, so a chance is one count of orders divided by another.
part proofs/draws

import big { Integer }

// The orders of `draws` parts from a lot of `parts`. Each draw leaves one part fewer.
pub spec fn orders(parts: Int, draws: Int) -> Int {
  claim if parts >= 0 { result >= 0 }
  claim if draws <= parts { result > 0 }

  if draws <= 0 { 1 } else { parts * orders(parts - 1, draws - 1) }
}

// The orders of `draws` parts in which exactly `found` are defective. The first part is one of the
// defective ones or one of the sound ones, and isn't put back.
pub spec fn orders_finding(defective: Int, sound: Int, draws: Int, found: Int) -> Int {
  decreases draws
  claim if found < 0 or found > max(draws, 0) { result == 0 }
  claim if defective >= 0 and sound >= 0 { result >= 0 }

  if draws <= 0 {
    return if found == 0 { 1 } else { 0 }
  }

  defective * orders_finding(defective - 1, sound, draws - 1, found - 1)
    + sound * orders_finding(defective, sound - 1, draws - 1, found)
}

// The orders in which fewer than `limit` parts are defective.
pub spec fn orders_below(defective: Int, sound: Int, draws: Int, limit: Int) -> Int {
  decreases limit

  if limit <= 0 { return 0 }
  orders_below(defective, sound, draws, limit - 1)
    + orders_finding(defective, sound, draws, limit - 1)
}

pub fn count(parts: Int, draws: Size) -> Integer {
  claim result.value() == orders(parts, draws)

  if draws == 0 { return Integer.from_int(1) }
  if draws == 1 { return Integer.from_int(parts) }

  // Multiplying halves of the same length is much faster than taking one factor at a time.
  half = draws / 2
  proof orders_split(parts, half, draws - half)
  count(parts, half).mul(count(parts - half, draws - half))
}

// Counts the orders with fewer than `limit` defective parts.
pub fn count_below(defective: Int, sound: Int, draws: Size, limit: Int) -> Integer {
  claim result.value() == orders_below(defective, sound, draws, limit)

  if limit <= 0 { return Integer.from_int(0) }
  most = min(limit - 1, draws)

  // The terms share most of their factors for the sound parts, so those are left until the end.
  var sum = Integer.from_int(1), term = Integer.from_int(1)
  proof finding_by_formula(defective, sound, draws, 0)
  for found in 0..most {
    // `term` counts the fillings of `found` draws.
    invariant term.value() == choose(draws, found) * orders(defective, found)

    // `sum` is the answer so far, without the factors that are left until the end.
    invariant sum.value() * orders(sound, draws - found)
      == orders_below(defective, sound, draws, found + 1)

    spec before = sum.value()
    term = next_term(term, defective, draws, found)
    sum = sum.mul_int(sound - (draws - found - 1)).add(term)
    proof below_step(defective, sound, draws, found, before, term.value())
  }

  proof below_levels_off(defective, sound, draws, limit)
  sum.mul(count(sound, draws - most))
}

// Counts the ways to fill `found` of the draws with defective parts, leaving the others open.
pub fn count_fillings(defective: Int, draws: Size, found: Size) -> Integer {
  claim result.value() == choose(draws, found) * orders(defective, found)

  var term = Integer.from_int(1)
  for filled in 0..found { term = next_term(term, defective, draws, filled) }

  term
}

// From the fillings of `found` draws, works out those of one more.
fn next_term(term: Integer, defective: Int, draws: Size, found: Size) -> Integer {
  proved require term.value() == choose(draws, found) * orders(defective, found)
  claim result.value() == choose(draws, found + 1) * orders(defective, found + 1)

  proof term_step(defective, draws, found)
  product = term.mul_int(draws - found).mul_int(defective - found)
  division = product.div_rem_truncated(Integer.from_int(found + 1)) else panic("divided by zero")
  proof exact_quotient(
    choose(draws, found + 1) * orders(defective, found + 1),
    found + 1,
    division.quotient.value(),
    division.remainder.value(),
  )
  division.quotient
}
