part of bounded_tails

proof fn none_below(defective: Int, sound: Int, size: Int, limit: Int) {
  require defective >= 0, sound >= 0, size >= 0, limit <= max(size - sound, 0)
  decreases limit
  claim orders_below(defective, sound, size, limit) == 0

  if limit > 0 {
    none_below(defective, sound, size, limit - 1)
    draws.no_part_is_drawn_twice(defective, sound, size, limit - 1)
  }
}

proof fn finding_step(defective: Int, sound: Int, size: Int, found: Int) {
  require 1 <= found <= size
  claim orders_finding(defective, sound, size, found - 1)
      * ((size - found + 1) * (defective - found + 1))
    == orders_finding(defective, sound, size, found) * (found * (sound - size + found))

  // Each count's orders are those of its defective parts times those of its sound ones.
  draws.finding_by_formula(defective, sound, size, found - 1)
  draws.finding_by_formula(defective, sound, size, found)
  draws.term_step(defective, size, found - 1)
  one_more_draw(sound, size - found)
}

proof fn one_more_draw(parts: Int, drawn: Int) {
  require drawn >= 0
  claim orders(parts, drawn + 1) == orders(parts, drawn) * (parts - drawn)
}

proof fn term_follows(
  term: Bounds,
  next: Bounds,
  top: Int,
  bottom: Int,
  before: Int,
  after: Int,
  whole: Int,
) {
  require top >= 0, bottom > 0, whole >= 0, after * bottom == before * top, term.hold(before, whole)
  require next.low.value() * bottom <= term.low.value() * top
  require term.high.value() * top <= next.high.value() * bottom
  claim next.hold(after, whole)

  prove next.low.value() * bottom * whole <= term.low.value() * whole * top <= after * bottom
  prove after * bottom <= term.high.value() * whole * top <= next.high.value() * bottom * whole
}

// Once the chances have begun to fall, they keep falling.
proof fn rest_is_less(defective: Int, sound: Int, size: Int, found: Int) {
  spec fewest = max(size - sound, 0)

  require sound >= 0, fewest <= found <= min(size, defective)
  require found == fewest
    or found * (sound - size + found) <= (size - found + 1) * (defective - found + 1)
  decreases found

  claim orders_below(defective, sound, size, found)
    <= (found - fewest) * orders_finding(defective, sound, size, found)

  if found == fewest {
    none_below(defective, sound, size, found)
  } else {
    rest_is_less(defective, sound, size, found - 1)
    finding_step(defective, sound, size, found)
    falls(
      orders_finding(defective, sound, size, found),
      orders_finding(defective, sound, size, found - 1),
      found * (sound - size + found),
      (size - found + 1) * (defective - found + 1),
      found - fewest,
    )
  }
}

proof fn falls(before: Int, after: Int, top: Int, bottom: Int, count: Int) {
  require before >= 0, top <= bottom, bottom > 0, after * bottom == before * top, count >= 0
  claim count * after <= count * before
}

proof fn rest_is_bounded(rest: Int, count: Int, last: Int, unit: Int, most: Int, whole: Int) {
  require count >= 0, unit > 0, rest <= count * last, last * unit <= most * whole
  claim rest * unit <= most * count * whole
}

spec fn is_least_share(share: Int, one: Int, part: Tail, other: Tail) -> Bool {
  share == 0
    or (share > 0
      and part.low.value() > 0
      and other.high is some(most)
      and share * (part.low.value() + most.value()) <= part.low.value() * one)
}

proof fn share_is_least(
  share: Int,
  one: Int,
  part: Tail,
  in_part: Int,
  other: Tail,
  in_other: Int,
  unit: Int,
  whole: Int,
) {
  require one > 0, unit > 0, in_part >= 0, in_other >= 0, is_least_share(share, one, part, other)
  require part.holds(in_part * unit, whole), other.holds(in_other * unit, whole)
  claim share * (in_part + in_other) <= in_part * one

  if share > 0 and other.high is some(high) {
    least = part.low.value()
    most = high.value()
    prove least * in_other <= most * in_part
  }
}
