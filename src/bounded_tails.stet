// Bounds the chance that a sample has fewer defective parts than some limit.
//
// It adds up the chances of the counts on each side of the limit, as multiples of the limit's own,
// and stops once the rest can't matter. That takes a few steps if the answer is plainly 0 or 100%,
// and otherwise about as many as the square root of the sample's size.
part proofs/bounded_tails

import big { Integer }
import ./bounds { Bounds }
import ./draws { orders, orders_below, orders_finding }
import ./fraction { divide }
import ./lot { Lot }
import ./mirror

// The chance that a sample has fewer than `limit` defective parts, where `one` stands for 100%.
pub fn chance_below(lot: Lot, size: Size, limit: Int, one: Integer) -> Bounds {
  require size <= lot.size, one.sign() > 0
  spec below = orders_below(lot.defective, lot.sound(), size, limit)
  claim result.hold(below * one.value(), orders(lot.size, size))
  claim result.low.value() >= 0

  proof draws.below_mirrors(lot.defective, lot.sound(), size, limit)
  if limit <= lot.fewest_defects_in(size) {
    proof none_below(lot.defective, lot.sound(), size, limit)
    return Bounds.zero()
  }

  if limit > lot.most_defects_in(size) { return Bounds.exactly(one) }

  // With this many more digits, the rounding in all of the terms adds up to only a few units.
  unit = one.mul_int(size + 1)
  fewer = tail(lot, size, limit, unit)
  others = tail(mirror.of_lot(lot), size, size - limit, unit).add(unit)
  low = least_share(fewer, others, one)
  high = one.sub(least_share(others, fewer, one))

  spec at_limit = orders_finding(lot.defective, lot.sound(), size, limit)
  spec above = orders_below(lot.sound(), lot.defective, size, size + 1 - limit)
  proof draws.finding_mirrors(lot.defective, lot.sound(), size, limit)
  proof draws.below_grows(lot.defective, lot.sound(), size, 0, limit)
  proof draws.below_grows(lot.sound(), lot.defective, size, 0, size + 1 - limit)
  proof share_is_least(
    low.value(),
    one.value(),
    fewer,
    below,
    others,
    above,
    unit.value(),
    at_limit,
  )
  proof share_is_least(
    one.value() - high.value(),
    one.value(),
    others,
    above,
    fewer,
    below,
    unit.value(),
    at_limit,
  )
  Bounds { low, high }
}

// Like Bounds, but with no upper one for a sum that dwarfs the other tail.
data Tail { low: Integer, high: Integer? }

spec fn Tail.holds(self, top: Int, bottom: Int) -> Bool {
  0 <= @low.value()
    and @low.value() * bottom <= top
    and (if @high is some(high) { 0 <= high.value() and top <= high.value() * bottom })
}

fn Tail.add(self, term: Integer) -> Tail {
  Tail { low: @low.add(term), high: @high.map(high => high.add(term)) }
}

// The least that `part` can be of both tails together.
fn least_share(part: Tail, other: Tail, one: Integer) -> Integer {
  claim if part.low.value() >= 0
      and one.value() > 0
      and (if other.high is some(most) { most.value() >= 0 }) {
    is_least_share(result.value(), one.value(), part, other)
  }

  most = other.high else return Integer.from_int(0)
  if part.low.is_zero() { return Integer.from_int(0) }
  divide(part.low.mul(one), part.low.add(most), :floor)
}

// The chance of fewer than `from` defective parts, where `unit` stands for that of exactly `from`.
fn tail(lot: Lot, size: Size, from: Size, unit: Integer) -> Tail {
  require lot.fewest_defects_in(size) <= from <= lot.most_defects_in(size), unit.sign() > 0
  spec at_start = orders_finding(lot.defective, lot.sound(), size, from)
  spec below = orders_below(lot.defective, lot.sound(), size, from)
  claim result.holds(below * unit.value(), at_start)

  (defective, sound) = (lot.defective, lot.sound())
  fewest = lot.fewest_defects_in(size)

  // Whichever tail doesn't hold the likeliest count is at most `size + 1` units, so this dwarfs it.
  plenty = unit.mul(unit)
  var sum = Bounds.zero(), term = Bounds.exactly(unit), found: Size = from
  while found > fewest {
    invariant 0 <= term.low.value()
      and 0 <= term.high.value()
      and 0 <= sum.low.value()
      and 0 <= sum.high.value()

    // The term is the chance of `found`, and the sum is that of the counts from there up to `from`.
    invariant term.hold(orders_finding(defective, sound, size, found) * unit.value(), at_start)
    invariant sum.hold(
      (below - orders_below(defective, sound, size, found)) * unit.value(),
      at_start,
    )

    proof draws.below_grows(defective, sound, size, 0, found)
    if sum.low.compare(plenty) > 0 { return Tail { low: sum.low, high: none } }

    // The next count's chance is `top / bottom` times this one's.
    top = i128(found) * (sound - size + found)
    bottom = i128(size - found + 1) * (defective - found + 1)
    if term.low.is_zero() and top <= bottom { break }
    next = term.product(Bounds.exactly(Integer.from_i128(top)), Integer.from_i128(bottom))
    proof finding_step(defective, sound, size, found)
    proof term_follows(
      term,
      next,
      top,
      bottom,
      orders_finding(defective, sound, size, found) * unit.value(),
      orders_finding(defective, sound, size, found - 1) * unit.value(),
      at_start,
    )
    term = next
    sum = sum.add(term)
    found -= 1
  }

  // No count that's left is likelier than the last.
  proof rest_is_less(defective, sound, size, found)
  proof rest_is_bounded(
    orders_below(defective, sound, size, found),
    found - fewest,
    orders_finding(defective, sound, size, found),
    unit.value(),
    term.high.value(),
    at_start,
  )
  Tail { low: sum.low, high: sum.high.add(term.high.mul_int(found - fewest)) }
}
