// Two whole numbers that a quotient is sure to lie between. They stay short, however long the
// quotient's own top and bottom are, since each operation rounds them outward.
part proofs/bounds

import big { Integer }
import ./fraction { Fraction, divide }
import ./numeral { Numeral }

pub data Bounds { low: Integer, high: Integer }

// Whether `top / bottom` is within the bounds.
pub spec fn Bounds.hold(self, top: Int, bottom: Int) -> Bool {
  @low.value() * bottom <= top <= @high.value() * bottom
}

pub fn Bounds.exactly(number: Integer) -> Bounds { Bounds { low: number, high: number } }

pub fn Bounds.zero() -> Bounds { Bounds.exactly(Integer.from_int(0)) }

// The closest bounds on the fraction, where `one` stands for 1.
pub fn Bounds.around(exact: Fraction, one: Integer) -> Bounds {
  claim result.hold(exact.top.value() * one.value(), exact.bottom.value())

  top = exact.top.mul(one)
  Bounds { low: divide(top, exact.bottom, :floor), high: divide(top, exact.bottom, :ceiling) }
}

pub fn Bounds.add(self, other: Bounds) -> Bounds {
  Bounds { low: @low.add(other.low), high: @high.add(other.high) }
}

pub fn Bounds.sub(self, other: Bounds) -> Bounds {
  Bounds { low: @low.sub(other.high), high: @high.sub(other.low) }
}

pub fn Bounds.mul_int(self, factor: Size) -> Bounds {
  Bounds { low: @low.mul_int(factor), high: @high.mul_int(factor) }
}

// Whether all that's within these bounds is less than all that's within the others.
pub fn Bounds.is_below(self, other: Bounds) -> Bool { @high.compare(other.low) < 0 }

// The closer of each bound, where both are for the same quotient.
pub fn Bounds.within(self, other: Bounds) -> Bounds {
  Bounds {
    low: if @low.compare(other.low) >= 0 { @low } else { other.low },
    high: if @high.compare(other.high) <= 0 { @high } else { other.high },
  }
}

// The product of two quotients that aren't negative, divided by `divisor`.
pub fn Bounds.product(self, other: Bounds, divisor: Integer) -> Bounds {
  require divisor.sign() > 0
  claim result.is_product(self, other, divisor.value())
  claim if @low.value() >= 0 and other.low.value() >= 0 { result.low.value() >= 0 }

  Bounds {
    low: divide(@low.mul(other.low), divisor, :floor),
    high: divide(@high.mul(other.high), divisor, :ceiling),
  }
}

pub spec fn Bounds.is_product(self, a: Bounds, b: Bounds, divisor: Int) -> Bool {
  @low.value() * divisor <= a.low.value() * b.low.value()
    and a.high.value() * b.high.value() <= @high.value() * divisor
}

// Like `Fraction.rounded`, for a number that isn't negative, and where `one` stands for 1. Returns
// none if the two bounds round differently.
pub fn Bounds.rounded(self, one: Integer, places: Size) -> Integer? {
  require one.sign() > 0
  claim if result is some(units) {
    @round_to(Numeral { units: units.value(), places }, one.value())
  }

  least = if @low.sign() < 0 { Integer.from_int(0) } else { @low }
  units = Fraction(least, one).rounded(places)
  if units.compare(Fraction(@high, one).rounded(places)) == 0 { units } else { none }
}

pub spec fn Bounds.round_to(self, shown: Numeral, one: Int) -> Bool {
  shown.is_nearest_to(max(@low.value(), 0), one) and shown.is_nearest_to(@high.value(), one)
}
