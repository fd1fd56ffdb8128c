// Exact fractions. They aren't reduced, so compare them with `compare` and not with `==`.
part proofs/fraction

import big { Integer }
import ./numeral { Numeral, number_in }

pub type Fraction { pub readonly top: Integer, pub readonly bottom: Integer }
  claim @bottom.value() > 0

pub fn Fraction.new(take top: Integer, take bottom: Integer) -> Fraction {
  require bottom.sign() > 0
  claim result.top.value() == top.value() and result.bottom.value() == bottom.value()

  Fraction { top, bottom }
}

pub fn Fraction.of(top: Int, bottom: Int) -> Fraction {
  Fraction(Integer.from_int(top), Integer.from_int(bottom))
}

// Whether this fraction has the value `top / bottom`.
pub spec fn Fraction.equals(self, top: Int, bottom: Int) -> Bool {
  bottom > 0 and @top.value() * bottom == top * @bottom.value()
}

// Returns -1, 0 or 1, as this fraction is less than, equal to or greater than the other.
pub fn Fraction.compare(self, other: Fraction) -> Int {
  spec left = @top.value() * other.bottom.value()
  spec right = other.top.value() * @bottom.value()
  claim result == if left < right { -1 } else if left == right { 0 } else { 1 }

  @top.mul(other.bottom).compare(other.top.mul(@bottom))
}

// One minus this fraction.
pub fn Fraction.complement(self) -> Fraction {
  claim result.top.value() == @bottom.value() - @top.value()
  claim result.bottom.value() == @bottom.value()

  Fraction(@bottom.sub(@top), @bottom)
}

pub fn Fraction.add(self, other: Fraction) -> Fraction {
  Fraction(@top.mul(other.bottom).add(other.top.mul(@bottom)), @bottom.mul(other.bottom))
}

pub fn Fraction.to_float(self) -> F64 {
  @top.divide_to_float(@bottom) else panic("too large for a float")
}

pub fn divide(top: Integer, bottom: Integer, rounding: Round) -> Integer {
  top.div_rounded(bottom, rounding) else panic("divided by zero")
}

pub fn power_of_ten(exponent: Size) -> Integer {
  claim result.value() == Int(10).power(exponent)

  proof powers_agree(exponent)
  Integer.from_int(10).pow(exponent)
}

// The nearest number with this many decimals, without its point.
pub fn Fraction.rounded(self, places: Size) -> Integer {
  require @top.sign() >= 0
  claim Numeral { units: result.value(), places }.is_nearest_to(@top.value(), @bottom.value())
  claim result.value() >= 0

  divide(@top.mul(power_of_ten(places)), @bottom, :half_up)
}

pub fn Fraction.to_fixed(self, places: Size) -> Text {
  claim number_in(result) is some(shown)
    and shown.places == places
    and shown.is_nearest_to(@top.value(), @bottom.value())

  numeral.write(@rounded(places), places)
}

expect Fraction.of(2, 3).to_fixed(2) == "0.67"
expect Fraction.of(1, 800).to_fixed(4) == "0.0013"
expect Fraction.of(1999, 20).to_fixed(1) == "100.0"
expect Fraction.of(7, 1).to_fixed(0) == "7"
