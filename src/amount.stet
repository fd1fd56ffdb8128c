// A number of parts, given as a count or as a percentage of the lot.
part proofs/amount

import big
import ./fraction { Fraction }
import ./numeral { Numeral, chance_in }

// A percentage has `places` decimals, so 0.65% is `percentage(65, 2)`. It may be above 100%.
pub type Amount = count(Size) | percentage(units: big.Nat, places: Size)

pub Amount is Shown {
  fn text(self) -> Text {
    match self {
      :count(count) => "{count}"
      :percentage(units, places) => numeral.write_percent(units.to_integer(), places)
    }
  }
}

pub Amount is FromText {
  misfit = "must be a count from 0 to 2^56, or a percentage of the lot such as 4% or 0.65%"

  fn read(text: Str) -> Amount? {
    // The amount is exactly the number that was typed, and only a % makes it a percentage.
    claim if result is some(amount) { amount.is_written_as(text) }

    // Every count is taken, and so is every percentage unless it's very long.
    claim if parsed_int(text) is some(count) and 0 <= count <= 1 << 56 { result is not none }
    claim if text.ends_with("%") and chance_in(text) is not none and text.size <= 5000 {
      result is not none
    }

    if not text.ends_with("%") { return :count(try Size.of(try text.to_int())) }
    (units, places) = try numeral.parse(text)
    :percentage(units, places - 2)
  }
}

spec fn Amount.is_written_as(self, text: [u8]) -> Bool {
  match self {
    :count(count) => parsed_int(text) is some(typed) and typed == count
    :percentage(units, places) => text.ends_with("%")
      and chance_in(text) == some(Numeral { units: units.value(), places: places + 2 })
  }
}

// The amount is exactly `top / bottom` parts.
pub spec fn Amount.top(self, lot_size: Size) -> Int {
  opaque

  claim result >= 0

  match self {
    :count(count) => count
    :percentage(units, _) => units.value() * lot_size
  }
}

pub spec fn Amount.bottom(self) -> Int {
  opaque

  claim result > 0

  match self {
    :count(_) => 1
    :percentage(_, places) => Int(10).power(places + 2)
  }
}

pub spec fn Amount.is_less(self, other: Amount, lot_size: Size) -> Bool {
  @top(lot_size) * other.bottom() < other.top(lot_size) * @bottom()
}

pub spec fn Amount.rounded_down(self, lot_size: Size) -> Int {
  opaque

  claim result >= 0 and 0 <= @top(lot_size) - result * @bottom() < @bottom()

  @top(lot_size) / @bottom()
}

pub spec fn Amount.rounded_up(self, lot_size: Size) -> Int {
  opaque

  claim result >= 0 and 0 <= result * @bottom() - @top(lot_size) < @bottom()

  @top(lot_size).ceil_div(@bottom())
}

pub spec fn Amount.nearest(self, lot_size: Size) -> Int {
  opaque

  // A half goes up.
  claim -@bottom() < 2 * (result * @bottom() - @top(lot_size)) <= @bottom()

  (2 * @top(lot_size) + @bottom()) / (2 * @bottom())
}

// These two compare before rounding, which could put 5% below itself, or 100.01% within the lot.
pub fn Amount.is_below(self, other: Amount, lot_size: Size) -> Bool {
  claim result == @is_less(other, lot_size)
  claim if result { @rounded_down(lot_size) < other.rounded_up(lot_size) }

  @parts(lot_size).compare(other.parts(lot_size)) < 0
}

pub fn Amount.fits(self, lot_size: Size) -> Bool {
  claim result == (@rounded_up(lot_size) <= lot_size)

  @parts(lot_size).compare(Fraction.of(lot_size, 1)) <= 0
}

pub fn Amount.to_count(self, lot_size: Size, rounding: Round) -> Size {
  require @fits(lot_size)
  claim if rounding is :floor { result == @rounded_down(lot_size) }
  claim if rounding is :ceiling { result == @rounded_up(lot_size) }
  claim if rounding is :half_up { result == @nearest(lot_size) }

  parts = @parts(lot_size)
  fraction.divide(parts.top, parts.bottom, rounding).to_int() else panic("larger than the lot")
}

fn Amount.parts(self, lot_size: Size) -> Fraction {
  claim result.top.value() == @top(lot_size) and result.bottom.value() == @bottom()

  match self {
    :count(count) => Fraction.of(count, 1)
    :percentage(units, places) =>
      Fraction(units.to_integer().mul_int(lot_size), fraction.power_of_ten(places + 2))
  }
}
