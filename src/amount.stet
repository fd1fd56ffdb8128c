// A number of parts, given as a count or as a percentage of the lot.
import big
import ./fraction { Fraction }
import ./numeral

// A percentage has `places` decimals, so 0.65% is `percentage(65, 2)`. It may be above 100%.
pub type Amount = count(Size) | percentage(units: big.Nat, places: Size)

pub Amount is Shown {
  fn text(self) -> Text {
    match self {
      :count(count) => "{count}"
      :percentage(units, places) => numeral.write_percent(units.to_integer(), places)
    }
  }
}

pub Amount is FromText {
  misfit = "must be a count from 0 to 2^56, or a percentage of the lot such as 4% or 0.65%"

  fn read(text: Str) -> Amount? {
    if not text.ends_with("%") { return :count(try Size.of(try text.to_int())) }
    (units, places) = try numeral.parse(text)
    :percentage(units, places - 2)
  }
}

// The amount is exactly `top / bottom` parts.
spec fn Amount.top(self, lot_size: Size) -> Int {
  match self {
    :count(count) => count
    :percentage(units, _) => units.value() * lot_size
  }
}

spec fn Amount.bottom(self) -> Int {
  claim result > 0

  match self {
    :count(_) => 1
    :percentage(_, places) => Int(10).power(places + 2)
  }
}

pub spec fn Amount.rounded_down(self, lot_size: Size) -> Int { @top(lot_size) / @bottom() }

pub spec fn Amount.rounded_up(self, lot_size: Size) -> Int { @top(lot_size).ceil_div(@bottom()) }

// These two compare before rounding, which could put 5% below itself, or 100.01% within the lot.
pub fn Amount.is_below(self, other: Amount, lot_size: Size) -> Bool {
  @parts(lot_size).compare(other.parts(lot_size)) < 0
}

pub fn Amount.fits(self, lot_size: Size) -> Bool {
  @parts(lot_size).compare(Fraction.of(lot_size, 1)) <= 0
}

pub fn Amount.to_count(self, lot_size: Size, rounding: Round) -> Size {
  require @fits(lot_size)

  parts = @parts(lot_size)
  count = parts.top.div_rounded(parts.bottom, rounding) else panic("divided by zero")
  count.to_int() else panic("larger than the lot")
}

fn Amount.parts(self, lot_size: Size) -> Fraction {
  match self {
    :count(count) => Fraction.of(count, 1)
    :percentage(units, places) =>
      Fraction(units.to_integer().mul_int(lot_size), fraction.power_of_ten(places + 2))
  }
}
