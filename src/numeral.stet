// What a written number means to its reader. Claims use this, and none of it is run.

// The number `units / 10^places`.
pub spec data Numeral { units: Int, places: Int }

pub spec fn Numeral.scale(self) -> Int { Int(10).power(@places) }

spec fn is_digits(text: [u8]) -> Bool {
  every c in text { '0' <= c <= '9' }
}

// Reads a number such as 12, 12.5, 12. or .5.
pub spec fn number_in(text: [u8]) -> Numeral? {
  (whole, after_point) = text.cut('.')
  decimals = after_point else []
  if whole.size + decimals.size == 0 or not is_digits(whole) or not is_digits(decimals) {
    return none
  }

  Numeral {
    units: value_of_digits(whole, 10) * Int(10).power(decimals.size)
      + value_of_digits(decimals, 10),
    places: decimals.size,
  }
}

// Reads a number, which counts hundredths if a percent sign follows it.
pub spec fn chance_in(text: [u8]) -> Numeral? {
  if not text.ends_with("%") { return number_in(text) }
  percent = number_in(text[..text.size - 1]) else return none
  Numeral { units: percent.units, places: percent.places + 2 }
}

pub proof fn digits_join(left: [u8], right: [u8]) {
  decreases right.size
  claim value_of_digits(left + right, 10)
    == value_of_digits(left, 10) * Int(10).power(right.size) + value_of_digits(right, 10)

  if right.size > 0 { digits_join(left, right[..right.size - 1]) }
}
