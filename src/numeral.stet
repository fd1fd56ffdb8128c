// What a written number means to its reader, and how to read and write one.
part proofs/numeral

import big { Integer }

// The number `units / 10^places`.
pub spec data Numeral { units: Int, places: Int }

pub spec fn Numeral.scale(self) -> Int { Int(10).power(@places) }

pub spec fn Numeral.is_nearest_to(self, top: Int, bottom: Int) -> Bool {
  // A tie goes up.
  -bottom < 2 * (@units * bottom - top * @scale()) <= bottom
}

spec fn is_digits(text: [u8]) -> Bool {
  every c in text { '0' <= c <= '9' }
}

// Reads a number such as 12, 12.5, 12. or .5.
pub spec fn number_in(text: [u8]) -> Numeral? {
  (whole, after_point) = text.cut('.')
  decimals = after_point else []
  if whole.size + decimals.size == 0 or not is_digits(whole) or not is_digits(decimals) {
    return none
  }

  Numeral {
    units: value_of_digits(whole, 10) * Int(10).power(decimals.size)
      + value_of_digits(decimals, 10),
    places: decimals.size,
  }
}

// Reads a number, which counts hundredths if a percent sign follows it.
pub spec fn chance_in(text: [u8]) -> Numeral? {
  if not text.ends_with("%") { return number_in(text) }
  percent = number_in(text[..text.size - 1]) else return none
  Numeral { units: percent.units, places: percent.places + 2 }
}

// Reads a percentage such as 2.5%, or a decimal such as 0.025, as a Numeral's units and places.
pub fn parse(text: Str) -> (big.Nat, Size)? {
  claim if result is some((units, places)) {
    chance_in(text) == some(Numeral { units: units.value(), places })
  }

  claim if chance_in(text) is not none and text.size <= 5000 { result is not none }

  (whole, after_point) = text.trim_suffix("%").cut('.')
  decimals = after_point else ""
  proof digits_join(whole, decimals)
  digits = try big.Nat.parse_decimal("{whole}{decimals}")
  (digits, decimals.size + if text.ends_with("%") { 2 } else { 0 })
}

pub fn write(units: Integer, places: Size) -> Text {
  require units.sign() >= 0
  claim number_in(result) == some(Numeral { units: units.value(), places })

  digits = units.decimal().pad_start(places + 1, '0')
  point = digits.size - places
  proof padded_digits(units.value(), places + 1)
  proof point_reads_back(digits, point)
  if places == 0 { digits } else { "{digits[..point]}.{digits[point..]}" }
}

// Writes a chance as a percentage with `places` decimals, so `units` has two places more.
pub fn write_percent(units: Integer, places: Size) -> Text {
  require units.sign() >= 0
  claim chance_in(result) == some(Numeral { units: units.value(), places: places + 2 })

  "{write(units, places)}%"
}
