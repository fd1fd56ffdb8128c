// What a written number means to its reader, and how to read and write one.
import big { Integer }

// The number `units / 10^places`.
pub spec data Numeral { units: Int, places: Int }

pub spec fn Numeral.scale(self) -> Int { Int(10).power(@places) }

pub spec fn Numeral.is_nearest_to(self, top: Int, bottom: Int) -> Bool {
  // A tie goes up.
  -bottom < 2 * (@units * bottom - top * @scale()) <= bottom
}

spec fn is_digits(text: [u8]) -> Bool {
  every c in text { '0' <= c <= '9' }
}

// Reads a number such as 12, 12.5, 12. or .5.
pub spec fn number_in(text: [u8]) -> Numeral? {
  (whole, after_point) = text.cut('.')
  decimals = after_point else []
  if whole.size + decimals.size == 0 or not is_digits(whole) or not is_digits(decimals) {
    return none
  }

  Numeral {
    units: value_of_digits(whole, 10) * Int(10).power(decimals.size)
      + value_of_digits(decimals, 10),
    places: decimals.size,
  }
}

// Reads a number, which counts hundredths if a percent sign follows it.
pub spec fn chance_in(text: [u8]) -> Numeral? {
  if not text.ends_with("%") { return number_in(text) }
  percent = number_in(text[..text.size - 1]) else return none
  Numeral { units: percent.units, places: percent.places + 2 }
}

// Reads a percentage such as 2.5%, or a decimal such as 0.025, as a Numeral's units and places.
pub fn parse(text: Str) -> (big.Nat, Size)? {
  claim if result is some((units, places)) {
    chance_in(text) == some(Numeral { units: units.value(), places })
  }

  claim if chance_in(text) is not none and text.size <= 5000 { result is not none }

  (whole, after_point) = text.trim_suffix("%").cut('.')
  decimals = after_point else ""
  proof digits_join(whole, decimals)
  digits = try big.Nat.parse_decimal("{whole}{decimals}")
  (digits, decimals.size + if text.ends_with("%") { 2 } else { 0 })
}

pub fn write(units: Integer, places: Size) -> Text {
  require units.sign() >= 0
  claim number_in(result) == some(Numeral { units: units.value(), places })

  digits = units.decimal().pad_start(places + 1, '0')
  point = digits.size - places
  proof padded_digits(units.value(), places + 1)
  proof point_reads_back(digits, point)
  if places == 0 { digits } else { "{digits[..point]}.{digits[point..]}" }
}

// Writes a chance as a percentage with `places` decimals, so `units` has two places more.
pub fn write_percent(units: Integer, places: Size) -> Text {
  require units.sign() >= 0
  claim chance_in(result) == some(Numeral { units: units.value(), places: places + 2 })

  "{write(units, places)}%"
}

proof fn padded_digits(number: Int, width: Int) {
  require number >= 0

  spec digits = decimal(number).pad_start(width, '0')
  claim is_digits(digits) and digits.size >= width and value_of_digits(digits, 10) == number

  zeros = width - decimal(number).char_count()
  zeros_are_zero(zeros)
  digits_join(repeated_byte('0', zeros), decimal(number))
}

proof fn zeros_are_zero(count: Int) { claim value_of_digits(repeated_byte('0', count), 10) == 0 }

proof fn point_reads_back(digits: [u8], point: Int) {
  require is_digits(digits), 0 < point <= digits.size

  spec units = value_of_digits(digits, 10)
  claim number_in(digits) == some(Numeral { units, places: 0 })
  claim number_in(digits[..point] + ['.'] + digits[point..])
    == some(Numeral { units, places: digits.size - point })

  // The digits on the two sides of the point make up the whole number.
  digits_join(digits[..point], digits[point..])
}

pub proof fn digits_join(left: [u8], right: [u8]) {
  decreases right.size
  claim value_of_digits(left + right, 10)
    == value_of_digits(left, 10) * Int(10).power(right.size) + value_of_digits(right, 10)

  if right.size > 0 { digits_join(left, right[..right.size - 1]) }
}
