part of numeral

proof fn padded_digits(number: Int, width: Int) {
  require number >= 0

  spec digits = decimal(number).pad_start(width, '0')
  claim is_digits(digits) and digits.size >= width and value_of_digits(digits, 10) == number

  zeros = width - decimal(number).char_count()
  zeros_are_zero(zeros)
  digits_join(repeated_byte('0', zeros), decimal(number))
}

proof fn zeros_are_zero(count: Int) { claim value_of_digits(repeated_byte('0', count), 10) == 0 }

proof fn point_reads_back(digits: [u8], point: Int) {
  require is_digits(digits), 0 < point <= digits.size

  spec units = value_of_digits(digits, 10)
  claim number_in(digits) == some(Numeral { units, places: 0 })
  claim number_in(digits[..point] + ['.'] + digits[point..])
    == some(Numeral { units, places: digits.size - point })

  // The digits on the two sides of the point make up the whole number.
  digits_join(digits[..point], digits[point..])
}

pub proof fn digits_join(left: [u8], right: [u8]) {
  decreases right.size
  claim value_of_digits(left + right, 10)
    == value_of_digits(left, 10) * Int(10).power(right.size) + value_of_digits(right, 10)

  if right.size > 0 { digits_join(left, right[..right.size - 1]) }
}
