fn amount(text: Str) -> Amount { Amount.read(text) else panic("not an amount") }

// Rounded down, to the nearest, and up.
fn counts(text: Str, lot_size: Size) -> List<Size> {
  [Round.floor, :half_up, :ceiling].map(rounding => amount(text).to_count(lot_size, rounding))
}

test "a number without a percent sign is a count" {
  expect amount(each("10", "010", "+10")) == :count(10)
  expect amount(each("0", "-0")) == :count(0)
  expect amount("72057594037927936") == :count(1 << 56)
}

test "a percentage is written as it is for a risk" {
  expect counts(each("0.5%", ".5%", "00.500%"), 1000) == [5, 5, 5]
  expect counts(each("0%", "0.%"), 1000) == [0, 0, 0]
  expect counts(each("100%", "100.0%"), 1000) == [1000, 1000, 1000]
}

test "anything else is refused" {
  text = each(
    "",
    "0.01",
    "10.0",
    "-1",
    "1,000",
    "72057594037927937",
    "%",
    ".%",
    "-1%",
    "+1%",
    "5%%",
    "%5",
    "1e1%",
    "0.1.2%",
    "0,1%",
    " 5%",
    "5 %",
  )
  expect Amount.read(text) is none
}

test "an amount prints as it was written" {
  text = each("10", "0%", "0.65%", "150%")
  expect "{amount(text)}" == text
}

test "a percentage is exact, however long it is and however large the lot" {
  expect counts("7%", 100) == [7, 7, 7]
  expect counts("1%", 1050) == [10, 11, 11]
  expect counts("1.{"0".repeat(4998)}1%", 1000) == [10, 10, 11]
  expect counts("0.{"9".repeat(4999)}%", 1000) == [9, 10, 10]
  expect counts("100%", 1 << 56) == [1 << 56, 1 << 56, 1 << 56]
  expect counts("50%", (1 << 56) - 1) == [(1 << 55) - 1, 1 << 55, 1 << 55]
}

test "amounts are compared before they're rounded" {
  expect amount("50").is_below(amount("5%"), 1010) and amount("5%").is_below(amount("51"), 1010)
  expect not amount("5%").is_below(amount("5.0%"), 1010)
  expect amount("100%").fits(10) and not amount("100.01%").fits(10)
}
