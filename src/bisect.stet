// Finds the first number in `low..=high` that passes a test, if every later one passes too. Its
// steps double from `low`, so it's quickest when the answer is near there.
//
// Whatever the test does, it has failed for the number just before the result, unless the result is
// `low`. If the result is none, it has failed for `high`, unless the range is empty.
pub fn first_where(low: Int, high: Int, passes: pure fn(Int) -> Bool) -> Int? {
  claim if result is some(n) {
    low <= n <= high and passes(n) and (n == low or not passes(n - 1))
  }

  claim if result is none { high < low or not passes(high) }

  if high < low { return none }
  var failed = low - 1, passed = low, step = 1
  while not passes(passed) {
    invariant step >= 1 and low - 1 <= failed < passed <= high
    invariant failed == low - 1 or not passes(failed)

    if passed == high { return none }
    failed = passed
    passed = min(passed + step, high)
    step *= 2
  }

  while passed - failed > 1 {
    invariant low - 1 <= failed < passed <= high and passes(passed)
    invariant failed == low - 1 or not passes(failed)

    middle = failed + (passed - failed) / 2
    if passes(middle) { passed = middle } else { failed = middle }
  }

  passed
}

test "it finds the first number that passes" (low: i8, high: i8, first: i8) {
  expected = max(low, first)
  expect first_where(low, high, n => n >= first)
    == if expected <= high { Int(expected) } else { none }
}
