test "the counts agree with listing every pattern" {
  first = each(0..=5)
  second = each(0..=4)
  low = each(0..=first + 1)
  high = each(low..=first + 2)
  var expected = List.filled(first + second + 2, 0)
  for pattern in 0..1 << (first + second) {
    in_first = Int(u64(pattern % (1 << first)).count_ones())
    if low <= in_first < high { expected[Int(u64(pattern).count_ones())] += 1 }
  }

  var counter = Counter(Samples { first, second, low, high })
  for count in expected {
    expect counter.count.to_int() == count
    counter.advance()
  }
}
