test "a chance never rounds to impossible or to certain" {
  shown = [0, 1, 5, 12_345, 99_994, 99_995, 100_000].map(n => write(Fraction.of(n, 100_000), 2))
  expect shown == ["0%", "<0.01%", "0.01%", "12.35%", "99.99%", ">99.99%", "100%"]
}
