import ./helpers { limit_of }

test "a limit is read exactly, as a percentage or a decimal" {
  expect limit_of(each("2.5%", "0.025", ".025", "2.500%")).chance.compare(Fraction.of(1, 40)) == 0
  expect limit_of(each("0", "0%", "0.0")).chance.top.is_zero()
  expect limit_of("0.04999999999999999999999").chance.compare(Fraction.of(1, 20)) < 0
}

test "a limit prints as a percentage, with all of its digits" {
  shown = ["5%", "0.1", "0", ".00125", "99.9%"].map(text => "{limit_of(text)}")
  expect shown == ["5%", "10%", "0%", "0.125%", "99.9%"]
}

test "anything else is refused" {
  text = each("", "%", ".", "5", "1", "100%", "-1%", "+1%", "5%%", "1e-3", "0.1.2", "0,1", " 5%")
  expect RiskLimit.parse(text) is none
}
