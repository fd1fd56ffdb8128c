import ./plan { Stage }

// One part from a lot of 20, which has a 5% chance of being defective in a good lot, and a 10%
// chance of being sound in a bad one.
const one_part = Plan { first: Stage.final(1, 0) }

fn terms(supplier: Str, buyer: Str, max_sample: Size = 20) -> Terms {
  supplier_limit = RiskLimit.parse(supplier) else panic("not a limit")
  buyer_limit = RiskLimit.parse(buyer) else panic("not a limit")
  Terms { lot_size: 20, good: 1, bad: 18, supplier_limit, buyer_limit, max_sample }
}

test "a risk may be exactly at its limit" { expect terms("5%", "10%").objection(one_part) is none }

test "a risk may not be over its limit, even by less than a float can show" {
  expect terms("4.999999999999999999999999%", "10%").objection(one_part) == :too_strict
  expect terms("5%", "9.999999999999999999999999%").objection(one_part) == :too_lenient
}

test "both samples together have to fit the sample limit and the lot" {
  first = Stage { size: 5, accept: 1, reject: 3 }
  expect terms("5%", "10%", 10).objection(Plan { first, second: Stage.final(5, 2) }) is none
  expect terms("5%", "10%", 10).objection(Plan { first, second: Stage.final(6, 2) }) == :too_large
  expect terms("5%", "10%", 99).objection(Plan { first, second: Stage.final(16, 2) }) == :too_large
}
