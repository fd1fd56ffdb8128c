import ./fraction { Fraction }
import ./model

pub fn expect_bounded(near: Bounds, one: Integer, exact: Fraction) {
  expect near.high.compare(near.low.add_int(10_000)) <= 0
  expect Fraction(near.low, one).compare(exact) <= 0
    and exact.compare(Fraction(near.high, one)) <= 0
}

test "the bounds are close, and hold, for every plan on a small lot" {
  lot = Lot { size: 7, defective: each(0..=7) }
  one = scale(lot.size, 2)
  for plan in model.all_plans(7) {
    tally = model.inspect_every_row(plan, lot.size, lot.defective)
    expect_bounded(acceptance(plan, lot, one), one, Fraction.of(tally.accepted, tally.rows))
    expect_bounded(workload(plan, lot, one), one, Fraction.of(tally.tested, tally.rows))
  }
}
