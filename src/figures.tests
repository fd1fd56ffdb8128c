import random
import ./bounded_chances { expect_bounded }
import ./plan { Stage }

// The plans are just large enough to be bounded, and their numbers are near the likeliest counts.
test "a large plan's figures are those that the exact values give" (seed: u64) {
  set_time_limit(120s)
  var rng = random.new(seed)
  size = 1 + rng.below(6500)
  more = 6501 - size
  lot_size = 500_000 + rng.below(1 << rng.below(40))
  lot = Lot { size: lot_size, defective: lot_size / (10 + rng.below(60)) }
  accept = max(size * lot.defective / lot_size - rng.below(30), -1)
  first = Stage { size, accept, reject: min(accept + 2 + rng.below(30), size + 1) }
  in_all = max(6501 * lot.defective / lot_size - 50 + rng.below(100), first.reject - 1)
  plan = Plan { first, second: Stage.final(more, in_all) }
  expect is_worth_bounding(plan, lot, 3)

  exact = exact_chances.acceptance(plan, lot)
  one = scale(lot.size, 3)
  expect_bounded(bounded_chances.acceptance(plan, lot, one), one, exact)
  expect write_acceptance(plan, lot, 3) == percent.write(exact, 3)
  expect write_rejection(plan, lot, 3) == percent.write(exact.complement(), 3)
  expect write_workload(plan, lot) == exact_chances.workload(plan, lot).to_fixed(1)
  nearest = Fraction(exact.rounded(5), fraction.power_of_ten(5))
  expect compare(plan, lot, nearest, 3) == exact.compare(nearest)
}

// The first part is sound in just 1 of 32 such lots, and the second sample all but never accepts.
test "a chance that no bounds can tell from a limit, or from a half, is worked out in full" {
  plan = Plan { first: Stage { size: 1, accept: 0, reject: 2 }, second: Stage.final(7000, 1) }
  lot = Lot { size: 320_000, defective: 310_000 }
  expect compare(plan, lot, Fraction.of(1, 32), 3) == 1
  expect write_acceptance(plan, lot, 2) == "3.13%" and write_rejection(plan, lot, 2) == "96.87%"
}

test "a workload that's exactly between two tenths goes up" {
  plan = Plan { first: Stage { size: 1, accept: 0, reject: 2 }, second: Stage.final(3, 1) }
  expect write_workload(plan, Lot { size: 60, defective: 1 }) == "1.1"
}
