import ./model
import ./plan { Stage }

test "every plan on every small lot agrees with inspecting each arrangement" {
  size = each(1..=7)
  for plan in model.all_plans(size) {
    for defective in 0..=size {
      lot = Lot { size, defective }
      tally = model.inspect_every_row(plan, size, defective)
      expect acceptance(plan, lot).compare(Fraction.of(tally.accepted, tally.rows)) == 0
      expect workload(plan, lot).compare(Fraction.of(tally.tested, tally.rows)) == 0
    }
  }
}

test "a worse lot is never accepted more often" {
  plan = Plan { first: Stage { size: 12, accept: 0, reject: 4 }, second: Stage.final(20, 5) }
  var before = Fraction.of(1, 1)
  for defective in 0..=50 {
    chance = acceptance(plan, Lot { size: 50, defective })
    expect chance.compare(before) <= 0
    before = chance
  }

  expect before.top.is_zero()
}

test "testing the whole lot leaves nothing to chance" {
  plan = Plan { first: Stage { size: 300, accept: -1, reject: 8 }, second: Stage.final(700, 7) }
  expect acceptance(plan, Lot { size: 1000, defective: 7 }).complement().top.is_zero()
  expect acceptance(plan, Lot { size: 1000, defective: 8 }).top.is_zero()
}

test "a huge sample is quick to judge if the lot has few defects" {
  plan = Plan {
    first: Stage { size: 100_000_000, accept: 0, reject: 2 },
    second: Stage.final(800_000_000, 1),
  }

  // Two defects are accepted if both miss the first sample, or one hits it and one stays unsampled.
  accepted = 900_000_000 * 899_999_999 + 2 * 100_000_000 * 100_000_000
  lot = Lot { size: 1_000_000_000, defective: 2 }
  expect acceptance(plan, lot).compare(Fraction.of(accepted, 1_000_000_000 * 999_999_999)) == 0
  expect workload(plan, Lot { ..lot, defective: 1 }).compare(Fraction.of(180_000_000, 1)) == 0
}
