import random
import tasks
import ./model
import ./plan { Stage }

// # The chances are right

test "every plan on every small lot agrees with inspecting each arrangement" {
  size = each(1..=7)
  for plan in model.all_plans(size) {
    for defective in 0..=size {
      lot = Lot { size, defective }
      tally = model.inspect_every_row(plan, size, defective)
      expect acceptance(plan, lot).compare(Fraction.of(tally.accepted, tally.rows)) == 0
      expect workload(plan, lot).compare(Fraction.of(tally.tested, tally.rows)) == 0
      expect can_accept(plan, lot) == (tally.accepted > 0)
      expect can_reject(plan, lot) == (tally.accepted < tally.rows)
    }
  }
}

// The orders with exactly `found` defective parts, by the textbook's formula.
fn plain_finding(defective: Int, sound: Int, size: Size, found: Size) -> Integer {
  places = draws.count(size, found).div_rem_truncated(draws.count(found, found))
    else panic("divided by zero")
  places.quotient.mul(draws.count(defective, found)).mul(draws.count(sound, size - found))
}

test "a plan that leaves many counts open agrees with adding up each finding" (seed: u64) {
  var rng = random.new(seed)
  size = 1 + rng.below(40)
  more = 1 + rng.below(40)
  accept = rng.below(size + 1) - 1
  reject = accept + 2 + rng.below(size - accept)
  in_all = reject - 1 + rng.below(size + more - reject + 1)
  plan = Plan { first: Stage { size, accept, reject }, second: Stage.final(more, in_all) }
  lot_size = size + more + rng.below([1, 50, 1 << 55][rng.below(3)])
  lot = Lot { size: lot_size, defective: rng.below([size + more, lot_size][rng.below(2)] + 1) }

  var accepting = Integer.from_int(0)
  for found in 0..reject {
    openings = plain_finding(lot.defective, lot.sound(), size, found)
    for later in 0..=more {
      if found > accept and found + later > in_all { break }
      endings = plain_finding(lot.defective - found, lot.sound() - (size - found), more, later)
      accepting = accepting.add(openings.mul(endings))
    }
  }

  expect acceptance(plan, lot).compare(Fraction(accepting, draws.count(lot_size, size + more))) == 0
}

test "a worse lot is never accepted more often" {
  plan = Plan { first: Stage { size: 12, accept: 0, reject: 4 }, second: Stage.final(20, 5) }
  var before = Fraction.of(1, 1)
  for defective in 0..=50 {
    chance = acceptance(plan, Lot { size: 50, defective })
    expect chance.compare(before) <= 0
    before = chance
  }

  expect before.top.is_zero()
}

test "testing the whole lot leaves nothing to chance" {
  plan = Plan { first: Stage { size: 300, accept: -1, reject: 8 }, second: Stage.final(700, 7) }
  expect acceptance(plan, Lot { size: 1000, defective: 7 }).complement().top.is_zero()
  expect acceptance(plan, Lot { size: 1000, defective: 8 }).top.is_zero()
}

// # Huge plans are quick where their sums can be short

test "what's impossible or certain needs no sums, however large the plan" {
  plan = Plan { first: Stage.final(600_000_000, 200_000_000) }
  expect acceptance(plan, Lot { size: 1_000_000_000, defective: 200_000_000 })
    .complement().top
    .is_zero()
  expect acceptance(plan, Lot { size: 1_000_000_000, defective: 600_000_001 }).top.is_zero()
}

test "a huge sample is quick to judge if the lot has few defects" {
  plan = Plan {
    first: Stage { size: 100_000_000, accept: 0, reject: 2 },
    second: Stage.final(800_000_000, 1),
  }

  // Two defects are accepted if both miss the first sample, or one hits it and one stays unsampled.
  accepted = 900_000_000 * 899_999_999 + 2 * 100_000_000 * 100_000_000
  lot = Lot { size: 1_000_000_000, defective: 2 }
  expect acceptance(plan, lot).compare(Fraction.of(accepted, 1_000_000_000 * 999_999_999)) == 0
  expect workload(plan, Lot { ..lot, defective: 1 }).compare(Fraction.of(180_000_000, 1)) == 0
}

// Each sample, and the rest of the lot, is anything from a few parts to 2^54.
test "any plan is quick to judge if the lot has few sound parts" (seed: u64) {
  var rng = random.new(seed)
  size = 50 + rng.below(1 << rng.below(55))
  more = 1 + rng.below(1 << rng.below(55))
  lot_size = size + more + rng.below(1 << rng.below(55))
  reject = size + 1 - rng.below(20)
  first = Stage { size, accept: reject - 2 - rng.below(20), reject }
  last_accept = max(size + more - 1 - rng.below(40), reject - 1)
  plan = Plan { first, second: Stage.final(more, last_accept) }
  lot = Lot { size: lot_size, defective: lot_size - rng.below(41) }
  tasks.isolated(limits: tasks.Limits { cpu: :total(1s), memory: 1 << 20 }, () => {
    expect acceptance(plan, lot).compare(Fraction.of(1, 1)) <= 0
    expect workload(plan, lot).compare(Fraction.of(size + more, 1)) <= 0
  })
}
