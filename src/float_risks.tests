import random
import tasks
import ./draws
import ./exact_chances
import ./fraction { Fraction }
import ./helpers { limit_at, limit_of }
import ./model
import ./notation
import ./opening { no_opening }
import ./plan { Plan, Stage }

fn outlook(plan: Plan, lot: Lot, limit: Str) -> Outlook {
  first = plan.first
  opening = if plan.second is none {
    no_opening
  } else {
    Opening { size: first.size, accept: first.accept, reject: first.reject }
  }

  Outlook(lot, opening, limit_of(limit))
}

fn ending(plan: Plan) -> Ending {
  Ending { total: plan.total_size(), accept: plan.last_stage().accept }
}

// A family's extremes needn't be valid plans, so this works out the chance for any five numbers.
fn exact_acceptance(lot: Lot, opening: Opening, ending: Ending) -> Fraction {
  Opening { size, accept, reject } = opening
  more = max(ending.total - size, 0)
  var below = draws.count_below(lot.defective, lot.sound(), size, accept + 1)
  var accepting = below.mul(draws.count(lot.size - size, more))
  for found in accept + 1..reject {
    up_to = draws.count_below(lot.defective, lot.sound(), size, found + 1)
    sound_left = lot.sound() - (size - found)
    endings = draws.count_below(lot.defective - found, sound_left, more, ending.accept - found + 1)
    accepting = accepting.add(up_to.sub(below).mul(endings))
    below = up_to
  }

  Fraction(accepting, draws.count(lot.size, size + more))
}

// # The estimates are close

// The error has to be far inside the margin, even for a very small chance.
fn is_close(estimate: F64, exact: Fraction) -> Bool {
  chance = exact.to_float()
  (estimate - chance).abs() <= chance * 1e-11 + 1e-60
}

fn expect_close(plan: Plan, lot: Lot) {
  exact = exact_chances.acceptance(plan, lot)
  estimate = outlook(plan, lot, "0.{"0".repeat(59)}1").estimate(ending(plan))
  expect is_close(estimate.accepted, exact)
  expect is_close(estimate.rejected, exact.complement())
}

test "the estimates are close for every plan on a small lot" {
  defective = each(0..=8)
  for plan in model.all_plans(8) { expect_close(plan, Lot { size: 8, defective }) }
}

test "the estimates are close for large plans and lots" {
  plan = notation.read(each("900:20", "400:6/14+700:23", "300:-/9+1:8"))
  size = each(1100, 5000, 1_000_000_000_000)
  expect_close(plan, Lot { size, defective: size * each(1, 20, 45, 150, 999) / 1000 })
}

test "a very small risk is close even if most of the lot is sampled" {
  plan = notation.read(each("600:5", "600:75", "100:-/60+500:75"))
  expect_close(plan, Lot { size: 1000, defective: 80 })
}

// # Just the right plans are ruled out

test "a risk that's exactly at its limit isn't ruled out" {
  plan = notation.read("1:0")
  defective = each(1..100)
  lot = Lot { size: 100, defective }
  expect not outlook(plan, lot, "{defective}%").surely_too_strict(ending(plan))
  expect not outlook(plan, lot, "{100 - defective}%").surely_too_lenient(ending(plan))
  expect outlook(plan, lot, "{defective - 1}.99%").surely_too_strict(ending(plan))
  expect outlook(plan, lot, "{99 - defective}.99%").surely_too_lenient(ending(plan))
}

test "a limit of zero rules out just the plans that can misjudge the lot" {
  lot = Lot { size: 7, defective: each(0..=7) }
  for plan in model.all_plans(7) {
    tally = model.inspect_every_row(plan, lot.size, lot.defective)
    expect outlook(plan, lot, "0").surely_too_lenient(ending(plan)) == (tally.accepted > 0)
    expect outlook(plan, lot, "0").surely_too_strict(ending(plan)) == (tally.accepted < tally.rows)
  }
}

fn exact_limit(risk: Fraction) -> RiskLimit? {
  limit = try limit_at(risk, 12)
  if limit.chance.compare(risk) == 0 { limit } else { none }
}

test "a limit that the first stage uses up rules out just the plans that add to its risk" {
  lot = Lot { size: each(5, 6, 8), defective: each(1..=4) }
  for plan in model.all_plans(lot.size) {
    Stage { size, accept, reject } = plan.first
    if plan.second is none { continue }
    accepted = exact_chances.acceptance(plan, lot)
    at_once = exact_acceptance(lot, Opening { size, accept, reject: accept + 1 }, ending(plan))
    if exact_limit(at_once) is some(limit) {
      expect Outlook(lot, Opening { size, accept, reject }, limit).surely_too_lenient(ending(plan))
        == (accepted.compare(at_once) > 0)
    }

    kept = exact_acceptance(lot, Opening { size, accept: reject - 1, reject }, ending(plan))
    if exact_limit(kept.complement()) is some(limit) {
      expect Outlook(lot, Opening { size, accept, reject }, limit).surely_too_strict(ending(plan))
        == (accepted.compare(kept) < 0)
    }
  }
}

// # `Outlook.is_safe`, which the search's proofs suppose

fn expect_safe(lot: Lot, opening: Opening, ending: Ending) {
  expect_safe_at(exact_acceptance(lot, opening, ending), lot, opening, ending)
}

// A coarse limit drops the most of the tails, and one that's all but exact leaves the least room.
fn expect_safe_at(accepted: Fraction, lot: Lot, opening: Opening, ending: Ending) {
  for places in [2, 12, 400] {
    if limit_at(accepted, places) is some(limit) {
      expect not Outlook(lot, opening, limit).surely_too_lenient(ending)
      expect not Outlook(lot, opening, limit).surely_too_lenient_at_once()
    }

    if opening.size <= ending.total and limit_at(accepted.complement(), places) is some(limit) {
      expect not Outlook(lot, opening, limit).surely_too_strict(ending)
    }
  }
}

test "on a small lot, no five numbers are ruled out by a limit that they meet" {
  lot = Lot { size: 5, defective: each(0..=5) }
  size = each(0..=5)
  for accept in -2..=6 {
    for reject in accept + 1..=7 {
      for total in 0..=5 {
        for last_accept in 0..=6 {
          expect_safe(lot, Opening { size, accept, reject }, Ending { total, accept: last_accept })
        }
      }
    }
  }
}

fn likeliest(lot: Lot, sample: Int) -> Int { Int(i128(sample) * lot.defective / lot.size) }

test "on a large lot, no five numbers are ruled out by a limit that they meet" (seed: u64) {
  var rng = random.new(seed)
  lot_size = 100 + rng.below(rng.choice([900, 100_000, 1 << 55]) else panic("no choices"))
  lot = Lot { size: lot_size, defective: rng.below(lot_size >> rng.below(7)) }
  total = rng.below(min(lot_size, 1000) + 1)
  size = rng.below(min(total + 20, lot_size))

  // The numbers are near the likeliest counts, or far out in their tails.
  reach = 2 << rng.below(7)
  accept = max(likeliest(lot, size) - reach + rng.below(2 * reach), -1)
  opening = Opening { size, accept, reject: accept + 1 + rng.below(20) }
  last_accept = max(likeliest(lot, total) - reach + rng.below(2 * reach), 0)
  expect_safe(lot, opening, Ending { total, accept: last_accept })
}

// Half of the lot is defective, so these risks run from about 1e-271 to below the smallest float.
test "a risk that's too near 0 or 100% for a float isn't ruled out by a limit that it meets" {
  lot = Lot { size: 1 << 40, defective: 1 << 39 }
  ending = Ending { total: 900 + 10 * each(0..=20), accept: 0 }
  expect_safe(lot, no_opening, ending)
}

// Each sample, and the rest of the lot, is anything from a few parts to 2^54.
test "with few defects, the estimates for any plan are close, safe and cheap" (seed: u64) {
  var rng = random.new(seed)
  size = 1 + rng.below(1 << rng.below(55))
  more = 1 + rng.below(1 << rng.below(55))
  lot_size = size + more + rng.below(1 << rng.below(55))
  lot = Lot { size: lot_size, defective: rng.below(min(lot_size, 40) + 1) }
  reject = 1 + rng.below(min(size, lot.defective) + 1)
  accept = rng.below(reject) - 1
  last_accept = min(reject - 1 + rng.below(lot.defective - reject + 2), size + more - 1)
  plan = Plan { first: Stage { size, accept, reject }, second: Stage.final(more, last_accept) }
  accepted = exact_chances.acceptance(plan, lot)
  tasks.isolated(limits: tasks.Limits { cpu: :total(1s), memory: 1 << 20 }, () => {
    expect_close(plan, lot)
    expect_safe_at(accepted, lot, Opening { size, accept, reject }, ending(plan))
  })
}
