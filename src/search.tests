import random
import ./exact_chances
import ./helpers { limit_at, limit_of, terms_of, written }
import ./model { Trial, percents }
import ./planner { best_plans }
import ./sweep

// # Fixed answers

test "a huge lot gets the textbook's binomial plan" {
  million = 1_000_000
  terms = terms_of(100 * million, million, 5 * million, "5%", "10%", 1000)
  expect written(one_stage(terms)) == "132:3"
}

test "the largest lot needs no sample limit" {
  lot = 1 << 56
  plans = best_plans(terms_of(lot, lot / 100, lot / 20, "5%", "10%", lot))
  expect written(plans.one_stage) == "132:3" and plans.two_stage is not none
}

// These plans came from a separate brute-force search.
test "two stages can meet the terms where one stage can't" {
  expect one_stage(terms_of(1000, 10, 50, "5%", "10%", 127)) is none
  found = [121, 122, 123, 127].map(max_sample => {
    written(two_stage(terms_of(1000, 10, 50, "5%", "10%", max_sample), none, :as_written))
  })

  expect found == ["none", "81:0/3+41:3", "79:0/3+44:3", "69:0/3+58:3"]
}

test "a difference that no float can show changes the plan" {
  expect written(one_stage(terms_of(20, 1, 18, "5%", "10%", 20))) == "1:0"
  expect written(one_stage(terms_of(20, 1, 18, "4.99999999999999999999%", "10%", 20))) == "3:1"
  expect written(one_stage(terms_of(20, 1, 18, "5%", "9.99999999999999999999%", 20))) == "3:1"
}

// 3:0/2+4:2 meets these terms with exactly the same work.
test "between plans with equal work, a smaller total beats a smaller first sample" {
  expect written(best_plans(terms_of(9, 2, 5, "20%", "10%", 9)).two_stage) == "4:0/2+2:2"
}

// The only first stage has one part, and no float shows that it accepts too often by itself.
test "a second sample is never empty" {
  plans = best_plans(terms_of(2, 0, 1, "5%", "49.999999%", 2))
  expect written(plans.one_stage) == "2:0" and written(plans.two_stage) == "1:-/1+1:0"
}

// Here a first sample of one part accepts the bad lot exactly as often as allowed, so any second
// sample is over the limit, though soon by less than a float can show.
test "a first stage that uses up a whole limit leads to no plan, and the search gives up in time" {
  million = 1_000_000
  terms = terms_of(million, 500_000, 900_000, "10%", "10%", million)
  opening = Opening { size: 1, accept: 0, reject: 2 }
  expect complete(terms, opening, Ending { total: 2, accept: 1 }, 200) is none
}

// # Against trying every plan

test "on small lots, the search agrees with trying every plan on every arrangement" {
  size = each(1..=8)
  bad = each(1..=size)
  good = each(0..bad)
  trials = model.all_plans(size).map(plan => Trial(plan, size, good, bad))
  for supplier in percents {
    for buyer in percents {
      for max_sample in 0..=size + 1 {
        terms = terms_of(size, good, bad, "{supplier}%", "{buyer}%", max_sample)
        allowed = trials.filter(trial => trial.meets(supplier, buyer, max_sample))
        single = allowed.first_where(trial => trial.plan.second is none)
        expect written(one_stage(terms)) == written(single?.plan)
        best = allowed.min_by(trial => trial.rank())
        double = if best?.plan.second is none { none } else { best?.plan }
        expect written(two_stage(terms, single?.plan, :as_written)) == written(double)
        expect best_plans(terms) == Plans { one_stage: single?.plan, two_stage: double }
      }
    }
  }
}

pub fn work_of(terms: Terms, plan: Plan) -> Fraction {
  exact_chances.workload(plan, terms.good_lot()).add(exact_chances.workload(plan, terms.bad_lot()))
}

type Percent = Int where 0 <= it <= 45

const plans_of_ten = model.all_plans(10)

// These lots are too large to arrange in every way, so the exact chances stand in for the model.
test "on larger lots, the search agrees with trying every plan" (
  extra: u8,
  good_share: Percent,
  gap: Percent,
  supplier: Percent,
  buyer: Percent,
) {
  size = 12 + Int(extra)
  good = size * good_share / 100
  bad = good + 1 + size * (gap + 8) / 100
  terms = terms_of(size, good, bad, "{supplier + 3}%", "{buyer + 3}%", 10)
  var least: Fraction? = none
  for plan in plans_of_ten {
    if terms.objection(plan) is not none { continue }
    work = work_of(terms, plan)
    if least is none or (least is some(other) and work.compare(other) < 0) { least = work }
  }

  single = one_stage(terms)
  found = two_stage(terms, single, :as_written) else single
  expect (found is none) == (least is none)
  if (found, least) is (some(plan), some(work)) { expect work_of(terms, plan).compare(work) == 0 }
}

// # Against the sweep, which is a second search

// The sweep lists the plans that might do, and the proved arithmetic picks among them.
pub fn expect_sweep_agrees(terms: Terms) {
  plans = best_plans(terms)
  goal = sweep.Goal {
    lot_size: terms.lot_size,
    good: terms.good,
    bad: terms.bad,
    supplier_limit: terms.supplier_limit.chance.to_float(),
    buyer_limit: terms.buyer_limit.chance.to_float(),
    max_sample: terms.max_sample,
  }

  var best: Plan? = sweep.one_stage_plans(goal).first_where(plan => terms.objection(plan) is none)
  expect written(plans.one_stage) == written(best)

  // A plan with more work than the recommended one can't show that to be wrong.
  max_work = plans.recommended().map(plan => work_of(terms, plan).to_float()) else F64.infinity()
  for plan in sweep.two_stage_plans(goal, max_work) {
    if terms.objection(plan) is not none { continue }
    if best is none or (best is some(holder) and is_better(terms, plan, holder)) { best = plan }
  }

  expect written(plans.recommended()) == written(best)
}

fn is_better(terms: Terms, plan: Plan, other: Plan) -> Bool {
  order = work_of(terms, plan).compare(work_of(terms, other))
  if order != 0 or other.second is none { return order < 0 }
  (plan.total_size(), plan.first.size, plan.first.accept, plan.first.reject)
    < (other.total_size(), other.first.size, other.first.accept, other.first.reject)
}

// A lot, its good and bad counts, both risk limits, and the lowest sample limit that has a plan.
const ordinary: List<(Size, Size, Size, Text, Text, Size)> = [
  (1000, 10, 50, "5%", "10%", 122),
  (5000, 50, 130, "5%", "10%", 496),
  (10_000, 10, 100, "5%", "10%", 433),
  (20_000, 100, 600, "0.5%", "20%", 236),
  (1_000_000_000_000, 10_000_000_000, 40_000_000_000, "10%", "5%", 219),
  (3000, 30, 60, "40%", "25%", 128),
  (400, 20, 60, "1%", "1%", 126),
  // Most of the lot is sampled, or much of it is defective.
  (100, 5, 12, "5%", "5%", 65),
  (300, 100, 150, "10%", "10%", 49),
  (100, 88, 95, "5%", "5%", 65),
  // A limit is zero, or far out in a tail.
  (500, 0, 5, "0", "5%", 225),
  (200, 3, 10, "0", "10%", 110),
  (200, 4, 60, "5%", "0", 145),
  (2000, 20, 300, "0.0001%", "0.0001%", 209),
  (600, 2, 150, "0.00000000000000000001", "0.00000000000000000001", 158),
]

test "at ordinary sizes, the search agrees with sweeping every plan" {
  set_time_limit(120s)
  (lot_size, good, bad, supplier, buyer, lowest) = ordinary[each(0..ordinary.size)]
  max_sample = each(lowest - 1, lowest, lowest + lowest / 10, 3 * lowest)
  terms = terms_of(lot_size, good, bad, supplier, buyer, max_sample)
  expect (best_plans(terms).recommended() is none) == (max_sample < lowest)
  expect_sweep_agrees(terms)
}

// Generated numbers lean toward the small and the extreme, so these terms are drawn from a seed.
test "on random terms, the search agrees with sweeping every plan" (seed: u64) {
  set_time_limit(120s)
  var rng = random.new(seed)
  lot_size = 100 + rng.below(rng.choice([200, 2000, 100_000]) else panic("no choices"))
  good = rng.below(lot_size / 25)
  bad = 2 * good + lot_size / 50 + rng.below(lot_size / 10)
  supplier = "{1 + rng.below(20)}%"
  buyer = "{1 + rng.below(20)}%"
  terms = terms_of(lot_size, good, bad, supplier, buyer, 500)
  expect_sweep_agrees(terms)

  // Just under the one-stage plan's size, there may or may not be a two-stage one.
  single = one_stage(terms) else return
  expect_sweep_agrees(Terms { ..terms, max_sample: single.first.size * (90 + rng.below(10)) / 100 })
}

// # The floats' estimate of work

// This tries the part of `floats_are_safe` that's about work, for each family on the way to the
// plan. That's about plans that meet the terms, so the limits are the lowest that this one does.
fn expect_never_priced_out(lots: Terms, plan: Plan) {
  // No limit allows 100%, but floats can't tell this one from that.
  highest = limit_of("0.{"9".repeat(20)}")
  supplier_risk = exact_chances.acceptance(plan, lots.good_lot()).complement()
  terms = Terms {
    ..lots,
    supplier_limit: limit_at(supplier_risk, 20) else highest,
    buyer_limit: limit_at(exact_chances.acceptance(plan, lots.bad_lot()), 20) else highest,
  }

  Stage { size, accept, reject } = plan.first
  most = with_margin(work_of(terms, plan))
  var family = Family.all(terms.lot_size - 1, terms.lot_size) else panic("no first stages")
  loop {
    ending = Ending { total: plan.total_size(), accept: reject }
    expect Lead { family, ending, unsure: least_unsure(terms, family) }.least_work() <= most
    if family.only_member() is not none { return }
    halves = family.split(where_to_split(terms, family)).filter_map(half => half)
    family = halves.first_where(half => {
      half.size.low <= size <= half.size.high
        and half.accept.low <= accept <= half.accept.high
        and half.reject.low <= reject <= half.reject.high
    }) else panic("the plan is in neither half")
  }
}

test "on a small lot, the floats put no plan's work too high" {
  bad = each(1..=6)
  terms = terms_of(6, each(0..bad), bad, "5%", "10%", 6)
  for plan in model.all_plans(6) {
    if plan.second is not none { expect_never_priced_out(terms, plan) }
  }
}

test "on a large lot, the floats put no plan's work too high" (seed: u64) {
  var rng = random.new(seed)
  lot_size = 1000 + rng.below(100_000)
  bad = 1 + rng.below(lot_size / 10)
  size = 10 + rng.below(490)
  accept = rng.below(size * bad / lot_size + 2) - 1
  first = Stage { size, accept, reject: accept + 2 + rng.below(8) }
  plan = Plan { first, second: Stage.final(1 + rng.below(500), first.reject - 1) }
  expect_never_priced_out(terms_of(lot_size, rng.below(bad), bad, "5%", "10%", lot_size), plan)
}
