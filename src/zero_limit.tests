// The whole search, where a limit is 0. float_risks.tests tries the shortcuts on single plans.
import random
import tasks
import ./helpers { terms_of, written }
import ./planner { best_plans, quick_plans }
import ./search { expect_sweep_agrees }

// Any share of a lot may be defective, and the bad lot has at least a tenth of the lot more.
fn terms_with_a_zero(edit rng: random.Rng, twentieth: Size) -> Terms {
  good = rng.below(19)
  bad = good + 2 + rng.below(19 - good)
  other = ["1%", "5%", "10%", "50%"][rng.below(4)]
  (supplier, buyer) = [("0", other), (other, "0"), ("0", "0")][rng.below(3)]
  terms_of(20 * twentieth, good * twentieth, bad * twentieth, supplier, buyer, 20 * twentieth)
}

test "with a limit of 0, the search agrees with sweeping every plan" (seed: u64) {
  set_time_limit(120s)
  var rng = random.new(seed)
  twentieth = 1 + rng.below(2)
  terms = terms_with_a_zero(edit rng, twentieth)
  expect_sweep_agrees(terms)
  expect_sweep_agrees(Terms { ..terms, max_sample: rng.below(terms.lot_size) })
}

test "with a limit of 0, the search is quick even if its accept numbers are high" (seed: u64) {
  set_time_limit(120s)
  var rng = random.new(seed)
  twentieth = 1000 + rng.below(2000)
  terms = terms_with_a_zero(edit rng, twentieth)
  expect quick_plans(terms).recommended() is some(plan) and terms.objection(plan) is none
}

// Only a sample with one part more than a bad lot has sound ones is sure to find a defect.
test "a buyer who allows no risk gets a plan in good time" {
  plans = quick_plans(terms_of(100_000, 0, 10_000, "5%", "0", 100_000))
  expect written(plans.one_stage) == "90001:0" and written(plans.two_stage) == "87:-/1+89914:0"
}

test "with a limit of 0, a sample limit that's far too low is quick to rule out in a huge lot" {
  million = 1_000_000
  terms = terms_of(100 * million, 60 * million, 65 * million, "5%", "0", 41 * million)
  plans = tasks.isolated(limits: tasks.Limits { cpu: :total(3s) }, () => best_plans(terms))
  expect plans.recommended() is none
}
