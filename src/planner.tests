// How long the search takes, and how much memory. search.tests checks the plans that it finds.
import random
import tasks
import ./helpers { terms_of, written }
import ./search { work_of }

// Gives the search far more time and memory than it should need.
pub fn quick_plans(terms: Terms) -> Plans {
  tasks.isolated(
    limits: tasks.Limits { cpu: :total(10s), memory: 16 << 20 },
    () => best_plans(terms),
  )
}

test "a plan that tests all of a huge lot is found in little memory" {
  plans = quick_plans(terms_of(10_000_000, 1, 2, "5%", "10%", 10_000_000))
  expect written(plans.one_stage) == "9486834:1"
  expect written(plans.two_stage) == "6837722:0/2+3162278:1"
}

// The plan has to accept 28 defective parts, and 500 parts of a bad lot all but never have more.
test "a limit that's all but 100% gets an answer in good time" {
  expect quick_plans(terms_of(5000, 28, 56, "0", "99.999999%", 500)).recommended() is none
}

// A lot, and its good and bad counts. The good ones are low, so the accept numbers are too.
const low_counts: List<(Size, Size, Size)> = [
  (2000, 20, 60),
  (50_000, 0, 5000),
  (30_000, 3, 12_000),
  (100_000, 5, 500),
]

const kinds_of_limit: List<Text> = ["0", "0.0001%", "5%", "90%", "99.999999%", "0.{"9".repeat(30)}"]

test "a search for low accept numbers is quick, whatever the limits" {
  (lot_size, good, bad) = low_counts[each(0..low_counts.size)]
  terms = terms_of(lot_size, good, bad, each(kinds_of_limit), each(kinds_of_limit), lot_size)
  single = quick_plans(terms).one_stage else panic("testing the whole lot meets any limits")

  // With no one-stage plan to beat, only the risks can rule families out.
  expect quick_plans(Terms { ..terms, max_sample: single.first.size * 9 / 10 }).one_stage is none
}

// Swapping sound with defective, and the supplier with the buyer, changes nothing but the words.
test "a search for few sound parts is as quick, and as good, as one for few defects" (seed: u64) {
  var rng = random.new(seed)
  lot_size = 1000 + rng.below(1000 << rng.below(8))
  few = rng.below(6)
  more = 3 * few + 1 + rng.below(30)
  one = kinds_of_limit[rng.below(4)]
  other = kinds_of_limit[rng.below(4)]
  max_sample = lot_size - rng.below(lot_size / 2)
  usual = terms_of(lot_size, few, more, one, other, max_sample)
  swapped = terms_of(lot_size, lot_size - more, lot_size - few, other, one, max_sample)
  expected = quick_plans(usual)
  found = quick_plans(swapped)
  expect found.one_stage?.first.size == expected.one_stage?.first.size
  expect (found.two_stage is none) == (expected.two_stage is none)
  if (found.two_stage, expected.two_stage) is (some(plan), some(image)) {
    expect plan.total_size() == image.total_size()
    expect work_of(swapped, plan).compare(work_of(usual, image)) == 0
  }
}
