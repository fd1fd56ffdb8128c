import random
import ./helpers { terms_of, written }
import ./mirror
import ./model { Trial, percents }
import ./notation

test "the best of the given plans agrees with inspecting every arrangement" (seed: u64) {
  var rng = random.new(seed)
  size = 1 + rng.below(6)
  bad = 1 + rng.below(size)
  good = rng.below(bad)
  supplier = percents[rng.below(percents.size)]
  buyer = percents[rng.below(percents.size)]
  max_sample = size - 1 + rng.below(3)
  var given = model.all_plans(size + 1)
  rng.shuffle(edit given)
  given.truncate(40)
  trials = given.filter(plan => plan.total_size() <= size).map(plan => Trial(plan, size, good, bad))
  allowed = trials.filter(trial => trial.meets(supplier, buyer, max_sample))
  best = allowed.min_by(trial => trial.rank())
  terms = terms_of(size, good, bad, "{supplier}%", "{buyer}%", max_sample)
  expect written(best_of(terms, given)) == written(best?.plan)
  expect written(best_of(terms, given.reversed())) == written(best?.plan)
}

// The lots are flawless or all defective, so each of these tests 8 parts for the two together.
const equal_work: List<Text> = [
  "4:1",
  "4:2",
  "1:-/2+3:2",
  "2:-/3+2:2",
  "2:-/3+2:3",
  "3:-/1+2:4",
  "3:-/2+2:1",
  "3:0/4+2:3",
  "4:0/4+1:4",
  "4:1/3+1:2",
  "2:-/1+4:0",
]

test "between given plans with equal work, each rule for ties applies in its turn" {
  terms = terms_of(10, 0, 10, "0", "0", 10)
  later = each(1..equal_work.size)
  winner = notation.read(equal_work[each(0..later)])
  loser = notation.read(equal_work[later])
  expect work.average(terms, winner).compare(work.average(terms, loser)) == 0
  expect best_of(terms, [winner, loser]) == winner and best_of(terms, [loser, winner]) == winner
}

test "ties in a mirrored search are broken as they would be without the mirror" {
  plans = model.all_plans(5).filter(plan => mirror.of_plan(mirror.of_plan(plan)) == plan)
  expect plans.sorted_by(plan => tie_break(mirror.of_plan(plan), :as_mirrored))
    == plans.sorted_by(plan => tie_break(plan, :as_written))
}

// A good lot gives 100 or fewer in the first sample with a chance below 10^-70.
test "a difference in work that no bounds can show decides between given plans" {
  terms = terms_of(2000, 400, 1000, "0", "0", 2000)
  more = notation.read("1300:-/401+101:400")
  less = notation.read("1300:100/401+101:400")
  expect not work.bound(terms, less).is_below(work.bound(terms, more))
  expect best_of(terms, [more, less]) == less and best_of(terms, [less, more]) == less
}
