// Decides when exact sums are cheap enough to use. This only ever affects speed, and not a result.
//
// An exact chance is a fraction with a factor for each sampled part, or for each defective one if
// those are fewer. The three limits here are all on that number of factors. They differ because of
// what the caller would do instead.
import ./lot { Lot }

// Instead of a plan's exact chance, the caller would bound it, which costs more for each digit that
// the bounds carry. They have at least 10, so this always allows 5,000 factors.
const max_factors_per_digit = 500

// Bounds on a plan's work involve only its first sample, so they pay off far sooner.
const max_factors_for_work = 100

// No bounds can show that a chance equals a limit, so the caller would do without a shortcut. It's
// worth as much as any chance may cost.
const max_factors_for_equality = 5000

fn factors(lot: Lot, sampled: Int) -> Int { min(sampled, lot.defective) }

pub fn is_cheap_for_chance(lot: Lot, sampled: Int, digits: Int) -> Bool {
  factors(lot, sampled) <= max_factors_per_digit * digits
}

pub fn is_cheap_for_work(lot: Lot, sampled: Int) -> Bool {
  factors(lot, sampled) <= max_factors_for_work
}

pub fn is_cheap_for_equality(lot: Lot, sampled: Int) -> Bool {
  factors(lot, sampled) <= max_factors_for_equality
}
