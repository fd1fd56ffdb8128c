// Compares and writes a plan's figures, always with the result that their exact values would give.
//
// Unless those values are cheap, as exact_cost.stet tells, these try proved bounds first. They then
// only work a value out in full if its two bounds would give different results. No float is used.
import ./bounded_chances { scale, spare_digits }
import ./bounds { Bounds }
import ./draws { orders }
import ./exact_chances { accepting_orders, unsure_orders }
import ./exact_cost
import ./fraction { Fraction }
import ./lot { Lot }
import ./numeral { Numeral, number_in }
import ./percent
import ./plan { Plan }

// Returns -1, 0 or 1, as the plan accepts the lot less often than `chance`, as often or more often.
// As a percentage, `chance` should have about `places` decimals.
pub fn compare(plan: Plan, lot: Lot, chance: Fraction, places: Size) -> Int {
  require plan.total_size() <= lot.size
  spec all = orders(lot.size, plan.total_size())
  claim result
    == (accepting_orders(plan, lot) * chance.bottom.value() - chance.top.value() * all).sign()

  if is_worth_bounding(plan, lot, places) {
    if chance.top.is_zero() { return 1 }
    if chance.complement().top.is_zero() { return -1 }
    one = scale(lot.size, places)
    near = bounded_chances.acceptance(plan, lot, one)
    if Fraction(near.low, one).compare(chance) > 0 { return 1 }
    if Fraction(near.high, one).compare(chance) < 0 { return -1 }
  }

  exact = exact_chances.acceptance(plan, lot)
  exact.compare(chance)
}

// The chance that the plan accepts the lot, as a percentage with `places` decimals.
pub fn write_acceptance(plan: Plan, lot: Lot, places: Size) -> Text {
  require plan.total_size() <= lot.size
  spec all = orders(lot.size, plan.total_size())
  claim percent.shows(result, accepting_orders(plan, lot), all, places)

  write_chance(plan, lot, places, of_accepting: true)
}

// The same for the chance that it rejects the lot.
pub fn write_rejection(plan: Plan, lot: Lot, places: Size) -> Text {
  require plan.total_size() <= lot.size
  spec all = orders(lot.size, plan.total_size())
  claim percent.shows(result, all - accepting_orders(plan, lot), all, places)

  write_chance(plan, lot, places, of_accepting: false)
}

fn write_chance(plan: Plan, lot: Lot, places: Size, of_accepting: Bool) -> Text {
  require plan.total_size() <= lot.size
  spec all = orders(lot.size, plan.total_size())
  spec count = if of_accepting {
    accepting_orders(plan, lot)
  } else {
    all - accepting_orders(plan, lot)
  }

  claim percent.shows(result, count, all, places)

  if is_worth_bounding(plan, lot, places) {
    one = scale(lot.size, places)
    accepted = bounded_chances.acceptance(plan, lot, one)
    near = if of_accepting { accepted } else { Bounds.exactly(one).sub(accepted) }
    if near.rounded(one, places + 2) is some(units) {
      text = percent.write_rounded(units, places)
      proof bounds.rounds_alike(
        near,
        one.value(),
        Numeral { units: units.value(), places: places + 2 },
        count,
        all,
      )
      proof percent.shows_nearest(text, units.value(), places, count, all)
      return text
    }
  }

  accepted = exact_chances.acceptance(plan, lot)
  exact = if of_accepting { accepted } else { accepted.complement() }
  text = percent.write(exact, places)
  proof percent.shows_equal(text, exact, count, all, places)
  text
}

// The average number of parts tested, with one decimal.
pub fn write_workload(plan: Plan, lot: Lot) -> Text {
  require plan.total_size() <= lot.size
  spec openings = orders(lot.size, plan.first.size)
  spec tested = plan.first.size * openings + plan.second_size() * unsure_orders(plan, lot)
  claim number_in(result) is some(shown)
    and shown.places == 1
    and shown.is_nearest_to(tested, openings)

  one = scale(lot.size, 1)
  near = bounded_chances.workload(plan, lot, one)
  if near.rounded(one, 1) is some(units) {
    proof bounds.rounds_alike(
      near,
      one.value(),
      Numeral { units: units.value(), places: 1 },
      tested,
      openings,
    )
    return numeral.write(units, 1)
  }

  exact_chances.workload(plan, lot).to_fixed(1)
}

// The exact chance is quicker if it's 0 or 100%, or if its sums are short.
fn is_worth_bounding(plan: Plan, lot: Lot, places: Size) -> Bool {
  require plan.total_size() <= lot.size
  claim if result {
    0 < accepting_orders(plan, lot) < orders(lot.size, plan.total_size())
  }

  not exact_cost.is_cheap_for_chance(lot, plan.total_size(), digits: places + spare_digits)
    and exact_chances.can_accept(plan, lot)
    and exact_chances.can_reject(plan, lot)
}
