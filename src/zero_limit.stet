// The search's shortcuts for a risk limit of 0.
//
// Such a limit says that a lot may never be misjudged. What matters then is which counts a sample
// can hold, and not how likely they are. Floats can't tell a tiny chance from none, and the plans
// are long, with far too many numbers to rule out a few at a time. So the search takes three
// shortcuts, none of which changes its answer:
// - If the supplier's is 0, the last stage has to accept every defect that a good lot has. So the
//   search starts there (`least_last_accept`).
// - The first stage may only accept counts that a bad lot can't give, if the buyer's is 0, and only
//   reject those that a good lot can't, if the supplier's is. So a family is split where those
//   counts end, and one side is ruled out whole (`boundary`, `follows_size`).
// - A plan is over the limit if it misjudges even one order of the parts. So it's enough to try the
//   order that it's likeliest to misjudge, with no floats (`ever_accepts`, `ever_rejects`).
//
// The last shortcut also serves where a first stage is exactly at a limit by itself, which leaves a
// limit of 0 for the second. `Room` tells these cases apart.
part proofs/zero_limit

import ./exact_chances
import ./exact_cost
import ./family { Boundary, Family, Number }
import ./fraction { Fraction }
import ./lot { Lot }
import ./opening { Ending, Opening }
import ./plan { Plan, Stage }
import ./proofs/rule { rule_of }
import ./risk { RiskLimit }
import ./terms { Terms, allowed_by_rule }

pub fn least_last_accept(terms: Terms) -> Size {
  claim every plan: Plan {
    if terms.allow(plan) { result <= plan.last_stage().accept }
  } by {
    if terms.allow(plan) and terms.supplier_limit.is_zero() { accepts_every_defect(terms, plan) }
  }

  if terms.supplier_limit.is_zero() { terms.good } else { 0 }
}

// Sets apart the members whose first sample may misjudge a lot that has a limit of 0, at every one
// of the family's sizes. Returns none if that's all of them, or none of them.
pub fn boundary(terms: Terms, family: Family) -> Boundary? {
  highest_safe_accept = terms.bad_lot().fewest_defects_in(family.size.high) - 1
  if terms.buyer_limit.is_zero() and family.accept.straddles(highest_safe_accept) {
    return Boundary { number: :accept, last: highest_safe_accept }
  }

  highest_unsafe_reject = terms.good_lot().most_defects_in(family.size.low)
  if terms.supplier_limit.is_zero() and family.reject.straddles(highest_unsafe_reject) {
    return Boundary { number: :reject, last: highest_unsafe_reject }
  }

  none
}

// Whether the number has such a boundary, which moves with the first sample's size.
pub fn follows_size(terms: Terms, number: Number) -> Bool {
  match number {
    :size => false
    :accept => terms.buyer_limit.is_zero()
    :reject => terms.supplier_limit.is_zero()
  }
}

// How much of a risk limit a first stage leaves for the second.
pub type Room =
  | zero       // The limit is 0, so neither stage may misjudge the lot.
  | used_up    // The first stage is exactly at the limit, so the second may never misjudge it.
  | some_left  // Neither is known, so the floats have to judge.

// For a limit on accepting the lot. To save time, this only looks for a limit that's used up if the
// floats say that the first stage `is_near` it.
pub fn room_to_accept(lot: Lot, opening: Opening, limit: RiskLimit, is_near: Bool) -> Room {
  if limit.is_zero() { return :zero }
  is_used_up = is_near and is_exactly(limit.chance, lot, opening.size, opening.accept)
  if is_used_up { :used_up } else { :some_left }
}

pub fn room_to_reject(lot: Lot, opening: Opening, limit: RiskLimit, is_near: Bool) -> Room {
  if limit.is_zero() { return :zero }
  is_used_up =
    is_near and is_exactly(limit.chance.complement(), lot, opening.size, opening.reject - 1)
  if is_used_up { :used_up } else { :some_left }
}

// Whether it's quick to show that a sample has `most` defective parts or fewer with just this
// chance.
fn is_exactly(chance: Fraction, lot: Lot, size: Size, most: Int) -> Bool {
  0 <= most < size
    and exact_cost.is_cheap_for_equality(lot, size)
    and exact_chances.acceptance(Plan { first: Stage.final(size, most) }, lot).compare(chance) == 0
}

pub fn ever_accepts(lot: Lot, opening: Opening, ending: Ending) -> Bool {
  accepts_best_order(lot, opening, ending, fewest: 0)
}

// The same, after a second sample.
pub fn ever_accepts_later(lot: Lot, opening: Opening, ending: Ending) -> Bool {
  accepts_best_order(lot, opening, ending, fewest: opening.accept + 1)
}

pub fn ever_rejects(lot: Lot, opening: Opening, ending: Ending) -> Bool {
  not accepts_worst_order(lot, opening, ending, most: opening.size)
}

pub fn ever_rejects_later(lot: Lot, opening: Opening, ending: Ending) -> Bool {
  not accepts_worst_order(lot, opening, ending, most: opening.reject - 1)
}

// The sound parts come as early as they can, with at least `fewest` defective in the first sample.
fn accepts_best_order(lot: Lot, opening: Opening, ending: Ending, fewest: Int) -> Bool {
  in_first = max(lot.fewest_defects_in(opening.size), fewest)
  accepts(opening, ending, in_first, max(lot.fewest_defects_in(ending.total), in_first))
}

// The defective parts come as early as they can, with at most `most` in the first sample.
fn accepts_worst_order(lot: Lot, opening: Opening, ending: Ending, most: Int) -> Bool {
  in_first = min(most, lot.defective)
  accepts(opening, ending, in_first, min(in_first + ending.total - opening.size, lot.defective))
}

fn accepts(opening: Opening, ending: Ending, in_first: Int, in_all: Int) -> Bool {
  in_first <= opening.accept or (in_first < opening.reject and in_all <= ending.accept)
}
