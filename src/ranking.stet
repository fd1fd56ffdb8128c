// Which of two plans is the better: the one with less work, and otherwise the simpler and smaller.
// `design`'s search and `check` both choose by this, and no float has a say in it.
part proofs/ranking

import ./bounds { Bounds }
import ./plan { Plan, Stage }
import ./terms { Terms }
import ./work { work }

// The given plan that meets the terms and ranks before all the others that do.
pub fn best_of(terms: Terms, given: [Plan]) -> Plan? {
  claim is_best_of(result, terms, given)

  var best: Contender? = none
  for at, plan in given {
    invariant is_right(terms, best) and is_best_of(best?.plan, terms, given[..at])

    if terms.objection(plan) is not none { continue }
    challenger = Contender(terms, plan)
    if best is some(holder) and not challenger.beats(holder, terms, :as_written) { continue }
    best = challenger
  }

  best?.plan
}

// A plan that's up for comparison, with bounds on its work.
pub data Contender { plan: Plan, work: Bounds }

pub fn Contender.new(terms: Terms, take plan: Plan) -> Contender {
  claim result.plan == plan and is_right(terms, result)

  Contender { plan, work: work.bound(terms, plan) }
}

// A search of mirrored terms has to break ties as the plans' mirror images would, since those are
// what the user gets.
pub type TieOrder = as_written | as_mirrored

pub fn Contender.beats(self, other: Contender, terms: Terms, ties: TieOrder) -> Bool {
  proved require is_right(terms, self), is_right(terms, other)
  claim result == ranks_before(terms, @plan, other.plan, ties)

  // If either plan's bounds are wholly below the other's, so is its work.
  proof work.bounds_compare(terms, @work, @plan, other.work, other.plan)
  proof work.bounds_compare(terms, other.work, other.plan, @work, @plan)
  if @work.is_below(other.work) { return true }
  if other.work.is_below(@work) { return false }

  // The averages are in the same order as the totals.
  own = work.average(terms, @plan)
  others = work.average(terms, other.plan)
  proof work.averages_compare(terms, own, @plan, others, other.plan)
  order = own.compare(others)
  order < 0 or (order == 0 and tie_break(@plan, ties) < tie_break(other.plan, ties))
}

// No two plans have the same key, since a final stage's reject number follows from its accept
// number.
fn tie_break(plan: Plan, ties: TieOrder) -> (Bool, Int, Int, (Int, Int, Int)) {
  Stage { size, accept, reject } = plan.first
  last_accept = plan.last_stage().accept
  numbers = match ties {
    :as_written => (accept, reject, last_accept)
    :as_mirrored => (-reject, -accept, -last_accept)
  }

  (plan.second is not none, plan.total_size(), size, numbers)
}
