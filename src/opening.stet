// The search builds a plan in two halves. It picks an opening, and then looks for the least ending.
import ./plan { Plan, Stage }
import ./proofs/rule { Rule }

// A first stage. Unlike a Stage, it may have no parts.
pub data Opening { size: Size, accept: Int, reject: Int } where accept < reject

// The opening of a one-stage plan. It tests nothing and decides nothing, so the ending does it all.
pub const no_opening = Opening { size: 0, accept: -1, reject: 1 }

// The last stage, counting the parts and the defects of both samples.
pub data Ending { total: Size, accept: Size }

pub spec fn Ending.is_at_most(self, other: Ending) -> Bool {
  @total <= other.total and @accept <= other.accept
}

pub fn Opening.plan_with(self, ending: Ending) -> Plan {
  last = Stage.final(ending.total - @size, ending.accept)
  if @size == 0 { return Plan { first: last } }
  Plan { first: Stage { size: @size, accept: @accept, reject: @reject }, second: last }
}

// The same for proofs, where the two halves needn't make a valid plan.
pub spec fn Opening.with_ending(self, ending: Ending) -> Rule {
  Rule {
    first: @size,
    accept: @accept,
    reject: @reject,
    total: max(ending.total, @size),
    last_accept: ending.accept,
  }
}
