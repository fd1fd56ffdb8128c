// The *mirror image* of a lot has its sound and defective parts swapped. That of a plan counts the
// sound parts, and rejects where the plan accepts. So any question about a lot that's nearly all
// defective is the same as one about a lot that's nearly all sound.
part proofs/mirror

import ./draws { orders }
import ./exact_chances { accepting_orders, unsure_orders }
import ./lot { Lot }
import ./plan { Plan, Stage }
import ./proofs/rule { Rule, rule_of }
import ./risk { RiskLimit }

pub fn of_lot(lot: Lot) -> Lot { Lot { size: lot.size, defective: lot.sound() } }

// Where the plan takes a second sample that's sure to accept, its mirror image rejects at once.
pub fn of_plan(plan: Plan) -> Plan {
  require plan.total_size() <= 1 << 56

  Stage { size, accept, reject } = plan.first
  if plan.second is some(last) and last.accept < reject - 1 + last.size {
    second = Stage.final(last.size, size + last.size - last.reject)
    first = Stage { size, accept: size - reject, reject: min(size - accept, second.reject) }
    return Plan { first, second }
  }

  Plan { first: Stage.final(size, size - reject) }
}
