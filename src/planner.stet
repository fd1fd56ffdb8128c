// Finds the plans that `design` offers. It searches the terms themselves, or their mirror image if
// that's quicker.
part proofs/planner

import ./mirror
import ./plan { Plan }
import ./search { Plans, find_plans, floats_are_safe }
import ./terms { Terms, image_is_allowed }
import ./work { work }

pub fn best_plans(terms: Terms) -> Plans {
  claim if result.one_stage is some(plan) { terms.allow(plan) and plan.second is none }
  claim if result.two_stage is some(plan) { terms.allow(plan) and plan.second is not none }
  claim if result.recommended() is some(plan) { terms.allow(plan) }

  // A two-stage plan is only offered if it saves work.
  claim if result.one_stage is some(simple) and result.two_stage is some(plan) {
    work(terms, plan) < work(terms, simple)
  }

  // If any plan meets the terms, then one is recommended, and it needs no more work.
  claim every rival: Plan {
    if floats_are_safe(as_searched(terms)) and terms.allow(rival) {
      result.recommended() is some(plan) and work(terms, plan) <= work(terms, rival)
    }
  }

  // The same goes for the one-stage plan, among those of its kind.
  claim every rival: Plan {
    if floats_are_safe(as_searched(terms)) and terms.allow(rival) and rival.second is none {
      result.one_stage is some(plan) and plan.first.size <= rival.first.size
    }
  }

  if not is_mostly_defective(terms) { return find_plans(terms, :as_written) }
  found = find_plans(terms.mirrored(), :as_mirrored)
  single = found.one_stage.map(plan => mirror.of_plan(plan))
  double = found.two_stage.map(plan => mirror.of_plan(plan))
  if double is some(plan) and plan.second is none {
    panic("the search found a plan whose second sample can't reject")
  }

  proof images_match(terms)
  proof images_match(terms.mirrored())
  Plans { one_stage: single, two_stage: double }
}

// The search rules plans out by their numbers of defects. Where one more part all but surely means
// one more defect, that rules out very few at a time, so it searches the mirror image instead.
fn is_mostly_defective(terms: Terms) -> Bool { terms.good + terms.bad > terms.lot_size }
