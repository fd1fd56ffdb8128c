// Searches for the plans that meet the terms with the least work.
//
// It rules out many plans at a time, in three ways:
// - A plan accepts more often if any of its accept or reject numbers rises, and less often if it
//   samples more parts. So one that's over a risk limit rules out all those beyond it.
// - A family of openings needs some least amount of work, which may be more than the best plan's.
// - A limit of 0 forces some of a plan's numbers, as zero_limit.stet tells.
//
// Floats may rule a plan out, but only the exact test in terms.stet lets one in. The claims that no
// better plan is missed suppose `floats_are_safe`, which is only tested.
part search/leads, search/endings, proofs/search

import ./bisect { first_where }
import ./draws { orders }
import ./family { Boundary, Family }
import ./float_risks { Outlook, margin }
import ./fraction { Fraction }
import ./opening { Ending, Opening, no_opening }
import ./plan { Plan, Stage }
import ./proofs/rule { Rule, rule_of }
import ./ranking { Contender, TieOrder }
import ./terms { Terms, allowed_by_rule }
import ./work { work }
import ./zero_limit

// The best plan of each kind. There's a two-stage one only if it needs less work than any other.
pub data Plans { one_stage: Plan?, two_stage: Plan? }

pub fn Plans.recommended(self) -> Plan? { @two_stage else @one_stage }

// This is right for any terms, but slow if the lots are mostly defective.
pub fn find_plans(terms: Terms, ties: TieOrder) -> Plans {
  claim if result.one_stage is some(plan) { terms.allow(plan) and plan.second is none }
  claim if result.two_stage is some(plan) { terms.allow(plan) and plan.second is not none }
  claim if result.one_stage is some(simple) and result.two_stage is some(plan) {
    work(terms, plan) < work(terms, simple)
  }

  claim every rival: Plan {
    if floats_are_safe(terms) and terms.allow(rival) {
      result.recommended() is some(plan) and work(terms, plan) <= work(terms, rival)
    }
  }

  claim every rival: Plan {
    if floats_are_safe(terms) and terms.allow(rival) and rival.second is none {
      result.one_stage is some(plan) and plan.first.size <= rival.first.size
    }
  }

  single = one_stage(terms)
  double = two_stage(terms, single, ties)
  prove every rival: Plan {
    if floats_are_safe(terms) and terms.allow(rival) {
      is_match_for(terms, double else single, rival)
    }
  } by {
    others_are_no_better(terms, single, rival)
  }

  Plans { one_stage: single, two_stage: double }
}

// The one-stage plan with the smallest sample, or none if no such plan meets the terms.
fn one_stage(terms: Terms) -> Plan? {
  claim if result is some(plan) { terms.allow(plan) and plan.second is none }
  claim every rival: Plan {
    if risks_are_safe(terms) and terms.allow(rival) and rival.second is none {
      result is some(plan) and plan.first.size <= rival.first.size
    }
  }

  complete(terms, no_opening, lowest_ending(terms), terms.max_sample)
}

// The two-stage plan with the least work. Returns none if no such plan meets the terms with less
// work than `single`, which has to be the result of `one_stage`.
fn two_stage(terms: Terms, single: Plan?, ties: TieOrder) -> Plan? {
  claim if result is some(plan) { terms.allow(plan) and plan.second is not none }
  claim if result is some(plan) and single is some(simple) and simple.second is none {
    work(terms, plan) < work(terms, simple)
  }

  claim every rival: Plan {
    if floats_are_safe(terms) and is_candidate(terms, single, rival) {
      is_match_for(terms, result else single, rival)
    }
  }

  // A first sample as large as the one-stage plan's can't save work. Nor is there any point in
  // sampling again after finding more defects than a good lot has.
  max_first = (single?.first.size else terms.max_sample) - 1
  everything = try Family.all(max_first, terms.good + 1)
  var best = single.map(plan => Contender(terms, plan)), found: Plan? = none
  var most = max_work(terms, best), leads = Heap<Lead>()
  follow(terms, everything, lowest_ending(terms), most, edit leads)

  // Branch and bound: keep splitting the most promising family, until none could match the best.
  while next_lead(edit leads) is some(lead) {
    // What's been found so far meets the terms.
    invariant if found is some(plan) { terms.allow(plan) and plan.second is not none }

    // It also saves work.
    invariant if found is some(plan) and single is some(simple) and simple.second is none {
      work(terms, plan) < work(terms, simple)
    }

    invariant best?.plan == (found else single) and ranking.is_right(terms, best)
    invariant prunes_safely(terms, best?.plan, most)

    // Every plan that could still do better is in some lead's family.
    invariant every rival: Plan {
      if floats_are_safe(terms) and is_candidate(terms, single, rival) {
        is_match_for(terms, best?.plan, rival) or is_pending(terms, leads.items(), rival)
      }
    }

    if lead.least_work() > most or is_needless(terms, lead.family) { continue }
    if lead.family.only_member() is some(opening) {
      plan = finish_lead(terms, lead, opening, most) else continue
      challenger = Contender(terms, plan)
      if best is some(holder) and not challenger.beats(holder, terms, ties) { continue }
      (best, found) = (challenger, plan)
      most = max_work(terms, best)
    } else {
      [low, high] = lead.family.split(where_to_split(terms, lead.family))
      if low is some(family) { follow(terms, family, lead.ending, most, edit leads) }
      if high is some(family) { follow(terms, family, lead.ending, most, edit leads) }
    }
  }

  found
}

// A plan that the floats give more work than this can't match the best so far.
fn max_work(terms: Terms, best: Contender?) -> F64 {
  proved require ranking.is_right(terms, best)
  claim prunes_safely(terms, best?.plan, result)

  holder = best else return F64.infinity()
  average = Fraction(holder.work.high, work.one_part(terms))
  most = with_margin(average)
  proof pruning_is_safe(terms, holder.plan, average, most)
  most
}

fn with_margin(average: Fraction) -> F64 { average.to_float() * (1.0 + margin) }

// Every member samples again after finding more sound parts than a bad lot has. Accepting at once
// is no worse, but may save too little work for the floats to rule these out.
fn is_needless(terms: Terms, family: Family) -> Bool {
  family.accept.high + 1 < terms.bad_lot().fewest_defects_in(family.size.low)
}

fn where_to_split(terms: Terms, family: Family) -> Boundary {
  zero_limit.boundary(terms, family)
    else family.middle(terms.bad_lot(), number => zero_limit.follows_size(terms, number))
}
