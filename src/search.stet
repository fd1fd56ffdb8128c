// Finds the plans that meet the terms with the least work.
//
// All of it rests on one fact: a plan accepts more often if any of its accept or reject numbers
// rises, and less often if it samples more parts. So ruling out one plan rules out many.
part proofs/search

import ./bisect { first_where }
import ./draws { orders }
import ./family { Family }
import ./float_risks { Outlook, margin }
import ./fraction { Fraction }
import ./mirror
import ./opening { Ending, Opening, no_opening }
import ./plan { Plan, Stage }
import ./proofs/rule { Rule, rule_of }
import ./ranking { Contender, TieOrder }
import ./terms { Terms, allowed_by_rule, image_is_allowed }
import ./work { work }

// The best plan of each kind. There's a two-stage one only if it needs less work than any other.
pub data Plans { one_stage: Plan?, two_stage: Plan? }

pub fn Plans.recommended(self) -> Plan? { @two_stage else @one_stage }

// The floats never put a risk over its limit when it isn't.
spec fn risks_are_safe(terms: Terms) -> Bool {
  float_risks.is_safe_for(terms.good_lot(), terms.supplier_limit)
    and float_risks.is_safe_for(terms.bad_lot(), terms.buyer_limit)
}

// Nor do they put a plan's work over an amount when it isn't. Both are only tested, so a change to
// the floats can make this false, and the claims that start from it empty, with no proof failing.
pub spec fn floats_are_safe(terms: Terms) -> Bool {
  risks_are_safe(terms) and every average: Fraction, rival: Plan {
    if with_margin(average) returns most
        and terms.allow(rival)
        and is_priced_out(terms, rival, most) {
      average.top.value() * orders(terms.lot_size, terms.lot_size)
        < work(terms, rival) * average.bottom.value()
    }
  }
}

pub fn best_plans(terms: Terms) -> Plans {
  claim if result.one_stage is some(plan) { terms.allow(plan) and plan.second is none }
  claim if result.two_stage is some(plan) { terms.allow(plan) and plan.second is not none }
  claim if result.recommended() is some(plan) { terms.allow(plan) }

  // A two-stage plan is only offered if it saves work.
  claim if result.one_stage is some(simple) and result.two_stage is some(plan) {
    work(terms, plan) < work(terms, simple)
  }

  // If any plan meets the terms, then one is recommended, and it needs no more work.
  claim every rival: Plan {
    if floats_are_safe(as_searched(terms)) and terms.allow(rival) {
      result.recommended() is some(plan) and work(terms, plan) <= work(terms, rival)
    }
  }

  // The same goes for the one-stage plan, among those of its kind.
  claim every rival: Plan {
    if floats_are_safe(as_searched(terms)) and terms.allow(rival) and rival.second is none {
      result.one_stage is some(plan) and plan.first.size <= rival.first.size
    }
  }

  if not is_mostly_defective(terms) { return search(terms, :as_written) }
  found = search(terms.mirrored(), :as_mirrored)
  single = found.one_stage.map(plan => mirror.of_plan(plan))
  double = found.two_stage.map(plan => mirror.of_plan(plan))
  if double is some(plan) and plan.second is none {
    panic("the search found a plan whose second sample can't reject")
  }

  proof images_match(terms)
  proof images_match(terms.mirrored())
  Plans { one_stage: single, two_stage: double }
}

// The search rules plans out by their numbers of defects. Where one more part all but surely means
// one more defect, that rules out very few at a time, so it searches the mirror image instead.
fn is_mostly_defective(terms: Terms) -> Bool { terms.good + terms.bad > terms.lot_size }

spec fn as_searched(terms: Terms) -> Terms {
  if is_mostly_defective(terms) { terms.mirrored() } else { terms }
}

fn search(terms: Terms, ties: TieOrder) -> Plans {
  claim if result.one_stage is some(plan) { terms.allow(plan) and plan.second is none }
  claim if result.two_stage is some(plan) { terms.allow(plan) and plan.second is not none }
  claim if result.one_stage is some(simple) and result.two_stage is some(plan) {
    work(terms, plan) < work(terms, simple)
  }

  claim every rival: Plan {
    if floats_are_safe(terms) and terms.allow(rival) {
      result.recommended() is some(plan) and work(terms, plan) <= work(terms, rival)
    }
  }

  claim every rival: Plan {
    if floats_are_safe(terms) and terms.allow(rival) and rival.second is none {
      result.one_stage is some(plan) and plan.first.size <= rival.first.size
    }
  }

  single = one_stage(terms)
  double = two_stage(terms, single, ties)
  prove every rival: Plan {
    if floats_are_safe(terms) and terms.allow(rival) {
      is_match_for(terms, double else single, rival)
    }
  } by {
    others_are_no_better(terms, single, rival)
  }

  Plans { one_stage: single, two_stage: double }
}

// The one-stage plan with the smallest sample, or none if no such plan meets the terms.
fn one_stage(terms: Terms) -> Plan? {
  claim if result is some(plan) { terms.allow(plan) and plan.second is none }
  claim every rival: Plan {
    if risks_are_safe(terms) and terms.allow(rival) and rival.second is none {
      result is some(plan) and plan.first.size <= rival.first.size
    }
  }

  complete(terms, no_opening, lowest_ending(terms), terms.max_sample)
}

// A family that hasn't been ruled out, and what its plans need at the least to meet the terms.
data Lead {
  family: Family,
  ending: Ending,
  unsure: F64,  // the chance of a second sample for a good lot, plus that for a bad one
}

fn Lead.work_with(self, total: Int) -> F64 {
  first = @family.size.low
  2.0 * F64(first) + @unsure * F64(total - first)
}

fn Lead.least_work(self) -> F64 { @work_with(@ending.total) }

// The most parts that its plans may test in all, if they aren't to need more than `most` work.
fn Lead.max_total(self, terms: Terms, most: F64) -> Size {
  claim result <= terms.max_sample
  claim every rival: Plan {
    if terms.allow(rival) and @covers(terms, rival) {
      rival.total_size() <= result or is_priced_out(terms, rival, most)
    }
  }

  too_many = first_where(@ending.total, terms.max_sample, total => @work_with(total) > most)
  (too_many else return terms.max_sample) - 1
}

fn is_more_promising(a: Lead, b: Lead) -> Bool { a.least_work() < b.least_work() }

// The two-stage plan with the least work. Returns none if no such plan meets the terms with less
// work than `single`, which has to be the result of `one_stage`.
fn two_stage(terms: Terms, single: Plan?, ties: TieOrder) -> Plan? {
  claim if result is some(plan) { terms.allow(plan) and plan.second is not none }
  claim if result is some(plan) and single is some(simple) and simple.second is none {
    work(terms, plan) < work(terms, simple)
  }

  claim every rival: Plan {
    if floats_are_safe(terms) and is_candidate(terms, single, rival) {
      is_match_for(terms, result else single, rival)
    }
  }

  // A first sample as large as the one-stage plan's can't save work. Nor is there any point in
  // sampling again after finding more defects than a good lot has.
  max_first = (single?.first.size else terms.max_sample) - 1
  everything = try Family.all(max_first, terms.good + 1)
  var best = single.map(plan => Contender(terms, plan)), found: Plan? = none
  var most = max_work(terms, best), leads = Heap<Lead>()
  follow(terms, everything, lowest_ending(terms), most, edit leads)

  // Branch and bound: keep splitting the most promising family, until none could match the best.
  while next_lead(edit leads) is some(lead) {
    // What's been found so far meets the terms.
    invariant if found is some(plan) { terms.allow(plan) and plan.second is not none }

    // It also saves work.
    invariant if found is some(plan) and single is some(simple) and simple.second is none {
      work(terms, plan) < work(terms, simple)
    }

    invariant best?.plan == (found else single) and ranking.is_right(terms, best)
    invariant prunes_safely(terms, best?.plan, most)

    // Every plan that could still do better is in some lead's family.
    invariant every rival: Plan {
      if floats_are_safe(terms) and is_candidate(terms, single, rival) {
        is_match_for(terms, best?.plan, rival) or is_pending(terms, leads.items(), rival)
      }
    }

    if lead.least_work() > most or is_needless(terms, lead.family) { continue }
    if lead.family.only_member() is some(opening) {
      plan = finish_lead(terms, lead, opening, most) else continue
      challenger = Contender(terms, plan)
      if best is some(holder) and not challenger.beats(holder, terms, ties) { continue }
      (best, found) = (challenger, plan)
      most = max_work(terms, best)
    } else {
      [low, high] = split(terms, lead.family)
      if low is some(family) { follow(terms, family, lead.ending, most, edit leads) }

      if high is some(family) { follow(terms, family, lead.ending, most, edit leads) }
    }
  }

  found
}

// A plan that the floats give more work than this can't match the best so far.
fn max_work(terms: Terms, best: Contender?) -> F64 {
  proved require ranking.is_right(terms, best)
  claim prunes_safely(terms, best?.plan, result)

  holder = best else return F64.infinity()
  with_margin(Fraction(holder.work.high, work.one_part(terms)))
}

fn with_margin(average: Fraction) -> F64 { average.to_float() * (1.0 + margin) }

// Every member samples again after finding more sound parts than a bad lot has. Accepting at once
// is no worse, but may save too little work for the floats to rule these out.
fn is_needless(terms: Terms, family: Family) -> Bool {
  family.accept.high + 1 < terms.bad_lot().fewest_defects_in(family.size.low)
}

// If the buyer allows no risk, a first sample may only accept counts that a bad lot can't give. If
// the supplier allows none, it may only reject those that a good lot can't. The plans are then
// long, and have far too many other numbers to rule out a few at a time.
fn split(terms: Terms, family: Family) -> [Family?; 2] {
  fewest_if_bad = terms.bad_lot().fewest_defects_in(family.size.high)
  most_if_good = terms.good_lot().most_defects_in(family.size.low)
  family.split(
    terms.bad_lot(),
    max_accept: if terms.buyer_limit.is_zero() { fewest_if_bad - 1 } else { none },
    min_reject: if terms.supplier_limit.is_zero() { most_if_good + 1 } else { none },
  )
}

// If the supplier allows no risk, a plan has to accept every defect that a good lot has.
// `least_ending` would only get there a defect at a time.
fn lowest_ending(terms: Terms) -> Ending {
  claim result.total == 1
  claim every rival: Plan {
    if terms.allow(rival) { result.is_at_most(ending_of(rival)) }
  } by {
    if terms.allow(rival) and terms.supplier_limit.is_zero() { accepts_every_defect(terms, rival) }
  }

  Ending { total: 1, accept: if terms.supplier_limit.is_zero() { terms.good } else { 0 } }
}

fn next_lead(edit leads: Heap<Lead>) -> Lead? {
  claim every terms: Terms, rival: Plan {
    if is_pending(terms, (old leads).items(), rival) {
      result is some(lead)
        and (lead.covers(terms, rival) or is_pending(terms, leads.items(), rival))
    }
  }

  leads.pop(is_more_promising)
}

// The smallest plan for a lead whose family is down to one opening, unless it needs over `most`
// work.
fn finish_lead(terms: Terms, lead: Lead, opening: Opening, most: F64) -> Plan? {
  proved require opening == lead.family.strictest() and opening == lead.family.most_lenient()
  claim if result is some(plan) { terms.allow(plan) and plan.second is not none }
  claim every rival: Plan {
    if risks_are_safe(terms) and terms.allow(rival) and lead.covers(terms, rival) {
      is_match_for(terms, result, rival) or is_priced_out(terms, rival, most)
    }
  }

  found = complete(terms, opening, lead.ending, lead.max_total(terms, most))
  prove every rival: Plan {
    if found is some(plan) and terms.allow(rival) and work.is_no_longer(plan, rival) {
      work(terms, plan) <= work(terms, rival)
    }
  } by {
    if found is some(plan) { work.no_longer_is_no_more_work(terms, plan, rival) }
  }

  found
}

// Adds a lead for the family, unless none of its plans can meet the terms with `most` work or less.
fn follow(terms: Terms, family: Family, from: Ending, most: F64, edit leads: Heap<Lead>) {
  claim every rival: Plan {
    if is_pending(terms, (old leads).items(), rival) { is_pending(terms, leads.items(), rival) }
  }

  claim every rival: Plan {
    if risks_are_safe(terms)
        and terms.allow(rival)
        and is_member(rival, family)
        and from.is_at_most(ending_of(rival)) {
      is_pending(terms, leads.items(), rival) or is_priced_out(terms, rival, most)
    }
  }

  leads.push(assess(terms, family, from, most) else return, is_more_promising)
}

// Returns none if no plan in the family can meet the terms with `most` work or less.
fn assess(terms: Terms, family: Family, from: Ending, most: F64) -> Lead? {
  claim every rival: Plan {
    if risks_are_safe(terms)
        and terms.allow(rival)
        and is_member(rival, family)
        and from.is_at_most(ending_of(rival)) {
      (result is some(lead) and lead.covers(terms, rival)) or is_priced_out(terms, rival, most)
    }
  }

  // A first stage that goes on with more defects than the last one accepts only wastes work.
  start = Ending {
    total: max(from.total, family.size.low + 1),
    accept: max(from.accept, family.reject.low - 1),
  }

  lead = Lead { family, ending: start, unsure: least_unsure(terms, family) }

  // Each side gets the extreme that suits it, so what fails here fails for every member.
  good = Outlook(terms.good_lot(), family.most_lenient(), terms.supplier_limit)
  bad = Outlook(terms.bad_lot(), family.strictest(), terms.buyer_limit)
  prove every rival: Plan {
    if terms.allow(rival) and is_member(rival, family) { is_open(good, bad, ending_of(rival)) }
  } by {
    allowed_is_open(terms, rival, good, bad)
  }

  Lead { ..lead, ending: try least_ending(good, bad, start, lead.max_total(terms, most)) }
}

// For the members that meet the terms. Their first samples can't misjudge a lot more often than the
// whole plan may, however much the family's extremes do.
fn least_unsure(terms: Terms, family: Family) -> F64 {
  family.least_unsure(terms.good_lot(), max_rejected: terms.supplier_limit.chance.to_float())
    + family.least_unsure(terms.bad_lot(), max_accepted: terms.buyer_limit.chance.to_float())
}

// The smallest plan that begins with `opening` and meets the terms with at most `max_total` parts.
// No ending with a lower total or accept number than `from` may meet them.
fn complete(terms: Terms, opening: Opening, from: Ending, max_total: Size) -> Plan? {
  claim if result is some(plan) {
    terms.allow(plan) and (plan.second is none) == (opening.size == 0)
  }

  claim if result is some(plan) and opening.size > 0 { opening_of(plan) == opening }
  claim every rival: Plan {
    if risks_are_safe(terms)
        and opening.size <= from.total
        and max_total <= terms.lot_size
        and is_in_reach(terms, rival, from, max_total)
        and opening_of(rival) == opening {
      result is some(plan) and plan.total_size() <= rival.total_size()
    }
  }

  good = Outlook(terms.good_lot(), opening, terms.supplier_limit)
  bad = Outlook(terms.bad_lot(), opening, terms.buyer_limit)
  var ending = from
  proof float_risks.endings_spread(good)
  proof float_risks.endings_spread(bad)
  prove every rival: Plan {
    if terms.allow(rival) and opening_of(rival) == opening { is_open(good, bad, ending_of(rival)) }
  } by {
    allowed_is_open(terms, rival, good, bad)
  }

  loop {
    invariant from.total <= ending.total
    invariant every rival: Plan {
      if risks_are_safe(terms)
          and opening.size <= from.total
          and max_total <= terms.lot_size
          and is_in_reach(terms, rival, from, max_total)
          and opening_of(rival) == opening {
        ending.is_at_most(ending_of(rival))
      }
    }

    ending = try least_ending(good, bad, ending, max_total)
    plan = opening.plan_with(ending)
    prove if opening.size > 0 or opening == no_opening {
      rule_of(plan) == opening.with_ending(ending)
    }

    match terms.objection(plan) else return plan {
      :too_lenient => ending.total += 1
      :too_strict => ending.accept += 1
      :too_large => panic("the search went past the sample limit")
    }
  }
}

// Raises an ending until the estimates no longer rule it out. Only a larger sample can help the
// buyer, and only a higher accept number can help the supplier, so each step is forced.
fn least_ending(good: Outlook, bad: Outlook, from: Ending, max_total: Size) -> Ending? {
  spec is_safe = good.is_safe()
    and bad.is_safe()
    and good.opening.size <= from.total
    and max_total <= min(good.lot.size, bad.lot.size)
  claim if result is some(least) { from.is_at_most(least) }
  claim every goal: Ending {
    if is_safe and from.is_at_most(goal) and goal.total <= max_total and is_open(good, bad, goal) {
      result is some(least) and least.is_at_most(goal)
    }
  }

  proof float_risks.endings_spread(good)
  proof float_risks.endings_spread(bad)

  // No second sample can make up for this, and in a huge lot it would take long to try them all.
  if bad.surely_too_lenient_at_once() { return none }

  // If even the largest total would usually find too few defects, try that before all the others.
  is_doubtful = i128(max_total) * bad.lot.defective <= i128(from.accept) * bad.lot.size
  if is_doubtful and bad.surely_too_lenient(Ending { ..from, total: max_total }) { return none }

  var ending = from
  loop {
    invariant from.is_at_most(ending)
    invariant every goal: Ending {
      if is_safe
          and from.is_at_most(goal)
          and goal.total <= max_total
          and is_open(good, bad, goal) {
        ending.is_at_most(goal)
      }
    }

    total = try first_where(max(ending.total, ending.accept + 1), max_total, total => {
      not bad.surely_too_lenient(Ending { total, accept: ending.accept })
    })

    accept = try first_where(ending.accept, total, accept => {
      not good.surely_too_strict(Ending { total, accept })
    })

    if accept == ending.accept { return Ending { total, accept } }
    ending = Ending { total, accept }
  }
}
